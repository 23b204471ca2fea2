// How long a row waits for its ringers, and asking for more time.
part of tower

// A row waits this long, from its first wish, for the other ringers.
pub const time_to_ask = 8s

// A row also waits this long from each time that a ringer asks for more.
pub const extra_time = 20s

// That's enough for the rest of a full band. Without a limit, one player could hold up a row
// forever by coming back under new names.
const max_times_put_off = row.bell_count - 1

// A ringer's asking for more time.
data Wait { name: Name, since: MonotonicTime }

pub fn Tower.ask_for_time(edit self, name: Name, now: MonotonicTime) -> List<News> {
  // **Rule 11.** A wait changes no wish or vote, and doesn't break its ringer's silence. The claims
  // on `Tower` cover the aim and the safe moves.
  claim @ringers == old @ringers

  // **Rule 11.** Everyone is told that the row waits just when it's been given the time.
  claim if succeeds {
    result == [:asked_for_time(name)] and @waits == old @waits + [Wait { name, since: now }]
  } else {
    @waits == old @waits
  }

  // Once somebody has asked, any ringer who hasn't can have one wait, until the row has had five.
  claim succeeds
    == ((any ringer in @ringers { ringer.name == name and ringer.request is none })
      and (any ringer in @ringers { ringer.request is not none })
      and not has_had_more_time(old @waits, name)
      and old @waits.size < 5)
  claim if fails Refusal(refusal) { refusal.is_true_of(old self, name, now) }

  asker = @ringer_named(name) else fail Refusal.has_no_rope
  if @ringers.all(ringer => ringer.request is none) { fail Refusal.no_hurry }
  if asker.request is not none { fail Refusal.already_asked }
  if @waits.any(wait => wait.name.equals_no_case_ascii(name)) { fail Refusal.already_waited }
  if @waits.size >= max_times_put_off { fail Refusal.cannot_wait }

  @waits.push(Wait { name, since: now })
  [:asked_for_time(name)]
}

// Returns when the clock will ring the next row, or none if nobody has asked for one.
fn Tower.row_deadline(self) -> MonotonicTime? {
  usual = (try @ringers.filter_map(ringer => ringer.request?.since).min()) + time_to_ask
  last_wait = @waits.map(wait => wait.since).max() else return usual
  max(usual, last_wait + extra_time)
}

fn Tower.is_row_due(self, now: MonotonicTime) -> Bool {
  claim result == is_time_to_ring(@ringers, @waits, now)

  deadline = @row_deadline() else return false
  now >= deadline or @ringers.all(ringer => ringer.request is not none)
}
