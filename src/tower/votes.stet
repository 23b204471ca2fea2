// Voting to finish: who is counted, and when a vote is carried or lapses.
part of tower

// A ringer has this long to answer a vote, and as long again from each row that they've asked for,
// before they're left out of the count.
pub const time_to_answer = 30s

// A vote lapses if the finish hasn't been called once this many more rows have been rung.
const max_rows_for_a_vote = 10

// `row_number` is that of the row that was current when the vote was cast.
pub data Vote { since: MonotonicTime, row_number: Int }

// How many votes stand, and how many it takes to call the finish.
pub data Count { votes: Int, needed: Int }

fn Count.is_carried(self) -> Bool { @votes >= @needed }

pub fn Tower.vote_to_finish(edit self, name: Name, now: MonotonicTime) -> List<News> {
  // **Rule 5.** A vote is the voter's own, and the other ringers stay as they were.
  claim @ringers.size == old @ringers.size
  claim every i, ringer in old @ringers {
    @ringers[i]
      == if succeeds and ringer.name == name {
        Ringer {
          ..ringer,
          vote: Vote { since: now, row_number: @performance.rows.size - 1 },
          last_heard: now,
        }
      } else {
        ringer
      }
  }

  // Each ringer can vote once, from the first change until the finish is called.
  claim succeeds
    == (old @performance.rows.size > 1
      and not old @performance.is_finish_called
      and any ringer in old @ringers { ringer.name == name and ringer.vote is none })
  claim if fails Refusal(refusal) { refusal.is_true_of(old self, name, now) }

  // Unless the vote carries, everyone hears of it, and of how the count stands.
  claim if succeeds and not has_majority(@ringers, now) {
    result is [:wants_finish(voter, count)] and voter == name and count.is_true_of(@ringers, now)
  }

  index = @ringers.find_where(ringer => ringer.name == name) else fail Refusal.has_no_rope
  if @performance.length() == 0 { fail Refusal.not_started }
  if @performance.is_finish_called { fail Refusal.already_called }
  if @ringers[index].vote is not none { fail Refusal.already_voted(@count_at(now)) }

  @ringers[index].vote = Vote { since: now, row_number: @performance.length() }
  @ringers[index].last_heard = now
  count = @count_at(now)
  if count.is_carried() { [] } else { [:wants_finish(name, count)] }
}

// How far the ringers have got with calling the finish. The voters are in rope order.
pub type Poll = waiting(voters: List<Name>, count: Count) | called

// Returns none if there's no vote and no call.
pub fn Tower.poll(self, now: MonotonicTime) -> Poll? {
  // **Rule 14.** It tells of the call, or else of every standing vote and how the count stands.
  claim (result is some(:called)) == @performance.is_finish_called
  claim if result is none {
    every ringer in @ringers { ringer.vote is none }
  }

  claim if result is some(:waiting(voters, count)) {
    count.is_true_of(@ringers, now) and count.votes == voters.size and voters.size > 0
  }

  claim if result is some(:waiting(voters, _)) {
    every name: Name {
      voters.has(name) == any ringer in @ringers { ringer.name == name and ringer.vote is not none }
    }
  }

  if @performance.is_finish_called { return :called }
  voters = @in_rope_order().filter(ringer => ringer.vote is not none).map(ringer => ringer.name)
  if voters.is_empty() { none } else { :waiting(voters, @count_at(now)) }
}

fn Tower.count_at(self, now: MonotonicTime) -> Count {
  claim result.is_true_of(@ringers, now)

  left_out = @ringers.count(ringer => @left_out_from(ringer) is some(time) and now >= time)
  Count {
    votes: @ringers.count(ringer => ringer.vote is not none),
    needed: (@ringers.size - left_out) / 2 + 1,
  }
}

// Returns when this ringer stops being counted if they stay silent.
fn Tower.left_out_from(self, ringer: Ringer) -> MonotonicTime? {
  claim every now: MonotonicTime {
    (result is some(time) and now >= time) == ringer.is_left_out(@ringers, now)
  }

  if ringer.vote is not none { return none }
  silent_since = try ringer.silent_since()
  first_vote = try @ringers.filter_map(voter => voter.vote?.since).min()
  max(first_vote, silent_since) + time_to_answer
}

// Returns when silence alone will carry the vote, or none if no vote is waiting.
fn Tower.vote_deadline(self) -> MonotonicTime? {
  claim if result is some(time) {
    not @performance.is_finish_called and has_majority(@ringers, time)
  }

  claim every now: MonotonicTime {
    if not @performance.is_finish_called
        and has_majority(@ringers, now)
        and ringers_counted(@ringers, now) < @ringers.size {
      result is some(time) and time <= now
    }
  }

  if @performance.is_finish_called { return none }
  times = @ringers.filter_map(ringer => @left_out_from(ringer))
  proof the_count_only_falls_at(times, self)
  times.filter(time => @count_at(time).is_carried()).min()
}

// A vote can also be carried by the departure or the silence of a ringer who hadn't joined it.
fn Tower.count_votes(edit self, now: MonotonicTime) -> List<News> {
  claim @performance.is_finish_called
    == (old @performance.is_finish_called or has_majority(@ringers, now))
  claim @ringers == old @ringers and @performance.rows == old @performance.rows
  claim every item in result { not item.is_ending() and item.is_true_of(@performance.rows) }
  claim result.has(:finish_called)
    == (@performance.is_finish_called != old @performance.is_finish_called)
  claim (old @outlook).safe_moves_stand_in(@outlook, @performance)

  if @performance.is_finish_called or not @count_at(now).is_carried() { return [] }
  @performance.call_finish()
  @outlook = @outlook.after_steering(@performance)
  [:finish_called, :reached(@outlook)]
}

fn Ringer.has_stale_vote(self, row_number: Int) -> Bool {
  @vote is some(vote) and vote.row_number <= row_number - max_rows_for_a_vote
}

fn Tower.lapse_votes(edit self) -> List<News> {
  // **Rule 13.** Just the votes that have had their ten rows lapse, and everyone is told of those.
  spec is_called = old @performance.is_finish_called
  spec latest = old @performance.rows.size - 1
  claim @ringers == (old @ringers).map(ringer => ringer.without_lapsed_vote(latest, is_called))
  claim every item in result { item is :vote_lapsed(_) }
  claim every name: Name {
    result.has(:vote_lapsed(name)) == any ringer in old @ringers {
      ringer.name == name and ringer.loses_vote_at(latest, is_called)
    }
  }

  if @performance.is_finish_called { return [] }
  number = @performance.length()
  lapsed = @in_rope_order().filter(ringer => ringer.has_stale_vote(number))
  for edit ringer in @ringers {
    if ringer.has_stale_vote(number) { ringer.vote = none }
  }

  lapsed.map(ringer => News.vote_lapsed(ringer.name))
}
