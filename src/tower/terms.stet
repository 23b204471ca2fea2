// The terms that the tower's claims are written in. They're worded from the rules, and are kept
// apart from the code that they judge, so that one slip can't change both.
part of tower

// **Rule 9.** A ringer isn't silent while their wish stands.
pub spec fn Ringer.has_been_silent_for(self, time: Duration, now: MonotonicTime) -> Bool {
  @request is none and now >= @last_heard + time
}

// **Rule 9.** This ringer has had thirty seconds to answer a vote, and has been silent for as long.
spec fn Ringer.is_left_out(self, ringers: [Ringer], now: MonotonicTime) -> Bool {
  has_old_vote(ringers, now) and @vote is none and @has_been_silent_for(30s, now)
}

spec fn has_old_vote(ringers: [Ringer], now: MonotonicTime) -> Bool {
  any voter in ringers { voter.vote is some(vote) and now >= vote.since + 30s }
}

spec fn ringers_counted(ringers: [Ringer], now: MonotonicTime) -> Int {
  ringers.size - ringers.count(ringer => ringer.is_left_out(ringers, now))
}

spec fn has_majority(ringers: [Ringer], now: MonotonicTime) -> Bool {
  2 * ringers.count(ringer => ringer.vote is not none) > ringers_counted(ringers, now)
}

spec fn Count.is_true_of(self, ringers: [Ringer], now: MonotonicTime) -> Bool {
  @votes == ringers.count(ringer => ringer.vote is not none)
    and 2 * (@needed - 1) <= ringers_counted(ringers, now) < 2 * @needed
}

spec fn is_in_extra_time(waits: [Wait], now: MonotonicTime) -> Bool {
  any wait in waits { now < wait.since + 20s }
}

// Somebody has asked, and either everyone has or they've waited eight seconds and any extra time.
spec fn is_time_to_ring(ringers: [Ringer], waits: [Wait], now: MonotonicTime) -> Bool {
  any ringer in ringers {
    ringer.request is some(request)
      and ((now >= request.since + 8s and not is_in_extra_time(waits, now))
        or every other in ringers { other.request is not none })
  }
}

spec fn has_had_more_time(waits: [Wait], name: Name) -> Bool {
  any wait in waits { wait.name.equals_no_case_ascii(name) }
}

spec fn Ringer.is_about_to_lose_rope(self) -> Bool { @request is none and @rows_missed >= 2 }

// **Rule 9.** However a wish ends, its ringer's silence starts then. Nobody else's is broken.
spec fn Ringer.without_wish(self, now: MonotonicTime) -> Ringer {
  if @request is none { self } else { Ringer { ..self, request: none, last_heard: now } }
}

// **Rule 13.** Unless the finish has been called, a vote lapses at the tenth row after it.
spec fn Ringer.loses_vote_at(self, row_number: Int, is_called: Bool) -> Bool {
  not is_called and @vote is some(vote) and row_number - vote.row_number >= 10
}

spec fn Ringer.without_lapsed_vote(self, row_number: Int, is_called: Bool) -> Ringer {
  if @loses_vote_at(row_number, is_called) { Ringer { ..self, vote: none } } else { self }
}

spec fn Ringer.starting_over(self, now: MonotonicTime) -> Ringer {
  Ringer { ..@without_wish(now), vote: none }
}

// The same players hold the same ropes, with the same votes unless the performance has ended.
spec fn are_carried_over(before: [Ringer], after: [Ringer], has_ended: Bool) -> Bool {
  after.size == before.size and every i, ringer in before {
    after[i].name == ringer.name
      and after[i].bell == ringer.bell
      and after[i].request == ringer.request
      and after[i].last_heard == ringer.last_heard
      and after[i].vote == if has_ended { none } else { ringer.vote }
  }
}

spec fn requests_granted(ringers: [Ringer], from: Row, to: Row) -> Int {
  ringers.count(ringer => ringer.request?.move == from.move_to(to, ringer.bell))
}

// **Rules 2 to 4, and 8.** `next` is the finish, if that's been called and is within reach.
// Otherwise it's fresh if any row is, and no fresh row grants more of what these ringers asked for.
// It's only a dead end if every fresh row that grants as much is one too.
spec fn is_right_row(rows: [Row], is_called: Bool, ringers: [Ringer], next: Row) -> Bool {
  from = rows.last() else return false
  if next == from or not is_within_reach(from, next) { return false }
  if is_called and from != rounds and is_within_reach(from, rounds) { return next == rounds }
  every other: Row {
    if is_within_reach(from, other) and not rows.has(other) {
      not rows.has(next)
        and requests_granted(ringers, from, other) <= requests_granted(ringers, from, next)
        and (has_way_home(rows, next)
          or not has_way_home(rows, other)
          or requests_granted(ringers, from, other) < requests_granted(ringers, from, next))
    }
  }
}

spec fn is_cut_off(rows: [Row]) -> Bool {
  rows.last() is some(last) and not has_way_home(rows, last)
}

// ## Refusals

// The reason that this gives to the player is true of the tower.
pub spec fn Refusal.is_true_of(self, tower: Tower, name: Name, now: MonotonicTime) -> Bool {
  bells = tower.performance.current().bells
  match self {
    :has_no_rope => every ringer in tower.ringers { ringer.name != name }
    :has_rope(bell) => any ringer in tower.ringers { ringer.name == name and ringer.bell == bell }
    :rope_is_held(holder) => holder != name
      and any ringer in tower.ringers { ringer.name == holder }
    :all_ropes_held => (every ringer in tower.ringers { ringer.name != name })
      and every bell in rounds.bells {
        any ringer in tower.ringers { ringer.bell == bell }
      }
    :already_first => any ringer in tower.ringers {
      ringer.name == name and ringer.bell == bells[0]
    }
    :already_last => any ringer in tower.ringers { ringer.name == name and ringer.bell == bells[5] }
    :no_hurry => every ringer in tower.ringers { ringer.request is none }
    :already_asked => any ringer in tower.ringers {
      ringer.name == name and ringer.request is not none
    }
    :already_waited => has_had_more_time(tower.waits, name)
    :cannot_wait => tower.waits.size == 5
    :not_started => tower.performance.rows.size == 1
    :already_voted(count) => not tower.performance.is_finish_called
      and (any ringer in tower.ringers { ringer.name == name and ringer.vote is not none })
      and count.is_true_of(tower.ringers, now)
    :already_called | :too_late_to_aim => tower.performance.is_finish_called
    :no_aim => tower.performance.aim is none
    :already_rung(named) => tower.performance.rows.has(named.row)
    :out_of_reach(named) => not tower.performance.rows.has(named.row)
      and not music.is_in_reach(tower.performance.rows, named)
  }
}

// ## News

// Returns the row that this news gives under `number`, if it gives one.
spec fn News.row_numbered(self, number: Int) -> Row? {
  match self {
    :reached(outlook) if outlook.number == number => outlook.row
    :came_home(completed, _) if completed.rows.size - 1 == number => rounds
    :repeated(its_number, repeat, _) if its_number == number => repeat
    else => none
  }
}

// What this news says about rows is true of a performance that has rung `rows`.
spec fn News.is_true_of(self, rows: [Row]) -> Bool {
  match self {
    :reached(outlook) => 0 <= outlook.number < rows.size and rows[outlook.number] == outlook.row
    :came_home(completed, _) => completed.rows == rows
    :repeated(number, repeat, first_number) => 0 <= first_number < number
      and number == rows.size - 1
      and rows[number] == repeat
      and rows[first_number] == repeat
      and repeat != rounds
    else => true
  }
}

spec fn News.is_ending(self) -> Bool { self is :came_home(_, _) | :repeated(_, _, _) | :gave_up }

spec fn has_ending(news: [News]) -> Bool {
  any item in news { item.is_ending() }
}

// The news is all true of `rows`, and the tower goes on from them, unless the news has an ending.
spec fn tells_of(news: [News], rows: [Row], after: Performance) -> Bool {
  (every item in news { item.is_true_of(rows) })
    and after.rows == if has_ending(news) { [rounds] } else { rows }
}
