// The terms that the tower's claims are written in. They're worded from the rules, and are kept
// apart from the code that they judge, so that one slip can't change both.
part of tower

spec fn has_majority(ringers: [Ringer]) -> Bool {
  2 * ringers.count(ringer => ringer.wants_finish) > ringers.size
}

// Somebody has asked, and either everyone has or they've waited eight seconds.
spec fn is_time_to_ring(ringers: [Ringer], now: MonotonicTime) -> Bool {
  any ringer in ringers {
    ringer.request is some(request)
      and (now >= request.since + 8s or every other in ringers { other.request is not none })
  }
}

spec fn requests_granted(ringers: [Ringer], from: Row, to: Row) -> Int {
  ringers.count(ringer => ringer.request?.move == from.move_to(to, ringer.bell))
}

// **Rules 2 to 4.** `next` is the finish, if that's been called and is within reach. Otherwise it's
// fresh if any row is, and no fresh row grants more of what these ringers asked for.
spec fn is_right_row(rows: [Row], is_called: Bool, ringers: [Ringer], next: Row) -> Bool {
  from = rows.last() else return false
  if next == from or not is_within_reach(from, next) { return false }
  if is_called and from != rounds and is_within_reach(from, rounds) { return next == rounds }
  every other: Row {
    if is_within_reach(from, other) and not rows.has(other) {
      not rows.has(next)
        and requests_granted(ringers, from, other) <= requests_granted(ringers, from, next)
    }
  }
}

// ## News

// Returns the row that this news gives under `number`, if it gives one.
spec fn News.row_numbered(self, number: Int) -> Row? {
  match self {
    :reached(outlook) if outlook.number == number => outlook.row
    :came_home(completed, _) if completed.rows.size - 1 == number => rounds
    :repeated(its_number, repeat, _) if its_number == number => repeat
    else => none
  }
}

// What this news says about rows is true of a performance that has rung `rows`.
spec fn News.is_true_of(self, rows: [Row]) -> Bool {
  match self {
    :reached(outlook) => 0 <= outlook.number < rows.size and rows[outlook.number] == outlook.row
    :came_home(completed, _) => completed.rows == rows
    :repeated(number, repeat, first_number) => 0 <= first_number < number
      and number == rows.size - 1
      and rows[number] == repeat
      and rows[first_number] == repeat
      and repeat != rounds
    else => true
  }
}

spec fn News.is_ending(self) -> Bool { self is :came_home(_, _) | :repeated(_, _, _) | :gave_up }

// The news is all true of `rows`, and the tower goes on from them, unless the news has an ending.
spec fn tells_of(news: [News], rows: [Row], after: Performance) -> Bool {
  (every item in news { item.is_true_of(rows) })
    and after.rows == if any item in news { item.is_ending() } { [rounds] } else { rows }
}
