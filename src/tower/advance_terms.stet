// What `Tower.advance` claims. Each term compares the tower `before` a call with the tower `after`
// it, and the `news` that it returned.
part of tower

// A row is announced just when one is due. Otherwise none is added.
spec fn rings_just_when_due(before: Tower, after: Tower, news: [News], now: MonotonicTime) -> Bool {
  rows = before.performance.rows
  is_due(before, now) == (any item in news { item.row_numbered(rows.size) is not none })
    and (if not is_due(before, now) { tells_of(news, rows, after.performance) })
    // **Rule 5.** No wish is left waiting after eight seconds, except within twenty of a wait.
    and every ringer in after.ringers {
      if ringer.request is some(request) {
        now < request.since + 8s or is_in_extra_time(after.waits, now)
      }
    }
}

// **Rules 2 to 4, and 8.** The row that's announced is the right one for the wishes and the votes
// that the ringers had made, and it's the only row that's added.
spec fn rings_the_right_row(before: Tower, after: Tower, news: [News], now: MonotonicTime) -> Bool {
  rows = before.performance.rows
  every item in news {
    if item.row_numbered(rows.size) is some(next) {
      is_right_row(rows, is_called_before_row(before, now), before.ringers, next)
        and tells_of(news, rows + [next], after.performance)
    }
  }
}

// **Rule 11.** For twenty seconds from a wait, no row goes by without a ringer. The extra time
// lasts until its row is rung or the performance ends, and no longer.
spec fn honors_extra_time(before: Tower, after: Tower, news: [News], now: MonotonicTime) -> Bool {
  (every wait in before.waits {
    if now < wait.since + 20s and any ringer in before.ringers { ringer.request is none } {
      every item in news { item.row_numbered(before.performance.rows.size) is none }
    }
  })
    and if is_due(before, now) or has_ending(news) {
      after.waits == []
    } else {
      after.waits == before.waits
    }
}

// The ringers are those who should stay, and each has missed one more row just if it was rung
// without their wish.
spec fn carries_the_ringers_over(
  before: Tower,
  after: Tower,
  news: [News],
  now: MonotonicTime,
) -> Bool {
  (if is_due(before, now) or has_ending(news) {
    are_carried_over(ringers_staying(before, now), after.ringers, has_ending(news))
  })
    and every ringer in after.ringers {
      any was in before.ringers {
        was.name == ringer.name
          and ringer.rows_missed
            == was.rows_missed + Int(is_due(before, now) and was.request is none)
      }
    }
}

// **Rules 3 and 13.** The finish is called just when most of the ringers who count have a vote that
// hasn't lapsed, and then it stands. Nobody is told of a call that wasn't made.
spec fn calls_by_majority(before: Tower, after: Tower, news: [News], now: MonotonicTime) -> Bool {
  is_carried_after_row = is_due(before, now) and has_majority(ringers_staying(before, now), now)
  is_called = is_called_before_row(before, now) or is_carried_after_row
  after.performance.is_finish_called == (is_called and not has_ending(news))
    and (if news.has(:finish_called) { has_majority(before.ringers, now) or is_carried_after_row })
    and if after.performance.is_finish_called or news.has(:gave_up) {
      before.performance.is_finish_called or news.has(:finish_called)
    }
}

// A wish stands until its row is rung, and is used just once.
// **Rule 7.** A call leaves the safe moves as they were.
spec fn keeps_wishes_and_safe_moves_for_their_row(
  before: Tower,
  after: Tower,
  news: [News],
  now: MonotonicTime,
) -> Bool {
  if is_due(before, now) {
    every ringer in after.ringers { ringer.request is none }
  } else {
    has_ending(news)
      or (after.ringers == before.ringers
        and before.outlook.safe_moves_stand_in(after.outlook, after.performance))
  }
}

// A performance is never given up while it has a way home.
spec fn only_gives_up_when_cut_off(before: Tower, news: [News], now: MonotonicTime) -> Bool {
  rows = before.performance.rows
  if not news.has(:gave_up) { return true }
  (is_due(before, now) or is_cut_off(rows)) and every item in news {
    if item.row_numbered(rows.size) is some(next) { is_cut_off(rows + [next]) }
  }
}

// ## What follows from the tower as it was

spec fn is_due(before: Tower, now: MonotonicTime) -> Bool {
  is_time_to_ring(before.ringers, before.waits, now)
}

spec fn is_called_before_row(before: Tower, now: MonotonicTime) -> Bool {
  before.performance.is_finish_called or has_majority(before.ringers, now)
}

// **Rule 5.** Everyone keeps their rope, unless this is the third row running that they've missed.
// They keep their vote too, until it lapses or the performance ends.
// **Rule 9.** Those who had asked are only silent from now.
spec fn ringers_staying(before: Tower, now: MonotonicTime) -> [Ringer] {
  holders = if is_due(before, now) {
    before.ringers.filter(ringer => not ringer.is_about_to_lose_rope())
  } else {
    before.ringers
  }

  (number, is_called) = (before.performance.rows.size, is_called_before_row(before, now))
  holders
    .map(ringer => ringer.without_wish(now))
    .map(ringer => ringer.without_lapsed_vote(number, is_called))
}
