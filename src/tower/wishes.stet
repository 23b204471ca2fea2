// Making a wish, and what becomes of it when its row is rung.
part of tower

// `since` is when the ringer first asked, even if they've changed their mind.
pub data Request { move: Move, since: MonotonicTime }

// A ringer may change their wish until the row is rung.
pub fn Tower.ask(edit self, name: Name, move: Move, now: MonotonicTime) -> List<News> {
  // **Rule 5.** A player's wish is for their own bell, and touches nobody else's.
  claim @ringers.size == old @ringers.size
  claim every i, ringer in old @ringers {
    if ringer.name != name {
      @ringers[i] == ringer
    } else {
      @ringers[i].bell == ringer.bell and (fails or @ringers[i].request?.move == move)
    }
  }

  // A wish isn't a vote. It keeps its ringer's rope, and changing it doesn't put the row off.
  claim if fails { @ringers == old @ringers }
  claim every i, ringer in old @ringers {
    if succeeds and ringer.name == name {
      @ringers[i] == Ringer {
        ..ringer,
        request: Request { move, since: ringer.request?.since else now },
        rows_missed: 0,
      }
    }
  }

  // A ringer's wish is only turned down if it would take their bell off the end of the row.
  spec bells = old @performance.current().bells
  claim succeeds == any ringer in old @ringers {
    ringer.name == name
      and not (move is :earlier and bells[0] == ringer.bell)
      and not (move is :later and bells[5] == ringer.bell)
  }

  claim if fails Refusal(refusal) { refusal.is_true_of(old self, name, now) }

  index = @ringers.find_where(ringer => ringer.name == name) else fail Refusal.has_no_rope
  bell = @ringers[index].bell
  place = @performance.current().place_of(bell)
  if move is :earlier and place == 0 { fail Refusal.already_first }
  if move is :later and place == row.bell_count - 1 { fail Refusal.already_last }

  @ringers[index].request = Request { move, since: @ringers[index].request?.since else now }
  @ringers[index].rows_missed = 0

  // The last wish isn't news, since the row itself follows at once.
  if @is_row_due(now) { [] } else { [:asked(name, bell, move)] }
}

// However long a wish has stood, its ringer's silence only starts now.
fn Ringer.end_wish(edit self, now: MonotonicTime) {
  if @request.take() is not none { @last_heard = now }
}

fn Ringer.to_wish(self) -> Wish? {
  Wish { bell: @bell, move: try @request?.move, times_refused: @times_refused }
}

fn wishes_of(ringers: [Ringer]) -> List<Wish> {
  claim every from: Row {
    every to: Row {
      conductor.wishes_granted(result, from, to) == requests_granted(ringers, from, to)
    }
  }

  ringers.filter_map(ringer => ringer.to_wish())
}

// Clears every wish, and reports those that the change refused.
fn Tower.settle_wishes(edit self, from: Row, to: Row, now: MonotonicTime) -> List<News> {
  claim @performance == old @performance
  claim every item in result { item is :refused(_, _) }
  claim @ringers.size == old @ringers.size
  claim every i, before in old @ringers {
    @ringers[i] == Ringer {
      ..before.without_wish(now),
      rows_missed: @ringers[i].rows_missed,
      times_refused: @ringers[i].times_refused,
    } and @ringers[i].rows_missed == before.rows_missed + Int(before.request is none)
  }

  var news = List<News>()
  for edit ringer in @ringers {
    wish = ringer.to_wish() else {
      ringer.rows_missed += 1
      continue
    }

    ringer.end_wish(now)
    if wish.is_granted(from, to) {
      ringer.times_refused = 0
    } else {
      ringer.times_refused += 1
      news.push(:refused(ringer.name, wish.move))
    }
  }

  news
}
