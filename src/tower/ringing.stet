// Ringing a row, and ending a performance.
part of tower

fn Tower.choose_row(self) -> Row {
  claim @performance.allows(result)
  claim is_right_row(@performance.rows, @performance.is_finish_called, @ringers, result)

  conductor.choose_row(@performance, wishes_of(@ringers))
}

fn Tower.ring_row(edit self, now: MonotonicTime) -> List<News> {
  claim every ringer in @ringers { ringer.request is none }
  claim @waits == []
  spec has_ended = has_ending(result)
  claim are_carried_over(
    (old @ringers).map(ringer => ringer.without_wish(now)),
    @ringers,
    has_ended,
  )
  claim every i, before in old @ringers {
    @ringers[i].rows_missed == before.rows_missed + Int(before.request is none)
  }

  claim @performance.is_finish_called == (old @performance.is_finish_called and not has_ended)
  claim every item in result { item is not :finish_called | :gave_up }

  spec rows = old @performance.rows
  claim any item in result { item.row_numbered(rows.size) is not none }
  claim every item in result {
    if item.row_numbered(rows.size) is some(next) {
      is_right_row(rows, old @performance.is_finish_called, old @ringers, next)
        and tells_of(result, rows + [next], @performance)
    }
  }

  claim result.count(item => item.is_ending()) <= 1

  from = @performance.current()
  to = @choose_row()
  for ringer in @ringers {
    if ringer.request is not none { @band.add(ringer.name) }
  }

  @waits.clear()
  news = @settle_wishes(from, to, now)
  match @performance.ring(to) {
    :going_on => {
      news_of_aim = settle_aim(edit @performance)
      @outlook = Outlook(@performance)
      news + [:reached(@outlook)] + news_of_music(@performance) + news_of_aim
    }
    :came_home(completed) => news + @end_performance(:came_home(completed, @band), now)
    :repeated => {
      first_number = @performance.rows.find(to) else panic("a repeated row has been rung")
      news + @end_performance(:repeated(@performance.length() + 1, to, first_number), now)
    }
  }
}

fn news_of_music(performance: Performance) -> List<News> {
  named = performance.current().named() else return []
  [:rang_named(named, row.count_named(performance.rows))]
}

// A band that wants to finish, but has no way home, needn't ring on until it's boxed in.
fn Tower.give_up_if_cut_off(edit self, now: MonotonicTime) -> List<News> {
  claim if result.has(:gave_up) {
    old @performance.is_finish_called
      and @ringers == (old @ringers).map(ringer => ringer.starting_over(now))
  } else {
    result == [] and @ringers == old @ringers and @performance == old @performance
  }

  claim if result.has(:gave_up) { @waits == [] } else { @waits == old @waits }
  claim tells_of(result, old @performance.rows, @performance)
  claim result.has(:gave_up)
    == (old @performance.is_finish_called and is_cut_off(old @performance.rows))
  claim every item in result { item is :gave_up | :reached(_) }
  claim result.count(item => item.is_ending()) <= Int(old @performance.is_finish_called)

  if not @performance.is_finish_called { return [] }
  if Ways(@performance, rounds).distance_from(@performance.current()) is not none { return [] }
  @end_performance(:gave_up, now)
}

// The ringers keep their ropes for the next performance.
fn Tower.end_performance(edit self, ending: News, now: MonotonicTime) -> List<News> {
  claim @performance.rows == [rounds] and @waits == []
  claim @ringers == (old @ringers).map(ringer => ringer.starting_over(now))
  claim result is [first, :reached(outlook)]
    and first == ending
    and outlook.number == 0
    and outlook.row == rounds

  @performance = Performance()
  @outlook = Outlook(@performance)
  @band = Band()
  @waits.clear()
  for edit ringer in @ringers {
    ringer.end_wish(now)
    ringer.vote = none
  }

  [ending, :reached(@outlook)]
}
