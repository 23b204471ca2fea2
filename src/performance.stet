// A performance is the rows rung since the opening order. This module says which rows may come
// next, and is the only one that can add one.
import server/store
import ./row { Bell, is_within_reach, NamedRow, rounds, Row }

pub type Performance {
  pub readonly rows: List<Row> = [rounds],
  pub readonly is_finish_called: Bool = false,
  pub readonly aim: NamedRow? = none,
}
  claim @rows.size >= 1 and @rows[0] == rounds
  // **Rule 2.** No bell moves more than one place from one row to the next.
  claim every i in 1..@rows.size { is_within_reach(@rows[i - 1], @rows[i]) }
  claim every i in 0..@rows.size {
    every j in 0..i { @rows[j] != @rows[i] }
  }
  claim if @is_finish_called { @aim is none }
  // Only `call_finish` calls the finish, and only `ring` adds a row.
  claim every method except [call_finish] { @is_finish_called == old @is_finish_called }
  claim every method except [ring] { @rows == old @rows }

// A performance that came home. Only `Performance.ring` makes one.
pub type Completed { pub readonly rows: List<Row> }
  // **Rule 6.** It starts and ends on the opening order, and repeats nothing in between.
  claim @rows.size >= 3 and @rows[0] == rounds and @rows[@rows.size - 1] == rounds
  claim every i in 1..@rows.size { is_within_reach(@rows[i - 1], @rows[i]) }
  claim every i in 0..@rows.size - 1 {
    every j in 0..i { @rows[j] != @rows[i] }
  }

pub Completed is store.Row

// The opening order counts once, so a performance of every row has a length of 720.
pub fn Completed.length(self) -> Int { @rows.size - 1 }

pub fn Completed.named_count(self) -> Int {
  // **Rule 12.** It's how many of these six rows the performance has.
  claim result
    == Int(@has_order([1, 3, 5, 2, 4, 6]))
      + Int(@has_order([5, 3, 1, 2, 4, 6]))
      + Int(@has_order([1, 4, 2, 5, 3, 6]))
      + Int(@has_order([3, 4, 1, 2, 5, 6]))
      + Int(@has_order([3, 2, 1, 6, 5, 4]))
      + Int(@has_order([6, 5, 4, 3, 2, 1]))

  row.count_named(@rows)
}

spec fn Completed.has_order(self, bells: [Bell; 6]) -> Bool {
  any rung in @rows { rung.bells == bells }
}

pub fn Performance.new() -> Performance { Performance {} }

// The number of changes so far, which is also the number of the current row.
pub fn Performance.length(self) -> Int { @rows.size - 1 }

pub fn Performance.current(self) -> Row { @rows[@rows.size - 1] }

pub fn Performance.call_finish(edit self) {
  @aim = none
  @is_finish_called = true
}

pub fn Performance.set_aim(edit self, aim: NamedRow?) {
  proved require aim is none or not @is_finish_called

  @aim = aim
}

// Without a call or an aim, the tower only heads for open ground.
pub fn Performance.has_goal(self) -> Bool { @is_finish_called or @aim is not none }

// Returns the rows that are one change away and haven't been rung.
pub fn Performance.fresh_rows(self) -> List<Row> {
  claim every next: Row { result.has(next) == @is_fresh_and_near(next) }
  claim result == @rows[@rows.size - 1].neighbors().filter(next => not @rows.has(next))

  @current().neighbors().filter(next => not @rows.has(next))
}

pub spec fn Performance.is_fresh_and_near(self, next: Row) -> Bool {
  is_within_reach(@rows[@rows.size - 1], next) and not @rows.has(next)
}

pub spec fn Performance.is_boxed_in_beside_home(self) -> Bool {
  @rows.size > 1
    and is_within_reach(@rows[@rows.size - 1], rounds)
    and every next: Row { not @is_fresh_and_near(next) }
}

// **Rule 3.** A row is repeated only if it's the finish that was called, or no fresh row is near.
pub spec fn Performance.allows(self, next: Row) -> Bool {
  is_within_reach(@rows[@rows.size - 1], next)
    and next != @rows[@rows.size - 1]
    and (not @rows.has(next)
      or (next == rounds and @is_finish_called)
      or every other: Row { not @is_fresh_and_near(other) })
}

// A finish that's been called is rung as soon as home is one change away.
pub fn Performance.is_finish_next(self) -> Bool {
  claim result == (@is_finish_called and @rows.size > 1 and is_within_reach(@current(), rounds))

  @is_finish_called and @current().neighbors().has(rounds)
}

// Returns the rows that the next one has to be chosen from.
pub fn Performance.choices(self) -> List<Row> {
  claim result.size > 0
  claim every next in result { @allows(next) }

  claim if @is_boxed_in_beside_home() { result == [rounds] }

  // A finish that's been called is rung as soon as it can be. Until then, every fresh row is on
  // offer.
  spec can_finish = @is_finish_called and @rows.size > 1 and is_within_reach(@current(), rounds)
  claim if can_finish { result == [rounds] }
  claim every next: Row {
    if @is_fresh_and_near(next) and not can_finish { result.has(next) }
  }

  if @is_finish_next() { return [rounds] }
  fresh = @fresh_rows()
  if not fresh.is_empty() { return fresh }
  neighbors = @current().neighbors()
  if neighbors.has(rounds) { [rounds] } else { copy neighbors[..] }
}

// A performance is over once it has come home or repeated a row.
pub type Progress = going_on | came_home(Completed) | repeated

pub fn Performance.ring(edit self, next: Row) -> Progress {
  proved require @allows(next)
  claim (result is :going_on) == not (old @rows).has(next)
  claim (result is :came_home(_)) == (next == rounds)
  claim @rows == if result is :going_on { old @rows + [next] } else { old @rows }
  claim if result is :came_home(completed) { completed.rows == old @rows + [next] }

  if next == rounds { return :came_home(Completed { rows: @rows + [next] }) }
  if @rows.has(next) { return :repeated }
  @rows.push(next)
  :going_on
}
