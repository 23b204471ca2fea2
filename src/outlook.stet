// What ringers need to know about the current row in order to choose their next move.
part outlook_proof

import ./conductor { Wish }
import ./music { is_in_reach }
import ./performance { Performance }
import ./row { Bell, is_within_reach, Move, NamedRow, rounds, Row }
import ./ways { Course, has_way, has_way_home, is_distance, is_step_toward, Ways }

// The shortest way to the aim, or else home, takes `distance` rows, of which `next` is the first.
pub data Directions { aim: NamedRow?, distance: Int, next: Row }

// Ringers are warned when this many fresh rows are left, out of the twelve around a row.
const few_rows = 3

pub type Warning =
  | few_fresh_rows(Int)
  | boxed_in
  | boxed_in_beside_home
  | few_ways_in(Int)  // Few of the rows around rounds are still fresh.
  | last_chance       // Rounds is one change away, and can't be reached by any other fresh row.
  | cut_off(is_finish_called: Bool)
  // Some of the fresh rows have no way home, but not all.
  | dead_ends(count: Int, fresh_count: Int)

spec fn count_fresh_around(rung: [Row], row: Row) -> Int {
  row.neighbors().count(next => not rung.has(next))
}

spec fn count_dead_ends_around(rung: [Row], row: Row) -> Int {
  row.neighbors().filter(next => not rung.has(next)).count(next => not has_way_home(rung, next))
}

spec fn can_ring_on_and_return(performance: Performance) -> Bool {
  any next: Row {
    performance.is_fresh_and_near(next) and has_way_home(performance.rows, next)
  }
}

// The next row will be the finish that was called.
spec fn is_finishing(performance: Performance) -> Bool {
  from = performance.current()
  performance.is_finish_called and from != rounds and is_within_reach(from, rounds)
}

// When each warning should be given. There's none if the next row will be the finish.
spec fn Warning.is_warranted(self, performance: Performance) -> Bool {
  rung = performance.rows
  row = rung[rung.size - 1]
  is_beside_home = row != rounds and is_within_reach(row, rounds)
  if is_beside_home and performance.is_finish_called { return false }

  fresh_count = count_fresh_around(rung, row)
  match self {
    :few_fresh_rows(count) => count == fresh_count and 1 <= count <= 3
    :boxed_in => fresh_count == 0 and not is_beside_home
    :boxed_in_beside_home => fresh_count == 0 and is_beside_home
    :few_ways_in(count) => is_beside_home
      and can_ring_on_and_return(performance)
      and count == count_fresh_around(rung, rounds)
      and count <= 3
    :last_chance => is_beside_home and fresh_count > 0 and not can_ring_on_and_return(performance)
    :cut_off(is_called) =>
      is_called == performance.is_finish_called and fresh_count > 0 and not has_way_home(rung, row)
    :dead_ends(count, out_of) => count == count_dead_ends_around(rung, row)
      and out_of == fresh_count
      and 0 < count < fresh_count
  }
}

spec fn needs_directions(performance: Performance) -> Bool {
  (performance.is_finish_called or performance.aim is not none)
    and has_way(performance.rows, performance.current(), performance.aim?.row else rounds)
}

spec fn Directions.is_true_of(self, performance: Performance) -> Bool {
  (rung, from) = (performance.rows, performance.current())
  needs_directions(performance)
    and @aim == performance.aim
    and is_distance(rung, from, @aim?.row else rounds, @distance)
    // **Rule 10.** Directions to an aim never lead into a dead end.
    and if @aim is some(aim) and is_in_reach(rung, aim) {
      is_step_toward(rung, from, aim.row, @distance, @next)
    }
}

pub data Outlook {
  number: Int,
  row: Row,
  fresh_rows: List<Row>,
  warnings: List<Warning>,
  directions: Directions?,  // if there's an aim or a call, and a way there
  safe_row: Row?,           // if there's a warning of dead ends
}

pub spec fn Outlook.is_true_of(self, performance: Performance) -> Bool {
  rung = performance.rows
  @number == rung.size - 1
    and @row == rung[@number]
    and @fresh_rows == @row.neighbors().filter(next => not rung.has(next))
    // No warning is false, and none is left out.
    and (every warning: Warning { @warnings.has(warning) == warning.is_warranted(performance) })
    // **Rule 7.** A warning of dead ends comes with a row that really is safe.
    and (@safe_row is not none) == (any warning in @warnings { warning is :dead_ends(_, _) })
    and (if @safe_row is some(safe) {
      performance.is_fresh_and_near(safe) and has_way_home(rung, safe)
    })
    // Directions are only held back under that warning.
    and if @directions is some(way) {
      way.is_true_of(performance)
    } else {
      not needs_directions(performance) or @safe_row is not none
    }
}

pub fn Outlook.new(performance: Performance) -> Outlook {
  claim result.is_true_of(performance)

  // A row that has just been reached has its directions, even under a warning.
  claim (result.directions is not none) == needs_directions(performance)

  course = Course(performance)
  warnings = warnings_for(performance, course.home)
  has_dead_ends = warnings.any(warning => warning is :dead_ends(_, _))
  Outlook {
    number: performance.length(),
    row: performance.current(),
    fresh_rows: performance.fresh_rows(),
    warnings,
    directions: directions_for(performance, course),
    safe_row: if has_dead_ends { safe_row_of(performance) } else { none },
  }
}

// **Rule 7.** The safe row is the same, unless the next row will be the finish that was called.
pub spec fn Outlook.safe_moves_stand_in(self, later: Outlook, performance: Performance) -> Bool {
  later.safe_row == if is_finishing(performance) { none } else { @safe_row }
}

// Returns the outlook at the same row, after a call or a change of aim. Safe moves stand, since
// ringers may have asked for them, so directions that could disagree are left out.
pub fn Outlook.after_steering(take self, performance: Performance) -> Outlook {
  claim every before: Performance {
    if @is_true_of(before) and before.rows == performance.rows and not before.is_finish_called {
      result.is_true_of(performance) and @safe_moves_stand_in(result, performance)
    }
  } by {
    steering_leaves_the_warnings(before, performance)
  }

  if @safe_row is not none and not performance.is_finish_next() {
    return Outlook { ..self, directions: none }
  }

  Outlook(performance)
}

fn safe_row_of(performance: Performance) -> Row {
  proved require can_ring_on_and_return(performance) and not is_finishing(performance)
  claim performance.is_fresh_and_near(result) and has_way_home(performance.rows, result)

  conductor.choose_row(performance, [])
}

fn warnings_for(performance: Performance, ways_home: Ways) -> List<Warning> {
  proved require ways_home.goal == rounds and ways_home.rung == performance.rows
  claim every warning: Warning { result.has(warning) == warning.is_warranted(performance) }
  claim every warning in result {
    if warning is :dead_ends(_, _) {
      can_ring_on_and_return(performance) and not is_finishing(performance)
    }
  }

  if performance.is_finish_next() { return [] }

  distance = ways_home.distance_from(performance.current())
  fresh_count = performance.fresh_rows().size
  prove fresh_count == count_fresh_around(performance.rows, performance.current())
  if fresh_count == 0 {
    return [if distance == 1 { :boxed_in_beside_home } else { :boxed_in }]
  }

  dead_ends = count_dead_ends(performance.fresh_rows(), ways_home)
  prove dead_ends == count_dead_ends_around(performance.rows, performance.current())
  var warnings = List<Warning>()
  if fresh_count <= few_rows { warnings.push(:few_fresh_rows(fresh_count)) }
  if distance is none { warnings.push(:cut_off(performance.is_finish_called)) }

  // The ways in can only be used up from beside home, so that's the only place to mention them.
  if distance == 1 {
    ways_in = rounds.neighbors().count(row => not performance.rows.has(row))
    is_last_chance = dead_ends == fresh_count
    prove ways_in == count_fresh_around(performance.rows, rounds)
    prove is_last_chance == not can_ring_on_and_return(performance)
    if is_last_chance {
      warnings.push(:last_chance)
    } else if ways_in <= few_rows {
      warnings.push(:few_ways_in(ways_in))
    }
  }

  if 0 < dead_ends < fresh_count { warnings.push(:dead_ends(dead_ends, fresh_count)) }
  warnings
}

fn count_dead_ends(fresh_rows: [Row], ways_home: Ways) -> Int {
  proved require ways_home.goal == rounds
  claim result == fresh_rows.count(next => not has_way_home(ways_home.rung, next))
  claim (result < fresh_rows.size) == any next in fresh_rows { has_way_home(ways_home.rung, next) }

  var count = 0
  for next in fresh_rows {
    if ways_home.distance_from(next) is none { count += 1 }
  }

  count
}

fn directions_for(performance: Performance, course: Course) -> Directions? {
  proved require course.is_true_of(performance)
  claim (result is not none) == needs_directions(performance)
  claim if result is some(way) { way.is_true_of(performance) }

  if not performance.has_goal() { return none }
  distance = try course.to_goal().distance_from(performance.current())
  next = conductor.choose_row(performance, [])
  proof the_tower_steps_toward_the_aim(performance, distance, next)
  Directions { aim: performance.aim, distance, next }
}

pub fn Outlook.fresh_rows_with(self, bell: Bell, move: Move) -> Int {
  claim result == @fresh_rows.count(next => match move {
    :earlier => next.place_of(bell) < @row.place_of(bell)
    :hold => next.place_of(bell) == @row.place_of(bell)
    :later => next.place_of(bell) > @row.place_of(bell)
  })

  @fresh_rows.count(next => @row.move_to(next, bell) == move)
}
