// What ringers need to know about the current row in order to choose their next move.
import ./conductor
import ./performance { Performance }
import ./row { Bell, Move, rounds, Row }
import ./ways_home { WaysHome }

// The shortest way home takes `distance` rows, of which `next` is the first.
pub data Directions { distance: Int, next: Row }

// Ringers are warned when this many fresh rows are left, out of the twelve around a row.
const few_rows = 3

pub type Warning =
  | few_fresh_rows(Int)
  | boxed_in
  | boxed_in_beside_home
  | few_ways_in(Int)  // Few of the rows around rounds are still fresh.
  | last_chance       // Rounds is one change away, and can't be reached by any other fresh row.
  | cut_off

pub data Outlook {
  number: Int,
  row: Row,
  fresh_rows: List<Row>,
  warnings: List<Warning>,
  directions: Directions?,  // once the finish has been called, if there's a way home
}

pub fn Outlook.new(performance: Performance) -> Outlook {
  claim result.number == performance.rows.size - 1 and result.row == performance.rows[result.number]

  ways_home = WaysHome(performance)
  Outlook {
    number: performance.length(),
    row: performance.current(),
    fresh_rows: performance.fresh_rows(),
    warnings: warnings_for(performance, ways_home),
    directions: directions_home(performance, ways_home),
  }
}

fn warnings_for(performance: Performance, ways_home: WaysHome) -> List<Warning> {
  distance = ways_home.distance_from(performance.current())
  if distance == 1 and performance.is_finish_called { return [] }

  fresh_count = performance.fresh_rows().size
  if fresh_count == 0 {
    return [if distance == 1 { :boxed_in_beside_home } else { :boxed_in }]
  }

  var warnings = List<Warning>()
  if fresh_count <= few_rows { warnings.push(:few_fresh_rows(fresh_count)) }
  if distance is none { warnings.push(:cut_off) }

  // The ways in can only be used up from beside home, so that's the only place to mention them.
  if distance == 1 {
    ways_in = rounds.neighbors().count(row => not performance.rows.has(row))
    if performance.fresh_rows().all(next => ways_home.distance_from(next) is none) {
      warnings.push(:last_chance)
    } else if ways_in <= few_rows {
      warnings.push(:few_ways_in(ways_in))
    }
  }

  warnings
}

fn directions_home(performance: Performance, ways_home: WaysHome) -> Directions? {
  if not performance.is_finish_called { return none }
  distance = try ways_home.distance_from(performance.current())
  Directions { distance, next: conductor.choose_row(performance, []) }
}

pub fn Outlook.fresh_rows_with(self, bell: Bell, move: Move) -> Int {
  @fresh_rows.count(next => @row.move_to(next, bell) == move)
}
