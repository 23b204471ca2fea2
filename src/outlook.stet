// What ringers need to know about the current row in order to choose their next move.
import ./conductor
import ./performance { Performance }
import ./row { Bell, Move, Row }
import ./ways_home { WaysHome }

// The shortest way home takes `distance` rows, of which `next` is the first.
pub data Directions { distance: Int, next: Row }

// There are directions once the finish has been called, if there's a way home.
pub data Outlook { number: Int, row: Row, fresh_rows: List<Row>, directions: Directions? }

pub fn Outlook.new(performance: Performance) -> Outlook {
  Outlook {
    number: performance.length(),
    row: performance.current(),
    fresh_rows: performance.fresh_rows(),
    directions: directions_home(performance),
  }
}

fn directions_home(performance: Performance) -> Directions? {
  if not performance.is_finish_called { return none }
  distance = try WaysHome(performance).distance_from(performance.current())
  Directions { distance, next: conductor.choose_row(performance, []) }
}

pub fn Outlook.fresh_rows_with(self, bell: Bell, move: Move) -> Int {
  @fresh_rows.count(next => @row.move_to(next, bell) == move)
}
