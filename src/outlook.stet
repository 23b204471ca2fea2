// What ringers need to know about the current row in order to choose their next move.
import ./performance { Performance }
import ./row { Bell, Move, Row }

pub data Outlook { number: Int, row: Row, fresh_rows: List<Row> }

pub fn Outlook.new(performance: Performance) -> Outlook {
  Outlook {
    number: performance.length(),
    row: performance.current(),
    fresh_rows: performance.fresh_rows(),
  }
}

pub fn Outlook.fresh_rows_with(self, bell: Bell, move: Move) -> Int {
  @fresh_rows.count(next => @row.move_to(next, bell) == move)
}
