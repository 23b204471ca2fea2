// Rows for tests, written as text.
import ./row { rounds, Row }

// Returns every row that changes can reach from rounds, nearest first.
pub fn all_rows() -> List<Row> {
  var rows: List<Row> = [rounds], seen = Set.of([rounds]), done = 0
  while done < rows.size {
    for next in rows[done].neighbors() {
      if seen.add(next) { rows.push(next) }
    }

    done += 1
  }

  rows
}

// Reads rows such as "214365 241635".
pub fn rows_of(text: Str) -> List<Row> {
  by_text = Map.of(all_rows(), row => ("{row}", row))
  text.words().map(word => by_text.get(word) else panic("{word} isn't a row"))
}

pub fn row_of(text: Str) -> Row { rows_of(text)[0] }
