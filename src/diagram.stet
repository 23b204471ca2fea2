// Draws a performance from top to bottom. Beside each row is a lane for each bell, which marks that
// bell's place, so the marks join up into its path.
import ./performance { Completed }
import ./row { Bell, bell_count, Move, Place, rounds, Row }

pub fn draw(completed: Completed) -> Text {
  heading = "Row  Order   " + rounds.bells.map(bell => "Bell {bell}").join("  ")
  var lines: List<Text> = [heading]
  for number, row in completed.rows {
    lanes = rounds.bells.map(bell => lane(row.place_of(bell), mark(completed.rows, number, bell)))
    lines.push("{"{number}".pad_start(3)}  {row}  {lanes.join("  ")}")
  }

  lines.join("\n")
}

fn lane(place: Place, mark: Str) -> Text {
  ".".repeat(place) + mark + ".".repeat(bell_count - 1 - place)
}

// A path starts with the bell's number. After that, each mark slants the way that the bell came.
fn mark(rows: [Row], number: Int, bell: Bell) -> Text {
  if number == 0 { "{bell}" } else { stroke(rows[number - 1].move_to(rows[number], bell)) }
}

table stroke(move: Move) -> Str {
  :earlier => "/"
  :hold    => "|"
  :later   => "\\"
}
