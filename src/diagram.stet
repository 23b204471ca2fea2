// Draws a performance from top to bottom. Beside each row is a lane for each bell, which marks that
// bell's place, so the marks join up into its path.
import ./performance { Completed }
import ./row { Bell, bell_count, Move, rounds, Row }

pub fn draw(completed: Completed) -> Text {
  heading = "Row  Order   " + rounds.bells.map(bell => "Bell {bell}").join("  ")
  var lines: List<Text> = [heading]
  for number, row in completed.rows {
    lanes = rounds.bells.map(bell => lane(completed, number, bell))
    label: Text = if row.named() is some(named) { "  {named.name}" } else { "" }
    lines.push("{"{number}".pad_start(3)}  {row}  {lanes.join("  ")}{label}")
  }

  lines.join("\n")
}

// Draws one line of a bell's lane.
fn lane(completed: Completed, number: Int, bell: Bell) -> Text {
  proved require 0 <= number < completed.rows.size

  // The only mark is in the bell's place, and it joins up with the mark on the line above.
  spec here = completed.rows[number].bells
  spec above = completed.rows[max(number - 1, 0)].bells
  claim result.size == 6
  claim every place in 0..6 {
    if here[place] != bell {
      result[place] == '.'
    } else if number == 0 {
      result[place] == '0' + bell
    } else {
      (result[place] == '|' and above[place] == bell)
        or (result[place] == '/' and place < 5 and above[place + 1] == bell)
        or (result[place] == '\\' and place > 0 and above[place - 1] == bell)
    }
  }

  place = completed.rows[number].place_of(bell)
  ".".repeat(place) + mark(completed.rows, number, bell) + ".".repeat(bell_count - 1 - place)
}

// A path starts with the bell's number. After that, each mark slants the way that the bell came.
fn mark(rows: [Row], number: Int, bell: Bell) -> Text {
  if number == 0 { "{bell}" } else { stroke(rows[number - 1].move_to(rows[number], bell)) }
}

table stroke(move: Move) -> Str {
  :earlier => "/"
  :hold    => "|"
  :later   => "\\"
}
