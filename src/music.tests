import ./plain { long_walk, Style }
import ./samples { performance_along }

// Compares each named row with the plain account, and returns the reasons that any are out of
// reach.
fn check_reach(performance: Performance) -> List<Text> {
  (rung, from) = (Set.of(performance.rows), performance.current())
  var reasons = List<Text>()
  for i, (name, order) in plain.named_rows {
    (named, reach) = reach_of_each(performance)[i]
    expect named.name == name and "{named.row}" == order
    expect reach_of(performance, named) == reach
    match reach {
      :rung_at(number) => expect performance.rows[number] == named.row
      :in_reach(distance) => expect plain.distance_in_reach(rung, from, named.row) == distance
      :out_of_reach => {
        expect not rung.has(named.row) and plain.distance_in_reach(rung, from, named.row) is none
        if plain.distance(rung, from, named.row) is not none { reasons.push("only a dead end") }
        if plain.distance_home(rung, named.row) is not none { reasons.push("only no path") }
      }
    }
  }

  reasons
}

test "each named row's reach agrees with a plain search, at any row of a long performance" (
  style: Style,
  seed: u16,
  rows_left: u16,
) {
  rows = long_walk(style, seed)
  _ = check_reach(performance_along(rows[..rows.size - rows_left % rows.size]))
}

test "a dead end is out of reach, and so is a row that no path leads to" {
  (rows, reason) = each(
    (samples.at_last_chance, "only a dead end"),
    (samples.boxed_in_away_from_home, "only no path"),
  )

  expect check_reach(samples.performance_of(rows)) == List.filled(6, copy reason)
}
