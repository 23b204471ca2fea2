import ./plain
import ./samples { all_rows, cut_off_from_home, performance_of, random_walk, row_of }

test "the way home goes around the rows that have been rung" {
  expect Ways(Performance(), rounds).distance_from(rounds) == 0
  expect Ways(Performance(), rounds).distance_from(row_of("231456")) == 2

  // This uses all three rows that lie between 231456 and home.
  performance = performance_of("213546 213456 213465 231456")
  expect Ways(performance, rounds).distance_from(performance.current()) == 4
}

test "there's no way home once the rows around it are used up" {
  performance = performance_of(cut_off_from_home)
  expect Ways(performance, rounds).distance_from(performance.current()) is none
}

// This searches in the other direction, a whole layer at a time.
fn plain_distance(performance: Performance) -> Int? {
  var reached = Set.of([performance.current()])
  for distance in 0..=all_rows().size {
    if reached.has(rounds) { return distance }
    before = reached.keys()
    for row in before {
      reached.extend(row.neighbors().filter(next => not performance.rows[1..].has(next)))
    }

    if reached.size == before.size { break }
  }

  none
}

test "the distance home agrees with a plain search" {
  performance = random_walk(seed: each(0..8), max_length: each(3, 40, 200, 719))
  expect Ways(performance, rounds).distance_from(performance.current())
    == plain_distance(performance)
}

test "the distance to any other goal agrees with a plain search" (
  seed: u16,
  length: u8,
  pick: u16,
) {
  performance = random_walk(seed, max_length: 2 * Int(length))
  (from, goal) = (performance.current(), all_rows()[pick % 720])
  expect Ways(performance, goal).distance_from(from)
    == plain.distance(Set.of(performance.rows), from, goal)
}
