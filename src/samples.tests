// Rows and performances for tests, written as text.
import random
import ./performance { Completed, Performance }
import ./row { rounds, Row }

// Returns every row that changes can reach from rounds, nearest first.
pub fn all_rows() -> List<Row> {
  var rows: List<Row> = [rounds], seen = Set.of([rounds]), done = 0
  while done < rows.size {
    for next in rows[done].neighbors() {
      if seen.add(next) { rows.push(next) }
    }

    done += 1
  }

  rows
}

// Reads rows such as "214365 241635".
pub fn rows_of(text: Str) -> List<Row> {
  by_text = Map.of(all_rows(), row => ("{row}", row))
  text.words().map(word => by_text.get(word) else panic("{word} isn't a row"))
}

pub fn row_of(text: Str) -> Row { rows_of(text)[0] }

// Rings the rows, which all have to be fresh, from rounds.
pub fn performance_of(text: Str) -> Performance { performance_along(rows_of("{rounds} {text}")) }

// Returns the performance that has these rows, of which the first is rounds.
pub fn performance_along(rows: [Row]) -> Performance {
  var performance = Performance()
  for next in rows[1..] {
    if not performance.fresh_rows().has(next) { panic("{next} can't be rung here") }
    _ = performance.ring(next)
  }

  performance
}

// These two use up every row next to their last one.
pub const boxed_in_beside_home =
  "124356 214356 241356 241365 241635 214635 124635 124365 123465 213456 213465 214365"

pub const boxed_in_away_from_home =
  "213465 231465 324156 234156 234165 321465 324165 321456 321546 231546 213456 213546 231456"

// This one uses up every row next to rounds, and then moves away.
pub const cut_off_from_home =
  "124365 124356 213456 213465 214365 214356 123465 132465 132456 132546 123546 213546 231456"

// This one ends at the last chance to get home.
pub const at_last_chance =
  "123465 124356 124365 213465 214356 214365 213456 213546 123546 132546 132456 132465"

// Of the six fresh rows that can follow this one, 125346 is a dead end.
pub const beside_a_dead_end =
  "123546 123564 125364 152364 152346 152436 125436 215436 215346 213546 213564 215364"

// This one ends beside home, with a dead end within reach.
pub const dead_end_beside_home =
  "213465 213456 231465 234156 324156 321465 234165 324165 321456 321546 231546 213546"

// Here 143265 is a dead end. The shortest way home starts with other moves than the safe ones, and
// bell 1's move on it, with bell 5's safe move, would ring that dead end.
pub const where_steering_differs =
  "132465 134256 143256 412356 142365 142356 412365 413256 413265 413625 143625 134625 134265"

// Rings fresh rows at random, and stops early if it's boxed in.
pub fn random_walk(seed: Int, max_length: Int) -> Performance {
  var performance = Performance(), rng = random.new(seed)
  while performance.length() < max_length {
    next = rng.choice(performance.fresh_rows()) else break
    _ = performance.ring(next)
  }

  performance
}

// Rings the rows, the last of which has to be next to rounds, and finishes.
pub fn completed_of(text: Str) -> Completed {
  var performance = performance_of(text)
  performance.call_finish()
  if not performance.choices().has(rounds) { panic("it isn't next to rounds") }
  :came_home(completed) = performance.ring(rounds) else panic("rounds always comes home")
  completed
}
