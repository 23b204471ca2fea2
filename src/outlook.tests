import ./plain { long_walk, Style }
import ./samples {
  boxed_in_away_from_home, boxed_in_beside_home, cut_off_from_home, performance_along,
  performance_of, random_walk,
}

// Returns the warnings after the first `count` of these rows.
fn warnings_after(rows: Str, count: Int) -> List<Warning> {
  Outlook(performance_of(rows.words().list()[..count].join(" "))).warnings
}

expect Outlook(Performance()).warnings == []
expect warnings_after(boxed_in_away_from_home, 13) == [:boxed_in]
expect warnings_after(boxed_in_beside_home, 12) == [:boxed_in_beside_home]

test "ringers are warned as they use up the rows around home" {
  expect warnings_after(cut_off_from_home, 8) == []
  expect warnings_after(cut_off_from_home, 9) == [:few_ways_in(3)]
  expect warnings_after(cut_off_from_home, 11) == [:few_ways_in(1)]
  expect warnings_after(cut_off_from_home, 12) == [:last_chance]
  expect warnings_after(cut_off_from_home, 13) == [:cut_off(false)]
}

test "ringers are warned when three fresh rows or fewer are within reach" {
  var performance = Performance(), times_warned = 0
  for next in random_walk(seed: 1, max_length: 719).rows[1..] {
    _ = performance.ring(next)
    count = next.neighbors().count(near => not performance.rows.has(near))
    is_warned = Outlook(performance).warnings.has(:few_fresh_rows(count))
    expect is_warned == (1 <= count <= 3)
    if is_warned { times_warned += 1 }
  }

  expect times_warned > 0
}

test "there's nothing to warn of when the next row is the finish" {
  var performance = performance_of(boxed_in_beside_home)
  performance.call_finish()
  expect Outlook(performance).warnings == []
}

// ## Long performances

// Compares all that ringers are shown with the plain account, and returns the warnings.
fn check_outlook(performance: Performance) -> List<Warning> {
  outlook = Outlook(performance)
  rung = Set.of(performance.rows)
  row = performance.current()
  expect outlook.warnings == plain.warnings(performance.rows, performance.is_finish_called)

  fresh = plain.fresh_near(rung, row)
  for bell in rounds.bells {
    for move in Move.all {
      expect outlook.fresh_rows_with(bell, move)
        == fresh.count(next => plain.move_of(row, next, bell) == move)
    }
  }

  expect outlook.directions?.distance
    == if performance.is_finish_called { plain.distance_home(rung, row) } else { none }
  if outlook.directions is some(way) {
    expect fresh.has(way.next) or (way.next == rounds and way.distance == 1)
    expect plain.distance_home(rung, way.next) == way.distance - 1
  }

  expect (outlook.safe_row is not none) == (outlook.warnings.last() is some(:dead_ends(_, _)))
  if outlook.safe_row is some(safe) {
    expect fresh.has(safe) and not plain.dead_ends_near(rung, row).has(safe)
    expect outlook.directions is none or outlook.directions?.next == safe
  }

  outlook.warnings
}

// Checks the outlook at each row from `first` to `last`, with and without a call. Returns the
// warnings that came up without one.
fn check_walk(rows: [Row], first: Int = 1, last: Int = 720) -> List<Warning> {
  var performance = Performance(), given = List<Warning>()
  for next in rows[1..].first_items(last) {
    _ = performance.ring(next)
    if performance.length() < first { continue }
    given += check_outlook(performance)

    var called = copy performance
    called.call_finish()
    _ = check_outlook(called)
  }

  given
}

test "the outlook agrees with a plain search at every row of a long performance" {
  (style, seed, min_rows, expected) = each(
    (Style.wandering, 5, 400, Warning.few_ways_in(3)),
    (Style.tidy, 2, 600, Warning.last_chance),
    (Style.tidy, 11, 720, Warning.cut_off(false)),
    (Style.tidy, 74, 500, Warning.boxed_in_beside_home),
    (Style.homesick, 4, 500, Warning.few_ways_in(1)),
  )

  // A walk that was short, or never met its warning, would show little.
  rows = long_walk(style, seed)
  expect rows.size >= min_rows
  expect check_walk(rows).has(expected)
}

test "the outlook agrees with a plain search late in any performance" (
  style: Style,
  seed: u16,
  rows_left: u8,
) {
  rows = long_walk(style, seed)
  number = max(rows.size - 1 - rows_left, 1)
  _ = check_walk(rows, first: number, last: number + 3)
}

test "directions to an aim in reach take a shortest path, and agree with the safe moves" (
  style: Style,
  seed: u16,
  rows_left: u16,
  aim: NamedRow,
) {
  rows = long_walk(style, seed)
  var performance = performance_along(rows[..rows.size - rows_left % rows.size])
  rung = Set.of(performance.rows)
  distance = plain.distance_in_reach(rung, performance.current(), aim.row) else return

  performance.set_aim(aim)
  outlook = Outlook(performance)
  way = outlook.directions else panic("there are no directions")
  expect way.aim == aim and way.distance == distance
  expect plain.fresh_near(rung, performance.current()).has(way.next)
  expect plain.distance(rung, way.next, aim.row) == distance - 1
  expect plain.distance_home(rung, way.next) is not none
  expect outlook.safe_row is none or outlook.safe_row == way.next
  expect outlook.warnings == plain.warnings(performance.rows, false)
}
