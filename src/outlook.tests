import ./samples {
  boxed_in_away_from_home, boxed_in_beside_home, cut_off_from_home, performance_of, random_walk,
}

// Returns the warnings after the first `count` of these rows.
fn warnings_after(rows: Str, count: Int) -> List<Warning> {
  Outlook(performance_of(rows.words().list()[..count].join(" "))).warnings
}

expect Outlook(Performance()).warnings == []
expect warnings_after(boxed_in_away_from_home, 13) == [:boxed_in]
expect warnings_after(boxed_in_beside_home, 12) == [:boxed_in_beside_home]

test "ringers are warned as they use up the rows around home" {
  expect warnings_after(cut_off_from_home, 8) == []
  expect warnings_after(cut_off_from_home, 9) == [:few_ways_in(3)]
  expect warnings_after(cut_off_from_home, 11) == [:few_ways_in(1)]
  expect warnings_after(cut_off_from_home, 12) == [:last_chance]
  expect warnings_after(cut_off_from_home, 13) == [:cut_off]
}

test "ringers are warned when three fresh rows or fewer are within reach" {
  var performance = Performance(), times_warned = 0
  for next in random_walk(seed: 1, max_length: 719).rows[1..] {
    _ = performance.ring(next)
    count = next.neighbors().count(near => not performance.rows.has(near))
    is_warned = Outlook(performance).warnings.has(:few_fresh_rows(count))
    expect is_warned == (1 <= count <= 3)
    if is_warned { times_warned += 1 }
  }

  expect times_warned > 0
}

test "there's nothing to warn of when the next row is the finish" {
  var performance = performance_of(boxed_in_beside_home)
  performance.call_finish()
  expect Outlook(performance).warnings == []
}
