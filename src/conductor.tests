import ./plain { Style }
import ./row { NamedRow }
import ./samples {
  all_rows, beside_a_dead_end, boxed_in_away_from_home, performance_along, performance_of,
  random_walk, row_of,
}

fn wish(bell: Bell, move: Move, times_refused: Int = 0) -> Wish {
  Wish { bell, move, times_refused }
}

// This goes by the plain account of a move, and not by `Wish.is_granted`, which it checks.
fn granted_of(wishes: [Wish], from: Row, to: Row) -> List<Wish> {
  wishes.filter(each => plain.move_of(from, to, each.bell) == each.move)
}

expect choose_row(Performance(), []) == row_of("214365")

test "an unattended bell makes way for a ringer" {
  expect choose_row(Performance(), [wish(3, :earlier)]) == row_of("132546")
}

test "two wishes outweigh one, however often it's been refused" {
  wishes = [wish(1, :later), wish(2, :earlier), wish(3, :earlier, times_refused: 9)]
  expect "{choose_row(Performance(), wishes)}".starts_with("21")
}

test "a clash goes to the ringer who has been refused more" {
  expect choose_row(Performance(), [wish(1, :later, 1), wish(2, :hold)]).bells[0] == 2
  expect choose_row(Performance(), [wish(1, :later), wish(2, :hold, 1)]).bells[1] == 2
}

test "six ringers who all hold still get a fresh row, with just one swap" {
  next = choose_row(Performance(), all_wish(:hold))
  expect all_wish(:hold).count(each => each.is_granted(row.rounds, next)) == 4
}

fn all_wish(move: Move) -> List<Wish> { row.rounds.bells.map(bell => wish(bell, move)) }

test "a wish for the row before is refused" {
  wishes = [wish(1, :earlier), wish(2, :later), wish(3, :hold), wish(5, :hold)]
  expect choose_row(performance_of("213456"), wishes) != row.rounds
}

test "left alone, the conductor doesn't ring the last row that leads home" {
  performance =
    performance_of("124365 124356 213456 213465 214365 214356 123465 132465 132456 132546 123546")
  last_way_in = row_of("213546")
  expect choose_row(performance, [wish(1, :later), wish(4, :hold)]) != last_way_in

  // The ringers can insist.
  expect choose_row(performance, [wish(1, :later), wish(3, :hold), wish(4, :hold)]) == last_way_in
}

test "a way home comes before taking turns, but after the number of wishes" {
  performance = performance_of(beside_a_dead_end)
  wishes: List<Wish> = [wish(1, :earlier), wish(6, :later, times_refused: 9)]
  expect choose_row(performance, wishes) == row_of("125346")
  expect choose_row(performance, wishes + [wish(3, :later)]) == row_of("125634")
}

test "a repeat keeps no way home, so ringers who are boxed in still take turns" {
  performance = performance_of(boxed_in_away_from_home)
  from = performance.current()
  place = each(0..5)
  (first, second) = (from.bells[place], from.bells[place + 1])
  expect choose_row(performance, [wish(first, :later, 1), wish(second, :hold)]).bells[place + 1]
    == first
  expect choose_row(performance, [wish(first, :later), wish(second, :hold, 1)]).bells[place + 1]
    == second
}

test "once the finish is called, the conductor takes the shortest way home" {
  var performance = random_walk(seed: each(0..6), max_length: each(5, 60))
  performance.call_finish()
  distance = ways.Ways(performance, row.rounds).distance_from(performance.current())
    else panic("it's cut off")
  for _ in 1..distance {
    expect performance.ring(choose_row(performance, [])) is :going_on
  }

  expect performance.ring(choose_row(performance, [])) is :came_home(_)
}

test "an aim comes after wishes and taking turns" {
  var performance = performance_of("132546")
  performance.set_aim(:queens)
  expect choose_row(performance, []) == row_of("135246")
  expect choose_row(performance, [wish(1, :later)]).bells[1] == 1
  expect choose_row(performance, [wish(1, :later), wish(3, :hold)]) == row_of("135246")
  expect choose_row(performance, [wish(1, :later, 1), wish(3, :hold)]).bells[1] == 1
}

// This checks rules 2 to 4 from places alone, against all 720 rows.
test "whatever is wished, the row is the best of the fresh ones" (seed: u8, moves: [Move?; 6]) {
  performance = random_walk(seed, max_length: seed % 50)
  from = performance.current()
  wishes = row.rounds.bells.filter_map(bell => moves[bell - 1].map(move => wish(bell, move)))
  fresh = every_row.filter(to => {
    from.bells.all(bell => shift(from, to, bell).abs() <= 1) and not performance.rows.has(to)
  })

  chosen = choose_row(performance, wishes)
  expect fresh.is_empty() or fresh.has(chosen)
  for other in fresh {
    expect granted_of(wishes, from, other).size <= granted_of(wishes, from, chosen).size
  }
}

const every_row = all_rows()

fn shift(from: Row, to: Row, bell: Bell) -> Int { to.place_of(bell) - from.place_of(bell) }

test "left alone, the conductor keeps a way home and then heads for open ground" (
  seed: u16,
  length: u8,
) {
  performance = random_walk(seed, max_length: 2 * Int(length))
  rung = Set.of(performance.rows)
  chosen = merit(rung, choose_row(performance, []))
  for other in plain.fresh_near(rung, performance.current()) { expect merit(rung, other) <= chosen }
}

test "left alone and boxed in, the conductor picks its repeat in the same way" {
  rows = plain.long_walk(each(Style.all), each(0..10))
  (rung, near) = (Set.of(rows), plain.near(rows[rows.size - 1]))
  chosen = merit(rung, choose_row(performance_along(rows), []))
  expect near.has(row.rounds) or near.all(other => merit(rung, other) <= chosen)
}

fn merit(rung: Set<Row>, next: Row) -> (Bool, Int) {
  (plain.distance_home(rung, next) is not none, plain.fresh_near(rung, next).size)
}

test "beside a dead end, wishes come first, then a way home, then turns, then steering" (
  style: Style,
  seed: u16,
  asked: [(Move, u8)?; 6],
  is_called: Bool,
  aim: NamedRow?,
) {
  wishes = row.rounds.bells.filter_map(bell => {
    asked[bell - 1].map(((move, times_refused)) => wish(bell, move, times_refused))
  })

  var performance = until_a_dead_end(style, seed)
  (from, rung) = (performance.current(), Set.of(performance.rows))
  if aim is some(named) and plain.distance_in_reach(rung, from, named.row) is not none {
    performance.set_aim(named)
  }

  if is_called { performance.call_finish() }
  chosen = choose_row(performance, wishes)
  fresh = plain.fresh_near(rung, from)
  if (is_called or fresh.is_empty()) and plain.near(from).has(row.rounds) {
    expect chosen == row.rounds
    return
  }

  best = fresh.map(to => rank(performance, wishes, to)).max()
  expect not rung.has(chosen) and rank(performance, wishes, chosen) == best
}

// Rings a long walk, and stops early once a dead end is within reach.
fn until_a_dead_end(style: Style, seed: Int) -> Performance {
  var performance = Performance()
  for next in plain.long_walk(style, seed)[1..] {
    _ = performance.ring(next)
    if not plain.dead_ends_near(Set.of(performance.rows), next).is_empty() { break }
  }

  performance
}

// Higher is better, in the order that NOTES.md gives.
fn rank(performance: Performance, wishes: [Wish], to: Row) -> (Int, Bool, Int, Bool, Int, Int) {
  rung = Set.of(performance.rows)
  granted = granted_of(wishes, performance.current(), to)
  goal = if performance.is_finish_called { row.rounds } else { performance.aim?.row }
  distance = if goal is some(target) { plain.distance(rung, to, target) } else { none }
  (
    granted.size,
    plain.distance_home(rung, to) is not none,
    granted.sum(each => each.times_refused),
    distance is not none,
    -(distance else 0),
    plain.fresh_near(rung, to).size,
  )
}
