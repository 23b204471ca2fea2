// A slow, obvious account of the ground around a row, for tests to compare with. It goes by the
// bells' places alone, and takes only the list of all 720 rows from the code that it checks.
import random
import ./outlook { Warning }
import ./row { Bell, Move, rounds, Row }
import ./samples { all_rows }

fn shift(from: Row, to: Row, bell: Bell) -> Int {
  (to.bells.find(bell) else panic("a bell is missing"))
    - (from.bells.find(bell) else panic("a bell is missing"))
}

pub fn move_of(from: Row, to: Row, bell: Bell) -> Move {
  match shift(from, to, bell) {
    -1 => :earlier
    0 => :hold
    1 => :later
    else => panic("a bell has jumped")
  }
}

const rows_near = table_of_near_rows()

// A row that's next to rounds reads as a change: it says which place each bell comes from.
fn table_of_near_rows() -> Map<Row, List<Row>> {
  rows = all_rows()
  by_bells = Map.of(rows, row => (copy row.bells[..], row))
  changes =
    rows.filter(to => to != rounds and to.bells.all(bell => shift(rounds, to, bell).abs() <= 1))
  Map.of(rows, from => {
    (from, changes.map(change => by_bells[change.bells.map(place => from.bells[place - 1])]))
  })
}

pub fn near(row: Row) -> List<Row> { rows_near[row] }

pub fn fresh_near(rung: Set<Row>, row: Row) -> List<Row> {
  near(row).filter(next => not rung.has(next))
}

pub fn distance_home(rung: Set<Row>, from: Row) -> Int? { distance(rung, from, rounds) }

// Searches forward, a whole layer at a time.
pub fn distance(rung: Set<Row>, from: Row, goal: Row) -> Int? {
  if from == goal { return 0 }
  var reached = Set.of([from]), layer: List<Row> = [from], changes = 1
  while not layer.is_empty() {
    if layer.any(row => near(row).has(goal)) { return changes }
    var next_layer = List<Row>()
    for next in layer.flat_map(row => fresh_near(rung, row)) {
      if reached.add(next) { next_layer.push(next) }
    }

    layer = next_layer
    changes += 1
  }

  none
}

pub fn dead_ends_near(rung: Set<Row>, row: Row) -> List<Row> {
  fresh_near(rung, row).filter(next => distance_home(rung, next) is none)
}

// Returns the warnings that NOTES.md promises after these rows.
pub fn warnings(rows: [Row], is_called: Bool) -> List<Warning> {
  rung = Set.of(rows)
  row = rows[rows.size - 1]
  fresh = fresh_near(rung, row)
  is_beside_home = near(row).has(rounds)
  if is_beside_home and is_called { return [] }
  if fresh.is_empty() {
    return [if is_beside_home { :boxed_in_beside_home } else { :boxed_in }]
  }

  shortage: List<Warning> = if fresh.size <= 3 { [:few_fresh_rows(fresh.size)] } else { [] }
  if fresh.all(next => distance_home(rung, next) is none) {
    return shortage + [if is_beside_home { :last_chance } else { :cut_off(is_called) }]
  }

  ways_in = fresh_near(rung, rounds).size
  dead_ends = dead_ends_near(rung, row).size
  var given = shortage
  if is_beside_home and ways_in <= 3 { given.push(:few_ways_in(ways_in)) }
  if dead_ends > 0 { given.push(:dead_ends(dead_ends, fresh.size)) }
  given
}

pub const named_rows: List<(Text, Text)> = [
  ("queens", "135246"),
  ("kings", "531246"),
  ("tittums", "142536"),
  ("hagdyke", "341256"),
  ("seesaw", "321654"),
  ("backrounds", "654321"),
]

pub fn name_of(row: Row) -> Text? { named_rows.first_where(((_, order)) => order == "{row}")?.0 }

pub fn count_named(rows: [Row]) -> Int { rows.count(row => name_of(row) is not none) }

// Returns none if the goal is out of reach.
pub fn distance_in_reach(rung: Set<Row>, from: Row, goal: Row) -> Int? {
  if rung.has(goal) or distance_home(rung, goal) is none { return none }
  distance(rung, from, goal)
}

// A band that wanders is soon boxed in. One that's tidy rings the rows with the least room first,
// and gets near to 720. One that's homesick wanders off, and then rings around home.
pub type Style = wandering | tidy | homesick

// Returns the rows from rounds until no fresh row is within reach.
pub fn long_walk(style: Style, seed: Int) -> List<Row> {
  var rows: List<Row> = [rounds], rung = Set.of([rounds]), rng = random.new(seed)
  loop {
    var fresh = fresh_near(rung, rows[rows.size - 1])
    rng.shuffle(edit fresh)
    next = fresh.min_by(row => match style {
      :wandering => 0
      :tidy => fresh_near(rung, row).size
      :homesick => if rows.size < 200 {
        0
      } else {
        row.bells.sum(bell => shift(rounds, row, bell).abs())
      }
    }) else return rows

    rows.push(next)
    rung.add(next)
  }
}
