import ./samples { completed_of }

const short = completed_of("214365")
const long = completed_of("214365 213465")

fn entry(id: Str, completed: Completed) -> Entry {
  Entry { id, completed, band: Band(), date: time.Date { year: 2027, month: 1, day: 7 } }
}

fn Board.numbers_on(self, page: Int) -> List<Int>? {
  @page(page).map(lines => lines.map(line => line.number))
}

test "the longest comes first, and a tie goes to the earlier" {
  var board = Board {}
  expect board.page(1) is none
  for i, completed in [short, long, short, long] {
    expect board.add(entry("{i}", completed)) == i + 1
  }

  expect board.numbers_on(1) == [2, 4, 1, 3]
}

test "a save that's retried adds one entry" {
  var board = Board {}
  for _ in 0..2 { expect board.add(entry("a", short)) == 1 }
  expect board.numbers_on(1) == [1]
}

test "a page has twenty entries" {
  var board = Board {}
  for i in 0..21 { _ = board.add(entry("{i}", short)) }
  expect board.page(1)?.size == 20
  expect board.page(2) is some([Ranked { rank: 21, number: 21, .. }])
  expect board.page(each(0, 3, Int.max_value())) is none
}

test "a flood of short performances pushes just one long one off a full board" {
  var board = Board {}
  for i in 0..3 { _ = board.add(entry("long {i}", long), capacity: 3) }
  for i in 0..5 { _ = board.add(entry("short {i}", short), capacity: 3) }
  expect board.numbers_on(1) == [1, 2, 8]
}

test "the board agrees with a plain list, through retries and when it's full" (
  saves: List<(Bool, Bool)>,
) {
  var board = Board {}, model = List<(Int, Int)>()  // Each is minus a length, and a number.
  for i, (is_long, is_retried) in saves {
    completed = if is_long { long } else { short }
    for _ in 0..=Int(is_retried) {
      expect board.add(entry("{i}", completed), capacity: 4) == i + 1
    }

    model.truncate(3)
    model.push((-completed.length(), i + 1))
    model.sort()
    expect board.numbers_on(1) == model.map(((_, number)) => number)
  }
}

// ## The rules of every save
// The recorder never breaks them, so nothing else would notice if one were weakened.

// Returns whether this edit may be saved, to a board that has the numbers from 1 to `size`.
fn is_allowed(size: Int, make_edit: fn(edit Board)) -> Bool {
  var before = Board {}
  for i in 0..size { _ = before.add(entry("{i}", short)) }
  var after = copy before, tx = saved_state.fake_tx("", Moment.epoch())
  make_edit(edit after)
  saved_state.run_rules(before, after, edit tx)
  tx.broken_rule is none
}

test "no save may edit an entry, or lead to a number being used again" {
  expect is_allowed(2, board => { _ = board.add(entry("new", long)) })
  expect not is_allowed(2, board => board.entries.put(2, entry("new", long)))
  expect not is_allowed(2, board => board.entries.put(3, entry("new", long)))
  expect not is_allowed(2, board => board.last_number = 1)
}

test "an entry may only be dropped for a new one, on a board of 10,000" {
  expect is_allowed(10_000, board => { _ = board.add(entry("new", long)) })
  expect not is_allowed(10_000, board => board.entries.remove(1))
  expect not is_allowed(9_999, board => { _ = board.add(entry("new", long), capacity: 9_999) })
}
