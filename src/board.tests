import ./samples { completed_of }

const short = completed_of("214365")
const long = completed_of("214365 213465")

fn entry(id: Str, completed: Completed) -> Entry {
  Entry { id, completed, band: Band(), date: time.Date { year: 2027, month: 1, day: 7 } }
}

fn Board.numbers_on(self, page: Int) -> List<Int>? {
  @page(page).map(lines => lines.map(line => line.number))
}

test "the longest comes first, and a tie goes to the earlier" {
  var board = Board {}
  expect board.page(1) is none
  for i, completed in [short, long, short, long] {
    expect board.add(entry("{i}", completed)) == i + 1
  }

  expect board.numbers_on(1) == [2, 4, 1, 3]
}

test "a save that's retried adds one entry" {
  var board = Board {}
  for _ in 0..2 { expect board.add(entry("a", short)) == 1 }
  expect board.numbers_on(1) == [1]
}

test "a page has twenty entries" {
  var board = Board {}
  for i in 0..21 { _ = board.add(entry("{i}", short)) }
  expect board.page(1)?.size == 20
  expect board.page(2) is some([Ranked { rank: 21, number: 21, .. }])
  expect board.page(each(0, 3, Int.max_value())) is none
}

test "a flood of short performances pushes just one long one off a full board" {
  var board = Board {}
  for i in 0..3 { _ = board.add(entry("long {i}", long), capacity: 3) }
  for i in 0..5 { _ = board.add(entry("short {i}", short), capacity: 3) }
  expect board.numbers_on(1) == [1, 2, 8]
}
