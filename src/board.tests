import ./samples { completed_of }

const short = completed_of("214365")
const long = completed_of("214365 213465")

fn entry(id: Str, completed: Completed) -> Entry {
  Entry { id, completed, band: Band(), date: time.Date { year: 2027, month: 1, day: 7 } }
}

fn Board.numbers_on(self, page: Int, listing: Listing = :by_length) -> List<Int>? {
  @page(listing, page).map(lines => lines.map(line => line.number))
}

test "the longest comes first, and a tie goes to the earlier" {
  var board = Board {}
  expect board.page(:by_length, 1) is none
  for i, completed in [short, long, short, long] {
    expect board.add(entry("{i}", completed)) == i + 1
  }

  expect board.numbers_on(1) == [2, 4, 1, 3]
}

test "a save that's retried adds one entry" {
  var board = Board {}
  for _ in 0..2 { expect board.add(entry("a", short)) == 1 }
  expect board.numbers_on(1) == [1]
}

test "a page has twenty entries" {
  var board = Board {}
  for i in 0..21 { _ = board.add(entry("{i}", short)) }
  expect board.page(:by_length, 1)?.size == 20
  expect board.page(:by_length, 2) is some([Ranked { rank: 21, number: 21, .. }])
  expect board.page(:by_length, each(0, 3, Int.max_value())) is none
}

test "a flood of short performances pushes just one long one off a full board" {
  var board = Board {}
  for i in 0..3 { _ = board.add(entry("long {i}", long), capacity: 3) }
  for i in 0..5 { _ = board.add(entry("short {i}", short), capacity: 3) }
  expect board.numbers_on(1) == [1, 2, 8]
}

test "the board agrees with a plain list, through retries and when it's full" (
  saves: List<(Bool, Bool)>,
) {
  var board = Board {}, model = List<(Int, Int)>()  // Each is minus a length, and a number.
  for i, (is_long, is_retried) in saves {
    completed = if is_long { long } else { short }
    for _ in 0..=Int(is_retried) {
      expect board.add(entry("{i}", completed), capacity: 4) == i + 1
    }

    model.truncate(3)
    model.push((-completed.length(), i + 1))
    model.sort()
    expect board.numbers_on(1) == model.map(((_, number)) => number)
  }
}

// ## Music

// Each tune's length and count of named rows are written out, for the plain lists to go by.
table Tune       | rows: Str                                   | length: Int | named_count: Int {
  two_rows       | "214365"                                    | 2           | 0
  six_rows       | "214365 241635 241653 214635 124365"        | 6           | 0
  queens         | "132546 135246 132564 123546"               | 5           | 1
  slow_queens    | "132456 132546 135246 135264 132564 123546" | 7           | 1
  two_named_rows | "132546 135246 312564 321654 231564 213546" | 7           | 2
}

const tunes = Tune.all.map(tune => completed_of(tune.rows))

fn Board.add_tune(edit self, tune: Tune, capacity: Int = max_entries) -> Int {
  @add(entry("{@last_number}", tunes[Int(tune)]), capacity)
}

fn Board.all_numbers(self, listing: Listing) -> List<Int> {
  List
    .filled_by(@page_count(listing), i => @numbers_on(i + 1, listing) else panic("no such page"))
    .join([])
}

fn plain_music_list(entries: [(Int, Tune)]) -> List<Int> {
  entries
    .filter(((_, tune)) => tune.named_count > 0)
    .sorted_by(((number, tune)) => (-tune.named_count, tune.length, number))
    .map(((number, _)) => number)
}

test "the music has the most named rows first, then the fewest rows, then the earlier" (
  added: List<Tune>,
) {
  var board = Board {}
  entries = (added + added).map(tune => (board.add_tune(tune), tune))
  expect board.all_numbers(:by_music) == plain_music_list(entries)
}

test "the music has pages of twenty, which leave out the entries with no named row" {
  var board = Board {}
  for _ in 0..21 { _ = board.add_tune(:two_rows) + board.add_tune(:queens) }
  expect board.page_count(:by_music) == 2 and board.page(:by_music, 1)?.size == 20
  expect board.page(:by_music, 2) is some([Ranked { rank: 21, number: 42, .. }])
  expect board.page(:by_music, each(0, 3, Int.max_value())) is none
}

test "a full board keeps its shortest entry if that has the only named row" {
  var board = Board {}
  _ = board.add_tune(:queens)
  for _ in 1..10_000 { _ = board.add_tune(:six_rows) }
  expect board.add_tune(each(Tune.all)) == 10_001 and board.entries.size() == 10_000
  expect board.entry(1) is not none and board.entry(10_000) is none
}

test "a full board pushes off the lowest entry that wasn't on the first page of the music" (
  first_tune: Tune,
  added: List<Tune>,
) {
  var board = Board {}, model = List<(Int, Tune)>()
  for tune in List.filled(20, first_tune) + added + added {
    if model.size == 22 {
      spared = plain_music_list(model).first_items(20).map(number => number)
      others = model.filter(((number, _)) => not spared.has(number))
      lowest = others.min_by(((number, other)) => (other.length, -number))
      model.retain(kept => kept != lowest)
    }

    model.push((board.add_tune(tune, capacity: 22), tune))
    expect board.all_numbers(:by_length).sorted() == model.map(((number, _)) => number)
    expect board.all_numbers(:by_music) == plain_music_list(model)
  }
}

// ## The rules of every save
// The recorder never breaks them, so nothing else would notice if one were weakened.

// Returns whether this edit may be saved, to a board that has the numbers from 1 to `size`.
fn is_allowed(size: Int, make_edit: fn(edit Board)) -> Bool {
  var before = Board {}
  for i in 0..size { _ = before.add(entry("{i}", short)) }
  var after = copy before, tx = saved_state.fake_tx("", Moment.epoch())
  make_edit(edit after)
  saved_state.run_rules(before, after, edit tx)
  tx.broken_rule is none
}

test "no save may edit an entry, or lead to a number being used again" {
  expect is_allowed(2, board => { _ = board.add(entry("new", long)) })
  expect not is_allowed(2, board => board.entries.put(2, entry("new", long)))
  expect not is_allowed(2, board => board.entries.put(3, entry("new", long)))
  expect not is_allowed(2, board => board.last_number = 1)
}

test "an entry may only be dropped for a new one, on a board of 10,000" {
  expect is_allowed(10_000, board => { _ = board.add(entry("new", long)) })
  expect not is_allowed(10_000, board => board.entries.remove(1))
  expect not is_allowed(9_999, board => { _ = board.add(entry("new", long), capacity: 9_999) })
}
