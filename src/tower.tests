import ./samples {
  boxed_in_away_from_home, boxed_in_beside_home, cut_off_from_home, row_of, rows_of,
  where_steering_differs,
}

// Returns a tower in which the named players hold ropes 1, 2 and so on.
fn tower_with(names: [Name]) -> Tower {
  var tower = Tower()
  for name in names { _ = tower.take_rope(name, tower.spare_bell(now()), now()) }
  tower
}

fn now() -> MonotonicTime { Clock.monotonic() }

// ## Ropes

test "a rope has one ringer, and a ringer has one rope" {
  var tower = tower_with(["ann"])
  expect tower.take_rope("bob", 1, now()) fails :rope_is_held("ann")
  expect tower.take_rope("ann", 2, now()) fails :has_rope(1)
  expect tower.drop_rope("bob") fails :has_no_rope

  expect tower.drop_rope("ann") == [:dropped_rope("ann", 1)]
  expect tower.take_rope("bob", 1, now()) == [:took_rope("bob", 1)]
}

test "six silent players can't keep a newcomer out" {
  var tower = tower_with(["a", "b", "c", "d", "e", "f"])
  expect tower.spare_bell(now() + 119s) fails :all_ropes_held
  expect tower.spare_bell(now() + 2m) == 1
  expect tower.take_rope("gil", 1, now() + 2m) == [:lost_rope("a", 1), :took_rope("gil", 1)]
}

test "a wish or a vote keeps a rope from being taken over" {
  var tower = tower_with(["ann", "bob"])
  _ = tower.play_rows("214365")
  _ = tower.ask("ann", :hold, now() + 1m) + tower.vote_to_finish("bob", now() + 1m)
  expect tower.take_rope("cy", each(1, 2), now() + 179s) fails :rope_is_held(_)
}

// ## Wishes

const full_band: List<Name> = ["a", "b", "c", "d", "e", "f"]

// Makes a wish, and returns all the news that follows.
fn Tower.play(edit self, name: Name, move: Move) -> List<News> {
  @ask(name, move, now()) + @advance(now())
}

// A full band asks for each of these rows. Returns the news of the last.
fn Tower.play_rows(edit self, rows: Str) -> List<News> {
  var news = List<News>()
  for to in rows_of(rows) {
    from = @performance.current()
    for ringer in copy @ringers { news = @play(ringer.name, from.move_to(to, ringer.bell)) }
  }

  news
}

test "a row is rung once every ringer has asked, and the latest wish counts" {
  var tower = tower_with(["ann", "bob"])
  expect tower.play("ann", :later) == [:asked("ann", 1, :later)]
  expect tower.play("ann", :hold) == [:asked("ann", 1, :hold)]
  expect tower.play("bob", :later) is [:reached(_)]
  expect tower.performance.rows == rows_of("123456 132546")
  expect tower.ringers.all(ringer => ringer.request is none)
}

test "a row doesn't wait for a ringer who has left" {
  var tower = tower_with(["ann", "bob"])
  _ = tower.play("ann", :hold)
  _ = tower.drop_rope("bob")
  expect tower.advance(now()) is [:reached(_)]
}

test "a watcher can't ask, and no bell can leave the row" {
  var tower = tower_with(full_band)
  expect tower.play("gil", :hold) fails :has_no_rope
  expect tower.play("a", :earlier) fails :already_first
  expect tower.play("f", :later) fails :already_last
}

test "a refusal is remembered until a wish is granted" {
  var tower = tower_with(["ann", "bob"])
  _ = tower.play("ann", :later)
  expect tower.play("bob", :hold) is [:refused("bob", :hold), :reached(_)]
  expect tower.ringers.map(ringer => ringer.times_refused) == [0, 1]

  // They clash again, and this time it goes bob's way.
  _ = tower.play("ann", :hold)
  expect tower.play("bob", :later) is [:refused("ann", :hold), :reached(_)]
  expect tower.ringers.map(ringer => ringer.times_refused) == [1, 0]
}

test "a band that's boxed in repeats a row, and starts again" {
  var tower = tower_with(full_band)
  news = tower.play_rows("{boxed_in_away_from_home} 321456")
  expect news == [:repeated(14, row_of("321456"), 8), :reached(Outlook(Performance()))]
  expect tower.performance.length() == 0 and tower.ringers.size == 6
}

test "a band that's boxed in beside home is brought home" {
  var tower = tower_with(full_band)
  [:came_home(completed, _), _] =
    tower.play_rows("{boxed_in_beside_home} 123456") else panic("it didn't come home")
  expect completed.rows == rows_of("123456 {boxed_in_beside_home} 123456")
}

// ## Rows that the clock rings

test "a row waits eight seconds from its first wish, however that's changed" {
  var tower = tower_with(["ann", "bob"])
  expect tower.advance(now() + 1h) == []

  _ = tower.ask("ann", :hold, now())
  _ = tower.ask("ann", :later, now() + 5s)
  expect tower.advance(now() + 7999ms) == []
  expect tower.advance(now() + 8s) is [:reached(_)]
  expect tower.deadline() is none
}

test "a wish leaves with its ringer" {
  var tower = tower_with(["ann", "bob"])
  _ = tower.play("ann", :hold)
  _ = tower.drop_rope("ann")
  expect tower.advance(now() + 1m) == []
}

// Only ann asks, and the row is rung at its deadline.
fn Tower.play_without_bob(edit self) -> List<News> { @play("ann", :hold) + @advance(now() + 8s) }

test "a ringer who misses three rows running loses their rope" {
  var tower = tower_with(["ann", "bob"])
  for _ in 0..2 { _ = tower.play_without_bob() }
  _ = tower.play("bob", :hold) + tower.play("ann", :hold)
  for _ in 0..2 { _ = tower.play_without_bob() }
  expect tower.ringers.size == 2
  expect tower.play_without_bob().last() == :lost_rope("bob", 2)
  expect tower.ringers.size == 1
}

test "an aim rings nothing, and changes no wish and no deadline" {
  var tower = tower_with(["ann", "bob"])
  _ = tower.play("ann", :later)
  before = copy tower
  expect tower.set_aim(each("ann", "bob"), :kings) + tower.advance(now() + 5s)
    is [:aimed(_, some(:kings)), :reached(Outlook { number: 0, .. })]
  expect tower.ringers == before.ringers and tower.deadline() == now() + 8s
}

// ## Finishing

fn Tower.vote(edit self, name: Name) -> List<News> {
  @vote_to_finish(name, now()) + @advance(now())
}

test "it takes more than half of the ringers to call the finish" {
  var tower = tower_with(["ann", "bob"])
  expect tower.vote("ann") fails :not_started
  _ = tower.play_rows("214365")
  expect tower.vote("cy") fails :has_no_rope
  expect tower.vote("ann") == [:wants_finish("ann", Count { votes: 1, needed: 2 })]
  expect tower.vote("ann") fails :already_voted(Count { votes: 1, needed: 2 })
  expect tower.vote("bob") is [:finish_called, :reached(_)]
  expect tower.vote("ann") fails :already_called

  // The call stands when newcomers arrive.
  for name in full_band[..2] { _ = tower.take_rope(name, tower.spare_bell(now()), now()) }
  expect tower.play_rows("123456") is [:came_home(_, _), :reached(_)]
  expect not tower.performance.is_finish_called and tower.count_at(now()).votes == 0
}

test "a vote is carried when the ringer who was against it leaves" {
  var tower = tower_with(["ann", "bob"])
  _ = tower.play_rows("214365") + tower.vote("ann") + tower.play("ann", :hold)
  _ = tower.drop_rope("bob")
  expect tower.advance(now()) is [:finish_called, _, :refused("ann", :hold), :came_home(_, _), _]
}

// A full band has rung a row, and its first ringer has just voted.
fn tower_with_a_vote() -> Tower {
  var tower = tower_with(full_band)
  _ = tower.play_rows("214365") + tower.vote("a")
  tower
}

test "ringers who have long been silent still get thirty seconds to answer a vote" {
  var tower = tower_with(["ann", "bob"])
  _ = tower.play_rows("214365")
  voted = now() + 1h
  expect tower.vote_to_finish("ann", voted) == [:wants_finish("ann", Count { votes: 1, needed: 2 })]
  expect tower.deadline() == voted + 30s
  expect tower.advance(voted + 29_999ms) == []
  expect tower.advance(voted + 30s) is [:finish_called, :reached(_)]
  expect tower.deadline() is none and tower.ringers.size == 2
}

test "a ringer who was left out counts again on asking, voting or taking a rope" {
  var tower = tower_with_a_vote()
  for name in full_band[1..3] { _ = tower.ask(name, :hold, now() + 29s) }
  later = now() + 31s
  expect tower.advance(later) == [] and tower.count_at(later).needed == 2
  _ = match each(0..3) {
    0 => tower.ask("d", :hold, later)
    1 => tower.vote_to_finish("d", later)
    else => tower.drop_rope("d") + tower.take_rope("d", 4, later)
  }

  expect tower.advance(later) == [] and tower.count_at(later).needed == 3
}

test "the thirty seconds run from the oldest vote that still stands" {
  var tower = tower_with_a_vote()
  _ = tower.vote_to_finish("b", now() + 10s)
  expect tower.deadline() == now() + 30s
  _ = tower.drop_rope("a")
  expect tower.deadline() == now() + 40s
  _ = tower.drop_rope("b")
  expect tower.deadline() is none and tower.advance(now() + 1h) == []
}

test "calling the finish with no way home ends the performance" {
  var tower = tower_with(full_band)
  _ = tower.play_rows(cut_off_from_home) + tower.play("f", :hold)
  for name in full_band[..3] { _ = tower.vote(name) }
  expect tower.vote("d") is [:finish_called, _, :gave_up, :reached(_)]
  expect tower.performance.length() == 0 and tower.deadline() is none
}

test "a wish that ends with its performance has kept its ringer from being silent until then" {
  var tower = tower_with(full_band)
  _ = tower.play_rows(cut_off_from_home) + tower.vote("a") + tower.vote("b")
  _ = tower.ask("f", :hold, now() + 25s)
  ended = now() + 30s
  expect tower.advance(ended).has(:gave_up)

  expect tower.take_rope("gil", 5, now() + 2m).has(:lost_rope("e", 5))
  expect tower.take_rope("hal", 6, ended + 119_999ms) fails :rope_is_held("f")
  expect tower.take_rope("hal", 6, ended + 2m).has(:lost_rope("f", 6))
}

test "ringers who follow the directions are home when they were told" (
  size: u8,
  moves: List<Move>,
) {
  var tower = tower_with(full_band[..size % 6 + 1])
  for move in [Move.hold] + moves.first_items(8) {
    for ringer in copy tower.ringers {
      _ = tower.play(ringer.name, move) catch _ { tower.play(ringer.name, :hold) }
    }
  }

  for name in full_band[..tower.count_at(now()).needed] { _ = tower.vote(name) }
  promised = Outlook(tower.performance).directions?.distance else panic("it's cut off")
  for left in reverse 0..promised {
    way = Outlook(tower.performance).directions else panic("it's cut off")
    expect (tower.play_rows("{way.next}") is [:came_home(_, _), _]) == (left == 0)
  }
}

test "a performance is credited to those who rang in it, even if they've left" {
  var tower = tower_with(["ann", "bob"])
  _ = tower.play_rows("214365") + tower.drop_rope("bob") + tower.vote("ann")
  _ = tower.take_rope("idle", 6, now()) + tower.play("ann", :earlier)
  [:came_home(_, band), ..] = tower.advance(now() + 8s) else panic("it didn't come home")
  expect "{band}" == "ann, bob"
  expect "{tower.band}" == ""
}

// ## Votes that lapse

// Everyone but `absent` asks to hold, for this many rows. Returns the news of the last.
fn Tower.ring_on(edit self, row_count: Int, absent: [Name] = []) -> List<News> {
  var news = List<News>()
  for _ in 0..row_count {
    for ringer in @ringers.filter(ringer => not absent.has(ringer.name)) {
      _ = @ask(ringer.name, :hold, now())
    }

    news = @advance(now() + 8s).filter(item => item is not :refused(_, _))
  }

  news
}

test "votes lapse in rope order after the row's other news, but not one that goes with its rope" {
  var tower = Tower()
  for bell in rounds.bells.reversed() { _ = tower.take_rope(full_band[bell - 1], bell, now()) }
  _ = tower.ring_on(1) + tower.vote("e") + tower.vote("c") + tower.vote("a") + tower.ring_on(7)
  expect tower.ring_on(3, absent: ["c"])
    is [:reached(_), :lost_rope("c", 3), :vote_lapsed("a"), :vote_lapsed("e")]
  expect tower.deadline() is none
}

test "a rope that's lost at the ninth row can carry a vote, but not one that's lost at the tenth" {
  var tower = tower_with(["ann", "bob"])
  last = each(9, 10)
  _ = tower.ring_on(1) + tower.vote("ann") + tower.ring_on(last - 3)
  news = tower.ring_on(3, absent: ["bob"])
  expect news.has(:finish_called) == (last == 9) and news.has(:vote_lapsed("ann")) == (last == 10)
}

test "the other votes can be carried at the row where one lapses" {
  var tower = tower_with_a_vote()
  _ = tower.ring_on(7) + tower.vote("b") + tower.vote("c")
  expect tower.ring_on(3, absent: full_band[3..])
    is [.., :lost_rope("f", 6), :vote_lapsed("a"), :finish_called, :reached(_)]
}

test "repeating a vote doesn't renew it, but a new one has ten rows of its own" {
  var tower = tower_with_a_vote()
  for _ in 0..2 {
    _ = tower.ring_on(9)
    expect tower.vote("a") fails :already_voted(Count { votes: 1, needed: 4 })
    expect tower.ring_on(1).last() == :vote_lapsed("a")
    expect tower.vote("a") == [:wants_finish("a", Count { votes: 1, needed: 4 })]
  }
}

test "a call never lapses, and nor do the votes that made it" {
  var tower = tower_with(full_band)
  _ = tower.play_rows("214365 241635 426153 462513")
  for name in full_band[..4] { _ = tower.vote(name) }
  for next in "645231 654321 563412 536142 351624 356124 365124 635124 653124 563124 536124".words() {
    expect tower.play_rows(next).all(item => item is not :vote_lapsed(_))
    expect tower.performance.is_finish_called
  }
}

test "nothing is said of a vote whose tenth row ends the performance" {
  var tower = tower_with(full_band)
  rows = rows_of(each("{boxed_in_beside_home} 123456", "{boxed_in_away_from_home} 321456"))
  var news = List<News>()
  for i, next in rows {
    if i == rows.size - 10 { _ = tower.vote("a") }
    news = tower.play_rows("{next}")
  }

  expect news is [:came_home(_, _) | :repeated(_, _, _), :reached(_)]
}

// ## More time

// A full band's first ringer has just asked, and five seconds later its second asks for more time.
fn tower_with_a_wait() -> Tower {
  var tower = tower_with(full_band)
  _ = tower.play("a", :hold)
  expect tower.ask_for_time("b", now() + 5s) == [:asked_for_time("b")]
  tower
}

test "a row waits twenty seconds from a wait, and the next has the usual eight" {
  var tower = tower_with_a_wait()
  expect tower.advance(now() + 24_999ms) == []
  expect tower.advance(now() + 25s) is [:reached(_)]
  _ = tower.ask("a", :hold, now() + 25s)
  expect tower.deadline() == now() + 33s
}

test "extra time that a row didn't use isn't left for the next" {
  var tower = tower_with_a_wait()
  for name in full_band { _ = tower.ask(name, :hold, now() + 6s) }
  expect tower.advance(now() + 6s).last() is some(:reached(_))
  _ = tower.ask("a", :hold, now() + 7s)
  expect tower.deadline() == now() + 15s
}

test "extra time outlasts every wish, but rings nothing and never cuts a wish's eight seconds" {
  var tower = tower_with_a_wait()
  _ = tower.drop_rope("a")
  expect tower.advance(now() + 6s) == [] and tower.deadline() is none

  (asked, due) = each((10s, 25s), (20s, 28s), (60s, 68s))
  _ = tower.ask("c", :hold, now() + asked)
  expect tower.deadline() == now() + due
}

test "extra time ends with a performance that's given up" {
  var tower = tower_with(full_band)
  _ = tower.play_rows(cut_off_from_home) + tower.play("f", :hold) + tower.ask_for_time("e", now())
  for name in full_band[..4] { _ = tower.vote(name) }
  _ = tower.play("f", :hold)
  expect tower.performance.length() == 0 and tower.deadline() == now() + 8s
}

test "a wait changes no wish, vote, aim or safe move" {
  var tower = tower_with(full_band)
  _ = tower.play_rows(where_steering_differs) + tower.set_aim("a", :tittums)
  _ = tower.vote("b") + tower.play("e", :hold)
  before = copy tower
  expect before.outlook.safe_row is not none
  expect tower.ask_for_time(each("a", "b"), now() + 5s) + tower.advance(now() + 5s)
    is [:asked_for_time(_)]
  expect tower == Tower { ..before, waits: tower.waits }
}

test "a player gets one wait a row, on any rope and in any capitals" {
  var tower = tower_with_a_wait()
  later = now() + 10s
  expect tower.ask_for_time("b", later) fails :already_waited
  _ = tower.drop_rope("b") + tower.drop_rope("f") + tower.take_rope("B", 6, later)
  expect tower.ask_for_time("B", later) fails :already_waited

  expect tower.advance(now() + 25s) is [:reached(_)]
  _ = tower.ask("a", :hold, now() + 25s)
  expect tower.ask_for_time("B", now() + 25s) == [:asked_for_time("B")]
}

test "each of the other ringers can have their twenty seconds, but new names can't go on forever" {
  var tower = tower_with_a_wait(), due = now() + 25s
  for name in full_band[2..] {
    _ = tower.ask_for_time(name, due - 1s)
    due = due + 19s
    expect tower.deadline() == due
  }

  _ = tower.drop_rope("b") + tower.take_rope("gil", 2, due - 1s)
  expect tower.ask_for_time("gil", due - 1s) fails :cannot_wait
  expect tower.advance(due) is [:reached(_)]
}

test "however long voters put a row off, the ringers who asked for it stay in the count" {
  var tower = tower_with_a_vote()
  _ = tower.vote("b") + tower.play("c", :hold) + tower.play("d", :hold)
  for i, name in [full_band[0], "b", "e", "f"] {
    time = now() + 7s + 19s * i
    expect tower.ask_for_time(name, time) + tower.advance(time) == [:asked_for_time(name)]
  }

  expect tower.deadline() == now() + 84s
  expect tower.advance(now() + 84s) is [:reached(_)]
  expect tower.deadline() == now() + 114s
}

test "a row can be put off, and put off again, after the finish is called" {
  var tower = tower_with_a_vote()
  for name in full_band[1..4] { _ = tower.vote(name) }
  _ = tower.play("e", :hold) + tower.ask_for_time("a", now() + 5s)
  expect tower.ask_for_time("b", now() + 20s) == [:asked_for_time("b")]
}

// ## Anything at all

type Player = Int where 0 <= it < 3

type Step =
  | grab(Player, Bell)
  | leave(Player)
  | wish(Player, Move)
  | wait(Player)
  | vote(Player)
  | aim(Player, NamedRow?)
  | pause(u8)

// Generated play is too short to get into trouble by itself, so some of it starts there.
type Start = fresh | boxed_in | beside_home | cut_off

table rows_at(start: Start) -> Str {
  :fresh       => ""
  :boxed_in    => boxed_in_away_from_home
  :beside_home => boxed_in_beside_home
  :cut_off     => cut_off_from_home
}

fn Tower.take_step(edit self, step: Step, time: MonotonicTime) -> List<News> {
  match step {
    :grab(player, bell) => @take_rope(full_band[player], bell, time)
    :leave(player) => @drop_rope(full_band[player])
    :wish(player, move) => @ask(full_band[player], move, time)
    :wait(player) => @ask_for_time(full_band[player], time)
    :vote(player) => @vote_to_finish(full_band[player], time)
    :aim(player, aim) => @set_aim(full_band[player], aim)
    :pause(_) => []
  }
}

// This follows the news as a watcher would, and judges each row by what it has seen so far.
test "whatever players do, the rows that are announced keep the rules" (
  start: Start,
  steps: List<Step>,
) {
  var tower = tower_with(full_band), time = now()
  _ = tower.play_rows(rows_at(start))
  for name in full_band[2..] { _ = tower.drop_rope(name) }

  var seen = rows_of("123456 {rows_at(start)}"), is_called = false
  for step in steps {
    if step is :pause(seconds) { time = time + 1s * Int(seconds) }
    caused = tower.take_step(step, time) catch _ { continue }
    for news in caused + tower.advance(time) {
      if news is :finish_called { is_called = true }
      if news is :came_home(completed, _) {
        expect completed.rows == seen + [row.rounds]
        expect is_called or seen[seen.size - 1].neighbors().all(near => seen.has(near))
      }

      if news is :repeated(_, _, _) {
        expect seen[seen.size - 1].neighbors().all(near => seen.has(near))
      }

      if news is :came_home(_, _) | :repeated(_, _, _) | :gave_up {
        seen = [row.rounds]
        is_called = false
      }

      if news is :reached(outlook) and outlook.number == seen.size {
        expect seen[seen.size - 1].neighbors().has(outlook.row) and not seen.has(outlook.row)
        seen.push(outlook.row)
      }
    }

    expect tower.performance.rows == seen
  }
}
