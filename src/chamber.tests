// These tests read what each player is sent, without the network in between.
import random
import ./conductor
import ./outlook { Warning }
import ./plain { long_walk, Style }
import ./row { Move, NamedRow, rounds, Row }
import ./samples {
  at_last_chance, beside_a_dead_end, boxed_in_away_from_home, boxed_in_beside_home,
  cut_off_from_home, dead_end_beside_home, rows_of, where_steering_differs,
}
import ./talk

fn Chamber.play(edit self, name: Name, action: Action) {
  var tx = Tx.for_test()
  @act(edit tx, name, action, Clock.monotonic())
}

// Lets the time pass, and then does whatever has become due.
fn Chamber.pass_time(edit self, time: Duration) {
  var tx = Tx.for_test()
  _ = tasks.sleep(time)
  @advance(edit tx, Clock.monotonic())
}

// Returns what the player has been sent since they last read, from the first row in it.
fn Chamber.read_from_row(edit self, name: Name) -> Text {
  (_, rest) = @take_outbox(name).text.cut_text("Row ")
  "Row {rest else panic("no row was sent")}"
}

// The ringers are r1 to r6, after their bells, and the watcher is w.
fn full_chamber() -> Chamber {
  var chamber = Chamber {}
  for bell in rounds.bells {
    expect chamber.enter("r{bell}")
    chamber.play("r{bell}", :take_rope(bell))
  }

  for bell in rounds.bells { _ = chamber.take_outbox("r{bell}") }
  expect chamber.enter("w")
  chamber
}

fn Chamber.ask_for(edit self, from: Row, to: Row) {
  for bell in rounds.bells { @play("r{bell}", :ask(plain.move_of(from, to, bell))) }
}

// Four of the six ringers vote, which is just enough.
fn Chamber.call_finish(edit self) {
  for bell in 1..=4 { @play("r{bell}", :finish) }
}

fn words_for(warning: Warning) -> Text {
  match warning {
    :few_fresh_rows(1) => "only 1 fresh row within reach."
    :few_fresh_rows(count) => "only {count} fresh rows within reach."
    :boxed_in => "no fresh row is within reach. The next will be a repeat."
    :boxed_in_beside_home => "no fresh row is within reach, but home is. The next row will finish."
    :few_ways_in(1) => "only 1 fresh row left next to home."
    :few_ways_in(count) => "only {count} fresh rows left next to home."
    :last_chance =>
      "this is the last chance to get home. Call finish now, and ask for no move until it's called."
    :cut_off(false) => "there's no way home by fresh rows. Call finish to start again."
    :cut_off(true) => "there's no way home by fresh rows."
    :dead_ends(1, out_of) => "1 of the {out_of} fresh rows is a dead end."
    :dead_ends(count, out_of) => "{count} of the {out_of} fresh rows are dead ends."
  }
}

// Asks for the last of these rows, and checks that everyone is sent it, with what the plain account
// says of it and nothing else.
fn Chamber.ring_and_check(edit self, rows: [Row]) {
  row = rows[rows.size - 1]
  @ask_for(rows[rows.size - 2], row)

  line = "Row {"{rows.size - 1}".pad_start(3)}   {row.bells.map(bell => "{bell}").join("  ")}"
  warnings = plain.warnings(rows, false).map(warning => "Warning: {words_for(warning)}\n").join("")
  music = plain.name_of(row)
      .map(name => "That's {name}: {plain.count_named(rows)} of the 6 named rows.\n")
    else ""
  expect @read_from_row("w") == "{line}\n{warnings}{music}"

  fresh = plain.fresh_near(Set.of(rows), row)
  unwished = conductor.choose_row(@tower.performance, [])
  for bell in rounds.bells {
    moves = fresh.map(next => plain.move_of(row, next, bell))
    counts = "earlier {moves.count(move => move is :earlier)}, hold {moves.count(move => move is :hold)}, later {moves.count(move => move is :later)}"
    marked = line[..9] + "{line[9..]} ".replace(" {bell} ", "[{bell}]")
    own_warnings = if warnings.contains("dead end") {
      "{warnings.trim_end()} To be safe, ask for {plain.move_of(row, unwished, bell).name}.\n"
    } else {
      warnings
    }

    expect @read_from_row("r{bell}") == "{marked}   fresh rows: {counts}\n{own_warnings}{music}"
  }
}

fn chamber_after(rows: [Row]) -> Chamber {
  var chamber = full_chamber()
  for count in 2..=rows.size { chamber.ring_and_check(rows[..count]) }
  chamber
}

test "a long performance that's boxed in beside home is told in full, and queued for the board" {
  rows = long_walk(Style.tidy, 74)
  var chamber = chamber_after(rows)
  chamber.ask_for(rows[rows.size - 1], rounds)
  expect chamber.read_from_row("w") == """
    Row 532   1  2  3  4  5  6
    Home! That's 532 rows, and never the same one twice.

    Row   0   1  2  3  4  5  6

    """
  expect chamber.unsaved.size() == 1 and chamber.next_unsaved()?.completed.rows == rows + [rounds]
}

test "a long performance that ends in a repeat is told in full, and kept off the board" {
  rows = long_walk(Style.homesick, 4)
  var chamber = chamber_after(rows)
  chamber.ask_for(rows[539], rows[538])
  expect chamber.read_from_row("w") == """
    Row 540   {rows[538].bells.map(bell => "{bell}").join("  ")}
    Boxed in! That was row 538 again, so the performance is lost.

    Row   0   1  2  3  4  5  6

    """
  expect chamber.next_unsaved() is none
}

test "a long performance that's called with no way home is given up, and kept off the board" {
  var chamber = chamber_after(long_walk(Style.tidy, 2)[..300])
  chamber.call_finish()
  expect chamber.take_outbox("w").text.ends_with("""
    There's no way home, so the bells stand and the performance is lost.

    Row   0   1  2  3  4  5  6

    """)
  expect chamber.next_unsaved() is none
}

test "a thousand performances wait for the board, and players are told of one that can't" {
  var chamber = Chamber {}
  expect chamber.enter("ann")
  chamber.play("ann", :take_rope(1))
  for count in 1..=1_001 {
    for action in [Action.ask(:later), :finish, :ask(:earlier)] { chamber.play("ann", action) }
    is_turned_away = chamber.take_outbox("ann").text.contains("that performance won't be on it")
    expect is_turned_away == (count > 1_000) and chamber.unsaved.size() == min(count, 1_000)
  }
}

test "everyone hears each refused wish, and then the finish that overruled it" {
  var chamber = chamber_after(rows_of("123456 214365"))
  chamber.call_finish()
  for bell in 1..=5 { chamber.play("r{bell}", :ask(:hold)) }
  _ = chamber.take_outbox("w")
  chamber.play("r6", :ask(:earlier))
  expect chamber.take_outbox("w").text == """
    r1 couldn't hold their place this time.
    r2 couldn't hold their place this time.
    r3 couldn't hold their place this time.
    r4 couldn't hold their place this time.
    r5 couldn't hold their place this time.
    r6 couldn't move earlier this time.
    Row   2   1  2  3  4  5  6
    Home! That's 2 rows, and never the same one twice.

    Row   0   1  2  3  4  5  6

    """
}

test "ringers who each do as they're told come home from a long performance by the shortest way" {
  rows = long_walk(Style.wandering, 2)[..each(200, 400)].map(row => row)
  promised = plain.distance_home(Set.of(rows), rows[rows.size - 1]) else panic("it's cut off")
  var chamber = chamber_after(rows)
  chamber.call_finish()
  for left in reverse 1..=promised {
    told = rounds.bells.map(bell => chamber.take_outbox("r{bell}").text)
    for i, text in told {
      expect not text.contains("couldn't")
      advice = text.cut_text("home in {left}: ask for ").1?.words().first() else panic("no advice")
      chamber.play("r{i + 1}", :ask(Move.from_name(advice) else panic("that isn't a move")))
    }
  }

  expect chamber.next_unsaved()?.completed.length() == rows.size - 1 + promised
}

test "a named row is announced just once, and the count starts again with each performance" {
  var chamber = full_chamber()
  for _ in 0..2 {
    rows = rows_of("123456 132546 135246 132564 123546")
    for count in 2..=rows.size {
      chamber.ring_and_check(rows[..count])
      expect not chamber.shown_to("w").contains("named rows")
    }

    chamber.call_finish()
    chamber.ask_for(rows[4], rounds)
    for name in chamber.outboxes.keys() { _ = chamber.take_outbox(name) }
  }
}

// ## Heeding the warnings

fn Chamber.shown_to(edit self, name: Name) -> Text {
  var tx = Tx.for_test()
  _ = @take_outbox(name)
  @look(edit tx, name, Clock.monotonic())
  @read_from_row(name)
}

fn safe_move_in(shown: Str) -> Move? {
  Move.from_name((try shown.cut_text("To be safe, ask for ").1).trim_suffix(".\n"))
}

// Random play is slow to get into danger by itself.
type Danger = near_last_chance | near_dead_end | near_dead_end_and_home | near_a_fork

fn chamber_in(danger: Danger) -> Chamber {
  chamber_after(match danger {
    :near_last_chance => rows_of("123456 {at_last_chance}")[..12]
    :near_dead_end => rows_of("123456 {beside_a_dead_end}")[..]
    :near_dead_end_and_home => rows_of("123456 {dead_end_beside_home}")[..]
    :near_a_fork => rows_of("123456 {where_steering_differs}")[..]
  })
}

test "whoever asks, ringers who heed the warnings never lose their way home" (
  danger: Danger,
  seed: u16,
) {
  var chamber = chamber_in(danger), rng = random.new(seed)
  for _ in 0..20 {
    for bell in rounds.bells { chamber.play("r{bell}", :take_rope(bell)) }  // if they've lost it
    if chamber.shown_to("w").contains("last chance") or rng.below(10) == 0 {
      chamber.play("r1", :finish)
      chamber.pass_time(30s)
      expect chamber.tower.performance.is_finish_called
    }

    for bell in rounds.bells {
      if rng.below(3) == 0 { continue }
      move = safe_move_in(chamber.shown_to("r{bell}")) else Move.all[rng.below(3)]
      chamber.play("r{bell}", :ask(move))
    }

    chamber.pass_time(8s)
    expect not chamber.take_outbox("w").text.contains("is lost")
    if chamber.next_unsaved() is not none { return }

    performance = chamber.tower.performance
    expect plain.distance_home(Set.of(performance.rows), performance.current()) is not none
  }
}

// These ringers know only what they're shown. Each votes when told to, and asks for a move as usual
// unless told not to.
test "whoever is away, ringers who do as they're told at the last chance get home" {
  (present, wanted) = (rounds.bells[..each(1..=6)], each(Move.all))
  var chamber = chamber_after(rows_of("123456 {at_last_chance}"))
  for _ in 0..5 {
    for bell in present {
      if chamber.tower.performance.length() == 0 { break }
      if chamber.shown_to("r{bell}").contains("Call finish") { chamber.play("r{bell}", :finish) }
      if not chamber.shown_to("r{bell}").contains("ask for no move") {
        // The hold stands if the other move would go off the end of the row.
        for move in [:hold, wanted] { chamber.play("r{bell}", :ask(move)) }
      }
    }

    chamber.pass_time(8s)
  }

  expect chamber.next_unsaved()?.completed.length() == 13
}

test "players are told to call the finish just when that's needed and hasn't been done" {
  sample = each(cut_off_from_home, boxed_in_beside_home, boxed_in_away_from_home, beside_a_dead_end)
  rows = rows_of("123456 {sample}").first_items(each(10..=14)).map(row => row)
  (rung, row) = (Set.of(rows), rows[rows.size - 1])
  fresh = plain.fresh_near(rung, row)
  is_needed = not fresh.is_empty() and plain.dead_ends_near(rung, row) == fresh

  var chamber = chamber_after(rows)
  for bell in 1..=4 {
    for name in ["r6", "w"] {
      expect chamber.shown_to(name).contains("Call finish") == is_needed
    }

    chamber.play("r{bell}", :finish)
  }

  for name in ["r6", "w"] {
    heard = chamber.take_outbox(name).text
    expect heard.contains("That's all!") and not heard.contains("Call finish")
  }
}

test "a call under a warning steers at once, though the safe moves stand" {
  var chamber = chamber_after(rows_of("123456 {where_steering_differs}"))
  before = rounds.bells.map(bell => chamber.shown_to("r{bell}"))
  chamber.call_finish()
  expect rounds.bells.map(bell => chamber.read_from_row("r{bell}")) == before

  // The safe row grants this wish too, but it's further from home.
  chamber.play("r2", :ask(:earlier))
  chamber.pass_time(8s)
  expect chamber.read_from_row("r2").contains("home in 1: ")
}

test "a call beside home gives directions, and takes away a warning of dead ends" {
  var chamber = chamber_after(rows_of("123456 {dead_end_beside_home}"))
  expect safe_move_in(chamber.shown_to("r1")) is not none
  chamber.call_finish()
  for shown in [chamber.read_from_row("r1"), chamber.shown_to("r1")] {
    expect shown.contains("home in 1: ") and shown.lines().size == 1
  }
}

// A call takes four votes, and each of the other ringers may have asked before it or after.
type Steering = aim(NamedRow?) | call

test "no aim or call changes a safe move, or costs the way home of those who took theirs" (
  danger: Danger,
  before_each_wish: [Steering?; 6],
  is_asking: [Bool; 6],
) {
  var chamber = chamber_in(danger)
  safe_moves = rounds.bells.map(bell => safe_move_in(chamber.shown_to("r{bell}")))
  for i, bell in rounds.bells {
    match before_each_wish[i] {
      some(:aim(aim)) => chamber.play("r{bell}", :aim(aim))
      some(:call) => chamber.call_finish()
      none => {}
    }

    shown = chamber.shown_to("r{bell}")
    expect safe_move_in(shown) == if shown.contains("home in 1:") { none } else { safe_moves[i] }
    expect safe_move_in(shown) is none or shown.contains("fresh rows: ")
    if is_asking[i] { chamber.play("r{bell}", :ask(safe_moves[i] else :hold)) }
  }

  chamber.pass_time(8s)
  expect not chamber.take_outbox("w").text.contains("is lost")
  performance = chamber.tower.performance
  expect plain.distance_home(Set.of(performance.rows), performance.current()) is not none
}

// ## Following the directions to an aim

test "however many follow the directions, the aim is rung when they were told, or is called lost" (
  style: Style,
  seed: u16,
  rows_left: u8,
  aim: NamedRow,
  others_stay: [Bool; 5],
) {
  walk = long_walk(style, seed)
  rows = walk[..max(walk.size - 2 * Int(rows_left), 1)]
  promised = plain.distance_in_reach(Set.of(rows), rows[rows.size - 1], aim.row) else return

  // The aim comes a row early, so that a warning of dead ends can't hold up its directions.
  var chamber = full_chamber()
  for i in 1..rows.size {
    if i == rows.size - 1 { chamber.play("r1", :aim(aim)) }
    chamber.ask_for(rows[i - 1], rows[i])
    for name in chamber.outboxes.keys() { _ = chamber.take_outbox(name) }
  }

  if rows.size == 1 { chamber.play("r1", :aim(aim)) }
  for i, stays in others_stay {
    if not stays { chamber.play("r{i + 2}", :drop_rope) }
  }

  for left in reverse 1..=promised {
    for ringer in copy chamber.tower.ringers {
      told = chamber.shown_to(ringer.name).cut_text("{aim.name} in {left}: ask for ").1
      move = Move.from_name(told?.words().first() else panic("no advice")) else panic("no move")
      chamber.play(ringer.name, :ask(move))
    }

    heard = chamber.take_outbox("w").text
    (rung, row) = (Set.of(chamber.tower.performance.rows), chamber.tower.performance.current())
    expect not heard.contains("couldn't") and plain.distance_home(rung, row) is not none
    expect heard.contains("That's {aim.name}:") == (left == 1)

    is_lost = left > 1 and plain.distance_in_reach(rung, row, aim.row) is none
    expect heard.ends_with("{aim.name} is out of reach now.\n") == is_lost
    if is_lost { break }
  }

  expect chamber.tower.performance.aim is none
}

// ## Players who have fallen behind

// Everything that a connection does to the chamber, once its player is in.
type Errand = play(Action) | look | list_music | read_news | leave_and_return

fn Chamber.run_errand(edit self, edit tx: Tx, name: Name, errand: Errand) {
  match errand {
    :play(action) => @act(edit tx, name, action, Clock.monotonic())
    :look => @look(edit tx, name, Clock.monotonic())
    :list_music => @list_music(edit tx, name)
    :read_news => { _ = @take_outbox(name) }
    :leave_and_return => {
      @leave(edit tx, name, Clock.monotonic())
      expect @enter(name)
    }
  }
}

// A change is charged to the connection that makes it, which is ended if that's over its limit. To
// be quick, this has a tenth of the players and a tenth of the limit.
test "however far behind the others are, what a player does fits in their own memory limit" (
  room_left: u16,
  errands: List<Errand>,
) {
  watcher_count = (talk.options.max_connections else panic("the tower has a limit")) / 10
  limits = tasks.Limits { memory: talk.options.limits.memory / 10 }

  var start = Chamber {}, for_start = Tx.for_test()
  for i in 0..watcher_count { expect start.enter("w{i}") }
  for _ in 0..(max_outbox_size - Int(room_left)) / 1000 {
    start.tell_everyone(edit for_start, "x".repeat(999))
  }

  expect start.enter("ann")
  with Shared = shared_state.new(start, Chamber.visit_tables) {
    for errand in [Errand.play(:take_rope(none))] + errands {
      tasks.isolated(
        limits: limits,
        () => shared_state.change(
          Shared,
          (chamber, tx) => chamber.run_errand(edit tx, "ann", errand),
        ),
      )
    }
  }
}
