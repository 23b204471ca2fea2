// The steps that scenes share. A scene runs the real main on a simulated network, disk and clock.
import server/scenarios { checkpoint, wait, write_bytes, write_bytes_until }
import ../main
import ../plain
import ../row { Bell, rounds, Row }
import ../samples { row_of, rows_of, where_steering_differs }
import ../wording

pub fn with_server(scenario: fn()) {
  scenarios.run(main.main, settings: ["--listen", "127.0.0.1:8090"], scenario)
}

// ## Talking

// Sends a line on the named connection, which stays open, and returns what arrives, including any
// news that was waiting.
pub fn send(connection: Str, line: Str) -> Text {
  write_bytes(connection, "{line}\n", 200ms).bytes().utf8_lossy()
}

pub fn receive(connection: Str) -> Text { write_bytes(connection, "", 200ms).bytes().utf8_lossy() }

// The player's connection has their name.
pub fn enter(name: Str) { expect send(name, name).contains("Welcome, {name}.") }

// Returns the row with this number, if the watcher has been sent one.
pub fn row_in(heard: Str, number: Int) -> Row? {
  label = "Row {"{number}".pad_start(3)}"
  line = try heard.lines().first_where(line => line.starts_with(label))
  row_of(line[label.size..].replace(" ", ""))
}

// Returns the words in the first column of the help, apart from what stands for a number or a name.
pub fn words_in_help() -> List<Text> {
  column =
    wording.help.lines().filter(line => line.starts_with("  ")).map(line => line[..17]).join("")
  words = column.replace(",", "").words().map(word => copy word)
  words.filter(word => word.bytes.all(byte => byte is 'a'..='z'))
}

pub const who_counts = "Ringers who stay silent for 30s aren't counted."

pub const last_chance = "Warning: this is the last chance to get home. Call finish now, and ask for no move until it's called."

pub const bob_waits = "bob asks for more time. The row waits up to 20s.\n"

// ## Ringing

pub const full_band: [Str; 6] = ["ann", "bob", "cy", "di", "ed", "flo"]

// Each player enters and takes the next rope, and has then read all their news.
pub fn take_ropes(names: [Str]) {
  for name in names {
    enter(name)
    expect send(name, "take").contains("{name} takes rope")
  }

  for name in names { _ = receive(name) }
}

// The full band takes its ropes, and asks for each of these rows.
pub fn ring_rows(rows: Str) {
  take_ropes(full_band)
  ask_for_rows(rows, first: 1, last: rows.words().count())
}

// The full band asks for a stretch of these rows, which are numbered from 1.
pub fn ask_for_rows(rows: Str, first: Int, last: Int) {
  numbered = rows_of("{rounds} {rows}")
  for number in first..=last {
    for bell in rounds.bells {
      _ = ask_for_move(bell, numbered[number - 1], numbered[number])
    }
  }
}

// The bell's ringer asks for its part in this change. Returns what they're sent.
pub fn ask_for_move(bell: Bell, from: Row, to: Row) -> Text {
  send(full_band[bell - 1], plain.move_of(from, to, bell).name)
}

// The rest of the band drop their ropes, and these ringers have then read all their news.
pub fn drop_all_but(names: [Str]) {
  for name in full_band {
    if not names.has(name) { _ = send(name, "drop") }
  }

  for name in names { _ = receive(name) }
}

// Returns the checkpoint's time at which she made the wish.
pub fn ann_asks(wish: Str) -> Int {
  asked = checkpoint().at
  expect send("ann", wish).contains("ann (1) asks to")
  asked
}

// A lone ringer on bell 1 rings the shortest performance there is.
pub fn ring_two_rows(name: Str) -> Text { send(name, "later\nfinish\nearlier") }

// A lone ringer types this, and then asks for each move that the directions give. Returns what
// they're sent from the first row that has none.
pub fn follow(line: Str) -> Text {
  var heard = send("ann", line)
  while heard.cut_text(": ask for ").1 is some(advice) { heard = send("ann", advice.cut('\n').0) }

  heard
}

pub const row_13_for_ann = """
  Row  13  [1] 3  4  2  6  5    fresh rows: earlier 0, hold 2, later 5
  Warning: 1 of the 7 fresh rows is a dead end. To be safe, ask for later.

  """

// Only ann and ed are left, under a warning of dead ends, and ed has asked for his safe move.
pub fn ring_until_ed_has_asked() {
  ring_rows(where_steering_differs)
  drop_all_but(["ann", "ed"])
  expect send("ann", "look").ends_with(row_13_for_ann)
  expect send("ed", "look").ends_with("To be safe, ask for hold.\n")
  expect send("ed", "hold") == receive("ann")
}

// ## Timing

// Waits until this long after `start_ms`, which is a checkpoint's time.
pub fn wait_until(start_ms: Int, elapsed: Duration) {
  wait(elapsed - Duration.from_ms(checkpoint().at - start_ms))
}

// Bob types this five seconds after ann's wish, and they both hear that the row waits.
pub fn bob_asks_for_time(asked_ms: Int, line: Str = "wait") {
  _ = receive("bob")
  wait_until(asked_ms, 5s)
  for heard in [send("bob", line), receive("ann")] { expect heard == bob_waits }
}

// Ann is sent her next row this long after `start_ms`. Returns what she hears.
pub fn row_after(start_ms: Int, elapsed: Duration) -> Text {
  heard = write_bytes_until("ann", "", 1m, reply => reply.bytes().contains("Row"))
  expect_just_heard(start_ms, elapsed)
  heard.bytes().utf8_lossy()
}

// The player hears nothing until the finish is called, which is this long after `start_ms`.
pub fn expect_call(name: Str, start_ms: Int, elapsed: Duration) {
  heard = write_bytes_until(name, "", 1m, reply => reply.bytes().contains("home in"))
  expect heard.bytes().starts_with("\"That's all!\"")
  expect_just_heard(start_ms, elapsed)
}

fn expect_just_heard(start_ms: Int, elapsed: Duration) {
  // A scene takes just over 150 ms to read anything, even a reply that's sent at once.
  expect 150 <= checkpoint().at - start_ms - elapsed.ms() < 250
}
