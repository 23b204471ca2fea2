// Scenes about connections and names. They run the real main on a simulated network, disk and
// clock, as do those in scenes/, which are about the game.
import tasks
import server/scenarios { checkpoint, close, send_sigterm, wait, write_bytes, write_bytes_until }
import ./scenes/helpers {
  enter, receive, ring_two_rows, send, take_ropes, with_server, words_in_help,
}

with scenarios

// ## Coming and going

test "a player is asked for a name until they give one that's free" {
  with_server(() => {
    enter("ann")
    expect receive("other").ends_with("What's your name?\n")
    expect send("other", "ANN") == "Someone here has that name. What's your name?\n"
    expect send("other", "a b") == "A name is 1 to 16 letters, digits, - or _. What's your name?\n"
    expect send("other", "help") == "Commands can wait until you're in. What's your name?\n"

    close("ann")
    wait(1s)
    expect send("other", "ann\r").starts_with("Welcome, ann.")
  })
}

test "show can't be a name, but a name can begin with it" {
  with_server(() => {
    _ = receive("new")
    expect send("new", "SHOW") == "Commands can wait until you're in. What's your name?\n"
    expect send("new", "shower").starts_with("Welcome, shower.")
  })
}

test "no command that help lists can be a name, in any capitals" (capitals: [Bool; 8]) {
  expect words_in_help().has("e") and words_in_help().has("show")
  with_server(() => {
    for word in words_in_help() {
      typed = List
        .filled_by(word.size, i => if capitals[i] {
          word[i..i + 1].upper_ascii()
        } else {
          copy word[i..i + 1]
        })
        .join("")
      _ = receive(word)
      expect send(word, " {typed}\r")
        == if word == "quit" {
          "Goodbye.\n"
        } else {
          "Commands can wait until you're in. What's your name?\n"
        }
    }
  })
}

test "when several players ask for one name at once, only one gets it" {
  with_server(() => {
    replies = simulate(only: [], () => tasks.map_index(3, i => send("client-{i}", "ann")))
    expect replies.count(reply => reply.contains("Welcome, ann.")) == 1
  })
}

test "a mistyped command is forgiven, and quit closes the connection" {
  with_server(() => {
    enter("ann")
    expect send("ann", "dance") == "That isn't a command. Type help for the list.\n"
    expect send("ann", "help").starts_with("Commands:\n")

    reply = write_bytes("ann", "quit\n", 1s)
    expect reply.bytes() == "Goodbye.\n"
    expect reply.is_closed()
  })
}

test "a question mark is the same as help, and a blank line gets no reply" {
  with_server(() => {
    enter("ann")
    expect send("ann", "?") == send("ann", "help")
    expect send("ann", "") == ""
  })
}

test "a line that's too long closes the connection" {
  with_server(() => {
    enter("ann")
    expect send("ann", "x".repeat(256)) == "That isn't a command. Type help for the list.\n"

    reply = write_bytes("ann", "x".repeat(each(257, 300)) + "\n", 200ms)
    expect reply.bytes() == "That line is too long. Goodbye.\n"
    expect reply.is_closed()
  })
}

test "a silent player is disconnected after an hour, or two minutes if they have no name" {
  with_server(() => {
    (name, patience) = each(("ann", 1h), ("nameless", 2m))
    if name == "ann" { enter(name) } else { _ = receive(name) }
    wait(patience - 5s)
    expect receive(name) == ""
    wait(10s)
    expect receive(name) == "You've been quiet for a long time. Goodbye.\n"
  })
}

test "a shutdown says goodbye, and doesn't wait for an idle player" {
  with_server(() => {
    enter("ann")
    since = checkpoint()
    send_sigterm()
    expect since.exit_codes() == [0]
    expect checkpoint().at - since.at < 1000
    expect receive("ann") == "The tower is closing. Goodbye.\n"
  })
}

// ## Unruly players

test "a flood of commands is slowed down, and none is lost" {
  with_server(() => {
    take_ropes(["ann"])
    enter("bob")
    _ = write_bytes("ann", "drop\ntake\n".repeat(150), 1ms)
    early = receive("bob").count("rope")
    expect 100 <= early < 150
    wait(5s)
    expect early + receive("bob").count("rope") == 300
  })
}

test "a flood of bad names is slowed down, and none is lost" {
  with_server(() => {
    early = write_bytes("new", "a b\n".repeat(300), 1ms).bytes().utf8_lossy().count("A name is")
    expect 100 <= early < 150
    wait(5s)
    expect early + receive("new").count("A name is") == 300
  })
}

table Filler | line: Str {
  blank      | ""
  nonsense   | "a b"
  taken_name | "ann"
  question   | "look"
  action     | "take"
}

type Fillers = List<Filler> where it.size <= 3

fn flood_of(fillers: Fillers) -> Text {
  fillers.map(filler => "{filler.line}\n".repeat(60)).join("")
}

test "any lines are read at fifty a second after the first hundred, with a name or without" (
  nameless: Fillers,
  named: Fillers,
) {
  with_server(() => {
    enter("ann")
    flood = "{flood_of(nameless)}bob\n{flood_of(named)}quit\n"
    since = checkpoint()
    expect write_bytes_until("bob", flood, 1m, reply => reply.is_closed()).is_closed()

    due_ms = max(flood.count("\n") - 100, 0) * 20
    expect due_ms <= checkpoint().at - since.at <= due_ms + 200
  })
}

test "a watcher who stops reading doesn't hold up the ringers" {
  with_server(() => {
    take_ropes(["ann"])
    enter("stuck")
    _ = send("stuck", "help\n".repeat(200))  // The replies are more than its socket holds.
    wait(5s)
    expect ring_two_rows("ann").contains("On the board")
  })
}

// Between them, these watchers are owed more than one connection's memory limit.
test "a ringer plays on, and can leave, when 300 watchers have stopped reading" {
  set_time_limit(240s)
  with_server(() => {
    for i in 0..300 { enter("stuck{i}") }
    take_ropes(["ann"])
    for i in 0..300 { _ = write_bytes("stuck{i}", "help\n".repeat(100), 0ms) }

    // That's more news than an outbox holds.
    for number in 1..=250 { expect ring_two_rows("ann").contains("Type show {number} ") }

    close("ann")
    wait(1s)
    expect send("ann", "ann").contains("Ropes: 1 (free),")
    expect write_bytes_until("stuck0", "", 5s, reply => reply.is_closed())
      .bytes()
      .ends_with("You fell too far behind. Goodbye.\n")
  })
}
