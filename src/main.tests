// These tests run the real main on a simulated network, disk and clock.
import tasks
import server/scenarios {
  checkpoint, close, power_loss, send_sigterm, set_disk_fault, start, wait, write_bytes,
  write_bytes_until,
}
import ./commands
import ./samples { at_last_chance, beside_a_dead_end, row_of }
import ./scenes/helpers {
  ann_asks, ask_for_rows, drop_all_but, enter, expect_call, follow, full_band, last_chance, receive,
  ring_rows, ring_two_rows, ring_until_ed_has_asked, row_13_for_ann, row_after, row_in, send,
  take_ropes, three_rows, wait_until, who_counts, with_server,
}

with scenarios

// ## Coming and going

test "a player is asked for a name until they give one that's free" {
  with_server(() => {
    enter("ann")
    expect receive("other").ends_with("What's your name?\n")
    expect send("other", "ANN") == "Someone here has that name. What's your name?\n"
    expect send("other", "a b") == "A name is 1 to 16 letters, digits, - or _. What's your name?\n"
    expect send("other", "help") == "Commands can wait until you're in. What's your name?\n"

    close("ann")
    wait(1s)
    expect send("other", "ann\r").starts_with("Welcome, ann.")
  })
}

test "show can't be a name, but a name can begin with it" {
  with_server(() => {
    _ = receive("new")
    expect send("new", "SHOW") == "Commands can wait until you're in. What's your name?\n"
    expect send("new", "shower").starts_with("Welcome, shower.")
  })
}

// Returns the words in the first column of the help, apart from what stands for a number or a name.
fn words_in_help() -> List<Text> {
  column =
    commands.help.lines().filter(line => line.starts_with("  ")).map(line => line[..17]).join("")
  words = column.replace(",", "").words().map(word => copy word)
  words.filter(word => word.bytes.all(byte => byte is 'a'..='z'))
}

test "no command that help lists can be a name, in any capitals" (capitals: [Bool; 8]) {
  expect words_in_help().has("e") and words_in_help().has("show")
  with_server(() => {
    for word in words_in_help() {
      typed = List
        .filled_by(word.size, i => if capitals[i] {
          word[i..i + 1].upper_ascii()
        } else {
          copy word[i..i + 1]
        })
        .join("")
      _ = receive(word)
      expect send(word, " {typed}\r")
        == if word == "quit" {
          "Goodbye.\n"
        } else {
          "Commands can wait until you're in. What's your name?\n"
        }
    }
  })
}

test "when several players ask for one name at once, only one gets it" {
  with_server(() => {
    replies = simulate(only: [], () => tasks.map_index(3, i => send("client-{i}", "ann")))
    expect replies.count(reply => reply.contains("Welcome, ann.")) == 1
  })
}

test "a mistyped command is forgiven, and quit closes the connection" {
  with_server(() => {
    enter("ann")
    expect send("ann", "dance") == "That isn't a command. Type help for the list.\n"
    expect send("ann", "help").starts_with("Commands:\n")

    reply = write_bytes("ann", "quit\n", 1s)
    expect reply.bytes() == "Goodbye.\n"
    expect reply.is_closed()
  })
}

test "a question mark is the same as help, and a blank line gets no reply" {
  with_server(() => {
    enter("ann")
    expect send("ann", "?") == send("ann", "help")
    expect send("ann", "") == ""
  })
}

test "a line that's too long closes the connection" {
  with_server(() => {
    enter("ann")
    expect send("ann", "x".repeat(256)) == "That isn't a command. Type help for the list.\n"

    reply = write_bytes("ann", "x".repeat(each(257, 300)) + "\n", 200ms)
    expect reply.bytes() == "That line is too long. Goodbye.\n"
    expect reply.is_closed()
  })
}

test "a silent player is disconnected after an hour, or two minutes if they have no name" {
  with_server(() => {
    (name, patience) = each(("ann", 1h), ("nameless", 2m))
    if name == "ann" { enter(name) } else { _ = receive(name) }
    wait(patience - 5s)
    expect receive(name) == ""
    wait(10s)
    expect receive(name) == "You've been quiet for a long time. Goodbye.\n"
  })
}

test "a shutdown says goodbye, and doesn't wait for an idle player" {
  with_server(() => {
    enter("ann")
    since = checkpoint()
    send_sigterm()
    expect since.exit_codes() == [0]
    expect checkpoint().at - since.at < 1000
    expect receive("ann") == "The tower is closing. Goodbye.\n"
  })
}

// ## Ropes

test "everyone sees a rope taken, and it's freed when its ringer's connection drops" {
  with_server(() => {
    for name in ["ann", "bob"] { enter(name) }
    expect send("ann", "take 3").starts_with("ann takes rope 3.\n")
    expect send("bob", "take 3") == "ann takes rope 3.\nann has that rope.\n"
    expect send("bob", "look").starts_with("Ropes: 1 (free), 2 (free), 3 ann, 4 (free),")

    close("ann")
    expect receive("bob") == "ann lets go of rope 3.\n"
    expect send("bob", "take 3").starts_with("bob takes rope 3.\n")
  })
}

test "when two players reach for the same rope at once, one gets it" {
  with_server(() => {
    for i in 0..2 { enter("p{i}") }
    replies = simulate(only: [], () => tasks.map_index(2, i => send("p{i}", "take 1")))
    expect replies.count(reply => reply.contains("has that rope.")) == 1
  })
}

test "when seven players reach for a rope at once, six get one each" {
  with_server(() => {
    for i in 0..7 { enter("p{i}") }
    replies = simulate(only: [], () => tasks.map_index(7, i => send("p{i}", "take")))
    expect replies.count(reply => reply.contains("All six ropes are taken.")) == 1
    expect not send("p0", "look").contains("(free)")
  })
}

test "a ringer who asks for a second rope is told of their own, even if all six are taken" {
  with_server(() => {
    take_ropes(["a", "b", "c", "d", "x", "y"][..each(1, 6)])
    expect send("a", "take") == "You already have rope 1. Type drop to let it go.\n"
  })
}

// ## Ringing

test "ringers see each other's wishes, and then the row with their own bell marked" {
  with_server(() => {
    take_ropes(["ann", "bob"])
    enter("cy")
    expect send("ann", "later") == "ann (1) asks to move later.\n"
    expect send("cy", "hold")
      == "ann (1) asks to move later.\nYou have no rope. Type take to get one.\n"

    _ = receive("bob")
    expect send("bob", "e")
      == "Row   1  [2] 1  4  3  6  5    fresh rows: earlier 0, hold 7, later 4\n"
    expect receive("ann")
      == "Row   1   2 [1] 4  3  6  5    fresh rows: earlier 4, hold 4, later 3\n"
    expect receive("cy") == "Row   1   2  1  4  3  6  5\n"
  })
}

test "when ringers all ask at once, just one row is rung, and it grants their wishes" {
  with_server(() => {
    take_ropes(["ann", "bob", "cy"])
    enter("dee")
    wishes = [("ann", "hold"), ("bob", "later"), ("cy", "earlier")]
    _ = simulate(only: [], () => tasks.map(wishes, ((name, wish)) => send(name, wish)))
    rows = receive("dee").lines().filter(line => line.starts_with("Row"))
    expect rows == ["Row   1   1  3  2  5  4  6"]
  })
}

test "a silent ringer's bell is steered after eight seconds" {
  with_server(() => {
    take_ropes(["ann", "bob"])
    for number in 1..=2 {
      expect send("ann", "hold") == "ann (1) asks to hold their place.\n"
      wait(7s)
      expect receive("ann") == ""
      wait(1s)
      expect receive("ann").starts_with("Row   {number}  [1]")
    }
  })
}

test "a lone ringer calls the finish, and is shown the way home" {
  with_server(() => {
    take_ropes(["ann"])
    _ = send("ann", "later\nlater")

    // The only two-row way back from 241635 is by 214365, which has been rung.
    called = send("ann", "finish")
    expect called.starts_with("\"That's all!\"")
      and called.ends_with("home in 3: ask for earlier\n")
    expect send("ann", "earlier").ends_with("home in 2: ask for earlier\n")
    expect send("ann", "earlier").ends_with("home in 1: ask for hold\n")
    expect send("ann", "hold").contains("Row   5  [1] 2  3  4  5  6\nHome! That's 5 rows,")
  })
}

test "a ringer is told why a command was turned down, or a wish refused" {
  with_server(() => {
    take_ropes(["ann"])
    enter("bob")
    expect send("ann", "finish") == "There's nothing to finish yet. Ring a row first.\n"
    expect send("ann", "earlier") == "Your bell is already first. It can hold or move later.\n"
    _ = send("bob", "take 6")
    expect send("bob", "later") == "Your bell is already last. It can hold or move earlier.\n"

    _ = send("bob", "drop\ntake 2\nhold") + receive("ann")
    expect send("ann", "later").starts_with("bob couldn't hold their place this time.\nRow   1")
    expect send("ann", "finish")
      == "ann wants to finish. That's 1 of the 2 ringers needed: type finish to agree. {who_counts}\n"
  })
}

test "a ringer who votes again is only told that the finish is called if it is" {
  with_server(() => {
    take_ropes(["ann", "bob"])
    _ = send("ann", "later") + send("bob", "earlier") + send("ann", "finish")
    expect send("ann", "finish")
      == "You've already voted to finish. That's 1 of the 2 ringers needed. {who_counts}\n"

    _ = send("bob", "finish") + receive("ann")
    expect send("ann", "finish") == "That's been called already. Keep ringing.\n"
  })
}

test "a newcomer takes over a silent ringer's rope, who can then no longer ring it" {
  with_server(() => {
    take_ropes(["ann"])
    enter("bob")
    wait(115s)
    expect send("bob", "take 1") == "ann has that rope.\n"
    wait(5s)
    expect send("bob", "take 1")
      .starts_with("ann has gone quiet, and loses rope 1.\nbob takes rope 1.")
    _ = receive("ann")
    expect send("ann", "later") == "You have no rope. Type take to get one.\n"
  })
}

test "a wish still waits only eight seconds when an earlier one has left with its ringer" {
  with_server(() => {
    take_ropes(["ann", "bob", "cy"])
    _ = send("ann", "hold")
    wait(4s)
    _ = send("bob", "hold")
    close("ann")
    wait(7s)
    expect not receive("bob").contains("Row")
    wait(1s)
    expect receive("bob").starts_with("Row   1")
  })
}

test "a wish that comes just after the clock has rung a row stands for the next" {
  with_server(() => {
    take_ropes(full_band)
    drop_all_but(["ann", "bob"])
    asked = ann_asks("hold")
    expect row_after(asked, 8s).starts_with("Row   1  [1] 3  2  5  4  6")
    wait_until(asked, 9s)
    expect send("bob", "later").ends_with("bob (2) asks to move later.\n")
    expect row_after(asked, 17s).contains("Row   2   3 [1] 5  2  6  4")
  })
}

// ## Silent ringers and the finish

test "a ringer who has walked away can't block the finish at the last chance" {
  with_server(() => {
    enter("watcher")
    ring_rows(at_last_chance)
    expect receive("watcher").ends_with("Row  12   1  3  2  4  6  5\n{last_chance}\n")

    drop_all_but(["ann", "bob"])
    voted = checkpoint().at
    told =
      "ann wants to finish. That's 1 of the 2 ringers needed: type finish to agree. {who_counts}\n"
    expect send("ann", "finish") == told
    for name in ["bob", "watcher"] { expect receive(name).ends_with(told) }
    expect_call("ann", voted, 30s)
    expect send("ann", "look").starts_with("Ropes: 1 ann, 2 bob,")

    _ = send("ann", "hold")
    wait(7s)
    expect receive("ann") == ""
    wait(1s)
    expect receive("ann").contains("Home! That's 13 rows,")
  })
}

test "help also says to wait for the call, but a wish at the last chance is still taken" {
  with_server(() => {
    ring_rows(at_last_chance)
    drop_all_but(["ann", "bob"])
    expect send("ann", "help").contains(
      "\nAt the last chance to get home, call finish, and ask for no move until it's called.\n"
    )

    voted = checkpoint().at
    _ = send("ann", "finish")
    wait_until(voted, 1s)
    _ = ann_asks("hold")
    expect row_after(voted, 9s).starts_with("Row  13  [1] 3  4  2  5  6")
  })
}

test "a ringer who rings on is counted until thirty seconds after their last row" {
  with_server(() => {
    ring_rows(three_rows)
    drop_all_but(["ann", "bob"])
    voted = checkpoint().at
    _ = send("ann", "finish")
    wait_until(voted, 20s)
    _ = send("bob", "hold")
    rung = checkpoint().at
    expect send("ann", "hold").contains("Row   4")
    expect_call("ann", rung, 30s)
  })
}

test "the number needed leaves out the silent ringers, and a waiting vote holds up no row" {
  with_server(() => {
    ring_rows(three_rows)
    voted = checkpoint().at
    expect send("ann", "finish").contains("That's 1 of the 4 ringers needed")
    wait_until(voted, 20s)
    _ = send("bob", "hold") + send("cy", "hold")
    wait_until(voted, 27.5s)
    expect not receive("ann").contains("Row")
    wait_until(voted, 28s)
    expect receive("ann").starts_with("cy couldn't hold their place this time.\nRow   4")

    wait_until(voted, 35s)
    expect send("ann", "finish")
      == "You've already voted to finish. That's 1 of the 2 ringers needed. {who_counts}\n"
    expect send("bob", "finish").contains("That's all!")
  })
}

test "a ringer isn't counted for looking, or for a command that's turned down" {
  with_server(() => {
    ring_rows(three_rows)
    drop_all_but(["ann", "bob"])
    voted = checkpoint().at
    _ = send("bob", "finish")
    wait(20s)
    _ = send("ann", "look\ntake\nearlier") + send("bob", "finish")
    expect_call("bob", voted, 30s)
  })
}

test "when ringers vote, ask and leave as a vote comes due, the finish is called once" {
  with_server(() => {
    ring_rows(three_rows)
    drop_all_but(["ann", "bob", "cy", "di"])
    voted = checkpoint().at
    _ = send("ann", "finish")
    wait_until(voted, 30s)
    lines = [("bob", "finish"), ("cy", "hold"), ("di", "drop")]
    _ = simulate(only: [], () => tasks.map(lines, ((name, line)) => send(name, line)))
    expect receive("ann").count("That's all!") == 1
  })
}

test "a shutdown doesn't wait for a vote" {
  with_server(() => {
    ring_rows(three_rows)
    _ = send("ann", "finish")
    since = checkpoint()
    send_sigterm()
    expect since.exit_codes() == [0] and checkpoint().at - since.at < 1000
  })
}

// ## Dead ends

test "everyone is warned of a dead end, and the ringers' safe moves fit together" {
  with_server(() => {
    enter("watcher")
    ring_rows(beside_a_dead_end)
    warning = "Warning: 1 of the 6 fresh rows is a dead end."
    for heard in [receive("watcher"), send("watcher", "look")] {
      expect heard.ends_with("Row  12   2  1  5  3  6  4\n{warning}\n")
    }

    moves = "later hold later hold earlier earlier".words().list()
    for i, name in full_band {
      // Flo has read the row already, as the reply to her wish.
      told = "\n{warning} To be safe, ask for {moves[i]}.\n"
      expect name == "flo" or receive(name).ends_with(told)
      expect send(name, "look").ends_with(told)
    }

    for i, name in full_band { _ = send(name, moves[i]) }
    heard = receive("watcher")
    expect row_in(heard, 13) == row_of("251634") and not heard.contains("couldn't")
  })
}

test "a call leaves the safe moves as they were, and directions wait for the next row" {
  with_server(() => {
    ring_until_ed_has_asked()
    _ = send("ann", "finish")
    for heard in [send("ed", "finish"), send("ed", "look")] {
      expect heard.ends_with("To be safe, ask for hold.\n")
    }

    for heard in [receive("ann"), send("ann", "look")] { expect heard.ends_with(row_13_for_ann) }
    expect send("ann", "later")
      .starts_with("Row  14   3 [1] 2  4  6  5    home in 2: ask for earlier\n")
  })
}

test "ringers can wish their way into a dead end" {
  with_server(() => {
    ring_rows(beside_a_dead_end)
    drop_all_but(["ann", "flo"])
    _ = send("ann", "earlier") + send("flo", "later")
    expect row_in(receive("bob"), 13) == row_of("125346")
  })
}

test "a ringer is refused twice running sooner than lose the way home" {
  with_server(() => {
    ring_rows(beside_a_dead_end.trim_suffix(" 215364"))
    for i, wish in "hold hold later hold earlier later".words().list() {
      _ = send(full_band[i], wish)
    }

    expect receive("ann").contains("flo couldn't move later this time.\nRow  12   2 [1] 5  3  6  4")

    drop_all_but(["ann", "cy", "flo"])
    _ = send("ann", "earlier") + send("cy", "later") + receive("bob") + send("flo", "later")
    expect receive("bob")
      .starts_with("flo couldn't move later this time.\nRow  13   1  2  5  6  3  4\n")
  })
}

test "ringers with no way home aren't told to call the finish once they have" {
  with_server(() => {
    ring_rows(at_last_chance)
    drop_all_but(["ann"])
    warning = "Warning: there's no way home by fresh rows."
    rung = send("ann", "hold")
    expect rung.starts_with("Row  13")
      and rung.ends_with("\n{warning} Call finish to start again.\n")
    expect send("ann", "finish").lines()[2..4]
      == [warning, "There's no way home, so the bells stand and the performance is lost."]
  })
}

// ## Named rows and aims

test "a ringer aims for queens and follows the directions, and anyone can list the music" {
  with_server(() => {
    take_ropes(["ann"])
    expect send("ann", "aim QUEENS")
      == "ann aims for queens.\nRow   0  [1] 2  3  4  5  6    queens in 2: ask for hold\n"
    expect send("bob", "bob").ends_with("6 (free)\nAim: queens\nRow   0   1  2  3  4  5  6\n")

    rung = "That's queens: 1 of the 6 named rows.\n"
    expect send("ann", "hold") == "Row   1  [1] 3  2  5  4  6    queens in 1: ask for hold\n"
    expect send("ann", "hold")
      == "Row   2  [1] 3  5  2  4  6    fresh rows: earlier 0, hold 6, later 5\n{rung}"
    expect receive("bob").ends_with("Row   2   1  3  5  2  4  6\n{rung}")
    expect send("ann", "aim queens") == "queens has been rung already.\n"
    expect send("ann", "aim off") == "There's no aim.\n"
    for name in ["ann", "bob"] {
      expect send(name, "music") == """
        queens      135246  rung at row 2
        kings       531246  in 3
        tittums     142536  in 4
        hagdyke     341256  in 3
        seesaw      321654  in 2
        backrounds  654321  in 5

        """
    }
  })
}

test "a wish comes before the aim, a call ends it, and each refusal is the first that applies" {
  with_server(() => {
    take_ropes(["ann"])
    _ = send("ann", "aim queens")
    rung = send("ann", "later")
    expect rung.starts_with("Row   1") and rung.ends_with("queens in 3: ask for earlier\n")

    enter("bob")
    for is_called in [false, true] {
      if is_called {
        expect send("ann", "finish").ends_with("home in 1: ask for earlier\n")
      }

      _ = receive("bob")
      expect send("ann", "look").contains("Aim") == not is_called
      for name in ["ann", "bob"] {
        for line in ["aim", "aim 135246"] {
          expect send(name, line) == "Type aim and a name that music lists, or aim off.\n"
        }
      }

      for line in ["aim kings", "aim off"] {
        expect send("bob", line) == "You have no rope. Type take to get one.\n"
        if is_called {
          expect send("ann", line) == "The finish is called. Keep ringing.\n"
        }
      }
    }

    _ = receive("new")
    for name in ["aim", "music"] {
      expect send("new", name) == "Commands can wait until you're in. What's your name?\n"
    }
  })
}

test "a ringer follows the directions to all six named rows, and then home" {
  with_server(() => {
    take_ropes(["ann"])
    numbers = [2, 4, 9, 14, 18, 22]
    for i, name in "queens seesaw backrounds kings hagdyke tittums".words().list() {
      heard = follow("aim {name}")
      expect heard.words().get(1)?.to_int() == numbers[i]
      expect heard.ends_with("That's {name}: {i + 1} of the 6 named rows.\n")
    }

    expect follow("finish").contains("Home! That's 24 rows,")
    expect send("ann", "show 1")
      .lines()
      .has(`  2  135246  |.....  ...\..  .|....  ....|.  ../...  .....|  queens`)
  })
}

test "everyone is told when a row puts the aim out of reach" {
  with_server(() => {
    take_ropes(full_band)
    _ = send("bob", "aim kings")
    ask_for_rows(at_last_chance.trim_suffix(" 132465"))
    row_11 = receive("ann").lines().last_where(line => line.starts_with("Row")) else ""
    expect row_11.starts_with("Row  11") and row_11.contains("kings in 4: ")

    ask_for_rows("132465", after: row_of("132456"))
    for name in full_band[..5] {
      [.., row_12, warning, last] = receive(name).lines() else panic("too few lines were sent")
      expect row_12.starts_with("Row  12") and row_12.contains("fresh rows: ")
      expect warning == last_chance
      expect last == "kings is out of reach now."
    }

    expect send("ann", "music").count("  out of reach\n") == 6
    expect send("ann", "aim queens") == "queens is out of reach.\n"
  })
}

test "directions can lead toward an aim whose only way in is also its only way home" {
  with_server(() => {
    ring_rows("132546 132564 312564 315264 312546 315246 135264 153264 153246 153426 135426 134526")
    drop_all_but(["ann"])
    expect send("ann", "aim queens").contains("queens in 2: ask for later\n")

    heard = send("ann", "later")
    expect heard.starts_with("Row  13   3 [1] 5  4  2  6")
    expect heard.lines()[1..] == [
      "Warning: 1 of the 9 fresh rows is a dead end. To be safe, ask for later.",
      "queens is out of reach now.",
    ]
  })
}

test "an aim leaves the safe moves as they were, and directions wait for the next row" {
  with_server(() => {
    ring_until_ed_has_asked()
    expect send("ann", "aim tittums") == "ann aims for tittums.\n{row_13_for_ann}"
    expect send("ann", "look").ends_with("Aim: tittums\n{row_13_for_ann}")
    expect receive("ed").ends_with("To be safe, ask for hold.\n")
    expect send("ann", "later")
      .starts_with("Row  14   3 [1] 2  4  6  5    tittums in 4: ask for earlier\n")
  })
}

test "an aim outlasts its ringer, and anyone with a rope can replace it or call it off" {
  with_server(() => {
    take_ropes(["ann", "bob"])
    _ = send("ann", "aim queens\nquit") + receive("bob")
    expect send("bob", "look").contains("\nAim: queens\n")
    expect send("bob", "aim kings").contains("  kings in ")
    expect send("bob", "aim off") == """
      bob calls off the aim.
      Row   0   1 [2] 3  4  5  6    fresh rows: earlier 5, hold 4, later 3

      """
  })
}

test "aiming doesn't break a ringer's silence" {
  with_server(() => {
    ring_rows(three_rows)
    drop_all_but(["ann", "bob"])
    voted = checkpoint().at
    _ = send("bob", "finish")
    wait(20s)
    _ = send("ann", "aim kings") + receive("bob")
    expect_call("bob", voted, 30s)
  })
}

test "when ringers aim and ask at once, everyone ends up with the aim that was announced last" {
  with_server(() => {
    take_ropes(["ann", "bob"])
    enter("cy")
    lines = [("ann", "aim kings\nhold"), ("bob", "hold\naim seesaw")]
    _ = simulate(only: [], () => tasks.map(lines, ((name, line)) => send(name, line)))
    heard = receive("cy")
    latest = heard.lines().last_where(line => line.contains(" aims for ")) else panic("no aim")
    aim = latest.cut_last(' ').1?.trim_suffix(".") else panic("no name")
    expect heard.count(" aims for ") == 2 and not heard.contains("couldn't")
    for name in ["ann", "bob"] {
      shown = send(name, "look").lines().last_items(2).join("\n")
      expect shown.starts_with("Aim: {aim}\nRow   1") and shown.contains("  {aim} in ")
    }
  })
}

// ## More time

const bob_waits = "bob asks for more time. The row waits up to 20s.\n"

// Bob types this five seconds after ann's wish, and they both hear that the row waits.
fn bob_asks_for_time(asked_ms: Int, line: Str = "wait") {
  _ = receive("bob")
  wait_until(asked_ms, 5s)
  for heard in [send("bob", line), receive("ann")] { expect heard == bob_waits }
}

test "everyone hears that the row waits, and it's rung as soon as every ringer has asked" {
  with_server(() => {
    take_ropes(["ann", "bob"])
    enter("watcher")
    asked = ann_asks("later")
    bob_asks_for_time(asked)
    wait_until(asked, 20s)
    expect receive("watcher") == "ann (1) asks to move later.\n{bob_waits}"
    expect send("bob", "earlier").starts_with("Row   1  [2] 1  4  3  6  5")
  })
}

test "the extra time is for one row, which is missed by a ringer who never asks" {
  with_server(() => {
    take_ropes(["ann", "bob"])
    asked = ann_asks("hold")
    bob_asks_for_time(asked, "WAIT")
    expect row_after(asked, 25s).starts_with("Row   1  [1] 3  2  5  4  6")
    expect row_after(ann_asks("hold"), 8s).starts_with("Row   2  [1] 3  5  2  6  4")

    third = row_after(ann_asks("hold"), 8s)
    expect third.starts_with("Row   3  [1] 5  3  6  2  4")
    expect third.ends_with("bob has gone quiet, and loses rope 2.\n")
  })
}

test "only its player hears of a wait that's turned down, and the row isn't put off" {
  with_server(() => {
    take_ropes(["ann", "bob"])
    enter("watcher")
    expect send("watcher", "wait") == "You have no rope. Type take to get one.\n"
    expect send("bob", "wait") == "Nobody has asked yet, so there's no hurry.\n"
    expect receive("ann") == ""

    asked = ann_asks("hold")
    wish = "ann (1) asks to hold their place.\n"
    wait_until(asked, 5s)
    expect send("ann", "wait") == "You've asked already.\n"
    expect send("bob", "wait 30") == "{wish}That isn't a command. Type help for the list.\n"
    expect receive("watcher") == wish
    expect row_after(asked, 8s).starts_with("Row   1")
  })
}

test "wait can't be a name, and it's in the help and in what a new ringer is told" {
  expect words_in_help().has("wait")
  with_server(() => {
    _ = receive("ann")
    expect send("ann", "wait") == "Commands can wait until you're in. What's your name?\n"
    enter("ann")
    expect send("ann", "take").lines()[2..4] == [
      "A row is rung once every ringer has asked, or 8s after the first of them did.",
      "Type wait if you need more time.",
    ]
  })
}

test "the extra time stands when its ringer goes, until all who are left have asked" {
  with_server(() => {
    take_ropes(["ann", "bob", "cy"])
    asked = ann_asks("hold")
    bob_asks_for_time(asked)
    wait_until(asked, 10s)
    _ = send("bob", each("drop", "quit"))

    cy_drops = each(true, false)
    if cy_drops {
      wait_until(asked, 11.5s)
      expect receive("ann") == "bob lets go of rope 2.\n"
      wait_until(asked, 12s)
      expect send("cy", "drop").ends_with("Row   1   1  3  2  5  4  6\n")
    } else {
      expect row_after(asked, 25s).contains("Row   1  [1] 3  2  5  4  6")
    }
  })
}

test "a wait puts off the finish that was called, and ends with the performance" {
  with_server(() => {
    take_ropes(["ann", "bob"])
    _ = send("ann", "later") + send("bob", "earlier") + send("ann", "finish")
    expect send("bob", "finish").contains("That's all!")
    asked = ann_asks("earlier")
    bob_asks_for_time(asked)
    expect row_after(asked, 25s).contains("Home! That's 2 rows, and never the same one twice.\n")
    expect row_after(ann_asks("hold"), 8s).starts_with("Row   1")
  })
}

test "a ringer uses the extra time to choose an aim, and the other's wish stands" {
  with_server(() => {
    take_ropes(["ann", "bob"])
    asked = ann_asks("hold")
    bob_asks_for_time(asked)
    wait_until(asked, 10s)
    expect send("bob", "music").starts_with("queens")
    wait_until(asked, 15s)
    expect send("bob", "aim queens").ends_with("queens in 2: ask for later\n")
    wait_until(asked, 20s)
    expect send("bob", "later").starts_with("Row   1   1  3 [2] 5  4  6")
  })
}

test "a wait doesn't break its ringer's silence, and a call doesn't cut it short" {
  with_server(() => {
    take_ropes(["ann", "bob"])
    _ = send("ann", "later") + send("bob", "earlier")
    voted = checkpoint().at
    _ = send("ann", "finish")
    wait_until(voted, 15s)
    bob_asks_for_time(ann_asks("earlier"))
    expect_call("ann", voted, 30s)
    expect row_after(voted, 40s).contains("Home!")
  })
}

test "a second wait at the last chance holds the row until the vote is carried" {
  with_server(() => {
    ring_rows(at_last_chance)
    voted = checkpoint().at
    _ = send("ann", "finish") + send("bob", "finish")
    wait_until(voted, 1s)
    _ = send("cy", "hold")
    wait_until(voted, 5s)
    _ = send("ann", "wait")
    wait_until(voted, 20s)
    expect send("bob", "wait").ends_with(bob_waits)
    for name in ["ann", "cy", "di"] { expect receive(name).ends_with(bob_waits) }
    expect_call("ann", voted, 30s)
    expect row_after(voted, 40s).contains("Home! That's 13 rows,")
  })
}

test "a player can't hold up a row by waiting again, even under new names" {
  with_server(() => {
    take_ropes(["ann", "bob"])
    asked = ann_asks("hold")
    bob_asks_for_time(asked)
    expect send("bob", "wait") == "You've had more time for this row already.\n"

    for count in 2..=6 {
      take_ropes(["bob{count}"])
      wait_until(asked, 10s * count)
      expect send("bob{count}", "wait")
        == if count <= 5 {
          bob_waits.replace("bob", "bob{count}")
        } else {
          "The row can't wait any longer.\n"
        }

      close("bob{count}")
    }

    expect row_after(asked, 70s).contains("Row   1")
  })
}

test "a wait stays used up until its row is rung, however long that takes" {
  with_server(() => {
    take_ropes(full_band)
    drop_all_but(["ann", "bob"])
    asked = ann_asks("hold")
    wait_until(asked, 1s)
    expect send("bob", "wait").ends_with(bob_waits)
    wait_until(asked, 2s)
    _ = send("ann", "drop")

    wait_until(asked, 60s)
    _ = send("ann", "take 1\nhold") + receive("bob")
    wait_until(asked, 61s)
    expect send("bob", "wait") == "You've had more time for this row already.\n"
    expect row_after(asked, 68s).starts_with("Row   1  [1] 3  2  5  4  6")
  })
}

test "when ringers wait and ask as a row comes due, it waits if they were told that it would" {
  with_server(() => {
    take_ropes(["ann", "bob", "cy", "di"])
    wait_until(ann_asks("hold"), each(7999ms, 8s, 8001ms))
    sent = checkpoint().at
    lines = [("bob", "wait"), ("cy", "wait"), ("di", "hold")]
    _ = simulate(only: [], () => tasks.map(lines, ((name, line)) => send(name, line)))

    // If the row came before di's wish, that's for the next, and so is any wait that follows it.
    (before, after) = receive("ann").cut_text("The row waits")
    if after is some(rest) {
      expect not rest.contains("Row")
      expect row_after(sent, 20s).contains("Row   {before.count("Row") + 1}")
    } else if before.starts_with("Row   1") {
      expect row_after(sent, 8s).contains("Row   2")
    } else {
      expect before.starts_with("di (4) asks to hold their place.\nRow   1")
    }
  })
}

// ## Waiting for a row isn't silence

test "ringers whose row was put off are counted for thirty seconds from when it's rung" {
  with_server(() => {
    ring_rows("214365")
    voted = checkpoint().at
    _ = send("ann", "finish")
    wait_until(voted, 1s)
    for name in full_band[1..] { _ = send(name, "hold") }
    wait_until(voted, 8s)
    _ = send("ann", "wait")
    expect row_after(voted, 28s).contains("Row   2   2  4 [1] 3  6  5")
    expect_call("ann", voted, 58s)
  })
}

test "a ringer whose row took the usual eight seconds is counted for thirty more" {
  with_server(() => {
    ring_rows("214365")
    drop_all_but(["ann", "bob"])
    voted = checkpoint().at
    _ = send("ann", "finish")
    wait_until(voted, 1s)
    _ = send("bob", "hold")
    expect row_after(voted, 9s).contains("Row   2")
    expect_call("ann", voted, 39s)
  })
}

test "a ringer whose row was put off keeps their rope for two minutes from when it's rung" {
  with_server(() => {
    take_ropes(full_band)
    asked = ann_asks("hold")
    for i, name in full_band[1..] {
      wait_until(asked, 7s + 19s * i)
      _ = send(name, "wait")
    }

    expect row_after(asked, 103s).contains("Row   1  [1] 3  2  5  4  6")
    enter("zed")
    for elapsed in [121s, 220s] {
      wait_until(asked, elapsed)
      expect send("zed", "take 1") == "ann has that rope.\n"
    }

    wait_until(asked, 225s)
    expect send("zed", "take 1")
      .starts_with("ann has gone quiet, and loses rope 1.\nzed takes rope 1.\n")
  })
}

// ## Votes that lapse

// Of these rows, ann votes just after the first, and bob may just after the second. Only her vote
// lapses, at the last of them. Returns the checkpoint's time at which that was rung.
fn ring_until_a_vote_lapses(bob_votes: Bool) -> Int {
  enter("watcher")
  ring_rows("123465")
  _ = send("ann", "finish")
  ask_for_rows("124356", after: row_of("123465"))
  if bob_votes { _ = send("bob", "finish") }
  ask_for_rows("124365 213465 214356 214365 213456 213546 123546 132546", after: row_of("124356"))
  expect not receive("watcher").contains("lapsed")

  for i, wish in "hold hold hold earlier later".words().list() { _ = send(full_band[i], wish) }
  rung = checkpoint().at
  news = "left next to home.\nann's vote to finish has lapsed.\n"
  expect send("flo", "hold").ends_with(news)
  for name in ["ann", "watcher"] { expect receive(name).ends_with(news) }
  rung
}

test "a vote lapses after ten rows, and its ringer may vote again" {
  with_server(() => {
    _ = ring_until_a_vote_lapses(bob_votes: false)
    wait(40s)
    expect receive("ann") == "" and not send("ann", "look").contains("Votes")
    for heard in [send("ann", "finish"), receive("watcher")] {
      expect heard
        == "ann wants to finish. That's 1 of the 4 ringers needed: type finish to agree. {who_counts}\n"
    }
  })
}

test "a later vote stands when an earlier one lapses, and silence can still carry it" {
  with_server(() => {
    rung = ring_until_a_vote_lapses(bob_votes: true)
    expect send("ann", "look").contains(
      "\nVotes to finish: bob. That's 1 of the 4 ringers needed: type finish to agree. {who_counts}\nRow  11"
    )
    expect_call("ann", rung, 30s)
  })
}

test "a vote lapses before the count that follows its tenth row" {
  with_server(() => {
    ring_rows("214365")
    drop_all_but(["ann", "bob"])
    _ = send("ann", "finish")
    for _ in 0..7 { _ = send("ann", "hold") + send("bob", "hold") }
    for _ in 0..2 { _ = row_after(ann_asks("hold"), 8s) }
    wait_until(ann_asks("hold"), 9s)

    for name in full_band {
      heard = receive(name)
      expect heard.ends_with(
        "\nbob has gone quiet, and loses rope 2.\nann's vote to finish has lapsed.\n"
      )
      expect not heard.contains("That's all!")
    }

    shown = send("cy", "look")
    expect row_in(shown, 11) == row_of("216354") and not shown.contains("finish")
    expect send("ann", "finish").starts_with("\"That's all!\"")
  })
}

test "a row's warning comes first, then its lost aim, and then its lapsed vote" {
  with_server(() => {
    enter("watcher")
    take_ropes(full_band)
    _ = send("bob", "aim kings")
    ask_for_rows("123465 124356")
    _ = send("ann", "finish")
    ask_for_rows(at_last_chance.trim_prefix("123465 124356"), after: row_of("124356"))
    expect receive("watcher").ends_with("""
      Row  12   1  3  2  4  6  5
      {last_chance}
      kings is out of reach now.
      ann's vote to finish has lapsed.

      """)
  })
}

test "voters who miss three rows lose their ropes, and nothing is said of their votes" {
  with_server(() => {
    ring_rows("214365")
    drop_all_but(["ann", "bob", "cy", "di"])
    voted = checkpoint().at
    _ = send("ann", "finish") + send("bob", "finish") + receive("ed")
    for i, asked in [1s, 10s, 19s] {
      wait_until(voted, asked)
      _ = send("cy", "hold")
      expect row_after(voted, asked + 8s).contains("Row   {i + 2}")
    }

    heard = receive("ed")
    expect not heard.contains("finish") and heard.ends_with("""
      ann has gone quiet, and loses rope 1.
      bob has gone quiet, and loses rope 2.
      di has gone quiet, and loses rope 4.

      """)

    wait_until(voted, 60s)
    expect receive("ed") == "" and not send("ed", "look").contains("finish")
  })
}

// ## What look says of the finish

test "a newcomer is shown the votes in rope order, and later the call" {
  with_server(() => {
    ring_rows("214365")
    drop_all_but(["ann", "bob", "cy", "di"])
    _ = send("cy", "finish") + send("ann", "finish") + send("bob", "aim queens")
    ropes = "Ropes: 1 ann, 2 bob, 3 cy, 4 di, 5 (free), 6 (free)"
    expect send("zed", "zed").ends_with("""
      {ropes}
      Aim: queens
      Votes to finish: ann, cy. That's 2 of the 3 ringers needed: type finish to agree. {who_counts}
      Row   1   2  1  4  3  6  5

      """)

    expect send("bob", "finish").contains("That's all!") and receive("zed").contains("That's all!")
    expect send("zed", "look") == """
      {ropes}
      The finish is called, and the bells head for 123456.
      Row   1   2  1  4  3  6  5

      """
  })
}

test "a newcomer is told of a call that came under a warning of dead ends" {
  with_server(() => {
    ring_until_ed_has_asked()
    _ = send("ann", "finish") + send("ed", "finish")
    expect send("zed", "zed")
      .contains("\nThe finish is called, and the bells head for 123456.\nRow  13")
  })
}

// ## The board

// Enters under a new name, and counts the entries on the board's first page.
fn count_entries(reader: Str) -> Int {
  enter(reader)
  send(reader, "board").count("  ann\n")
}

test "a completed performance goes on the board with its diagram, and survives a power failure" {
  with_server(() => {
    take_ropes(["ann"])
    expect send("ann", "board").starts_with("The board is empty.")
    expect ring_two_rows("ann")
      .ends_with("On the board: 2 rows by ann. Type show 1 for the diagram.\n")

    power_loss()
    start([])
    enter("bob")
    listing = send("bob", "board").lines().map(line => copy line)
    expect listing.size == 3
    expect listing[1].starts_with("   1     2       1  ") and listing[1].ends_with("  ann")
    expect send("bob", "board 2") == "The board has 1 page.\n"

    drawing = send("bob", "show 1")
    expect drawing.starts_with("Number 1: 2 rows by ann, on ")
    expect drawing.contains("\n  1  214365  .\\....  /.....")
    expect send("bob", "show 2") == "Number 2 isn't on the board.\n"
  })
}

test "board music ranks the performances that have a named row, before and after a restart" {
  with_server(() => {
    take_ropes(["ann"])
    expect send("ann", "board music") == "No performance on the board has a named row.\n"
    for lines in ["aim queens", "later", "aim kings", "aim queens,aim seesaw", "aim tittums"] {
      for line in lines.split(',') { _ = follow(line) }
      expect follow("finish").contains("On the board")
    }

    by_length = send("ann", "board")
    expect by_length.lines()[1..6].map(line => line.words().get(2)?.to_int()) == [3, 4, 1, 5, 2]
    expect send("ann", "board music 2") == "The board has 1 page.\n"

    date = by_length.lines()[1].words().get(3) else panic("there's no date")
    by_music = """
      Rank  Music  Rows  Number  Date        Ringers
         1      2     7       4  {date}  ann
         2      1     5       1  {date}  ann
         3      1     5       5  {date}  ann
         4      1     9       3  {date}  ann
      Page 1 of 1. Type show and a number for its diagram.

      """
    expect send("ann", "board music") == by_music

    power_loss()
    start([])
    enter("bob")
    expect send("bob", "board music") == by_music
  })
}

test "a player who comes back with other capitals is credited once" {
  with_server(() => {
    take_ropes(["ann"])
    _ = send("ann", "later\nquit")
    take_ropes(["Ann"])
    expect send("Ann", "finish\nearlier").contains("On the board: 2 rows by ann. ")
  })
}

test "ringing goes on while the disk is full, and the board catches up" {
  with_server(() => {
    take_ropes(["ann"])
    set_disk_fault(:full)
    expect ring_two_rows("ann").ends_with("The tower will keep trying.\n")
    expect ring_two_rows("ann").contains("Home!")
    expect count_entries("bob") == 0

    set_disk_fault(:ok)
    wait(10s)
    expect receive("ann").count("On the board") == 2
    expect count_entries("cy") == 2
  })
}

test "a player who arrives while the board can't be written is told so" {
  with_server(() => {
    take_ropes(["ann"])
    set_disk_fault(:full)
    _ = ring_two_rows("ann")
    expect send("bob", "bob").contains("The board can't be written just now.")
  })
}

type Event = arrival | performance | disk_fills | disk_clears
type Events = List<Event> where it.size <= 8

// The latest that a player has heard about saving is that it's failing.
fn is_warned(heard: Str) -> Bool {
  latest = heard.lines()
    .last_where(line => line.starts_with("On the board") or line.contains("can't be written"))
  latest is some(line) and line.contains("can't be written")
}

test "whenever they came, players are warned just while a performance can't be saved" (
  events: Events,
) {
  with_server(() => {
    take_ropes(["p0"])
    var heard: List<Text> = [""], is_disk_full = false, is_one_waiting = false

    // Generated events seldom get a save to fail by themselves.
    for event in [Event.disk_fills, :performance] + events {
      match event {
        :arrival => heard.push(send("p{heard.size}", "p{heard.size}"))
        :performance => heard[0].add(ring_two_rows("p0"))
        :disk_fills | :disk_clears => {
          is_disk_full = event is :disk_fills
          set_disk_fault(if is_disk_full { :full } else { :ok })
        }
      }

      is_one_waiting = is_disk_full and (is_one_waiting or event is :performance)
      wait(10s)
      for i in 0..heard.size {
        heard[i].add(receive("p{i}"))
        expect is_warned(heard[i]) == is_one_waiting
      }
    }
  })
}

test "a shutdown saves the performances that were waiting" {
  with_server(() => {
    take_ropes(["ann"])
    set_disk_fault(:slow(500ms))
    for _ in 0..2 { expect not ring_two_rows("ann").contains("show 2") }
    since = checkpoint()
    send_sigterm()
    expect since.exit_codes() == [0]

    set_disk_fault(:ok)
    start([])
    expect count_entries("bob") == 2
  })
}

test "whatever fails, a performance is on the board at most once, and is there if we were told so" {
  with_server(() => {
    take_ropes(["ann"])
    heard = simulate(() => ring_two_rows("ann"))
    wait(10s)
    was_told = (heard + receive("ann")).contains("On the board")
    count = count_entries("bob")
    expect count == 1 or (count == 0 and not was_told)
  })
}

// ## Unruly players

test "a flood of commands is slowed down, and none is lost" {
  with_server(() => {
    take_ropes(["ann"])
    enter("bob")
    _ = write_bytes("ann", "drop\ntake\n".repeat(150), 1ms)
    early = receive("bob").count("rope")
    expect 100 <= early < 150
    wait(5s)
    expect early + receive("bob").count("rope") == 300
  })
}

test "a flood of bad names is slowed down, and none is lost" {
  with_server(() => {
    early = write_bytes("new", "a b\n".repeat(300), 1ms).bytes().utf8_lossy().count("A name is")
    expect 100 <= early < 150
    wait(5s)
    expect early + receive("new").count("A name is") == 300
  })
}

table Filler | line: Str {
  blank      | ""
  nonsense   | "a b"
  taken_name | "ann"
  question   | "look"
  action     | "take"
}

type Fillers = List<Filler> where it.size <= 3

fn flood_of(fillers: Fillers) -> Text {
  fillers.map(filler => "{filler.line}\n".repeat(60)).join("")
}

test "any lines are read at fifty a second after the first hundred, with a name or without" (
  nameless: Fillers,
  named: Fillers,
) {
  with_server(() => {
    enter("ann")
    flood = "{flood_of(nameless)}bob\n{flood_of(named)}quit\n"
    since = checkpoint()
    expect write_bytes_until("bob", flood, 1m, reply => reply.is_closed()).is_closed()

    due_ms = max(flood.count("\n") - 100, 0) * 20
    expect due_ms <= checkpoint().at - since.at <= due_ms + 200
  })
}

test "a watcher who stops reading doesn't hold up the ringers" {
  with_server(() => {
    take_ropes(["ann"])
    enter("stuck")
    _ = send("stuck", "help\n".repeat(200))  // The replies are more than its socket holds.
    wait(5s)
    expect ring_two_rows("ann").contains("On the board")
  })
}

// Between them, these watchers are owed more than one connection's memory limit.
test "a ringer plays on, and can leave, when 300 watchers have stopped reading" {
  set_time_limit(240s)
  with_server(() => {
    for i in 0..300 { enter("stuck{i}") }
    take_ropes(["ann"])
    for i in 0..300 { _ = write_bytes("stuck{i}", "help\n".repeat(100), 0ms) }

    // That's more news than an outbox holds.
    for number in 1..=250 { expect ring_two_rows("ann").contains("Type show {number} ") }

    close("ann")
    wait(1s)
    expect send("ann", "ann").contains("Ropes: 1 (free),")
    expect write_bytes_until("stuck0", "", 5s, reply => reply.is_closed())
      .bytes()
      .ends_with("You fell too far behind. Goodbye.\n")
  })
}
