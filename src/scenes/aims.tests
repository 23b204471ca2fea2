// Named rows, and aiming for them.
import tasks
import server/scenarios
import ../samples { at_last_chance, row_of }
import ./helpers {
  ask_for_rows, drop_all_but, enter, follow, full_band, last_chance, receive, ring_rows,
  ring_until_ed_has_asked, row_13_for_ann, send, take_ropes, with_server,
}

with scenarios

test "a ringer aims for queens and follows the directions, and anyone can list the music" {
  with_server(() => {
    take_ropes(["ann"])
    expect send("ann", "aim QUEENS")
      == "ann aims for queens.\nRow   0  [1] 2  3  4  5  6    queens in 2: ask for hold\n"
    expect send("bob", "bob").ends_with("6 (free)\nAim: queens\nRow   0   1  2  3  4  5  6\n")

    rung = "That's queens: 1 of the 6 named rows.\n"
    expect send("ann", "hold") == "Row   1  [1] 3  2  5  4  6    queens in 1: ask for hold\n"
    expect send("ann", "hold")
      == "Row   2  [1] 3  5  2  4  6    fresh rows: earlier 0, hold 6, later 5\n{rung}"
    expect receive("bob").ends_with("Row   2   1  3  5  2  4  6\n{rung}")
    expect send("ann", "aim queens") == "queens has been rung already.\n"
    expect send("ann", "aim off") == "There's no aim.\n"
    for name in ["ann", "bob"] {
      expect send(name, "music") == """
        queens      135246  rung at row 2
        kings       531246  in 3
        tittums     142536  in 4
        hagdyke     341256  in 3
        seesaw      321654  in 2
        backrounds  654321  in 5

        """
    }
  })
}

test "a wish comes before the aim, a call ends it, and each refusal is the first that applies" {
  with_server(() => {
    take_ropes(["ann"])
    _ = send("ann", "aim queens")
    rung = send("ann", "later")
    expect rung.starts_with("Row   1") and rung.ends_with("queens in 3: ask for earlier\n")

    enter("bob")
    for is_called in [false, true] {
      if is_called {
        expect send("ann", "finish").ends_with("home in 1: ask for earlier\n")
      }

      _ = receive("bob")
      expect send("ann", "look").contains("Aim") == not is_called
      for name in ["ann", "bob"] {
        for line in ["aim", "aim 135246"] {
          expect send(name, line) == "Type aim and a name that music lists, or aim off.\n"
        }
      }

      for line in ["aim kings", "aim off"] {
        expect send("bob", line) == "You have no rope. Type take to get one.\n"
        if is_called {
          expect send("ann", line) == "The finish is called. Keep ringing.\n"
        }
      }
    }

    _ = receive("new")
    for name in ["aim", "music"] {
      expect send("new", name) == "Commands can wait until you're in. What's your name?\n"
    }
  })
}

test "a ringer follows the directions to all six named rows, and then home" {
  with_server(() => {
    take_ropes(["ann"])
    numbers = [2, 4, 9, 14, 18, 22]
    for i, name in "queens seesaw backrounds kings hagdyke tittums".words().list() {
      heard = follow("aim {name}")
      expect heard.words().get(1)?.to_int() == numbers[i]
      expect heard.ends_with("That's {name}: {i + 1} of the 6 named rows.\n")
    }

    expect follow("finish").contains("Home! That's 24 rows,")
    expect send("ann", "show 1")
      .lines()
      .has(`  2  135246  |.....  ...\..  .|....  ....|.  ../...  .....|  queens`)
  })
}

test "everyone is told when a row puts the aim out of reach" {
  with_server(() => {
    take_ropes(full_band)
    _ = send("bob", "aim kings")
    ask_for_rows(at_last_chance, first: 1, last: 11)
    row_11 = receive("ann").lines().last_where(line => line.starts_with("Row")) else ""
    expect row_11.starts_with("Row  11") and row_11.contains("kings in 4: ")

    ask_for_rows(at_last_chance, first: 12, last: 12)
    for name in full_band[..5] {
      [.., row_12, warning, last] = receive(name).lines() else panic("too few lines were sent")
      expect row_12.starts_with("Row  12") and row_12.contains("fresh rows: ")
      expect warning == last_chance
      expect last == "kings is out of reach now."
    }

    expect send("ann", "music").count("  out of reach\n") == 6
    expect send("ann", "aim queens") == "queens is out of reach.\n"
  })
}

test "directions can lead toward an aim whose only way in is also its only way home" {
  with_server(() => {
    ring_rows("132546 132564 312564 315264 312546 315246 135264 153264 153246 153426 135426 134526")
    drop_all_but(["ann"])
    expect send("ann", "aim queens").contains("queens in 2: ask for later\n")

    heard = send("ann", "later")
    expect heard.starts_with("Row  13   3 [1] 5  4  2  6")
    expect heard.lines()[1..] == [
      "Warning: 1 of the 9 fresh rows is a dead end. To be safe, ask for later.",
      "queens is out of reach now.",
    ]
  })
}

test "an aim leaves the safe moves as they were, and directions wait for the next row" {
  with_server(() => {
    ring_until_ed_has_asked()
    expect send("ann", "aim tittums") == "ann aims for tittums.\n{row_13_for_ann}"
    expect send("ann", "look").ends_with("Aim: tittums\n{row_13_for_ann}")
    expect receive("ed").ends_with("To be safe, ask for hold.\n")
    expect send("ann", "later")
      .starts_with("Row  14   3 [1] 2  4  6  5    tittums in 4: ask for earlier\n")
  })
}

test "an aim outlasts its ringer, and anyone with a rope can replace it or call it off" {
  with_server(() => {
    take_ropes(["ann", "bob"])
    _ = send("ann", "aim queens\nquit") + receive("bob")
    expect send("bob", "look").contains("\nAim: queens\n")
    expect send("bob", "aim kings").contains("  kings in ")
    expect send("bob", "aim off") == """
      bob calls off the aim.
      Row   0   1 [2] 3  4  5  6    fresh rows: earlier 5, hold 4, later 3

      """
  })
}

test "when ringers aim and ask at once, everyone ends up with the aim that was announced last" {
  with_server(() => {
    take_ropes(["ann", "bob"])
    enter("cy")
    lines = [("ann", "aim kings\nhold"), ("bob", "hold\naim seesaw")]
    _ = simulate(only: [], () => tasks.map(lines, ((name, line)) => send(name, line)))
    heard = receive("cy")
    latest = heard.lines().last_where(line => line.contains(" aims for ")) else panic("no aim")
    aim = latest.cut_last(' ').1?.trim_suffix(".") else panic("no name")
    expect heard.count(" aims for ") == 2 and not heard.contains("couldn't")
    for name in ["ann", "bob"] {
      shown = send(name, "look").lines().last_items(2).join("\n")
      expect shown.starts_with("Aim: {aim}\nRow   1") and shown.contains("  {aim} in ")
    }
  })
}
