// Asking for more time.
import tasks
import server/scenarios { checkpoint, close }
import ./helpers {
  ann_asks, bob_asks_for_time, bob_waits, drop_all_but, enter, full_band, receive, row_after, send,
  take_ropes, wait_until, with_server, words_in_help,
}

with scenarios

test "everyone hears that the row waits, and it's rung as soon as every ringer has asked" {
  with_server(() => {
    take_ropes(["ann", "bob"])
    enter("watcher")
    asked = ann_asks("later")
    bob_asks_for_time(asked)
    wait_until(asked, 20s)
    expect receive("watcher") == "ann (1) asks to move later.\n{bob_waits}"
    expect send("bob", "earlier").starts_with("Row   1  [2] 1  4  3  6  5")
  })
}

test "the extra time is for one row, which is missed by a ringer who never asks" {
  with_server(() => {
    take_ropes(["ann", "bob"])
    asked = ann_asks("hold")
    bob_asks_for_time(asked, "WAIT")
    expect row_after(asked, 25s).starts_with("Row   1  [1] 3  2  5  4  6")
    expect row_after(ann_asks("hold"), 8s).starts_with("Row   2  [1] 3  5  2  6  4")

    third = row_after(ann_asks("hold"), 8s)
    expect third.starts_with("Row   3  [1] 5  3  6  2  4")
    expect third.ends_with("bob has gone quiet, and loses rope 2.\n")
  })
}

test "only its player hears of a wait that's turned down, and the row isn't put off" {
  with_server(() => {
    take_ropes(["ann", "bob"])
    enter("watcher")
    expect send("watcher", "wait") == "You have no rope. Type take to get one.\n"
    expect send("bob", "wait") == "Nobody has asked yet, so there's no hurry.\n"
    expect receive("ann") == ""

    asked = ann_asks("hold")
    wish = "ann (1) asks to hold their place.\n"
    wait_until(asked, 5s)
    expect send("ann", "wait") == "You've asked already.\n"
    expect send("bob", "wait 30") == "{wish}That isn't a command. Type help for the list.\n"
    expect receive("watcher") == wish
    expect row_after(asked, 8s).starts_with("Row   1")
  })
}

test "wait can't be a name, and it's in the help and in what a new ringer is told" {
  expect words_in_help().has("wait")
  with_server(() => {
    _ = receive("ann")
    expect send("ann", "wait") == "Commands can wait until you're in. What's your name?\n"
    enter("ann")
    expect send("ann", "take").lines()[2..4] == [
      "A row is rung once every ringer has asked, or 8s after the first of them did.",
      "Type wait if you need more time.",
    ]
  })
}

test "the extra time stands when its ringer goes, until all who are left have asked" {
  with_server(() => {
    take_ropes(["ann", "bob", "cy"])
    asked = ann_asks("hold")
    bob_asks_for_time(asked)
    wait_until(asked, 10s)
    _ = send("bob", each("drop", "quit"))

    cy_drops = each(true, false)
    if cy_drops {
      wait_until(asked, 11.5s)
      expect receive("ann") == "bob lets go of rope 2.\n"
      wait_until(asked, 12s)
      expect send("cy", "drop").ends_with("Row   1   1  3  2  5  4  6\n")
    } else {
      expect row_after(asked, 25s).contains("Row   1  [1] 3  2  5  4  6")
    }
  })
}

test "a wait puts off the finish that was called, and ends with the performance" {
  with_server(() => {
    take_ropes(["ann", "bob"])
    _ = send("ann", "later") + send("bob", "earlier") + send("ann", "finish")
    expect send("bob", "finish").contains("That's all!")
    asked = ann_asks("earlier")
    bob_asks_for_time(asked)
    expect row_after(asked, 25s).contains("Home! That's 2 rows, and never the same one twice.\n")
    expect row_after(ann_asks("hold"), 8s).starts_with("Row   1")
  })
}

test "a ringer uses the extra time to choose an aim, and the other's wish stands" {
  with_server(() => {
    take_ropes(["ann", "bob"])
    asked = ann_asks("hold")
    bob_asks_for_time(asked)
    wait_until(asked, 10s)
    expect send("bob", "music").starts_with("queens")
    wait_until(asked, 15s)
    expect send("bob", "aim queens").ends_with("queens in 2: ask for later\n")
    wait_until(asked, 20s)
    expect send("bob", "later").starts_with("Row   1   1  3 [2] 5  4  6")
  })
}

test "a player can't hold up a row by waiting again, even under new names" {
  with_server(() => {
    take_ropes(["ann", "bob"])
    asked = ann_asks("hold")
    bob_asks_for_time(asked)
    expect send("bob", "wait") == "You've had more time for this row already.\n"

    for count in 2..=6 {
      take_ropes(["bob{count}"])
      wait_until(asked, 10s * count)
      expect send("bob{count}", "wait")
        == if count <= 5 {
          bob_waits.replace("bob", "bob{count}")
        } else {
          "The row can't wait any longer.\n"
        }

      close("bob{count}")
    }

    expect row_after(asked, 70s).contains("Row   1")
  })
}

test "a wait stays used up until its row is rung, however long that takes" {
  with_server(() => {
    take_ropes(full_band)
    drop_all_but(["ann", "bob"])
    asked = ann_asks("hold")
    wait_until(asked, 1s)
    expect send("bob", "wait").ends_with(bob_waits)
    wait_until(asked, 2s)
    _ = send("ann", "drop")

    wait_until(asked, 60s)
    _ = send("ann", "take 1\nhold") + receive("bob")
    wait_until(asked, 61s)
    expect send("bob", "wait") == "You've had more time for this row already.\n"
    expect row_after(asked, 68s).starts_with("Row   1  [1] 3  2  5  4  6")
  })
}

test "when ringers wait and ask as a row comes due, it waits if they were told that it would" {
  with_server(() => {
    take_ropes(["ann", "bob", "cy", "di"])
    wait_until(ann_asks("hold"), each(7999ms, 8s, 8001ms))
    sent = checkpoint().at
    lines = [("bob", "wait"), ("cy", "wait"), ("di", "hold")]
    _ = simulate(only: [], () => tasks.map(lines, ((name, line)) => send(name, line)))

    // If the row came before di's wish, that's for the next, and so is any wait that follows it.
    (before, after) = receive("ann").cut_text("The row waits")
    if after is some(rest) {
      expect not rest.contains("Row")
      expect row_after(sent, 20s).contains("Row   {before.count("Row") + 1}")
    } else if before.starts_with("Row   1") {
      expect row_after(sent, 8s).contains("Row   2")
    } else {
      expect before.starts_with("di (4) asks to hold their place.\nRow   1")
    }
  })
}
