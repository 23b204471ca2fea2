// Warnings of dead ends, and safe moves.
import server/scenarios
import ../samples { at_last_chance, beside_a_dead_end, row_of }
import ./helpers {
  drop_all_but, enter, full_band, receive, ring_rows, ring_until_ed_has_asked, row_13_for_ann,
  row_in, send, with_server,
}

with scenarios

test "everyone is warned of a dead end, and the ringers' safe moves fit together" {
  with_server(() => {
    enter("watcher")
    ring_rows(beside_a_dead_end)
    warning = "Warning: 1 of the 6 fresh rows is a dead end."
    for heard in [receive("watcher"), send("watcher", "look")] {
      expect heard.ends_with("Row  12   2  1  5  3  6  4\n{warning}\n")
    }

    moves = "later hold later hold earlier earlier".words().list()
    for i, name in full_band {
      // Flo has read the row already, as the reply to her wish.
      told = "\n{warning} To be safe, ask for {moves[i]}.\n"
      expect name == "flo" or receive(name).ends_with(told)
      expect send(name, "look").ends_with(told)
    }

    for i, name in full_band { _ = send(name, moves[i]) }
    heard = receive("watcher")
    expect row_in(heard, 13) == row_of("251634") and not heard.contains("couldn't")
  })
}

test "a call leaves the safe moves as they were, and directions wait for the next row" {
  with_server(() => {
    ring_until_ed_has_asked()
    _ = send("ann", "finish")
    for heard in [send("ed", "finish"), send("ed", "look")] {
      expect heard.ends_with("To be safe, ask for hold.\n")
    }

    for heard in [receive("ann"), send("ann", "look")] { expect heard.ends_with(row_13_for_ann) }
    expect send("ann", "later")
      .starts_with("Row  14   3 [1] 2  4  6  5    home in 2: ask for earlier\n")
  })
}

test "ringers can wish their way into a dead end" {
  with_server(() => {
    ring_rows(beside_a_dead_end)
    drop_all_but(["ann", "flo"])
    _ = send("ann", "earlier") + send("flo", "later")
    expect row_in(receive("bob"), 13) == row_of("125346")
  })
}

test "a ringer is refused twice running sooner than lose the way home" {
  with_server(() => {
    ring_rows(beside_a_dead_end.trim_suffix(" 215364"))
    for i, wish in "hold hold later hold earlier later".words().list() {
      _ = send(full_band[i], wish)
    }

    expect receive("ann").contains("flo couldn't move later this time.\nRow  12   2 [1] 5  3  6  4")

    drop_all_but(["ann", "cy", "flo"])
    _ = send("ann", "earlier") + send("cy", "later") + receive("bob") + send("flo", "later")
    expect receive("bob")
      .starts_with("flo couldn't move later this time.\nRow  13   1  2  5  6  3  4\n")
  })
}

test "ringers with no way home aren't told to call the finish once they have" {
  with_server(() => {
    ring_rows(at_last_chance)
    drop_all_but(["ann"])
    warning = "Warning: there's no way home by fresh rows."
    rung = send("ann", "hold")
    expect rung.starts_with("Row  13")
      and rung.ends_with("\n{warning} Call finish to start again.\n")
    expect send("ann", "finish").lines()[2..4]
      == [warning, "There's no way home, so the bells stand and the performance is lost."]
  })
}
