// Asking for moves, and the rows that follow.
import tasks
import server/scenarios { close, wait }
import ./helpers {
  ann_asks, drop_all_but, enter, full_band, receive, row_after, send, take_ropes, wait_until,
  who_counts, with_server,
}

with scenarios

test "ringers see each other's wishes, and then the row with their own bell marked" {
  with_server(() => {
    take_ropes(["ann", "bob"])
    enter("cy")
    expect send("ann", "later") == "ann (1) asks to move later.\n"
    expect send("cy", "hold")
      == "ann (1) asks to move later.\nYou have no rope. Type take to get one.\n"

    _ = receive("bob")
    expect send("bob", "e")
      == "Row   1  [2] 1  4  3  6  5    fresh rows: earlier 0, hold 7, later 4\n"
    expect receive("ann")
      == "Row   1   2 [1] 4  3  6  5    fresh rows: earlier 4, hold 4, later 3\n"
    expect receive("cy") == "Row   1   2  1  4  3  6  5\n"
  })
}

test "when ringers all ask at once, just one row is rung, and it grants their wishes" {
  with_server(() => {
    take_ropes(["ann", "bob", "cy"])
    enter("dee")
    wishes = [("ann", "hold"), ("bob", "later"), ("cy", "earlier")]
    _ = simulate(only: [], () => tasks.map(wishes, ((name, wish)) => send(name, wish)))
    rows = receive("dee").lines().filter(line => line.starts_with("Row"))
    expect rows == ["Row   1   1  3  2  5  4  6"]
  })
}

test "a silent ringer's bell is steered after eight seconds" {
  with_server(() => {
    take_ropes(["ann", "bob"])
    for number in 1..=2 {
      expect send("ann", "hold") == "ann (1) asks to hold their place.\n"
      wait(7s)
      expect receive("ann") == ""
      wait(1s)
      expect receive("ann").starts_with("Row   {number}  [1]")
    }
  })
}

test "a ringer is told why a command was turned down, or a wish refused" {
  with_server(() => {
    take_ropes(["ann"])
    enter("bob")
    expect send("ann", "finish") == "There's nothing to finish yet. Ring a row first.\n"
    expect send("ann", "earlier") == "Your bell is already first. It can hold or move later.\n"
    _ = send("bob", "take 6")
    expect send("bob", "later") == "Your bell is already last. It can hold or move earlier.\n"

    _ = send("bob", "drop\ntake 2\nhold") + receive("ann")
    expect send("ann", "later").starts_with("bob couldn't hold their place this time.\nRow   1")
    expect send("ann", "finish")
      == "ann wants to finish. That's 1 of the 2 ringers needed: type finish to agree. {who_counts}\n"
  })
}

test "a wish still waits only eight seconds when an earlier one has left with its ringer" {
  with_server(() => {
    take_ropes(["ann", "bob", "cy"])
    _ = send("ann", "hold")
    wait(4s)
    _ = send("bob", "hold")
    close("ann")
    wait(7s)
    expect not receive("bob").contains("Row")
    wait(1s)
    expect receive("bob").starts_with("Row   1")
  })
}

test "a wish that comes just after the clock has rung a row stands for the next" {
  with_server(() => {
    take_ropes(full_band)
    drop_all_but(["ann", "bob"])
    asked = ann_asks("hold")
    expect row_after(asked, 8s).starts_with("Row   1  [1] 3  2  5  4  6")
    wait_until(asked, 9s)
    expect send("bob", "later").ends_with("bob (2) asks to move later.\n")
    expect row_after(asked, 17s).contains("Row   2   3 [1] 5  2  6  4")
  })
}
