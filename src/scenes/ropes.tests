// Taking ropes, and taking them over.
import tasks
import server/scenarios { close, wait }
import ./helpers {
  ann_asks, enter, full_band, receive, row_after, send, take_ropes, wait_until, with_server,
}

with scenarios

test "everyone sees a rope taken, and it's freed when its ringer's connection drops" {
  with_server(() => {
    for name in ["ann", "bob"] { enter(name) }
    expect send("ann", "take 3").starts_with("ann takes rope 3.\n")
    expect send("bob", "take 3") == "ann takes rope 3.\nann has that rope.\n"
    expect send("bob", "look").starts_with("Ropes: 1 (free), 2 (free), 3 ann, 4 (free),")

    close("ann")
    expect receive("bob") == "ann lets go of rope 3.\n"
    expect send("bob", "take 3").starts_with("bob takes rope 3.\n")
  })
}

test "when two players reach for the same rope at once, one gets it" {
  with_server(() => {
    for i in 0..2 { enter("p{i}") }
    replies = simulate(only: [], () => tasks.map_index(2, i => send("p{i}", "take 1")))
    expect replies.count(reply => reply.contains("has that rope.")) == 1
  })
}

test "when seven players reach for a rope at once, six get one each" {
  with_server(() => {
    for i in 0..7 { enter("p{i}") }
    replies = simulate(only: [], () => tasks.map_index(7, i => send("p{i}", "take")))
    expect replies.count(reply => reply.contains("All six ropes are taken.")) == 1
    expect not send("p0", "look").contains("(free)")
  })
}

test "a ringer who asks for a second rope is told of their own, even if all six are taken" {
  with_server(() => {
    take_ropes(["a", "b", "c", "d", "x", "y"][..each(1, 6)])
    expect send("a", "take") == "You already have rope 1. Type drop to let it go.\n"
  })
}

test "a newcomer takes over a silent ringer's rope, who can then no longer ring it" {
  with_server(() => {
    take_ropes(["ann"])
    enter("bob")
    wait(115s)
    expect send("bob", "take 1") == "ann has that rope.\n"
    wait(5s)
    expect send("bob", "take 1")
      .starts_with("ann has gone quiet, and loses rope 1.\nbob takes rope 1.")
    _ = receive("ann")
    expect send("ann", "later") == "You have no rope. Type take to get one.\n"
  })
}

test "a ringer whose row was put off keeps their rope for two minutes from when it's rung" {
  with_server(() => {
    take_ropes(full_band)
    asked = ann_asks("hold")
    for i, name in full_band[1..] {
      wait_until(asked, 7s + 19s * i)
      _ = send(name, "wait")
    }

    expect row_after(asked, 103s).contains("Row   1  [1] 3  2  5  4  6")
    enter("zed")
    for elapsed in [121s, 220s] {
      wait_until(asked, elapsed)
      expect send("zed", "take 1") == "ann has that rope.\n"
    }

    wait_until(asked, 225s)
    expect send("zed", "take 1")
      .starts_with("ann has gone quiet, and loses rope 1.\nzed takes rope 1.\n")
  })
}
