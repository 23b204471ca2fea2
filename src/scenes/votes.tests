// Voting to finish.
import tasks
import server/scenarios { checkpoint, send_sigterm, wait }
import ../row { Bell }
import ../samples { at_last_chance, row_of, rows_of }
import ./helpers {
  ann_asks, ask_for_move, ask_for_rows, bob_asks_for_time, bob_waits, drop_all_but, enter,
  expect_call, full_band, last_chance, receive, ring_rows, ring_until_ed_has_asked, row_after,
  row_in, send, take_ropes, wait_until, who_counts, with_server,
}

with scenarios

const three_rows = "123465 124356 124365"

// ## Calling the finish

test "a lone ringer calls the finish, and is shown the way home" {
  with_server(() => {
    take_ropes(["ann"])
    _ = send("ann", "later\nlater")

    // The only two-row way back from 241635 is by 214365, which has been rung.
    called = send("ann", "finish")
    expect called.starts_with("\"That's all!\"")
      and called.ends_with("home in 3: ask for earlier\n")
    expect send("ann", "earlier").ends_with("home in 2: ask for earlier\n")
    expect send("ann", "earlier").ends_with("home in 1: ask for hold\n")
    expect send("ann", "hold").contains("Row   5  [1] 2  3  4  5  6\nHome! That's 5 rows,")
  })
}

test "a ringer who votes again is only told that the finish is called if it is" {
  with_server(() => {
    take_ropes(["ann", "bob"])
    _ = send("ann", "later") + send("bob", "earlier") + send("ann", "finish")
    expect send("ann", "finish")
      == "You've already voted to finish. That's 1 of the 2 ringers needed. {who_counts}\n"

    _ = send("bob", "finish") + receive("ann")
    expect send("ann", "finish") == "That's been called already. Keep ringing.\n"
  })
}

test "help also says to wait for the call, but a wish at the last chance is still taken" {
  with_server(() => {
    ring_rows(at_last_chance)
    drop_all_but(["ann", "bob"])
    expect send("ann", "help").contains(
      "\nAt the last chance to get home, call finish, and ask for no move until it's called.\n"
    )

    voted = checkpoint().at
    _ = send("ann", "finish")
    wait_until(voted, 1s)
    _ = ann_asks("hold")
    expect row_after(voted, 9s).starts_with("Row  13  [1] 3  4  2  5  6")
  })
}

test "when ringers vote, ask and leave as a vote comes due, the finish is called once" {
  with_server(() => {
    ring_rows(three_rows)
    drop_all_but(["ann", "bob", "cy", "di"])
    voted = checkpoint().at
    _ = send("ann", "finish")
    wait_until(voted, 30s)
    lines = [("bob", "finish"), ("cy", "hold"), ("di", "drop")]
    _ = simulate(only: [], () => tasks.map(lines, ((name, line)) => send(name, line)))
    expect receive("ann").count("That's all!") == 1
  })
}

test "a shutdown doesn't wait for a vote" {
  with_server(() => {
    ring_rows(three_rows)
    _ = send("ann", "finish")
    since = checkpoint()
    send_sigterm()
    expect since.exit_codes() == [0] and checkpoint().at - since.at < 1000
  })
}

// ## Silent ringers

test "a ringer who has walked away can't block the finish at the last chance" {
  with_server(() => {
    enter("watcher")
    ring_rows(at_last_chance)
    expect receive("watcher").ends_with("Row  12   1  3  2  4  6  5\n{last_chance}\n")

    drop_all_but(["ann", "bob"])
    voted = checkpoint().at
    told =
      "ann wants to finish. That's 1 of the 2 ringers needed: type finish to agree. {who_counts}\n"
    expect send("ann", "finish") == told
    for name in ["bob", "watcher"] { expect receive(name).ends_with(told) }
    expect_call("ann", voted, 30s)
    expect send("ann", "look").starts_with("Ropes: 1 ann, 2 bob,")

    _ = send("ann", "hold")
    wait(7s)
    expect receive("ann") == ""
    wait(1s)
    expect receive("ann").contains("Home! That's 13 rows,")
  })
}

test "a ringer who rings on is counted until thirty seconds after their last row" {
  with_server(() => {
    ring_rows(three_rows)
    drop_all_but(["ann", "bob"])
    voted = checkpoint().at
    _ = send("ann", "finish")
    wait_until(voted, 20s)
    _ = send("bob", "hold")
    rung = checkpoint().at
    expect send("ann", "hold").contains("Row   4")
    expect_call("ann", rung, 30s)
  })
}

test "the number needed leaves out the silent ringers, and a waiting vote holds up no row" {
  with_server(() => {
    ring_rows(three_rows)
    voted = checkpoint().at
    expect send("ann", "finish").contains("That's 1 of the 4 ringers needed")
    wait_until(voted, 20s)
    _ = send("bob", "hold") + send("cy", "hold")
    wait_until(voted, 27.5s)
    expect not receive("ann").contains("Row")
    wait_until(voted, 28s)
    expect receive("ann").starts_with("cy couldn't hold their place this time.\nRow   4")

    wait_until(voted, 35s)
    expect send("ann", "finish")
      == "You've already voted to finish. That's 1 of the 2 ringers needed. {who_counts}\n"
    expect send("bob", "finish").contains("That's all!")
  })
}

test "a ringer isn't counted for looking, or for a command that's turned down" {
  with_server(() => {
    ring_rows(three_rows)
    drop_all_but(["ann", "bob"])
    voted = checkpoint().at
    _ = send("bob", "finish")
    wait(20s)
    _ = send("ann", "look\ntake\nearlier") + send("bob", "finish")
    expect_call("bob", voted, 30s)
  })
}

test "aiming doesn't break a ringer's silence" {
  with_server(() => {
    ring_rows(three_rows)
    drop_all_but(["ann", "bob"])
    voted = checkpoint().at
    _ = send("bob", "finish")
    wait(20s)
    _ = send("ann", "aim kings") + receive("bob")
    expect_call("bob", voted, 30s)
  })
}

test "a wait doesn't break its ringer's silence, and a call doesn't cut it short" {
  with_server(() => {
    take_ropes(["ann", "bob"])
    _ = send("ann", "later") + send("bob", "earlier")
    voted = checkpoint().at
    _ = send("ann", "finish")
    wait_until(voted, 15s)
    bob_asks_for_time(ann_asks("earlier"))
    expect_call("ann", voted, 30s)
    expect row_after(voted, 40s).contains("Home!")
  })
}

test "a second wait at the last chance holds the row until the vote is carried" {
  with_server(() => {
    ring_rows(at_last_chance)
    voted = checkpoint().at
    _ = send("ann", "finish") + send("bob", "finish")
    wait_until(voted, 1s)
    _ = send("cy", "hold")
    wait_until(voted, 5s)
    _ = send("ann", "wait")
    wait_until(voted, 20s)
    expect send("bob", "wait").ends_with(bob_waits)
    for name in ["ann", "cy", "di"] { expect receive(name).ends_with(bob_waits) }
    expect_call("ann", voted, 30s)
    expect row_after(voted, 40s).contains("Home! That's 13 rows,")
  })
}

test "voters who miss three rows lose their ropes, and nothing is said of their votes" {
  with_server(() => {
    ring_rows("214365")
    drop_all_but(["ann", "bob", "cy", "di"])
    voted = checkpoint().at
    _ = send("ann", "finish") + send("bob", "finish") + receive("ed")
    for i, asked in [1s, 10s, 19s] {
      wait_until(voted, asked)
      _ = send("cy", "hold")
      expect row_after(voted, asked + 8s).contains("Row   {i + 2}")
    }

    heard = receive("ed")
    expect not heard.contains("finish") and heard.ends_with("""
      ann has gone quiet, and loses rope 1.
      bob has gone quiet, and loses rope 2.
      di has gone quiet, and loses rope 4.

      """)

    wait_until(voted, 60s)
    expect receive("ed") == "" and not send("ed", "look").contains("finish")
  })
}

// ## Waiting for a row isn't silence

test "ringers whose row was put off are counted for thirty seconds from when it's rung" {
  with_server(() => {
    ring_rows("214365")
    voted = checkpoint().at
    _ = send("ann", "finish")
    wait_until(voted, 1s)
    for name in full_band[1..] { _ = send(name, "hold") }
    wait_until(voted, 8s)
    _ = send("ann", "wait")
    expect row_after(voted, 28s).contains("Row   2   2  4 [1] 3  6  5")
    expect_call("ann", voted, 58s)
  })
}

test "a ringer whose row took the usual eight seconds is counted for thirty more" {
  with_server(() => {
    ring_rows("214365")
    drop_all_but(["ann", "bob"])
    voted = checkpoint().at
    _ = send("ann", "finish")
    wait_until(voted, 1s)
    _ = send("bob", "hold")
    expect row_after(voted, 9s).contains("Row   2")
    expect_call("ann", voted, 39s)
  })
}

// ## Votes that lapse

// On the way to the last chance, ann votes just after row 1, and bob may just after row 2. Only her
// vote lapses, at row 11. Returns the checkpoint's time at which that was rung.
fn ring_until_a_vote_lapses(bob_votes: Bool) -> Int {
  enter("watcher")
  take_ropes(full_band)
  ask_for_rows(at_last_chance, first: 1, last: 1)
  _ = send("ann", "finish")
  ask_for_rows(at_last_chance, first: 2, last: 2)
  if bob_votes { _ = send("bob", "finish") }
  ask_for_rows(at_last_chance, first: 3, last: 10)
  expect not receive("watcher").contains("lapsed")

  rows = rows_of("123456 {at_last_chance}")
  for bell in 1..=5 { _ = ask_for_move(Bell(bell), rows[10], rows[11]) }
  rung = checkpoint().at
  news = "left next to home.\nann's vote to finish has lapsed.\n"
  expect ask_for_move(6, rows[10], rows[11]).ends_with(news)
  for name in ["ann", "watcher"] { expect receive(name).ends_with(news) }
  rung
}

test "a vote lapses after ten rows, and its ringer may vote again" {
  with_server(() => {
    _ = ring_until_a_vote_lapses(bob_votes: false)
    wait(40s)
    expect receive("ann") == "" and not send("ann", "look").contains("Votes")
    for heard in [send("ann", "finish"), receive("watcher")] {
      expect heard
        == "ann wants to finish. That's 1 of the 4 ringers needed: type finish to agree. {who_counts}\n"
    }
  })
}

test "a later vote stands when an earlier one lapses, and silence can still carry it" {
  with_server(() => {
    rung = ring_until_a_vote_lapses(bob_votes: true)
    expect send("ann", "look").contains(
      "\nVotes to finish: bob. That's 1 of the 4 ringers needed: type finish to agree. {who_counts}\nRow  11"
    )
    expect_call("ann", rung, 30s)
  })
}

test "a vote lapses before the count that follows its tenth row" {
  with_server(() => {
    ring_rows("214365")
    drop_all_but(["ann", "bob"])
    _ = send("ann", "finish")
    for _ in 0..7 { _ = send("ann", "hold") + send("bob", "hold") }
    for _ in 0..2 { _ = row_after(ann_asks("hold"), 8s) }
    wait_until(ann_asks("hold"), 9s)

    for name in full_band {
      heard = receive(name)
      expect heard.ends_with(
        "\nbob has gone quiet, and loses rope 2.\nann's vote to finish has lapsed.\n"
      )
      expect not heard.contains("That's all!")
    }

    shown = send("cy", "look")
    expect row_in(shown, 11) == row_of("216354") and not shown.contains("finish")
    expect send("ann", "finish").starts_with("\"That's all!\"")
  })
}

test "a row's warning comes first, then its lost aim, and then its lapsed vote" {
  with_server(() => {
    enter("watcher")
    take_ropes(full_band)
    _ = send("bob", "aim kings")
    ask_for_rows(at_last_chance, first: 1, last: 2)
    _ = send("ann", "finish")
    ask_for_rows(at_last_chance, first: 3, last: 12)
    expect receive("watcher").ends_with("""
      Row  12   1  3  2  4  6  5
      {last_chance}
      kings is out of reach now.
      ann's vote to finish has lapsed.

      """)
  })
}

// ## What look says

test "a newcomer is shown the votes in rope order, and later the call" {
  with_server(() => {
    ring_rows("214365")
    drop_all_but(["ann", "bob", "cy", "di"])
    _ = send("cy", "finish") + send("ann", "finish") + send("bob", "aim queens")
    ropes = "Ropes: 1 ann, 2 bob, 3 cy, 4 di, 5 (free), 6 (free)"
    expect send("zed", "zed").ends_with("""
      {ropes}
      Aim: queens
      Votes to finish: ann, cy. That's 2 of the 3 ringers needed: type finish to agree. {who_counts}
      Row   1   2  1  4  3  6  5

      """)

    expect send("bob", "finish").contains("That's all!") and receive("zed").contains("That's all!")
    expect send("zed", "look") == """
      {ropes}
      The finish is called, and the bells head for 123456.
      Row   1   2  1  4  3  6  5

      """
  })
}

test "a newcomer is told of a call that came under a warning of dead ends" {
  with_server(() => {
    ring_until_ed_has_asked()
    _ = send("ann", "finish") + send("ed", "finish")
    expect send("zed", "zed")
      .contains("\nThe finish is called, and the bells head for 123456.\nRow  13")
  })
}
