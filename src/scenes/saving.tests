// Putting performances on the board, and keeping them there whatever fails.
import server/scenarios { checkpoint, power_loss, send_sigterm, set_disk_fault, start, wait }
import ./helpers { enter, follow, receive, ring_two_rows, send, take_ropes, with_server }

with scenarios

// Enters under a new name, and counts the entries on the board's first page.
fn count_entries(reader: Str) -> Int {
  enter(reader)
  send(reader, "board").count("  ann\n")
}

test "a completed performance goes on the board with its diagram, and survives a power failure" {
  with_server(() => {
    take_ropes(["ann"])
    expect send("ann", "board").starts_with("The board is empty.")
    expect ring_two_rows("ann")
      .ends_with("On the board: 2 rows by ann. Type show 1 for the diagram.\n")

    power_loss()
    start([])
    enter("bob")
    listing = send("bob", "board").lines().map(line => copy line)
    expect listing.size == 3
    expect listing[1].starts_with("   1     2       1  ") and listing[1].ends_with("  ann")
    expect send("bob", "board 2") == "The board has 1 page.\n"

    drawing = send("bob", "show 1")
    expect drawing.starts_with("Number 1: 2 rows by ann, on ")
    expect drawing.contains("\n  1  214365  .\\....  /.....")
    expect send("bob", "show 2") == "Number 2 isn't on the board.\n"
  })
}

test "board music ranks the performances that have a named row, before and after a restart" {
  with_server(() => {
    take_ropes(["ann"])
    expect send("ann", "board music") == "No performance on the board has a named row.\n"
    for lines in ["aim queens", "later", "aim kings", "aim queens,aim seesaw", "aim tittums"] {
      for line in lines.split(',') { _ = follow(line) }
      expect follow("finish").contains("On the board")
    }

    by_length = send("ann", "board")
    expect by_length.lines()[1..6].map(line => line.words().get(2)?.to_int()) == [3, 4, 1, 5, 2]
    expect send("ann", "board music 2") == "The board has 1 page.\n"

    date = by_length.lines()[1].words().get(3) else panic("there's no date")
    by_music = """
      Rank  Music  Rows  Number  Date        Ringers
         1      2     7       4  {date}  ann
         2      1     5       1  {date}  ann
         3      1     5       5  {date}  ann
         4      1     9       3  {date}  ann
      Page 1 of 1. Type show and a number for its diagram.

      """
    expect send("ann", "board music") == by_music

    power_loss()
    start([])
    enter("bob")
    expect send("bob", "board music") == by_music
  })
}

test "a player who comes back with other capitals is credited once" {
  with_server(() => {
    take_ropes(["ann"])
    _ = send("ann", "later\nquit")
    take_ropes(["Ann"])
    expect send("Ann", "finish\nearlier").contains("On the board: 2 rows by ann. ")
  })
}

test "ringing goes on while the disk is full, and the board catches up" {
  with_server(() => {
    take_ropes(["ann"])
    set_disk_fault(:full)
    expect ring_two_rows("ann").ends_with("The tower will keep trying.\n")
    expect ring_two_rows("ann").contains("Home!")
    expect count_entries("bob") == 0

    set_disk_fault(:ok)
    wait(10s)
    expect receive("ann").count("On the board") == 2
    expect count_entries("cy") == 2
  })
}

test "a player who arrives while the board can't be written is told so" {
  with_server(() => {
    take_ropes(["ann"])
    set_disk_fault(:full)
    _ = ring_two_rows("ann")
    expect send("bob", "bob").contains("The board can't be written just now.")
  })
}

type Event = arrival | performance | disk_fills | disk_clears
type Events = List<Event> where it.size <= 8

// The latest that a player has heard about saving is that it's failing.
fn is_warned(heard: Str) -> Bool {
  latest = heard.lines()
    .last_where(line => line.starts_with("On the board") or line.contains("can't be written"))
  latest is some(line) and line.contains("can't be written")
}

test "whenever they came, players are warned just while a performance can't be saved" (
  events: Events,
) {
  with_server(() => {
    take_ropes(["p0"])
    var heard: List<Text> = [""], is_disk_full = false, is_one_waiting = false

    // Generated events seldom get a save to fail by themselves.
    for event in [Event.disk_fills, :performance] + events {
      match event {
        :arrival => heard.push(send("p{heard.size}", "p{heard.size}"))
        :performance => heard[0].add(ring_two_rows("p0"))
        :disk_fills | :disk_clears => {
          is_disk_full = event is :disk_fills
          set_disk_fault(if is_disk_full { :full } else { :ok })
        }
      }

      is_one_waiting = is_disk_full and (is_one_waiting or event is :performance)
      wait(10s)
      for i in 0..heard.size {
        heard[i].add(receive("p{i}"))
        expect is_warned(heard[i]) == is_one_waiting
      }
    }
  })
}

test "a shutdown saves the performances that were waiting" {
  with_server(() => {
    take_ropes(["ann"])
    set_disk_fault(:slow(500ms))
    for _ in 0..2 { expect not ring_two_rows("ann").contains("show 2") }
    since = checkpoint()
    send_sigterm()
    expect since.exit_codes() == [0]

    set_disk_fault(:ok)
    start([])
    expect count_entries("bob") == 2
  })
}

test "whatever fails, a performance is on the board at most once, and is there if we were told so" {
  with_server(() => {
    take_ropes(["ann"])
    heard = simulate(() => ring_two_rows("ann"))
    wait(10s)
    was_told = (heard + receive("ann")).contains("On the board")
    count = count_entries("bob")
    expect count == 1 or (count == 0 and not was_told)
  })
}
