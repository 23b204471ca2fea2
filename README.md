# Never the Same Row

A bell tower where drop-in ringers improvise together. Six bells sound in one order after another, and each order is a *row*. Start from 123456, go as far as you dare, and come home without repeating a row. Performances that make it go on a board, longest first. The longest possible has all 720 rows.

    stet build
    tmp/main --listen 127.0.0.1:9000

The board is kept in the folder `data`, or the one that `--data` names. There's no sign-in, so anyone who can reach the address can play under any name that's free.

## Playing
Connect with any line-by-line client, such as `nc 127.0.0.1 9000`, and give a name.

| Type | To |
|-|-|
| `take`, or `take 3` | take a rope |
| `earlier`, `hold`, `later`, or `e`, `h`, `l` | ask where your bell sounds in the next row |
| `finish` | vote to head home |
| `drop` | let go of your rope, and watch |
| `look` | see the ropes and the current row |
| `board`, or `board 2` | list the completed performances, a page at a time |
| `show 1` | draw every bell's path through one of them |
| `help`, `quit` | |

A row is rung once every ringer has asked, or eight seconds after the first of them did. The tower picks the fresh row that grants the most wishes, steers the unattended bells, and warns you when fresh rows or ways home are running out. Once more than half of the ringers type `finish`, each is shown the way home. You can ring alone. The lines after `>` are typed, and some replies are left out:

    > take
    Row   0  [1] 2  3  4  5  6    fresh rows: earlier 0, hold 7, later 5
    > later
    Row   1   2 [1] 4  3  6  5    fresh rows: earlier 4, hold 4, later 3
    > later
    Row   2   2  4 [1] 6  3  5    fresh rows: earlier 2, hold 5, later 4
    > finish
    "That's all!" The finish is called, and the bells head for 123456.
    Row   2   2  4 [1] 6  3  5    home in 3: ask for earlier
    > earlier
    > earlier
    > hold
    Home! That's 5 rows, and never the same one twice.
    On the board: 5 rows by ann. Type show 1 for the diagram.
    > show 1
    Row  Order   Bell 1  Bell 2  Bell 3  Bell 4  Bell 5  Bell 6
      0  123456  1.....  .2....  ..3...  ...4..  ....5.  .....6
      1  214365  .\....  /.....  ...\..  ../...  .....\  ..../.
      2  241635  ..\...  |.....  ....\.  ./....  .....|  .../..
      3  214635  ./....  |.....  ....|.  ..\...  .....|  ...|..
      4  124365  /.....  .\....  .../..  ..|...  .....|  ....\.
      5  123456  |.....  .|....  ../...  ...\..  ..../.  .....\

## What's proved
- Every row has each bell exactly once.
- No bell moves more than one place between the rows of a performance.
- A row is repeated only if no fresh row is within reach, or it's the opening order and the finish has been called. Counting the votes calls the finish just when more than half of the ringers want it.
- No fresh row would grant more of the wishes that the conductor is given than the row that it picks, unless that's the finish that was called. Passing it the ringers' wishes is only tested.
- A performance on the board starts and ends on the opening order, and repeats nothing in between.
- No rope has two ringers, and no ringer has two ropes. Asking changes nobody else's wish or bell, and taking a rope pushes off nobody who was last heard from under two minutes ago. Keeping track of that time is only tested.
- Whenever the tower looks at the time, it leaves no wish waiting that's eight seconds old. The timer that makes it look is only tested.

## What's only tested or checked
- That an entry on the board is never edited, and that its number is never reused, is checked on every save.
- The rest is tested: the steering and the tie-breaks, the warnings and directions, all of the wording and the diagram, the board's order, players who act at once, and that a performance is on the board just once after a crash or a disk fault.
- test/run.stet has six ringers ring all 720 rows through the built server, with 494 watchers.

## The code
In src/, the rules are in row, performance, conductor and tower, each built on the one before. None of them waits or touches the network. chamber holds the state that the connections share, talk runs one connection, and timekeeper and recorder work in the background. NOTES.md has the open questions and the smaller rules.
