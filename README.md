# Never the Same Row

This is a bell tower where drop-in ringers improvise together. It's a TCP server, which players reach with a plain line-by-line client.

Six bells sound in one order after another, and each order is a *row*. Start from 123456, go as far as you dare, and come home without repeating a row. Performances that make it go on a board, longest first, and the longest possible has all 720 rows. You can also go for music, and collect the six named rows in as few changes as you can.

## Running it
Build the server and start it:

    stet build
    tmp/main --listen 127.0.0.1:9000

The board is kept in the folder `data`, or the one that `--data` names. There's no sign-in, so anyone who can reach the address can play under any name that's free.

Then connect from another terminal, as with `nc 127.0.0.1 9000`, and give a name. Here ann rings alone on a new server. She types what follows each `>`.

    NEVER THE SAME ROW
    Six bells ring in one order after another. Each order is called a row.
    Start from 123456, go as far as you dare, and come home without repeating a row.
    What's your name?
    > ann
    Welcome, ann. Type take for a rope, or help for the commands.
    Ropes: 1 (free), 2 (free), 3 (free), 4 (free), 5 (free), 6 (free)
    Row   0   1  2  3  4  5  6
    > take
    ann takes rope 1.
    For each row, type earlier, hold or later (or e, h or l). Type finish to head home.
    A row is rung once every ringer has asked, or 8s after the first of them did.
    Type wait if you need more time.
    Row   0  [1] 2  3  4  5  6    fresh rows: earlier 0, hold 7, later 5
    > later
    Row   1   2 [1] 4  3  6  5    fresh rows: earlier 4, hold 4, later 3
    > later
    Row   2   2  4 [1] 6  3  5    fresh rows: earlier 2, hold 5, later 4
    > finish
    "That's all!" The finish is called, and the bells head for 123456.
    Row   2   2  4 [1] 6  3  5    home in 3: ask for earlier
    > earlier
    Row   3   2 [1] 4  6  3  5    home in 2: ask for earlier
    > earlier
    Row   4  [1] 2  4  3  6  5    home in 1: ask for hold
    > hold
    Row   5  [1] 2  3  4  5  6
    Home! That's 5 rows, and never the same one twice.

    Row   0  [1] 2  3  4  5  6    fresh rows: earlier 0, hold 7, later 5
    On the board: 5 rows by ann. Type show 1 for the diagram.
    > show 1
    Number 1: 5 rows by ann, on 2027-01-08
    Row  Order   Bell 1  Bell 2  Bell 3  Bell 4  Bell 5  Bell 6
      0  123456  1.....  .2....  ..3...  ...4..  ....5.  .....6
      1  214365  .\....  /.....  ...\..  ../...  .....\  ..../.
      2  241635  ..\...  |.....  ....\.  ./....  .....|  .../..
      3  214635  ./....  |.....  ....|.  ..\...  .....|  ...|..
      4  124365  /.....  .\....  .../..  ..|...  .....|  ....\.
      5  123456  |.....  .|....  ../...  ...\..  ..../.  .....\

## Playing
| Type | To |
|-|-|
| `take`, or `take 3` | take a rope |
| `earlier`, `hold`, `later`, or `e`, `h`, `l` | ask where your bell sounds in the next row |
| `wait` | ask for more time, if you haven't yet asked for this row |
| `music` | list the named rows, and how far off each one is |
| `aim queens`, or `aim off` | have the tower steer for a named row, or call that off |
| `finish` | vote to head home |
| `drop` | let go of your rope, and watch |
| `look` | see the ropes, any aim, votes or call, and the current row |
| `board`, or `board 2` | list the completed performances, a page at a time |
| `board music`, or `board music 2` | list those with the most named rows first, and then the shortest |
| `show 1` | draw every bell's path through one of them |
| `help`, `quit` | |

A row is rung once every ringer has asked, or eight seconds after the first of them did. The tower picks the fresh row that grants the most wishes, and steers the unattended bells so as to keep a way home. It warns you when fresh rows are running out, and at your last chance to get home. When some of the fresh rows are *dead ends*, from which no path of fresh rows gets home, it says so and shows each ringer a safe move. You may ignore it.

You lose your rope if you miss three rows running, and a newcomer can take it over once you've been silent for two minutes.

If somebody has asked and you need longer, type `wait`. The row then waits twenty seconds, unless every ringer asks sooner. That isn't a wish, so if you never ask, you've missed the row. You get one `wait` a row, and a row takes five at most. Those who have asked lose nothing by it, since a ringer isn't silent while their wish stands.

Once more than half of the ringers type `finish`, each is shown the way home. When a vote is thirty seconds old, ringers who haven't voted and have been silent that long aren't counted, though they keep their ropes. A vote lapses if ten more rows are rung without a call, and you may then vote again. At the last chance, do as the warning and `help` say, and ask for no move until the finish is called, since a wish could ring a dead end first.

The named rows are queens 135246, kings 531246, tittums 142536, hagdyke 341256, seesaw 321654 and backrounds 654321. Any ringer can aim for one that's *in reach*: it's fresh, it isn't a dead end, and a path of fresh rows leads to it. Each ringer is then shown the way, as in "queens in 2: ask for hold", though wishes still come first. The aim ends when its row is rung or the finish is called, and everyone is told if a row puts it out of reach.

Your safe move stays the same until the next row is rung. So if a call or an aim comes under a warning of dead ends, its directions only start with the next row, unless you've called the finish beside home.

### Limits
- A wish that comes just after the clock has rung a row counts for the next one, so a late safe move can lose the performance.
- Directions can lead toward an aim whose only way in is also its only way home. It's then announced as out of reach.
- A voter who misses three rows loses their rope and their vote, even while they're waiting for the call.

## What's proved
The proofs are about what the tower decides, and don't rule out a panic or a hang.

A ringer is *heard from* when they take a rope or vote, and for as long as their wish stands, which is until its row is rung or the performance ends.

**Rows**
- Every row has each bell exactly once, and no bell moves more than one place between the rows of a performance.
- A row is rung when every ringer has asked, or when a wish is eight seconds old and any extra time is over. It's rung at no other time.
- If the finish has been called and home is one change away, that row is the opening order. Otherwise it's fresh if any row within reach is, and no fresh row would grant more wishes. It's only a dead end if every fresh row that grants as many is one too.
- Each row is announced under its number, and no row is announced that wasn't rung.

**More time**
- Once a `wait` is granted, the row isn't rung in the next twenty seconds unless every ringer has asked. The extra time stands whoever leaves, and is gone once the row is rung or the performance ends.
- A `wait` changes no rope, wish, vote, aim or safe move, nor when its ringer was last heard from.
- A row is put off five times at most, and never twice under one name. Within those limits, once somebody has asked, any ringer who hasn't is granted a `wait`.
- However long you wait for a row that you've asked for, you stay in the count and keep your rope. Your thirty seconds and your two minutes only start when it's rung, or the performance ends.

**The finish**
- It's called just when more than half of the ringers who count have voted for it, and then it stands until the performance ends.
- Everyone counts until a standing vote is thirty seconds old. After that, the voters need only outnumber the other ringers who have been heard from in the last thirty seconds. The number that's said to be needed is right for the count at that moment.
- A vote is only the voter's own. Neither a vote nor the call lasts into the next performance.
- Unless the finish has been called, a vote lapses just as the tenth row after it is rung, and is in no count from then on. The other votes stand.
- What `look` says of the call, the voters and the number needed is true, and it leaves out no call or waiting vote.
- Unless it comes home or has to repeat a row, a performance only ends if the finish was called and there's no way home.

**Ropes**
- No rope has two ringers, and no ringer has two ropes.
- Nobody else can change your rope, wish or vote, except by taking over your rope when you haven't been heard from for two minutes. The tower itself only frees your rope once you've missed three rows running.
- The tower only turns down a request to take, drop, ask, wait, aim or vote for the reasons that the rules give, and the reason that it picks is true.

**Warnings and the way home**
- Each warning is given just when it's true of the current row. "No way home" means that no path of fresh rows gets there, and "last chance" means that none does from any fresh row within reach. The counts of fresh rows and of dead ends are exact.
- "Home in 5" or "queens in 3" is the length of the shortest way.
- A warning of dead ends comes with a *safe row*, which is fresh and has a way home. Your safe move is your bell's move to that row.
- If there's a way home, and everyone who asks takes their safe move when one is shown, the next row is home or still has a way there. At the last chance, the finish has to be called first. No aim or call spoils this.
- No aim or call changes the safe row, except that a call beside home takes it away, since the next row is then home.

**Named rows and aims**
- What `music` says of each named row is true: when it was rung, the length of the shortest path to it, or that it's out of reach.
- Until the finish is called, any ringer can aim for a row that's in reach, or call off an aim. That changes no rope, wish or vote, nor when its ringer was last heard from.
- An aim only stands while it's in reach, and never after the call.
- If everyone who asks follows the directions to an aim, the steering picks a row that's fresh, has a way home, and is exactly one change nearer. It's the aim itself just when they said "in 1".

**The board**

The proofs about saving assume that Stet's storage library does what it says.
- A performance on the board starts and ends on the opening order, and repeats nothing in between.
- An entry's count of named rows is how many of the six it has.
- In a diagram, each line of a bell's lane has one mark, which is in the bell's place and joins up with the mark above it.
- Each performance that comes home is offered to the board once. Players are only told that it's there after a save has succeeded, with the number that the save gave.
- Saving the latest entry again changes nothing. No save edits an entry, reuses a number, or drops an entry except to make room on a full board.

## What's only tested
- **The server.** No proof covers reading a command, passing it on with the right name and time, the timer that rings rows and counts votes, or putting the outcome into words and sending it. Nor does any cover which names are turned down, the limits on connections, players who act at once, or that slow readers hold nobody up.
- **Steering.** Only tests show that the tower rings the row that the steering picks, and that the moves shown with "home in 5" lead home at all. The same goes for the tie-breaks that aren't listed above.
- **Aims.** Only tests show that an aim lasts from row to row while it's in reach, and that you're told when it's rung or lost.
- **Votes.** Only tests show that you're told of a lapsed vote, and that voters are listed in rope order.
- **Order.** No proof covers the order of a row's news, of the warnings, or of the reasons for turning down an aim or a `wait`.
- **The board.** No proof covers its two rankings, its credits, which entry a full board drops, the queue of performances that are waiting to be saved, or setting a diagram's lanes out under their headings. Only tests show that a performance is on the board just once after a crash or a disk fault.

These are the broadest of the tests:
- src/plain.tests is a slow, obvious search. The warnings, counts, safe rows and directions are compared with it at every row of several performances of 400 to 720 rows. So are the lines that each player is sent, through some of over 500. So are the reach of each named row, and the directions to it, at generated points in such performances.
- src/scenes/model.tests plays generated games through the whole server, and compares what a watcher sees with a plain model. In some of them, a vote waits on silent ringers or lapses, or a row is put off. None has an aim, a takeover or a dead end.
- In src/chamber.tests, ringers who do just as the last-chance warning says get home, however many of the others are away.
- test/run.stet has six ringers ring all 720 rows through the built server, with an aim, some waits, votes that lapse and 494 watchers. In src/main.tests, a ringer plays on while 300 watchers fall 64 KB behind.

## The code
The code is in src/, and NOTES.md has the numbered rules that its comments cite, along with the smaller ones.
- The rules are in row, performance, conductor and tower, each built on the one before. ways searches the fresh rows, and outlook and music say what it finds. None of them waits or touches the network.
- tower.stet holds the state of play, and tower/ has a part each for ropes, wishes, waits, aims, votes and ringing. The other files there are only for proofs, as are outlook_proof and ways_proof.
- chamber holds the state that the connections share, talk runs one connection, and timekeeper and recorder work in the background.
- commands reads what a player types, and wording has what they're told. board ranks the saved performances, and diagram draws one.
- main.tests and scenes/ test the whole server, on a simulated network, disk and clock. scenes/ has a file for each subject, and one for the helpers that they share.
