# Notes

## Rules that must always hold
1. Every row has each of the six bells exactly once.
2. No bell moves more than one place from one row to the next.
3. We're never given a row that we've already rung while a fresh one is available. The one exception is the opening order, once we've called the finish.
4. Our wishes count: no fresh row would have granted more of them than the row that we got, unless that row is the finish that we called.
5. Nobody else can ring my bell while I hold its rope, and no silent or slow player can hold up the tower.
6. Only a true performance goes on the board: it starts and ends on the opening order, and repeats nothing in between. Once we're told that it's there, it's there just once, even after a crash.
7. If each of us who asks takes the safe move whenever one is shown, and the finish is called when we're told it's the last chance, we never lose our way home. No aim or call spoils this, whenever it comes.
8. The tower never picks a dead end when a fresh row that grants as many wishes has a way home. A dead end is a fresh row from which no path of fresh rows gets home.
9. Silence can't block the finish, and nobody is left out of the count before they've had thirty seconds to answer a vote, or while they keep ringing. Waiting for a row that I asked for isn't silence, so it never costs me my place in the count, or my rope.
10. If we keep the aim and follow the directions, "queens in 3" rings queens in exactly three rows, unless we're told it's out of reach. Directions never lead into a dead end.
11. When we're told that the row waits, it isn't rung in the next twenty seconds unless every ringer has asked. A `wait` changes no wish, vote, aim or safe move.
12. The board's count of named rows is true of each entry.
13. A lapsed vote never counts, and a call never lapses.
14. What `look` says of the votes and the call is true.

## Other rules
These are the rules that neither SPEC.md nor README.md gives.

### Rows
- A ringer may change their wish until the row is rung. A wish to move off either end of the row is turned down at once.
- A row's eight seconds run from its oldest standing wish, and its extra twenty from its latest `wait`.
- `wait` is turned down for the first of these that applies: no rope; no wish is standing; the ringer's own is; a player of that name has had more time for this row, however long ago; the row has been put off five times.
- Among rows that grant equally many wishes, the tower keeps a way home first. After that it favors the ringers who have been refused most since they last got their way, takes the shortest path of fresh rows to the aim, or home if the finish is called, and prefers rows with the most fresh rows around them.
- With no fresh row, the tower finishes if home is one change away. Otherwise it repeats a row, and the performance is lost.
- If everyone leaves, the performance waits for the next ringer. When it ends, the bells go back to the opening order, and the ringers keep their ropes.

### The finish
- The finish can't be called before the first change. If it's been called and no way home is left, the performance ends at once, after any row that was due, and is lost.
- A vote leaves with its voter, and repeating `finish` doesn't renew it.
- A vote lapses before the count that follows its tenth row, so a rope that's lost at that row can't carry it.
- Everyone is told of lapsed votes after that row's other news, with a line for each voter in rope order, and before any call that the remaining votes make. Nothing is said of a vote that goes with its rope or its performance.
- Just before the row, `look` and the welcome name the voters in rope order, with the count at that moment, or else say that the finish is called. With no vote and no call, there's no such line.

### Warnings
- Ringers are warned when three fresh rows or fewer are within reach, and when there's no way home. Beside home, they're also warned when three or fewer of the rows around it are fresh, and at their last chance to finish. There are no warnings when the next row will be the finish that was called, and none says to call the finish once it has been.
- When some, but not all, of the fresh rows within reach are dead ends, everyone is told how many, after any other warnings. The safe row is the one that the tower would pick if nobody wished.
- If a call or an aim comes under that warning, the tower steers by it at once, though ringers see the counts in place of directions until the next row. That goes for an aim that's only repeated, too.

### Named rows and aims
- A named row is announced once, when it's rung fresh, after the row and its warnings. No path to one goes through the opening order.
- An aim replaces any earlier one, outlasts its ringer's leaving, and ends with the performance. Aiming rings nothing, and changes no deadline.
- When an aim ends without being called off, that's only announced if a row has put it out of reach. It's the last of that row's lines, before the news of any rope that's lost.
- `aim` is turned down for the first of these that applies: anything after it but one name or `off`; no rope; the finish has been called; there's no aim to call off, or the row has been rung or is out of reach.

### The board
- A performance's length is its number of changes, so the opening order counts once.
- The board credits the first 50 players whose wishes went into a row, and gives the date in UTC.
- `board music` lists only the entries that have a named row. In either listing, a tie goes to the earlier entry.
- The board holds 10,000 performances. After that, each new one pushes off the lowest of the others that wasn't on the first page of `board music` before it came, even a longer one. That's the one exception to rule 6.
- The board outlives the server. A performance in progress doesn't.
- If the board can't be written, everyone is told, including those who come in later. Ringing goes on, and up to 1,000 performances wait in memory to be saved. They're lost if the server stops first.

### Players
- A name is 1 to 16 ASCII letters, digits, `-` or `_`, and can't be a command, though an older entry on the board may credit `show`, `aim`, `music` or `wait`. It's only reserved while its player is connected, and capitals make no difference, there or in the board's credits.
- The tower admits 500 players, and slows each connection to 50 lines a second after a burst of 100, whether or not it has a name.
- A mistyped command is forgiven, and a blank one gets no reply. A player is disconnected for a line of over 256 bytes, for falling 64 KB behind with the news, for reading nothing for a minute once their connection is backed up, or for sending nothing for an hour (two minutes before they have a name).
