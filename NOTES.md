# Notes

## Open questions
- **Can a rope that's lost at a vote's tenth row still carry it?** Here it can't. The vote lapses with that row, and the remaining votes are counted afterwards, so any call that they make follows the news of the lapse. A lapsed vote can be cast again at once, but a call can't be taken back.

## Rules that must always hold
1. Every row has each of the six bells exactly once.
2. No bell moves more than one place from one row to the next.
3. We're never given a row that we've already rung while a fresh one is available. The one exception is the opening order, once we've called the finish.
4. Our wishes count: no fresh row would have granted more of them than the row that we got, unless that row is the finish that we called.
5. Nobody else can ring my bell while I hold its rope, and no silent or slow player can hold up the tower.
6. Only a true performance goes on the board: it starts and ends on the opening order, and repeats nothing in between. Once we're told that it's there, it's there just once, even after a crash.
7. If each of us who asks takes the safe move whenever one is shown, and the finish is called when we're told it's the last chance, we never lose our way home.
8. The tower never picks a dead end when a fresh row that grants as many wishes has a way home. A dead end is a fresh row from which no path of fresh rows gets home.
9. Silence can't block the finish, and nobody is left out of the count before they've had thirty seconds to answer a vote, or while they keep ringing.
10. If we keep the aim and follow the directions, "queens in 3" rings queens in exactly three rows, unless we're told it's out of reach. Directions never lead into a dead end.
11. No aim or call, whenever it comes, costs the way home of ringers who took the safe moves that they were shown.
12. The board's count of named rows is true of each entry.
13. When we're told that the row waits, it isn't rung in the next twenty seconds unless every ringer has asked.
14. A `wait` changes no wish, vote, aim or safe move.
15. Time spent waiting for a row that I asked for never costs me my place in the count, or my rope.
16. A lapsed vote never counts, and a call never lapses.
17. What `look` says of the votes and the call is true.

## Other rules
- Nothing is rung until somebody asks. If everyone leaves, the performance waits for the next ringer.
- A ringer may change their wish until the row is rung. A wish to move off either end of the row is turned down at once.
- Among rows that grant equally many wishes, the tower keeps a way home first. After that it favors the ringers who have been refused most since they last got their way, takes the shortest path of fresh rows to the aim, or home if the finish is called, and prefers rows with the most fresh rows around them.
- With no fresh row, the tower finishes if home is one change away. Otherwise it repeats a row, and the performance is lost.
- The finish is called as soon as the voters are more than half of the ringers who count, and the call stands until the performance ends. The number "needed" that players are told follows the count at that moment.
- A ringer isn't silent while their wish stands. Their silence runs from when they took their rope, voted, or last had a wish end with its row or its performance, whichever was latest.
- Every ringer counts until a standing vote is thirty seconds old. Then a ringer is left out if they haven't voted, and have been silent for thirty seconds or more. They keep their rope, and count again on asking or voting. A vote leaves with its voter.
- If the finish isn't called once ten rows have been rung since a vote, that vote lapses, and its ringer may vote again. Repeating `finish` before then doesn't renew it. Everyone is told after that row's other news, with a line for each such voter in rope order. Nothing is said of a vote that goes with its rope or its performance.
- Just before the row, `look` and the welcome name the voters in rope order, with the count at that moment, or else say that the finish is called. With no vote and no call, there's no such line.
- Once the finish is called, the opening order is rung as soon as it's one change away, whatever is wished. Until then wishes still come first, so ringers can stray.
- The finish can't be called before the first change. If it's been called and no way home is left, the performance ends at once, after any row that was due, and is lost.
- When a performance ends, the bells go back to the opening order, and the ringers keep their ropes.
- Ringers are warned when three fresh rows or fewer are within reach, and when there's no way home. Beside home, they're also warned when three or fewer of the rows around it are fresh, and at their last chance to finish. That warning, and `help`, say to ask for no move until the call, though a wish is still taken. There are no warnings when the next row will be the finish that was called, and none says to call the finish once it has been.
- When some, but not all, of the fresh rows within reach are dead ends, everyone is told how many, after any other warnings. Each ringer is also shown a safe move, which is their bell's move in the row that the tower would pick if nobody wished. They may ignore it.
- Safe moves are fixed when their row is reached, until the next is rung, and no wish is handed back. If a call or an aim comes under a warning of dead ends, the tower steers by it at once, but ringers see the counts in place of directions until the next row. That goes for an aim that's only repeated, too. A call beside home shows "home in 1" and no warning.
- A named row is announced once, when it's rung fresh, after the row and its warnings. It's *in reach* if it's fresh, isn't a dead end, and a path of fresh rows leads to it. No such path goes through the opening order.
- An aim replaces any earlier one, and outlasts its ringer's leaving. It ends when its row is rung, the finish is called, the performance ends, or a row puts it out of reach. Only the last of those is announced, as the last of that row's lines, before the news of any rope that's lost.
- An aim is neither a wish nor a vote. It rings nothing, changes no wish and no deadline, and doesn't break its ringer's silence.
- `aim` is turned down for the first of these that applies: anything after it but one name or `off`; no rope; the finish has been called; there's no aim to call off, or the row has been rung or is out of reach.
- The clock rings a row once its oldest standing wish is eight seconds old, and its latest `wait` is twenty. The extra time is for that row alone. It stands if its ringer leaves, or every wish does, and it ends with the performance.
- A `wait` doesn't break its ringer's silence, or put off the count of a vote. It works after the finish has been called, too.
- `wait` is turned down for the first of these that applies: no rope; no wish is standing; the ringer's own is; a player of that name has had more time for this row ("You've had more time for this row already."); the row has been put off five times ("The row can't wait any longer.").
- A ringer loses their rope after three rows running without a wish. A newcomer can take it after two minutes of silence.
- A performance's length is its number of changes, so the opening order counts once.
- The board credits the first 50 players whose wishes went into a row, and gives the date in UTC. Of two equal lengths, the earlier ranks higher.
- `board music` lists the entries that have a named row, however old: most named rows first, then fewest rows, then the earlier.
- The board holds 10,000 performances. After that, each new one pushes off the lowest of the others that wasn't on the first page of `board music` before it came, even a longer one. That's the one exception to rule 6.
- The board outlives the server. A performance in progress doesn't.
- If the board can't be written, everyone is told, including those who come in later. Ringing goes on, and up to 1,000 performances wait in memory to be saved. They're lost if the server stops first.
- A name is 1 to 16 ASCII letters, digits, `-` or `_`, and can't be a command, though an older entry on the board may credit `show`, `aim`, `music` or `wait`. It's only reserved while its player is connected, and capitals make no difference, there or in the board's credits.
- The tower admits 500 players, and slows each connection to 50 lines a second after a burst of 100, whether or not it has a name.
- A mistyped command is forgiven. A player is disconnected for a line of over 256 bytes, for falling 64 KB behind with the news, for reading nothing for a minute once their connection is backed up, or for sending nothing for an hour (two minutes before they have a name).
