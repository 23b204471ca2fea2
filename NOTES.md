# Notes

## Open questions
- **What happens when no fresh row is available?** The spec lets the server repeat a row then, but doesn't say what follows. Here it rings the opening order if that's one change away, which completes the performance. Otherwise it rings a repeat, and the performance is lost.
- **How many ringers does it take to call the finish?** Here it takes more than half of those who hold a rope, and the call stands until the performance ends. Silent ringers count too, so at the last chance one of them can keep a lone ringer from finishing. Only those who asked for the last row could be counted instead.
- **Should ringers be warned before they cut themselves off?** Here "last chance" is only given beside home. Elsewhere the tower steers so as to keep a way home, but wishes come first, so ringers can go into a dead end and only hear "no way home" once they're in it.
- **Should a way home come before taking turns?** Here a clash goes to the ringer who has been refused more, even if their row is a dead end and the other's isn't.
- **Should a short performance push a longer one off a full board?** Here it does, so that every performance can be shown. It could be left off instead.
- **Should the board outlive the server?** Here it does. A performance that's still being rung doesn't.

## Rules that must always hold
1. Every row has each of the six bells exactly once.
2. No bell moves more than one place from one row to the next.
3. We're never given a row that we've already rung while a fresh one is available. The one exception is the opening order, once we've called the finish.
4. Our wishes count: no fresh row would have granted more of them than the row that we got, unless that row is the finish that we called.
5. Nobody else can ring my bell while I hold its rope, and no silent or slow player can hold up the tower.
6. Only a true performance goes on the board: it starts and ends on the opening order, and repeats nothing in between. Once we're told that it's there, it's there just once, even after a crash.

## Other rules
- Nothing is rung until somebody asks. If everyone leaves, the performance waits for the next ringer.
- A ringer may change their wish until the row is rung. A wish to move off either end of the row is turned down at once.
- Among rows that grant equally many wishes, the tower favors the ringers who have been refused most since they last got their way. After that it keeps a way home open, takes the shortest one if the finish is called, and prefers rows with the most fresh rows around them.
- Once the finish is called, the opening order is rung as soon as it's one change away, whatever is wished. Until then wishes still come first, so ringers can stray.
- The finish can't be called before the first change. If it's been called and no way home is left, the performance ends at once, after any row that was due, and is lost.
- When a performance ends, the bells go back to the opening order, and the ringers keep their ropes.
- Ringers are warned when three fresh rows or fewer are within reach, and when there's no way home. Beside home, they're also warned when three or fewer of the rows around it are fresh, and at their last chance to finish. There are no warnings when the next row will be the finish that was called.
- A ringer loses their rope after three rows running without a wish. A newcomer can take it after two minutes without a wish or a vote.
- A performance's length is its number of changes, so the opening order counts once.
- The board credits the first 50 players whose wishes went into a row, and gives the date in UTC. Of two equal lengths, the earlier ranks higher.
- The board holds 10,000 performances. After that, each new one pushes off the lowest of the others, which is the one exception to rule 6.
- If the board can't be written, everyone is told, including those who come in later. Ringing goes on, and up to 1,000 performances wait in memory to be saved. They're lost if the server stops first.
- A name is 1 to 16 ASCII letters, digits, `-` or `_`, and can't be a command. It's only reserved while its player is connected, and capitals make no difference, there or in the board's credits.
- The tower admits 500 players, and slows each connection to 50 lines a second after a burst of 100, whether or not it has a name.
- A mistyped command is forgiven. A player is disconnected for a line of over 256 bytes, for falling 64 KB behind with the news, for reading nothing for a minute once their connection is backed up, or for sending nothing for an hour (two minutes before they have a name).
