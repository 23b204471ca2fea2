# Notes

## Open questions
- **What happens when no fresh row is available?** The spec lets the server repeat a row then, but doesn't say what follows. Here it rings the opening order if that's one change away, which completes the performance. Otherwise it rings a repeat, and the performance is lost.
- **How many ringers does it take to call the finish?** Here it takes more than half of those who hold a rope, and the call stands until the performance ends.
- **Should the board outlive the server?** Here it does. A performance that's still being rung doesn't.

## Rules that must always hold
1. Every row has each of the six bells exactly once.
2. No bell moves more than one place from one row to the next.
3. We're never given a row that we've already rung while a fresh one is available. The one exception is the opening order, once we've called the finish.
4. Our wishes count: no fresh row would have granted more of them than the row that we got, unless that row is the finish that we called.
5. Nobody else can ring my bell while I hold its rope, and no silent or slow player can hold up the tower.
6. Only a true performance goes on the board: it starts and ends on the opening order, and repeats nothing in between. Once we're told that it's there, it's there just once, even after a crash.
