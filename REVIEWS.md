# Reviews

## 2027-01-08, at 1fcdfc2

### Bug: with one `wait`, a lone voter can call the finish over ringers who ask for every row
**Input.** On a fresh server, ann and five others take the six ropes and ring one row. Then:

| Time | |
|-|-|
| 0 s | Ann types `finish`: "That's 1 of the 4 ringers needed". |
| 1 s | The other five type `hold`. |
| 8.5 s | Ann types `wait`. |
| 28.5 s | Row 2 is rung. |
| 31.5 s | The other five type `hold` again, three seconds after seeing the row. |

**Right answer.** No call. Rule 9 says that nobody is left out of the count "while they keep ringing". The five missed no row, and spent 27.5 of their thirty seconds waiting for ann. Without her `wait`, and with the same three seconds to answer, there's no call.

**What it did.** At 31 s: "That's all!" The finish is called on one vote of six, and a call can't be taken back. It's the same with two ringers. With three, and two `wait`s, the ringer who had asked got 0.2 s between the row and the call. The second open question in NOTES.md names this gap, but it breaks a rule that must always hold, and needs no second `wait`.

### For the owner to decide
Each was seen. None goes against the rules as they're written, but each could hurt a player.
- **Voters can lose their ropes while they wait for the call.** Of four ringers, two vote at 0 s and wait, as README.md tells them to at the last chance. A third asks at 1, 9.5 and 18 s, and the fourth is away. At 26 s both voters have "gone quiet", and lose their ropes and votes, four seconds before those would have carried.
- **A newcomer isn't told of a vote, or always of a call.** Cy comes in and takes a rope two seconds after ann votes. Neither the welcome nor `look` mentions the vote, and thirty seconds later it's carried without cy. After a call under a warning of dead ends, a newcomer sees no sign of it at that row.
- **A rope can be taken over during its ringer's own extra time.** In a full band that has been idle for two minutes, ann asks and bob types `wait`. Two seconds later a newcomer's `take` gives "bob has gone quiet, and loses rope 2." Likewise, after five `wait`s, the ringer who had asked lost her rope 14 s after the row.
- **One ringer can slow everyone down.** A `wait` on every row makes each take about 27 s, at no cost to that ringer, and five held one row for 107 s. After a call at row 3, one ringer of three who kept wishing away from home put off the finish until row 75.
- **A data folder that's replaced while the server runs goes unnoticed.** Move it aside and put a copy in its place. The next performance is "On the board", but isn't there after a restart. If the folder is only deleted, players are told that the board can't be written.

### Tried, with nothing found
All of it was through the built server.
- 390,000 random commands from seven players, with each player's replies compared with a separate model. They made 77,000 rows, in performances of up to 614, with aims, waits, dead ends and all three endings. The diagrams and both rankings were checked after a kill.
- Cases 2, 4, 5 and 6 of the ticket for `wait`, on the real clock. The ticket's 135246 is a slip, as NOTES.md says.
- Odd names and numbers, bad UTF-8, CRLF, lines of 256 and 257 bytes, and 50 players after one name or the six ropes at once.
- Floods of `music`, `show`, `aim` and `take` with over 490 players in, which made a row under half a second late, and 200 players who stop reading.
- All 720 rows, 10,051 performances for a board of 10,000, and a board saved before `board music` existed.
- Forty kills and stops while saving, writes that fail and then recover, data files cut short, changed or removed, and a second server on the same folder, also through a link.
