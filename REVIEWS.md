# Reviews

## 2027-01-08, at 1fcdfc2

### Bug: with one `wait`, a lone voter can call the finish over ringers who ask for every row
**Input.** On a fresh server, ann and five others take the six ropes and ring one row. Then:

| Time | |
|-|-|
| 0 s | Ann types `finish`: "That's 1 of the 4 ringers needed". |
| 1 s | The other five type `hold`. |
| 8.5 s | Ann types `wait`. |
| 28.5 s | Row 2 is rung. |
| 31.5 s | The other five type `hold` again, three seconds after seeing the row. |

**Right answer.** No call. Rule 9 says that nobody is left out of the count "while they keep ringing". The five missed no row, and spent 27.5 of their thirty seconds waiting for ann. Without her `wait`, and with the same three seconds to answer, there's no call.

**What it did.** At 31 s: "That's all!" The finish is called on one vote of six, and a call can't be taken back. It's the same with two ringers. With three, and two `wait`s, the ringer who had asked got 0.2 s between the row and the call. The second open question in NOTES.md names this gap, but it breaks a rule that must always hold, and needs no second `wait`.

### For the owner to decide
Each was seen. None goes against the rules as they're written, but each could hurt a player.
- **Voters can lose their ropes while they wait for the call.** Of four ringers, two vote at 0 s and wait, as README.md tells them to at the last chance. A third asks at 1, 9.5 and 18 s, and the fourth is away. At 26 s both voters have "gone quiet", and lose their ropes and votes, four seconds before those would have carried.
- **A newcomer isn't told of a vote, or always of a call.** Cy comes in and takes a rope two seconds after ann votes. Neither the welcome nor `look` mentions the vote, and thirty seconds later it's carried without cy. After a call under a warning of dead ends, a newcomer sees no sign of it at that row.
- **A rope can be taken over during its ringer's own extra time.** In a full band that has been idle for two minutes, ann asks and bob types `wait`. Two seconds later a newcomer's `take` gives "bob has gone quiet, and loses rope 2." Likewise, after five `wait`s, the ringer who had asked lost her rope 14 s after the row.
- **One ringer can slow everyone down.** A `wait` on every row makes each take about 27 s, at no cost to that ringer, and five held one row for 107 s. After a call at row 3, one ringer of three who kept wishing away from home put off the finish until row 75.
- **A data folder that's replaced while the server runs goes unnoticed.** Move it aside and put a copy in its place. The next performance is "On the board", but isn't there after a restart. If the folder is only deleted, players are told that the board can't be written.

### Tried, with nothing found
All of it was through the built server.
- 390,000 random commands from seven players, with each player's replies compared with a separate model. They made 77,000 rows, in performances of up to 614, with aims, waits, dead ends and all three endings. The diagrams and both rankings were checked after a kill.
- Cases 2, 4, 5 and 6 of the ticket for `wait`, on the real clock. The ticket's 135246 is a slip, as NOTES.md says.
- Odd names and numbers, bad UTF-8, CRLF, lines of 256 and 257 bytes, and 50 players after one name or the six ropes at once.
- Floods of `music`, `show`, `aim` and `take` with over 490 players in, which made a row under half a second late, and 200 players who stop reading.
- All 720 rows, 10,051 performances for a board of 10,000, and a board saved before `board music` existed.
- Forty kills and stops while saving, writes that fail and then recover, data files cut short, changed or removed, and a second server on the same folder, also through a link.

## 2027-01-08, second review, at 68af7e4
The code is the same as in the review above, so its bug still stands.

### Bug: a `wait` is turned down though nobody who has asked could be left out, and the performance is lost
**Input.** On a fresh server, ann, bob, cy and three others take ropes 1 to 6. They ring 123465, 124356, 124365, 213465, 214356, 214365, 213456, 213546, 123546, 132546, 132456 and 132465, which is the last chance. The three others then stay silent.

| Time | |
|-|-|
| 0 s | Ann and bob type `finish`. |
| 1 s | Cy types `hold`. |
| 5 s | Ann types `wait`. |
| 20 s | Bob types `wait`, his first. |

**Right answer.** "bob asks for more time." None of the ticket's three refusals applies. NOTES.md adds one for when "a ringer who has asked would be left out" of a waiting vote's count, but cy wouldn't be. Cy counts until 31 s, and the vote is carried at 30 s, by two of three with cy counted. They'd be home at 40 s. That's just what happens if cy repeats `hold` at 15 s.

**What it did.** Bob gets "The row can't wait any longer." At 25 s the dead end 134256 is rung. At 30 s the finish is called, and "the performance is lost."

This is narrower than the first review's bug. It rests on reading NOTES.md to mean that a count is over once its vote is carried.

### For the owner to decide
Each was seen, and each could hurt a player, though the rules can be read to allow it.
- **A safe move that's a moment late can lose the performance.** At row 328 of a random performance, three ringers each took their safe move, but di's `hold` came 0.3 s after the clock had rung the row. It stood as her wish for the next, where her safe move was `later`. The other two took theirs two seconds later, and a dead end was rung. Rule 7 only holds if she notices and changes her wish first.
- **A silent ringer can still cost the last chance.** After the twelve rows above, ann and bob are left, and bob is away. Ann types `finish` as she's told, and `hold` at 20 s. A dead end is rung at 28 s, two seconds before the call. Only README.md says to wait for the call. The game and its `help` don't.
- **A vote never lapses.** Ann votes at row 1, and all six ring on to row 300, where `look` shows no vote. They pause, and bob chooses an aim. At 29 s his `wait` gets "Nobody has asked yet, so there's no hurry." At 30 s the finish is called, on one vote of six.
- **A `wait` stays used up long after its twenty seconds.** Ann asks, bob waits, and ann drops. A minute later she's back and asks again, and bob is refused, so he has eight seconds. Likewise one player used all five under five names, everyone left, and a newcomer's first `wait` was refused a minute later.
- **A lost connection or a shutdown can carry a vote.** With one vote of two standing at row 300, the other ringer's connection closed, and the finish was called at once. Beside home, with the voter's wish standing too, a SIGTERM put a performance on the board whose call and last row nobody saw. That happened when bob was the voter, and not when ann was.
- **The tower gives directions to an aim that they can't reach.** After 132546, 132564, 312564, 315264, 312546, 315246, 135264, 153264, 153246, 153426, 135426 and 134526, a lone ringer on rope 1 aims for queens, and sees "queens in 2: ask for later". She does, and "queens is out of reach now", since its only way in was also its only way home.
- **The same performance can fill a page.** Following the same six aims twenty times made twenty entries of 24 rows, which were the whole first page of `board music`. That's the page that a full board spares, and a later tie ranks below them.
- **One caller can shut everyone out without giving a name.** With 500 connections that had each sent a blank line, a newcomer got "The tower is full." A blank line a minute kept such a connection for over an hour. This was on the loopback address, and `stet doc` says that an Internet address gets half of the places.

### Tried, with nothing found
All of it was through the built server.
- The one-hour and two-minute limits on the real clock, for a ringer, a watcher who is sent news, half a line, and no name.
- A full board of 720-row performances, 9,990 of them with 50 names and written by a scratch program. The server starts in about 4 s and takes 80 MB, and a page, a diagram or a save takes 2 ms or less. It works with `STET_MEMORY=128M`, but with 96M it starts and lets nobody in.
- Kills and stops while that board's log was being rewritten, and SIGINT and SIGTERM amid pasted performances.
- 158,000 commands from one ringer over 57 minutes, with 300 watchers. All 669 performances that came home were announced as saved, and memory stayed at 14 MB or less.
- 48,000 players who came, played and hung up, eight at a time and most by a reset. No rope or place was left held, nor any of 3,000 names that were checked.
- Half a line while news arrives, a client that closes its sending side, names such as `GET` and `off`, commands with odd spaces as names, telnet's opening bytes, and the server's output piped back into it.
- A data folder inside another, one with other files in it, and `--data` as a file, a dangling link, `.` or empty.
