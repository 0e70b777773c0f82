# Reviews
Both bugs below have since been mended, and the owner has settled the questions. README.md and NOTES.md say what holds today.

## 2027-01-09, of commit 6fcdcb7
One bug was found. All runs used the built server on four cores, with seed 7 unless it says otherwise.

### Bug: in a busy class, a slow laptop's urgent call waits behind its whole view
Input:
1. Bob sends `view 0 0 31`, and reads until it's complete.
2. Ann sends `view 0 0 31`, and repeats that line every 20 ms. She reads 60 `show` lines a second, and any other line at once.
3. As she starts, game N of 45 others asks by `get` for the thousand chunks with X = 1000 N and Y = 100, 200 and so on. They read at full speed. Nobody leads.
4. After three seconds, Ann sends `get -500 -500 99`.

The right answer: her chunk comes after the few hundred that were on their way, and about a round of turns. README.md says that "a call's answer only waits behind the chunks that are already on their way", and that a game "may send `view` as often as it likes, without losing its place in the line of turns". The ticket for views (eb088ea) asks for both. NOTES.md lets some chunks through after 200 ms, but that's no reason for a call to wait for all of them.

What it did: all 3,789 chunks that were left of her view came first, and the answer took 63 seconds. It's the same with a class of 30 on a slower machine, or with a small receive buffer:

| Other games | What else differs | Chunks before the answer | Seconds |
|-|-|-:|-:|
| 45 or 60 | | 3,789 | 63 |
| 30 | The server has two cores | 3,789 | 63 |
| 30 | Ann's `SO_RCVBUF` is 16,384 | 3,789 | 63 |
| 30 | | 480 to 840 | 8 to 14 |
| 30 | They load views, in place of their calls | 360 to 480 | 6 to 8 |
| 30 or 60 | Ann doesn't repeat her view | 360 | 6 |
| 0 | | 360 | 6 |

### For the owner to decide
Neither is counted as a bug, since the ticket for the lead allows both.
- **Should one student be able to slow the class twelvefold?** One game asked for 4,096 chunks that were far apart, and thirty others each loaded a 9 by 9, with `--max-pieces 300000`. They took 3 seconds, or 35 if that game had sent `lead on`. Any game may send it.
- **Should the teacher be able to get the lead back?** A leader sent `view 0 0 31`, read nothing, and closed its sending side. Seventy seconds later, another game was still told `leading taken`. If the projector's game hangs like that, a fresh one can't lead until the old one is closed or its ten minutes are up. A leader that stays connected and asks for nothing has no limit. No line says who leads.

### What else was tried, and held
- Twenty games at once sent random calls, priorities, cancels, views and leads, in split lines and with pauses in their reading. That ran with 10,000 and 100,000 pieces, and with 20,000 on one core. Of 790,000 lines, each call had one answer, each view came in order, and no chunk's tiles ever differed.
- Eighty views of the largest size, with 385,000 houses, took in the smallest and largest seeds and the furthest corners. None had a failed chunk, a cut house, a house beside water, a door with no lane, a path that breaks off or a lake with no shore.
- Beside thirty busy games, each of a leader's 100 lone chunks came within 820 jobs, and its 33 by 33 within a second.
- Odd spacing, signs, CR LF, bytes that aren't text, lines of 256 and 257 bytes, and half a line held for 75 seconds while the game was behind.
- Floods of 20,000 `view` lines delayed another game's chunk by under half a second. Memory stayed level through 3.4 million jobs for one walking game. README.md's numbers of pieces are right.

Not tried: a laptop that drops off the network without closing, and the ten-minute timeout.

## 2027-01-09, a second review, of commit 003c221
One more bug was found. The code hasn't changed since the review above, so its bug is still open too. All runs used the built server on four cores, with seed 7.

### Bug: a slow laptop's urgent call, or its view, waits behind calls that it makes later
Unlike the bug above, this one needs no busy class and no repeated `view`.

Input:
1. Bob sends `view 0 0 31`, and reads until it's complete. He asks for nothing more.
2. Ann asks for the same 3,969 chunks by `get`, row by row. She sends 500 calls at first, and then one more for each answer that she reads. She reads 60 lines a second.
3. After three seconds, Ann sends `get -500 -500 99`.

The right answer: her chunk comes after the 500 or so that she had asked for already, in about 8 seconds. README.md says that "a new view or a call's answer only waits behind the chunks that are already on their way", and rule 7 that her most urgent chunk is worked on first. It also says that no job starts for a game that's behind, but the ticket that asked for that (0b07d3b) names just this wait as a fault: a call of priority 99 that came "after 3,920 others".

What it did: all 3,788 chunks that were left came first, and 3,289 of those she had asked for after the urgent one. The answer took 63 seconds. Meanwhile the server was idle, and Bob's `status` had `calls=1 running=0 started=28950`. The wait lasts as long as she goes on asking for chunks that are in memory.

A view waits in the same way. Give Ann's calls priority -1, and in step 3 send `view -500 -500 4`. `viewing` came after 8 seconds, and the first `show` after 63. But README.md ranks a view above negative calls, and NOTES.md says that a view gives way to commands for 200 ms, "so a game that never stops sending is still shown its view".

| In step 3 | What else differs | Chunks before the answer or the first `show` | Seconds |
|-|-|-:|-:|
| `get` or `view` | | 3,788 | 63 |
| `get` or `view` | Bob loads three such squares side by side, and Ann asks for them all | 11,726 | 195 |
| `get` | Ann leads | 3,788 | 63 |
| `view 0 0 4` | All of that view is in memory | 3,788 | 63 |
| `get` or `view` | Ann keeps 300 calls open, in place of 500 | about 305 | 5 |
| `get` | Ann makes no calls after her first 500 | 319 | 5 |
| `get` or `view` | Bob loads nothing, so her chunks all have to be built | about 210 | 4 |

It also showed with 441 calls open, which is one square of 21 by 21, and with 1,089 open and 300 lines read a second.

### For the owner to decide
These aren't counted as bugs, since README.md and NOTES.md allow the first two, and the last is small for a class of 30.
- **Should a leader that drops off the network keep the lead for up to a quarter of an hour?** Its socket was made to ignore all packets, as if its Wi-Fi had gone. The lead came free after 3 minutes if it had been idle, after 10 if it was loading a large view, and after nearly 16 if it had just asked for one chunk. Until then, a teacher who reconnects can't lead. This adds to the question above about getting the lead back.
- **Should a turn be one chunk, whatever that costs?** Beside a single game that asked for 4,096 far-apart chunks, a 33 by 33 view took 19 seconds. README.md gives 0.5 for an idle server. Nobody led.
- **May games that are behind slow the others at all?** Rule 10 says that they hold up nobody. Games sent `view 5000 0 31` and read nothing, and then another loaded that view. It took 2 to 3 seconds alone, nearly 5 beside thirty of them, and 11 beside a hundred. A view elsewhere took about 3 and 5.

### What else was tried, and held
- A game that hung, or dropped off the network while behind, was gone after ten minutes, with its calls and its lead. Games that read a chunk a second, or one every four seconds, were still connected after 21 minutes, even if they had read at full speed before.
- Half a line was dropped after a minute, even while chunks were being sent. A line in three parts, 40 seconds apart, was answered.
- SIGTERM and SIGINT while busy, SIGTERM while a game was behind, a restart on the same port, and a server suspended for 70 seconds partway through a view. A restart on one core, with the calls shuffled, gave the same tiles.
- Thirty and a hundred games that asked for the same chunks at once did no more jobs than one. Thirty games each sent 5,445 new priorities and 1,089 cancels, in under 4 seconds in all.
- A game that was behind with 4,096 calls and the largest view got them all, after another game had built them and their pieces had been dropped. One that asked for the same chunk 200,000 times got 200,000 answers. Memory stayed under 260 MB through nearly a million jobs.
- 3,000 games that asked for the lead, a view and a chunk, and then closed or reset their connections, left nothing behind.
- The server greeted 1,000 games at once, turned one away when it was full and took the next once there was room, and refused options out of range.

Not tried: a real network, with its delays and lost packets, and receive buffers over 4 MB.
