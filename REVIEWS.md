# Reviews

## 2027-01-09, of commit 6fcdcb7
One bug was found. All runs used the built server on four cores, with seed 7 unless it says otherwise.

### Bug: in a busy class, a slow laptop's urgent call waits behind its whole view
Input:
1. Bob sends `view 0 0 31`, and reads until it's complete.
2. Ann sends `view 0 0 31`, and repeats that line every 20 ms. She reads 60 `show` lines a second, and any other line at once.
3. As she starts, game N of 45 others asks by `get` for the thousand chunks with X = 1000 N and Y = 100, 200 and so on. They read at full speed. Nobody leads.
4. After three seconds, Ann sends `get -500 -500 99`.

The right answer: her chunk comes after the few hundred that were on their way, and about a round of turns. README.md says that "a call's answer only waits behind the chunks that are already on their way", and that a game "may send `view` as often as it likes, without losing its place in the line of turns". The ticket for views (eb088ea) asks for both. NOTES.md lets some chunks through after 200 ms, but that's no reason for a call to wait for all of them.

What it did: all 3,789 chunks that were left of her view came first, and the answer took 63 seconds. It's the same with a class of 30 on a slower machine, or with a small receive buffer:

| Other games | What else differs | Chunks before the answer | Seconds |
|-|-|-:|-:|
| 45 or 60 | | 3,789 | 63 |
| 30 | The server has two cores | 3,789 | 63 |
| 30 | Ann's `SO_RCVBUF` is 16,384 | 3,789 | 63 |
| 30 | | 480 to 840 | 8 to 14 |
| 30 | They load views, in place of their calls | 360 to 480 | 6 to 8 |
| 30 or 60 | Ann doesn't repeat her view | 360 | 6 |
| 0 | | 360 | 6 |

### For the owner to decide
Neither is counted as a bug, since the ticket for the lead allows both.
- **Should one student be able to slow the class twelvefold?** One game asked for 4,096 chunks that were far apart, and thirty others each loaded a 9 by 9, with `--max-pieces 300000`. They took 3 seconds, or 35 if that game had sent `lead on`. Any game may send it.
- **Should the teacher be able to get the lead back?** A leader sent `view 0 0 31`, read nothing, and closed its sending side. Seventy seconds later, another game was still told `leading taken`. If the projector's game hangs like that, a fresh one can't lead until the old one is closed or its ten minutes are up. A leader that stays connected and asks for nothing has no limit. No line says who leads.

### What else was tried, and held
- Twenty games at once sent random calls, priorities, cancels, views and leads, in split lines and with pauses in their reading. That ran with 10,000 and 100,000 pieces, and with 20,000 on one core. Of 790,000 lines, each call had one answer, each view came in order, and no chunk's tiles ever differed.
- Eighty views of the largest size, with 385,000 houses, took in the smallest and largest seeds and the furthest corners. None had a failed chunk, a cut house, a house beside water, a door with no lane, a path that breaks off or a lake with no shore.
- Beside thirty busy games, each of a leader's 100 lone chunks came within 820 jobs, and its 33 by 33 within a second.
- Odd spacing, signs, CR LF, bytes that aren't text, lines of 256 and 257 bytes, and half a line held for 75 seconds while the game was behind.
- Floods of 20,000 `view` lines delayed another game's chunk by under half a second. Memory stayed level through 3.4 million jobs for one walking game. README.md's numbers of pieces are right.

Not tried: a laptop that drops off the network without closing, and the ten-minute timeout.
