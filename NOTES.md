# Notes

## Open questions
- How should games that ask for very little at a time share with a leader whose chunks are costly? A turn ends when its game runs out of work, and by rule 15 the leader's next chunk then goes first. So beside students who only take small steps, such a leader gets more than half of the jobs.
- Should replies that aren't chunks be held back too? A game that sends thousands of commands such as `status` faster than it reads their replies stays behind, and its urgent chunk waits until that stops. The server would have to keep those replies without limit, or work on calls whose cancels it hasn't read, against rule 8. So only chunks are held back.

## Rules that must always hold
1. I see the same tiles as everyone else with this seed, whatever any of us asked for, reordered or canceled before.
2. A chunk that I've been sent is final. Nothing that's built next to it later belongs in it.
3. Paths and buildings meet exactly across the borders of chunks.
4. No house stands in water.
5. The server starts no work that no open call or view needs, and none that it already has or is doing.
6. Each of my calls gets exactly one answer, and nobody else's calls or cancels can take it away or hold it up for ever.
7. My most urgent chunk is worked on first.
8. Work on the calls that I cancel stops, however far behind I am with my reading.
9. However often I fall behind, once I read on, each of my calls gets exactly one answer.
10. A game that's behind holds up nobody else, in that no worker or turn waits for it. Keeping its view up to date may cost a little time.
11. Every chunk that I'm shown is the nearest one missing from my view, and `complete` comes only when none is missing.
12. If I stand still and keep reading, my view gets complete, whatever other games do.
13. No work starts for a place that I've left, once the server has read my new view, unless something else needs it.
14. There's never more than one leader.
15. While I lead and keep up with my reading, my most urgent chunk waits for one other game's turn at most.
16. Taking or giving up the lead loses none of my calls, and leaves my view as it was.
17. However slowly I read, less urgent chunks that I ask for later, or that my view has yet to show, can't keep my most urgent one waiting.
18. While I have work and keep up, I get my share of the jobs, whatever the others ask for.
19. A leader that's been silent for a minute can't keep the lead from me.

## Other rules
- Priorities count only within a game.
- A job in progress is finished and kept, even if no call or view needs it any more.
- Among a game's calls of equal priority, the one that has had that priority longest goes first.
- A call's chunk is sent as soon as it's built or found in memory, unless the game has a call of higher priority open, or the call is negative and the view isn't complete. Then it's held back until all that ranks above it has been answered or shown.
- A chunk may pass older calls of its own priority, unless the game has fallen behind since it last had no calls open. Then it's held back for those too.
- A call that's held back is still open. It can be canceled or given a new priority, a second `get` for it is refused, and it counts towards the 4,096. Its chunk is kept beyond `--max-pieces`, and it doesn't count in `calls`.
- A game's turn also ends after 1,000 jobs without its most urgent chunk, however its view moves meanwhile.
- A game that has had over 500 jobs more than another in the line sits out its turn, and goes to the back. Spare workers' jobs count too, but no game has to make up for more than about a turn's. The leader never sits out, and nobody sits out for it.
- No turn is cut short to even out the shares, so a game that has only a few jobs to do at a time may still wait for another's whole chunk each time.
- A game that's idle or behind saves up 500 jobs at most. A new game starts level with the least served, or with one that has left if that was ahead, so reconnecting gains little.
- A game whose new view, or `view off`, leaves it nothing to build keeps its place in the line until its turn comes. If it still has nothing to build then, it leaves the line.
- The leader gets an extra turn whenever another game's turn ends, and can save up one. It takes that as soon as it has work, even partway through another game's turn, which then carries on. Workers that another game's turn leaves spare go to the leader first.
- An extra turn ends with the leader's most urgent chunk, once it has had as many jobs as the turn before it, less any that the leader was ahead. It also ends after 1,000 jobs for whichever chunk is the leader's most urgent, which leaves out those that spare workers do for its others.
- While the leader is over 500 jobs ahead of the other games' turns together, a turn of theirs goes on past its chunk, and the leader's next turn is shorter. That's all that it pays, so it doesn't sit out afterwards for the jobs that it had while it led.
- Taking or giving up the lead moves nobody in the line, and brings no new extra turn, so games can't hold up the others by passing the lead around.
- None of a view's chunks is shown while the game has a call of priority 0 or more open, even if they're in memory.
- A view's chunks also give way to the game's commands that have arrived. After 200 ms of that, the next command is followed by up to 60 chunks, so a game that never stops sending is still shown its view.
- A view with nothing missing gets `complete` straight after `viewing`, even if the game is behind or its next view has already arrived.
- A missing chunk that has been built is kept for its view until it's shown or leaves the view, beyond `--max-pieces`. It counts in `calls` until then.
- Games that are behind still have their views kept up to date as chunks are built. Beside thirty of them, the same 63 by 63 took 3.4 seconds, against 1.8 alone and 5.5 if they kept up.
- If a job fails for a chunk that a game wants both ways, both its call and its view get `failed`.
- A game that catches up stays paused until the server has carried out all of its commands that have arrived, or has spent five seconds on them. It then joins the back of the line.
- When memory for pieces is full, the oldest is dropped, even if an open call or a view still needs it. It's then built again, which costs time and never changes a tile.
- A game that closes its sending side has left, and its calls and view are dropped.
- A game may be silent for any length of time, even when the server is full and turns newcomers away. It's disconnected if it stalls for a minute partway through a line. While the server waits to send, it reads nothing from that game, so it only notices half a line or a closed sending side afterwards.
- A line over 256 bytes, a blank line or a number out of range is a bad command.
- A shutdown doesn't wait for open calls or views.
- A village has 3 to 10 houses, on grass or in forest.
- A road joins two villages whose wells are at most two chunks apart, unless a third well within two chunks of the road's middle is nearer to each of them than they are to each other. The middle is the chunk halfway between theirs, rounded to the north-west. A well further out doesn't count, however near it is to both. A remote village may have no road.
