# Notes

## Rules that must always hold
1. I see the same tiles as everyone else with this seed, whatever any of us asked for, reordered or canceled before.
2. A chunk that I've been sent is final. Nothing that's built next to it later belongs in it.
3. Paths and buildings meet exactly across the borders of chunks.
4. No house stands in water.
5. The server starts no work that no open call or view needs, and none that it already has or is doing. So work stops for a call that I cancel, however far behind I am with my reading, and for a place that I've left, once the server has read my new view.
6. Each of my calls gets exactly one answer, however often I fall behind, so long as I read on. Nobody else's calls or cancels can take it away or hold it up for ever.
7. My most urgent chunk is worked on first. However slowly I read, less urgent chunks that I ask for later, or that my view has yet to show, can't keep it waiting.
8. A game that's behind holds up nobody else, in that no worker or turn waits for it. Keeping its view up to date as chunks are built may cost the others a little time.
9. Every chunk that I'm shown is the nearest one missing from my view, and `complete` comes only when none is missing. If I stand still and keep reading, it does come, whatever other games do.
10. There's never more than one leader, and one that's been silent for a minute can't keep the lead from me.
11. Taking or giving up the lead loses none of my calls, and leaves my view as it was.
12. While I lead and keep up with my reading, my most urgent chunk waits for one other game's turn at most.
13. While I have work and keep up, I get my share of the jobs, whatever the others ask for. But rule 12 outranks this one, so beside students who only take small steps, a leader with costly chunks gets more than half.

## Other rules
### Calls and views
- Priorities count only within a game.
- Among a game's calls of equal priority, the one that has had that priority longest is worked on first. A built chunk may pass older calls of its own priority, unless the game has fallen behind since it last had no calls open. Then it's held back for those too.
- A job in progress is finished and kept, even if no call or view needs it any more.
- If a job fails for a chunk that a game wants both ways, both its call and its view get `failed`.
- A view's chunks give way to the game's commands that have arrived. After 200 ms of that, the next command is followed by up to 60 chunks, so a game that never stops sending is still shown its view.
- A view with nothing missing gets `complete` straight after `viewing`, even if the game is behind or its next view has already arrived.

### Turns and shares
- A game's turn also ends after 1,000 jobs without its most urgent chunk, however its view moves meanwhile.
- A game that has had over 500 jobs more than another in the line sits out its turn, and goes to the back. Of several that sit out together, the least served goes first. Spare workers' jobs count too, but no game has to make up for more than about a turn's. The leader never sits out, and nobody sits out for it.
- No turn is cut short to even out the shares, so a game that has only a few jobs to do at a time may still wait for another's whole chunk each time.
- A game that's idle or behind saves up 500 jobs at most. A new game starts level with the least served, or with one that has left if that was ahead, so reconnecting gains little.
- A game whose new view, or `view off`, leaves it nothing to build keeps its place in the line until its turn comes. If it still has nothing to build then, it leaves the line.
- A game that catches up stays paused until the server has carried out all of its commands that have arrived, or has spent five seconds on them. It then joins the back of the line.

### The leader's extra turns
- The leader can save up one extra turn. It takes that as soon as it has work, even partway through another game's turn, which then carries on. Workers that another game's turn leaves spare go to the leader first.
- An extra turn ends with the leader's most urgent chunk, once it has had as many jobs as the turn before it, less any that the leader was ahead. It also ends after 1,000 jobs for whichever chunk is the leader's most urgent, which leaves out those that spare workers do for its others.
- While the leader is over 500 jobs ahead of the other games' turns together, a turn of theirs goes on past its chunk, and the leader's next turn is shorter. That's all that it pays, so it doesn't sit out afterwards for the jobs that it had while it led.
- Taking or giving up the lead moves nobody in the line, and brings no new extra turn, so games can't hold up the others by passing the lead around.

### Connections
- A game may be silent for any length of time, even when the server is full and turns newcomers away.
- While the server waits to send, it reads nothing from that game, so it only notices half a line or a closed sending side afterwards.
- A shutdown doesn't wait for open calls or views.

### The world
- A village has 3 to 10 houses, on grass or in forest.
- A road joins two villages whose wells are at most two chunks apart, unless a third well within two chunks of the road's middle is nearer to each of them than they are to each other. The middle is the chunk halfway between theirs, rounded to the north-west. A well further out doesn't count, however near it is to both. A remote village may have no road.
