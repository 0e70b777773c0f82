# Notes

## Open questions
None.

## Rules that must always hold
1. I see the same tiles as everyone else with this seed, whatever any of us asked for, reordered or canceled before.
2. A chunk that I've been sent is final. Nothing that's built next to it later belongs in it.
3. Paths and buildings meet exactly across the borders of chunks.
4. No house stands in water.
5. The server starts no work that no open call needs, and none that it already has or is doing.
6. Each of my calls gets exactly one answer, and nobody else's calls or cancels can take it away or hold it up for ever.
7. My most urgent chunk is worked on first.
8. Work on the calls that I cancel stops, however far behind I am with my reading.
9. However often I fall behind, once I read on, each of my calls gets exactly one answer.
10. A game that's behind holds up nobody else.

## Other rules
- Priorities count only within a game.
- A job in progress is finished and kept, even if no call needs it any more.
- Among a game's calls of equal priority, the one that has had that priority longest goes first.
- Priority decides what's worked on, and not the order of answers. A chunk that's in memory is sent at once, and spare workers may finish a less urgent one first.
- A game's turn also ends after 1,000 jobs without its most urgent chunk.
- A game that catches up stays paused until the server has carried out all of its commands that have arrived, or has spent five seconds on them. It then joins the back of the line.
- When memory for pieces is full, the oldest is dropped, even if an open call still needs it. It's then built again, which costs time and never changes a tile.
- A game that closes its sending side has left, and its calls are dropped.
- A game may be silent for any length of time, even when the server is full and turns newcomers away. It's disconnected if it stalls for a minute partway through a line. While the server waits to send, it reads nothing from that game, so it only notices half a line or a closed sending side afterwards.
- A line over 256 bytes, a blank line or a number out of range is a bad command.
- A shutdown doesn't wait for open calls.
- A village has 3 to 10 houses, on grass or in forest.
- A road joins two villages whose wells are at most two chunks apart, unless a third well within two chunks of the road's middle is nearer to each of them than they are to each other. The middle is the chunk halfway between theirs, rounded to the north-west. A well further out doesn't count, however near it is to both. A remote village may have no road.
