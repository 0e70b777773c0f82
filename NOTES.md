# Notes

## Open questions
- SPEC.md gives no protocol, and no game exists to match. The one in README.md is this program's own.
- SPEC.md doesn't say whether one student's priorities may outrank another's. Here they can't, since a game could then starve the class.
- SPEC.md has supporting work stop when no call needs it. Here no more of it starts, but a piece that's already being built is finished and kept, since that takes a few milliseconds at most.

## Rules that must always hold
1. I see the same tiles as everyone else with this seed, whatever any of us asked for, reordered or canceled before.
2. A chunk that I've been sent is final. Nothing that's built next to it later belongs in it.
3. Paths and buildings meet exactly across the borders of chunks.
4. No house stands in water.
5. The server starts no work that no open call needs, and none that it already has or is doing.
6. Each of my calls gets exactly one answer, and nobody else's calls or cancels can take it away or hold it up for ever.
7. My most urgent chunk is worked on first.
