# Notes

## Open questions about the spec
- **What is a sample file?** The spec names no format. The program reads SLIST, the plain text that ObsPy and mseed2ascii write, since it carries its own times and so can show a gap.
- **What does "uniformly larger" cover?** It's taken to mean that every sample of the event is multiplied by one factor, along with the noise that was recorded with it. A stronger quake over the *same* noise has a cleaner shape, so it can join a family that a barely visible one misses.
- **What becomes of a real quake that a gap cuts into?** It's drawn, but isn't listed as an event, since its peak may be in the gap, and since a failing link often garbles its last samples.

## Rules that must always hold
1. An event is in at most one family, and once it's in one, it stays there.
2. Making an event uniformly larger never changes its family.
3. A gap in the data never triggers a detection.
4. The same samples give the same events, however they're divided on arrival.
5. An event is in a family only if its wiggle matches another member's, and two events that match are never left without a family.
6. A quake that stands clearly above the background, away from gaps and other quakes, is picked out once.
7. The sample file is never changed, and nothing in it is skipped without the screen saying so.
