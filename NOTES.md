# Notes

## Open questions about the spec
- **How does the equipment report?** The spec names no instrument or format. The monitor follows a text log that the rig's software appends to, and never drives the valve.
- **When is the pipe flushed?** We take it to be once a set volume of the connected reactor's gas has gone through it, so that a slow flow takes longer. It isn't a fixed wait.
- **Is "how much became the wanted product" a share of the feed, or of the feed that reacted?** The screen calls it yield, a share of the feed. The lab supplies the formula, so it can be either.
- **Which law does a decline follow?** None is given, so a trend is a least-squares straight line, in percentage points an hour.

## Rules that must always hold
1. A result goes to the reactor that was connected when its sample was drawn, however late the result comes.
2. A sample drawn before the shared pipe was flushed counts for nobody.
3. A result whose carbon misses the tolerance stays on the screen, but never shapes a trend.
4. A sample that I reject leaves its trend, and stays out after a restart, until somebody restores it.
5. Every good sample counts, once, and only for its own catalyst.
6. The monitor never guesses. If a line can't be read or a formula has no answer, it says so, and leaves out the samples that depend on it.
7. The monitor never changes the rig's log or my setup.
