# Notes

## Rules that must always hold
They hold with any band or none.

1. An event is in at most one family, and once it's in one, it stays there.
2. Making an event uniformly larger never changes its family, whenever it triggers. That means multiplying all of its samples, as README.md gives them, along with the noise that was recorded with it.
3. A gap in the data never triggers a detection, whether its samples are left out or filled in one of the ways that README.md lists. An event with a gap anywhere in it isn't listed.
4. The same samples give the same events, however they're divided on arrival, even in the middle of a fill or between a quake's two waves.
5. An event is in a family only if it matches another member, and two events that match are never left without one. If it matches any that have a family, it joins the family of the best of those, and the earliest wins a tie.
6. An event lasts at least ten seconds from its largest swing, and no two events have those within ten seconds of each other, counted in samples. A quake that stands clearly above the background, away from gaps and other quakes, is picked out once if its waves all come within ten seconds. The exception is that waves whose largest swings are over 10¾ seconds apart may be listed separately.
7. Clear repeats of one quake share one family, whichever of two waves within ten seconds is the taller, however long each lasts, and wherever between two samples they arrive. That's for shaking up to a third of the rate, within the limits that README.md gives.
8. The sample file is never changed, and nothing in it is skipped without the screen saying so, within the limits that README.md gives.
9. No damage to the file stops the program, and no sample after a word that ended its block is used before the next good header.
10. Headers that drift by under half a sample a block give the same events and families as true ones, apart from their times.
11. After any changes of band, even while the file is growing or being read, the events and families are exactly those of a fresh start with that band.
12. The sensor's offset has no effect on a band, and no band puts an onset over a quarter of a second before its quake's first wave.
13. A saved catalog has exactly the events and families that the screen had then. It never replaces anything but an empty file or a catalog, and another program never finds it half written.

## Other rules that a user would notice

### Reading the file
- A file that can't be read at the start is an error, with exit code 1. Later it's a red line, and the program keeps trying.
- When a change to the file restarts the reading, the program names the families afresh. It keeps the zoom, the gain, the band and whether the spectrum is shown.
- A number isn't read until white space follows it, and a header's count of samples is ignored.
- The first good header fixes the channel and the rate, which stays known while a change of band has the file read again. Other blocks are skipped. The yellow line explains only the last thing that was skipped.
- A header has a line to itself. If that line ends in a number or holds a NUL byte, the block is skipped. A header or a number that was cut off by the next header is skipped, and that next header is read.

### A block's time
- A block's time is counted from the last header that was late, or else from the first, and rounded to the nearest sample, so jitter isn't a gap while the two are less than half a sample out with each other. Once a block has carried on only by README.md's rule for drift, each is counted from the one before it, until the next late header. Another channel's blocks don't count as the one before, and a block that ended before the latest sample isn't carried on from. When a clock has lost a whole sample, two neighboring samples have the same time.
- Samples for a time that has passed are skipped, even if they'd fill a gap. Where a block overlaps the latest sample, it has to repeat that sample. If it has another number there, or a bad word that doesn't end it, the sample after is skipped too, which leaves a gap.

### Fills and gaps
- The latest sample, and any equal ones just before it, aren't used until a different value or a gap follows, since they may be the start of a fill.
- The unbroken second before a run of zeros is one second's count of samples, none of them missing or part of a fill. A missing sample also ends a run of zeros or a held value.
- A fill is marked as a gap once the ground is back, but isn't counted in the yellow line. The spectrum has too few samples during one, and for eight seconds after it.
- A gap's mark is above its line, or on the line if a name or a swing is in the way. With a band, the drum draws nothing for five more seconds at the start and after a gap, so the mark is that much longer.

### Events
- An event is listed eleven seconds after its largest swing, and its time is its onset.
- Quakes that follow each other within ten seconds are one event for as long as each is larger than the last. A smaller one within ten seconds of any of them isn't listed by itself.
- The same file and options always give the same events and families. Only the catalog is saved, and no event is read back from it.

### The screen
- The drum shows the filtered trace. Its scale comes from the noise in the first five minutes, and the pen stops at the next line.
- The chart's sizes are on a logarithmic scale. It shows the latest repeats that fit, or those around the chosen event. A repeat that was missed, as in a gap, shows as one long wait.
- The spectrum's frequencies are on a logarithmic scale. It marks the edges only of a band that's in use. At 80 columns both edges are named, and if HIGH has no other room, it takes the place of the axis's last figure.
- Under 110 columns, a chosen event's wiggles replace the chart, and the spectrum replaces either. Under 17 rows, only the drum is shown.
- With a band, a title that's too long for the screen leaves out the date. On a narrow screen, the reminders of the keys are shortened.
- A time after the year 9999 is that year's last moment, on the screen and in the catalog.

### The catalog
- A PATH that leads to the sample file, by any name, can't be saved, since rule 8 comes first. That's a red line like any other failure, and it stays while the sample file is missing.
- If PATH is a symbolic link, what counts is the file that it leads to, and the link stays. A file that the user may not write is left alone, with a red line.
- A change to the catalog is a change to its text. So a change of band that leaves the same lines saves nothing, and a catalog that someone else removes or edits stays so until the next change.
- The last catalog stays while the demo hurries through its history, and from when the sample file is replaced until the new one has been read. A save that failed isn't tried again while the program is catching up, and its red line stays.
