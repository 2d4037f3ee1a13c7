# The Earthquake Drum

A full-screen terminal program that draws one station's growing sample file in successive lines, picks out small earthquakes, and sorts them into families with nearly identical wiggles.

```text
 WATCHING  XX_RIFT__HHZ_D  2027-01-09 06:00:43 UTC  57 events, 4 families
01-09 ╷             ╷+2m           ╷+4m           ╷+6m           ╷+8m
                  ╌╌╌╌╌╌╌╌╌╌╌╌╌╌                 A•⢠                 •⢸⡀    •⣆
05:20 ⠟⠓⠳⠲⠺⠶⠓⠒⠒⠖⠒⠾⠂      ⢀     ⠐⠓⠒⠻⠶⠚⠚⠞⠒⠷⠛⠓⠒⠺⠲⠓⠚⠒⠳⢿⢿⠛⠒⠖⠳⠶⠗⠷⠒⠷⠓⠗⠻⠗⠲⠳⠚⠛⠚⢺⠟⠚⠷⠒⠾⠾⣿⠲⠺
                        C⣸                  A⢀    ⠈                   ⢸      ⠃
05:30 ⠞⠳⠾⠖⠛⠿⠗⠒⠳⠞⠓⠚⠖⠲⠒⠛⠒⠓⠛⣿⠷⠲⠛⠿⢶⠓⠾⠞⠚⠖⠓⠛⠲⢖⠒⠞⠒⠲⠓⢿⠖⠒⠗⠚⠖⠒⠲⠿⠞⠳⠛⠛⠗⠳⠓⠚⠓⠒⠳⠺⠖⠲⠒⠚⠺⠛⠓⠒⠖⠞⠷⠗⠟⠲
                       ╌╌⢸╌╌╌╌⣸      AC⣸     ⠘ •⢠
05:40 ⠷⠓⠚⠖⠲⠻⠞⠒⠒⠲⠚⠓⠲⠗⠒⠞⠷⠺ ╌    ⣿⠷⠗⠓⠓⠟⠓⠻⢿⣿⢷⡶⠲⠲⠗⠛⠲⠓⢾⠟⠳⠓⠛⠷⠒⠲⠞⠒⠺⠓⠚⠗⠲⠳⠚⠚⠲⠒⠒⠒⠒⠲⠖⠺⠾⠒⠞⠳⠒⠶
                           B⡄ ⠸ A⢀    ⠈D⢸⡇      ⠈                        •⢀
05:50 ⠚⠺⠓⠺⠓⠒⠓⠲⠗⠛⠲⠲⠓⠾⠺⠺⠗⠚⠲⠒⠞⠿⡷⠒⠓⠶⠷⢻⠟⠞⠳⠻⠶⠺⢿⡿⠖⠲⠒⠚⠓⠒⠒⠲⠞⠒⠶⠓⠲⠚⠷⠲⠓⠞⠶⠓⠛⠚⠲⠺⠒⠲⠾⠒⠿⠲⠶⠓⢿⠗⠟⠲⠓⠺
                                 ⠈      ⢸⡇                                ⠈
06:00 ⠖⠶⠶⠛⠲⠂◀                           ⠘⠃


╭ Families ───────────────╮╭ Family D ─────────────────────────────────────────╮
│    events   every   size││  2568┐⡀          ⡄                   ⡇          ⡄ │
│A       18   9m06s    354││  size│⡇          ⡇        ⡇          ⡇          ⡇ │
│B        8  13m01s    406││   898┤⡇          ⡇        ⡇          ⡇          ⡇ │
│C       14   9m59s    633││45m01s┐           ●⠉⠉⠓⠒⠒⠦⠤⠤●⣀⣀⣠⠤⠤⠤⠴⠒⠒⠒●⠉⠉⠉⠉⠉⠉⠉⠉⠉⠉● │
│D        5  42m57s   2117││  wait│                                            │
│                         ││     0┤                                            │
│                         ││      └01-09 03:09 ────────────────────────── 06:00│
╰─────────────────────────╯╰───────────────────────────────────────────────────╯
←→ event f fam [] rep ↑↓ scroll +- gain zx zoom bB band s spectrum l live q quit
```

Each family has a letter and a color. `•` is an event with no family, `╌` is a gap, and `◀` is the pen. The list gives each family's median wait and size, and the chart runs on as it repeats. A size is the largest swing, in counts. Times are UTC.

## Running it
    stet build
    tmp/main --demo           # a made-up rift valley, at twenty times life
    tmp/main station.slist    # your own file
    tmp/main station.slist --band 3-15
    tmp/main station.slist --catalog events.csv

The terminal needs Braille characters, and looks best with a dark background.

The file is SLIST, as written by ObsPy or mseed2ascii: one channel of 32-bit whole numbers, at 10 to 1000 samples a second. Each block begins with a header, and any white space separates the samples. Append samples or blocks at any time. Names that differ only in their quality code, the fifth of five parts between underscores, are one channel, and the title keeps the first.

    TIMESERIES XX_RIFT__HHZ_D, 6 samples, 100 sps, 2027-01-09T06:00:00.000000, SLIST, INTEGER, Counts
    4012 3987 4003 4031 3969 3994

Among samples, a word that holds a comma or a NUL byte ends its block, since the time after it is unknown. All that follows is skipped until the next good header, and a yellow line counts it and says why. Any other bad word, such as `nan`, stands for one missing sample. Damage that only removes samples can't be seen, so the rest of that block is dated early. A number that's cut short and followed by white space can't be told from a spike, and either may be listed as an event.

The recorder's clock may drift. A block carries straight on if its header is less than half a sample from the end of the block before it, as timed by that block's own header. Times follow the headers to within two samples, however far the drift adds up, while the ten seconds and the other spans below are counted in samples. **A clock that slips half a sample or more in one block may still leave gaps.** If a slow clock loses one sample in the very block where its drift first passes half a sample, the two cancel and no gap shows. The same goes for a fast clock and one repeated sample.

Time only goes forward, so a block that's dated far ahead shuts out those after it. Correct its date, and restart the program.

| Key | What it does |
|-|-|
| ← → | Choose an event, and show its wiggle above the earlier one that it's most like |
| f F | Choose the next or previous family |
| [ ] | Step through that family's repeats |
| ↑ ↓, Page Up, Page Down, Home | Scroll the drum |
| l, End | Drop those choices, and follow the pen again |
| + - | Change the gain |
| z x | Zoom in or out, from a minute to an hour a line |
| b B | Step to the next or previous band |
| s | Show or hide the spectrum |
| q | Quit |

## The catalog
`--catalog PATH` keeps the events in a CSV file, oldest first, for a sample file or the demo. Without it, nothing is written.

    event,onset,peak,size,family,closest,alike,band
    1,2027-01-09T00:01:00.530Z,2027-01-09T00:01:00.610Z,295,A,,,
    2,2027-01-09T00:02:20.540Z,2027-01-09T00:02:20.540Z,292,A,1,96,

| Field | What it gives, or else it's empty |
|-|-|
| `event` | Its number on the screen |
| `onset`, `peak` | The times of its onset and its largest swing, in UTC, rounded down to a millisecond |
| `size` | Its size in counts, to the nearest whole number |
| `family` | Its family's name |
| `closest`, `alike` | The number of the earlier event that it's most like, even if they don't match, and the screen's percentage for that |
| `band` | The band in use, such as `3-15` |

It's first saved once the program has caught up with the samples, and after that within a second of each change, and not otherwise. While the title says READING, the last catalog stays. Each save puts a whole new file in the old one's place, so another program never finds it half written, and has to open it again to see a change.

**A save replaces only a plain file that's empty or begins with `event,onset,`,** and never the sample file. The program looks just before each save. If anything else is at PATH, or the file there can't be read, it's left alone and the save fails.

If it can't be saved, a red line says why. The program goes on watching, and keeps trying until it succeeds.

## Bands and the spectrum
A pump's hum or a storm's swell can hide small quakes. `s` shows where the noise is, in the chart's place:

```text
╭ Spectrum of event 3 ──────────────────────────────╮
│strongest: event 7 Hz  noise 30 Hz                 │
│  2203┐          ┊     ⢀⣠⠞⠹⣄     ┊                 │
│      │⠤⠤⠤⠤⠤⠤⠤⠤⠤⠤⠴⠒⠒⠒⠒⠋⠉   ⠈⠙⠦⣄⣀ ┊     ⢀⡄          │
│  size│          ┊             ⠈⠉⠓⠒⠦⠤⣄⣀⣾⣷          │
│      │⠤⢤⣀⡀      ┊       ⣀⡀ ⢀   ⢀┊  ⣀ ⢀⡏⢸⠉⣉⢉⡛      │
│  0.67┤   ⠳⠋⠛⠳⠴⢦⡼⠙⠒⠒⠒⠶⡴⠋⠛⠉⠙⠋⠉⠓⠛⠒⠋⠛⠉⠛⠉⠉⠋⠁⠈⠉⠉⠉⠉      │
│ 1 Hz └──────2──3▲────5──────10──▲15───────── 50 Hz│
╰───────────────────────────────────────────────────╯
```

It's made from the unfiltered samples, and `▲` marks the band's edges. A size is the height of a steady tone, in counts, on a logarithmic scale. With an event chosen, the cyan curve is its wiggle's eight seconds, and the magenta one is the eight that begin 30 seconds before its onset. Otherwise it shows the latest eight seconds of ground, unless a gap or the file's start leaves too few.

`--band LOW-HIGH` keeps just those frequencies, for the drum, detection, sizes, wiggles and families. It takes whole hertz, with LOW at least 1 and HIGH at least twice LOW. A band fits if HIGH is under half the file's rate. While it doesn't, the program works without one, and a yellow line says so.

| A steady tone | keeps this much of its height |
|-|-|
| at the square root of LOW × HIGH | at least 95%, and no tone keeps over 105% |
| at LOW and at HIGH | 60% to 80% |
| up to half of LOW, and from twice HIGH | at most 10% |
| up to 0.2 Hz | at most 0.5% |

`b` and `B` step round no band, 1-4, 2-8, 3-15, 5-20 and 10-40, with the one from `--band` in its place, and pass over those that don't fit. Each change reads the file again from the top, names the families afresh, finds the drum's scale again and drops any chosen event or family. The zoom, the gain and the spectrum stay, and a held drum stays at its time.

**Every band adds exactly five seconds** to the settling, and to how far back an event's samples reach.

A band never moves a wave earlier, but a low one delays it, by up to about a second. A band as narrow as 1-2 makes different sources look more alike, and lets plain noise trigger now and then, so raise `--alike` and `--trigger` for it.

## How it decides
1. The mean of half a second is taken from each sample, which removes the sensor's offset and the ocean's swell. A band takes the place of this. It's a Butterworth filter of the sixth order at each edge, which reads each sample and the 5¼ seconds before it.
2. An event begins when the last second has more than 6 times the power of the 30 before it (`--trigger`). At the start and after a gap, the title says SETTLING until there are 31 unbroken seconds, or 36 with a band, and the filter takes half a second more.
3. Its largest swing is the tallest for 10¾ seconds each way, and whatever shakes in that time is part of it. That's ten seconds, and time for a late wave to rise. The search starts that long before the swing that set it off, which is the tallest in that last second, since a brief first wave may only trigger in a larger copy. It moves on to each taller swing, and the event ends once one has stood for that long. If there's one as tall in the 10¾ seconds before it, it's only the tail of something else, and isn't listed.
4. Its wiggle, from three seconds before that swing to five after, is scaled to a standard height and slid up to three seconds against every earlier event's, in eighths of a sample, since a repeat may arrive between two. Two match if their correlation reaches 80% (`--alike`).
5. Two events get another chance as wholes, unless either is just one wave of under eight times the noise. They're lined up where their wiggles agree best, and also, in case they peak on different waves, where their outlines do. For that, their largest swings have to be about two seconds apart or more, and each has to fall where the other is at least an eighth of its own height. They match if both of these reach 80%, and the screen gives the best figure from either step.
   - Each one's core, against the same time in the other. That's the loud part of the half second before its largest swing and the ¾ after.
   - All their shaking, leaving out each half second in which both have only noise. What comes before the later of those cores and what comes from there on are scaled separately, and count by their shares of each event's energy.

   An event's noise is how far it swings in its quietest quarter. A swing is loud if it's over twice that, or over a quarter of the largest. If the two peak on different waves, the panel shows both.
6. It joins the family of its best match among the events that have one, or else starts a family. Any matches that had no family come with it. Families never merge.

**An event's samples** are those within eleven seconds of its largest swing, or with a band, from sixteen seconds before it to eleven after. In the rare case that the second that set it off is outside them, they stretch to take that in, and a quarter of a second more on each side, or with a band, 5¼ seconds before it. To make an event uniformly larger, multiply all of those.

One station can't always tell a second wave from a second quake. Two quakes within ten seconds become one event, and with any band or none, waves whose largest swings are more than 10¾ seconds apart may be listed separately. With LOW at 1 or 2, that can happen to a slow wave that begins in the tenth second. Without a band, the filter can put a strong quake's onset up to a quarter of a second before its first wave.

Clear repeats share a family whichever of two waves is the taller, however long each lasts, and wherever between two samples they arrive. They can still be split in these cases:
- They shake faster than a third of the rate, or a wave fades within a few samples. Such a click can also look like another source's.
- One wave is under an eighth of the other's height in one repeat, and the taller in another.
- The two waves overlap, and one grows about fourfold or more against the other, which changes the shape itself.
- There are three or more waves, whose heights all change.

An event that holds quakes from two sources matches one of them at most, unless the quakes overlap and are already somewhat alike. Two such events that match each other can also link the sources.

A glitch that's taller than a nearby quake may take over its wiggle and its size.

A gap is marked on the drum and never triggers, and an event with a gap anywhere in it is drawn but not listed. These fills are gaps too, just as if their samples had been left out:
- Any sample of -2147483648.
- Any value that's held for a second.
- Five or more zeros in a row, if the drop to zero is more than twice as large as every step between neighboring samples in the unbroken second before it. With less than an unbroken second before them, this rule doesn't apply.

Other fills, such as a shorter run of zeros or a sloping line, can't be told from the ground and may trigger.

A day with 720 events at 100 samples a second takes about 3 to 5 seconds to read, and up to about 7 with any band. Since each event is compared with all earlier ones, four such days take about 50. At 1000 samples a second, one such day takes about 200 MB and 40 seconds, or 45 with 10-40, 70 with 3-15, and 110 to 160 with a band from 1 Hz. If every event has a second wave, reading takes up to about half as long again. Keys work meanwhile.

## What's proved
These hold whatever bytes the file has, with any band or none.

- **Families.** An event is in at most one family, and no later event moves it. It joins the family of its best match among the events that have one, and the earliest wins a tie. It's in a family only if it matches another member, and two that match both have one. Working out how alike two events are is only tested. So it isn't proved that repeats of one quake share a family, or that different sources don't.
- **Size.** Multiply an event's samples by a positive factor, about any offset and with no rounding. It's still listed, with its largest swing at the same time and exactly the same shape, however much sooner it triggers. Do that to every event, each with its own factor, and the families are the same, unless a step in the noise adds an event. Each copy has to meet three conditions:
  - It has no gap.
  - The power of the 30 seconds of background at its old onset has grown no more than its own. A much larger event just before can spoil that. So can the step that's left by multiplying about a value far from the sensor's offset, and the event may then be lost.
  - No such step takes over that onset as a glitch. None can if the multiplying begins twelve seconds before the onset, or seventeen with a band.
- **Gaps.** Every sample from 31 seconds before an event, or 36 with a band, until its end was read from the file, and none is part of a fill. The fills that are taken out are exactly the three kinds above, and the detector forgets everything at a gap.
- **Damage.** A block that's a sample late leaves a gap, unless it's less than half a sample from the end of the block before it. So does a word that isn't a 32-bit number. So does a clock that's set back, if the new block has something else in place of the latest sample. After a comma or a NUL byte among samples, no sample is used until the next good header. Each finished word or header that's left out is counted. Splitting the bytes into words and headers, and parsing a header, are only tested.
- **Drift and jitter.** A block that's less than half a sample from the end of the one before it carries straight on, unless that one ended before the latest sample. Until the clock has drifted, a block that's on time to within half a sample, counting from the last late one, leaves no gap either, unless the block before it ended in a bad word. After an outage of three samples or more, a block is placed within half a sample of its header's time. No block is placed more than two samples from it, however far the drift adds up, and no sample is dated before an earlier one. That drifting headers give the same events and families as true ones is only tested.
- **Ten seconds.** Counted in samples, every event lasts at least ten seconds from its largest swing, and ends before the next begins, and no two have their largest swings within ten seconds of each other. Their times are in the same order. That's for times up to the year 20,000, where the clock stops.
- **Triggering.** The filter without a band follows step 1 above. The events are exactly those that steps 2 and 3 describe, less any that a gap cuts into. Each has the first onset that leads to its largest swing, and its shape is made from the filtered samples around that swing. That a clear quake is listed once, if its waves come within ten seconds and peak within 10¾, is only tested.
- **Bands.** A band never shows a wave before it comes, and the sensor's offset has no effect on it. `b` and `B` never choose a band that's known not to fit, and they clear away all that was heard with the last one. Reading the file again from the top, the order of the bands, and how much of each tone a band keeps are only tested.
- **Arrival.** However the file's bytes are divided on arrival, the trace, the events and the families are the same, even if they're divided inside a fill or between a quake's waves. That it doesn't matter how the samples are divided into blocks is only tested.
- **The catalog.** It's the only file that's written, and only by replacing it whole. Just before each save, the program has seen that PATH is free, or has a plain file that's empty or begins as a catalog does. A file that another program puts there during the save itself isn't seen. Each save is made from the current events, families and band, and never while the title says READING. A text that has just been saved isn't saved again. Once the program has caught up, each try leaves the catalog up to date, or else gives a reason why not. These are only tested:
  - What each line says, and that it agrees with the screen.
  - Knowing when the program has caught up, and saving within a second.
  - That the sample file is never replaced. It's proved that each save checks first, but not that the check is right.
  - That a reader never finds half a file, even with a failing disk or a power cut.

The proofs count time in samples. An event's time in UTC, its size in counts and the choice of its closest are only tested, on the screen and in the catalog. So are `--trigger` and `--alike`, following the file, the spectrum, and all else that the screen shows. That real quakes are found is only tested on made-up stations, and not on a real recording. The runtime lets the program read only its sample file and the catalog, and write only the catalog.

The proofs say nothing about a run that panics, and arithmetic that isn't proved to fit is checked at run time. That a damaged file causes no panic is only tested, by damaging one at random and drawing the screen for it.
