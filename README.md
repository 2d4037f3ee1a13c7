# The Earthquake Drum

A seismic station in a rift valley may record hundreds of tiny earthquakes in a day. Quakes that come from the same place shake the ground in nearly the same way, and it's useful to know which those are and how often they repeat.

This program watches one station's sample file as it grows. It draws the ground's motion in your terminal, line after line, like the paper on a seismograph's drum. It picks out each burst of shaking as an *event*, and sorts the events whose wiggles match into *families*. It can also keep a *catalog* of them in a CSV file.

```text
 WATCHING  XX_RIFT__HHZ_D  2027-01-09 06:00:43 UTC  57 events, 4 families
01-09 ╷             ╷+2m           ╷+4m           ╷+6m           ╷+8m
                  ╌╌╌╌╌╌╌╌╌╌╌╌╌╌                 A•⢠                 •⢸⡀    •⣆
05:20 ⠟⠓⠳⠲⠺⠶⠓⠒⠒⠖⠒⠾⠂      ⢀     ⠐⠓⠒⠻⠶⠚⠚⠞⠒⠷⠛⠓⠒⠺⠲⠓⠚⠒⠳⢿⢿⠛⠒⠖⠳⠶⠗⠷⠒⠷⠓⠗⠻⠗⠲⠳⠚⠛⠚⢺⠟⠚⠷⠒⠾⠾⣿⠲⠺
                        C⣸                  A⢀    ⠈                   ⢸      ⠃
05:30 ⠞⠳⠾⠖⠛⠿⠗⠒⠳⠞⠓⠚⠖⠲⠒⠛⠒⠓⠛⣿⠷⠲⠛⠿⢶⠓⠾⠞⠚⠖⠓⠛⠲⢖⠒⠞⠒⠲⠓⢿⠖⠒⠗⠚⠖⠒⠲⠿⠞⠳⠛⠛⠗⠳⠓⠚⠓⠒⠳⠺⠖⠲⠒⠚⠺⠛⠓⠒⠖⠞⠷⠗⠟⠲
                       ╌╌⢸╌╌╌╌⣸      AC⣸     ⠘ •⢠
05:40 ⠷⠓⠚⠖⠲⠻⠞⠒⠒⠲⠚⠓⠲⠗⠒⠞⠷⠺ ╌    ⣿⠷⠗⠓⠓⠟⠓⠻⢿⣿⢷⡶⠲⠲⠗⠛⠲⠓⢾⠟⠳⠓⠛⠷⠒⠲⠞⠒⠺⠓⠚⠗⠲⠳⠚⠚⠲⠒⠒⠒⠒⠲⠖⠺⠾⠒⠞⠳⠒⠶
                           B⡄ ⠸ A⢀    ⠈D⢸⡇      ⠈                        •⢀
05:50 ⠚⠺⠓⠺⠓⠒⠓⠲⠗⠛⠲⠲⠓⠾⠺⠺⠗⠚⠲⠒⠞⠿⡷⠒⠓⠶⠷⢻⠟⠞⠳⠻⠶⠺⢿⡿⠖⠲⠒⠚⠓⠒⠒⠲⠞⠒⠶⠓⠲⠚⠷⠲⠓⠞⠶⠓⠛⠚⠲⠺⠒⠲⠾⠒⠿⠲⠶⠓⢿⠗⠟⠲⠓⠺
                                 ⠈      ⢸⡇                                ⠈
06:00 ⠖⠶⠶⠛⠲⠂◀                           ⠘⠃


╭ Families ───────────────╮╭ Family D ─────────────────────────────────────────╮
│    events   every   size││  2568┐⡀          ⡄                   ⡇          ⡄ │
│A       18   9m06s    354││  size│⡇          ⡇        ⡇          ⡇          ⡇ │
│B        8  13m01s    406││   898┤⡇          ⡇        ⡇          ⡇          ⡇ │
│C       14   9m59s    633││45m01s┐           ●⠉⠉⠓⠒⠒⠦⠤⠤●⣀⣀⣠⠤⠤⠤⠴⠒⠒⠒●⠉⠉⠉⠉⠉⠉⠉⠉⠉⠉● │
│D        5  42m57s   2117││  wait│                                            │
│                         ││     0┤                                            │
│                         ││      └01-09 03:09 ────────────────────────── 06:00│
╰─────────────────────────╯╰───────────────────────────────────────────────────╯
←→ event f fam [] rep ↑↓ scroll +- gain zx zoom bB band s spectrum l live q quit
```

Each family has a letter and a color. On the drum, `•` is an event with no family, `╌` is a gap in the data, and `◀` is the pen. The list gives each family's median wait and size, and the chart runs on as the family repeats. All times are UTC.

## Try it
You need a terminal that has Braille characters, and a dark background looks best. Build the program, and watch a made-up valley at twenty times life. Press `q` to quit.

```sh
stet build
tmp/main --demo
```

Its main job is to read a sample file. This example uses Python to make one, with five minutes of noise and three quakes from the same source, and then runs the program on it.

```sh
python3 - > tmp/station.slist <<'END'
from math import exp, pi, sin
print("TIMESERIES XX_RIFT__HHZ_D, 30000 samples, 100 sps, 2027-01-09T00:00:00, SLIST, INTEGER, Counts")
x = 1
for i in range(30000):
    x = x * 48271 % 2147483647
    ages = [(i - start) / 100 for start in (6050, 14050, 22050) if 0 <= i - start < 1200]
    print(3970 + x % 61 + sum(round(320 * exp(-2 * t) * sin(2 * pi * 7 * t)) for t in ages))
END
tmp/main tmp/station.slist --catalog tmp/events.csv
```

The title says "3 events, 1 family". Press ← to see the last event's wiggle above the one that it's most like, and `q` to quit. The catalog is now in tmp/events.csv:

```csv
event,onset,peak,size,family,closest,alike,band
1,2027-01-09T00:01:00.530Z,2027-01-09T00:01:00.610Z,295,A,,,
2,2027-01-09T00:02:20.540Z,2027-01-09T00:02:20.540Z,292,A,1,96,
3,2027-01-09T00:03:40.540Z,2027-01-09T00:03:40.600Z,284,A,2,97,
```

All three are in family A, and the third is 97% like the second. To watch your own station, give the name of its file instead. Read [the limits](#limits) before you rely on the results.

## What's proved and what's only tested
The compiler proves these things, whatever bytes the file has and whichever frequencies you listen to:

- An event is in at most one family, and no later event moves it.
- A uniformly larger copy of an event has exactly the same shape, so the families stay the same. That's so long as the copy has no gap, its background has grown no more than it has, and no step in the noise takes it over or adds an event.
- A gap in the data never sets off an event, and no listed event has a gap in it.
- The same bytes give the same events, however they're divided as they arrive.
- The catalog is the only file that's written. Just before each save, the program checks that it would replace nothing but an empty file or a catalog.

The rest is mostly only tested, and on made-up stations, not on a real recording. That includes finding real quakes and working out how alike two events are, so it isn't proved that repeats share a family or that different sources don't. It also includes the times and sizes that you see, the rest of the screen, and that a damaged file can't crash the program. [The proofs in detail](#the-proofs-in-detail) has the exact promises and their conditions.

## Keys and options
| Key | What it does |
|-|-|
| ← → | Choose an event, and show its wiggle above the earlier one that it's most like |
| f F | Choose the next or previous family |
| [ ] | Step through that family's repeats |
| ↑ ↓, Page Up, Page Down, Home | Scroll the drum |
| l, End | Drop those choices, and follow the pen again |
| + - | Change the gain |
| z x | Zoom in or out, from a minute to an hour a line |
| b B | Step to the next or previous band |
| s | Show or hide the spectrum |
| q | Quit |

| Option | What it does |
|-|-|
| `--catalog PATH` | Keep the events in a CSV file. Without this, nothing is written. |
| `--band LOW-HIGH` | Listen only to the frequencies from LOW to HIGH hertz, as in `--band 3-15`. |
| `--trigger N` | Begin an event when the shaking has over N times the background's power. The default is 6. |
| `--alike N` | Match two events when they're at least N% alike. The default is 80. |
| `--demo` | Watch a made-up station in place of a file. |

## The details

### The sample file
The file is SLIST, as written by ObsPy or mseed2ascii. It has one channel of 32-bit whole numbers, at 10 to 1000 samples a second. The samples come in blocks, each of which begins with a header like the one in the example, and any white space separates them. You can append samples or blocks at any time. Names that differ only in their quality code, the fifth of five parts between underscores, are one channel, and the title keeps the first.

A bad word among the samples, such as `nan`, stands for one missing sample. But one that holds a comma or a NUL byte ends its block, since the time after it is unknown. All that follows is then skipped until the next good header. A yellow line counts what was skipped and says why.

The recorder's clock may drift. A block carries straight on if its header is less than half a sample from the end of the block before it, as timed by that block's own header. Times follow the headers to within two samples, however far the drift adds up. The ten seconds and the other spans on this page are counted in samples.

### Gaps
A gap is marked on the drum and never triggers an event. An event with a gap anywhere in it is drawn but not listed. Some recorders fill a gap with made-up samples, so these three *fills* count as gaps too, just as if their samples had been left out:
- Any sample of -2147483648 is a fill.
- Any value that's held for a second is a fill.
- Five or more zeros in a row are a fill if the drop to zero is more than twice as large as every step between neighboring samples in the unbroken second before it. With less than an unbroken second before them, this rule doesn't apply.

### The catalog
The catalog lists the events oldest first, for a sample file or the demo.

| Field | What it gives, or else it's empty |
|-|-|
| `event` | Its number on the screen |
| `onset`, `peak` | The times of its onset and its largest swing, in UTC, rounded down to a millisecond |
| `size` | Its size in counts, to the nearest whole number |
| `family` | Its family's name |
| `closest`, `alike` | The number of the earlier event that it's most like, even if they don't match, and the screen's percentage for that |
| `band` | The band in use, such as `3-15` |

It's first saved once the program has caught up with the samples. After that it's saved within a second of each change, and not otherwise. While the title says READING, the last catalog stays. Each save puts a whole new file in the old one's place, so another program never finds it half written, and has to open it again to see a change.

A save replaces only a plain file that's empty or begins with `event,onset,`, and never the sample file. If anything else is at PATH, or the file there can't be read, it's left alone and the save fails. Whenever a save fails, a red line says why. The program goes on watching, and keeps trying until it succeeds.

### Bands and the spectrum
A pump's hum or a storm's swell can hide small quakes. Press `s` to see where the noise is, and then choose a band of frequencies that leaves it out.

```text
╭ Spectrum of event 3 ──────────────────────────────╮
│strongest: event 7 Hz  noise 30 Hz                 │
│  2203┐          ┊     ⢀⣠⠞⠹⣄     ┊                 │
│      │⠤⠤⠤⠤⠤⠤⠤⠤⠤⠤⠴⠒⠒⠒⠒⠋⠉   ⠈⠙⠦⣄⣀ ┊     ⢀⡄          │
│  size│          ┊             ⠈⠉⠓⠒⠦⠤⣄⣀⣾⣷          │
│      │⠤⢤⣀⡀      ┊       ⣀⡀ ⢀   ⢀┊  ⣀ ⢀⡏⢸⠉⣉⢉⡛      │
│  0.67┤   ⠳⠋⠛⠳⠴⢦⡼⠙⠒⠒⠒⠶⡴⠋⠛⠉⠙⠋⠉⠓⠛⠒⠋⠛⠉⠛⠉⠉⠋⠁⠈⠉⠉⠉⠉      │
│ 1 Hz └──────2──3▲────5──────10──▲15───────── 50 Hz│
╰───────────────────────────────────────────────────╯
```

The spectrum takes the chart's place. It's made from the unfiltered samples, and `▲` marks the band's edges. A size here is the height of a steady tone, in counts, on a logarithmic scale. With an event chosen, the cyan curve is its wiggle's eight seconds, and the magenta one is the eight that begin 30 seconds before its onset. Otherwise it shows the latest eight seconds of ground, unless a gap or the file's start leaves too few.

A band applies to the drum, detection, sizes, wiggles and families. It's given in whole hertz, with LOW at least 1 and HIGH at least twice LOW. It fits the file if HIGH is under half the rate. While it doesn't fit, the program works without one, and a yellow line says so.

| A steady tone | keeps this much of its height |
|-|-|
| at the square root of LOW × HIGH | at least 95%, and no tone keeps over 105% |
| at LOW and at HIGH | 60% to 80% |
| up to half of LOW, and from twice HIGH | at most 10% |
| up to 0.2 Hz | at most 0.5% |

`b` and `B` step round no band, 1-4, 2-8, 3-15, 5-20 and 10-40, with the one from `--band` in its place, and pass over those that don't fit. Each change reads the file again from the top, names the families afresh, finds the drum's scale again and drops any chosen event or family. The zoom, the gain and the spectrum stay, and a held drum stays at its time.

Every band adds exactly five seconds to the settling, and to how far back an event's samples go.

### How it decides
1. **It filters the samples.** The mean of half a second is taken from each one, which removes the sensor's offset and the ocean's swell. A band takes the place of this. It's a Butterworth filter of the sixth order at each edge, which reads each sample and the 5¼ seconds before it.
2. **It waits for shaking.** An event's *onset* is when the last second has more than 6 times the power of the 30 before it (`--trigger`). At the start and after a gap, the title says SETTLING until there are 31 unbroken seconds, or 36 with a band, and the filter takes half a second more.
3. **It finds the largest swing.** That's the tallest for 10¾ seconds each way, which is ten seconds and time for a late wave to rise. Whatever shakes in that time is part of the event, and its *size* is the height of that swing after the filter, in counts. The search starts 10¾ seconds before the tallest swing of the second that set it off, since a brief first wave may only trigger in a larger copy. It moves on to each taller swing, and the event ends once one has stood for that long. If there's one as tall in the 10¾ seconds before it, it's only the tail of something else, and isn't listed.
4. **It compares wiggles.** An event's *wiggle* runs from three seconds before its largest swing to five after. It's scaled to a standard height and slid up to three seconds against every earlier event's, in eighths of a sample, since a repeat may arrive between two. Two events match if their correlation reaches 80% (`--alike`).
5. **It compares whole events.** Two events get this second chance unless either is just one wave of under eight times the noise. They're lined up where their wiggles agree best. In case they peak on different waves, they're also lined up where their outlines do. For that, their largest swings have to be about two seconds apart or more, and each has to fall where the other is at least an eighth of its own height. They match if both of these comparisons reach 80%:
   - Each one's *core* is compared with the same time in the other. The core is the loud part of the half second before its largest swing and the ¾ after.
   - All their shaking is compared, leaving out each half second in which both have only noise. What comes before the later core and what comes from there on are scaled separately, and count by their shares of each event's energy.

   An event's noise is how far it swings in its quietest quarter. A swing is loud if it's over twice that, or over a quarter of the largest. The screen gives the best figure from this step or the last, and if the two peak on different waves, the panel shows both.
6. **It chooses a family.** The event joins the family of its best match among the events that have one, or else starts a family with its matches. Any matches that had no family come with it. Families never merge.

To make an event uniformly larger, multiply all of *its samples*. They're those within eleven seconds of its largest swing, or with a band, from sixteen seconds before it to eleven after. In the rare case that the second that set it off is outside them, they stretch to take that in, and a quarter of a second more on each side, or with a band, 5¼ seconds before it.

## Limits

### Sizes and times
- Without a band, a size depends on the pitch, so it isn't simply the largest swing in counts. Waves that are all 10,000 counts high come out as 3353 at 1 Hz, 10679 at 3 Hz and 10162 at 7 Hz.
- An onset can come after its peak, even by ten seconds, because a brief first wave may be the tallest without triggering.
- Without a band, the filter can put a strong quake's onset up to a quarter of a second before its first wave. A band never moves a wave earlier, but a low one delays it, by up to about a second.
- A glitch that's taller than a nearby quake may take over its wiggle and its size.

### Which quakes are listed
- One station can't always tell a second wave from a second quake. Two quakes within ten seconds become one event, and waves whose largest swings are more than 10¾ seconds apart may be listed separately. With LOW at 1 or 2, that can happen to a slow wave that begins in the tenth second.
- A quake within 30 seconds of a larger one may be missed, since that one is then part of the background. A strong quake's tail can also hide the next.
- A sensor that's held at its limit for a second is a gap, so the quake that did it isn't listed.
- Other fills than the three above, such as four zeros or a sloping line, can't be told from the ground and may trigger. Under a swell, a short fill of five zeros or more can trigger too, if the ground was passing near zero.
- A band as narrow as 1-2 lets plain noise trigger now and then, and makes different sources look more alike, so raise `--trigger` and `--alike` for it.
- A large swell shows in the spectrum as shaking at 1 Hz.

### Families
- Unrelated brief quakes can share a family, and more so with a band. So can two sources whose taller waves are alike.
- An event that holds quakes from two sources matches one of them at most, unless the quakes overlap and are already somewhat alike. Two such events that match each other can also link the sources.
- A stronger quake over the same noise has a cleaner shape, so it can join a family that a barely visible one misses.
- Clear repeats share a family whichever of two waves is the taller, however long each lasts, and wherever between two samples they arrive. But they can still be split in these cases:
  - They shake faster than a third of the rate, or a wave fades within a few samples. Such a click can also look like another source's.
  - One wave is under an eighth of the other's height in one repeat, and the taller in another.
  - The two waves overlap, and one grows about fourfold or more against the other, which changes the shape itself.
  - There are three or more waves, whose heights all change.

### The recorder's clock
- A clock that slips half a sample or more in one block may leave gaps.
- A lost sample that cancels a drift may pass for jitter. If a slow clock loses one sample in the very block where its drift first passes half a sample, no gap shows. The same goes for a fast clock and one repeated sample.
- Time only goes forward, so a block that's dated far ahead shuts out those after it. Correct its date, and restart the program.

### Files
- A new day's file under the same name empties the catalog, since that lists only the events of the file that's being read. Copy the catalog first if you want to keep it.
- Changes in the middle of the sample file aren't noticed, since the program looks again only at the first and last kilobyte of what it has read. A change in those restarts the reading, so a header whose count keeps changing can keep it from ever catching up.
- Lines that end in a lone CR, or a header with no line break, can lose samples with no yellow line.
- Damage that only removes samples can't be seen, so the rest of that block is dated early. A number that's cut short and followed by white space can't be told from a spike, and either may be listed as an event.
- A file that another program puts at the catalog's PATH during a save isn't seen, and may be replaced.

### Speed
A day with 720 events at 100 samples a second takes about 3 to 5 seconds to read, and up to about 7 with any band. Since each event is compared with all earlier ones, four such days take about 50. At 1000 samples a second, one such day takes about 200 MB and 40 seconds, or 45 with 10-40, 70 with 3-15, and 110 to 160 with a band from 1 Hz. If every event has a second wave, reading takes up to about half as long again. Keys work meanwhile.

## The proofs in detail
These hold whatever bytes the file has, with any band or none.

- **Families.** An event is in at most one family, and no later event moves it. It joins the family of its best match among the events that have one, and the earliest wins a tie. It's in a family only if it matches another member, and two that match both have one. Working out how alike two events are is only tested. So it isn't proved that repeats of one quake share a family, or that different sources don't.
- **Size.** Multiply an event's samples by a positive factor, about any offset and with no rounding. It's still listed, with its largest swing at the same time and exactly the same shape, however much sooner it triggers. Do that to every event, each with its own factor, and the families are the same, unless a step in the noise adds an event. Each copy has to meet three conditions:
  - It has no gap.
  - The power of the 30 seconds of background at its old onset has grown no more than its own. A much larger event just before can spoil that. So can the step that's left by multiplying about a value far from the sensor's offset, and the event may then be lost.
  - No such step takes over that onset as a glitch. None can if the multiplying begins twelve seconds before the onset, or seventeen with a band.
- **Gaps.** Every sample from 31 seconds before an event, or 36 with a band, until its end was read from the file, and none is part of a fill. The fills that are taken out are exactly the three kinds above, and the detector forgets everything at a gap.
- **Damage.** A block that's a sample late leaves a gap, unless it's less than half a sample from the end of the block before it. So does a word that isn't a 32-bit number. So does a clock that's set back, if the new block has something else in place of the latest sample. After a comma or a NUL byte among samples, no sample is used until the next good header. Each finished word or header that's left out is counted. Splitting the bytes into words and headers, and parsing a header, are only tested.
- **Drift and jitter.** A block that's less than half a sample from the end of the one before it carries straight on, unless that one ended before the latest sample. Until the clock has drifted, a block that's on time to within half a sample, counting from the last late one, leaves no gap either, unless the block before it ended in a bad word. After an outage of three samples or more, a block is placed within half a sample of its header's time. No block is placed more than two samples from it, however far the drift adds up, and no sample is dated before an earlier one. That drifting headers give the same events and families as true ones is only tested.
- **Ten seconds.** Counted in samples, every event lasts at least ten seconds from its largest swing, and ends before the next begins, and no two have their largest swings within ten seconds of each other. Their times are in the same order. That's for times up to the year 20,000, where the clock stops.
- **Triggering.** The filter without a band follows step 1 of "How it decides". The events are exactly those that steps 2 and 3 describe, less any that a gap cuts into. Each has the first onset that leads to its largest swing, and its shape is made from the filtered samples around that swing. That a clear quake is listed once, if its waves come within ten seconds and peak within 10¾, is only tested.
- **Bands.** A band never shows a wave before it comes, and the sensor's offset has no effect on it. `b` and `B` never choose a band that's known not to fit, and they clear away all that was heard with the last one. Reading the file again from the top, the order of the bands, and how much of each tone a band keeps are only tested.
- **Arrival.** However the file's bytes are divided on arrival, the trace, the events and the families are the same, even if they're divided inside a fill or between a quake's waves. That it doesn't matter how the samples are divided into blocks is only tested.
- **The catalog.** It's the only file that's written, and only by replacing it whole. Just before each save, the program has seen that PATH is free, or has a plain file that's empty or begins as a catalog does. Each save is made from the current events, families and band, and never while the title says READING. A text that has just been saved isn't saved again. Once the program has caught up, each try leaves the catalog up to date, or else gives a reason why not. These are only tested:
  - What each line says, and that it agrees with the screen.
  - Knowing when the program has caught up, and saving within a second.
  - That the sample file is never replaced. It's proved that each save checks first, but not that the check is right.
  - That a reader never finds half a file, even with a failing disk or a power cut.

The proofs count time in samples. An event's time in UTC, its size in counts and the choice of its closest are only tested, on the screen and in the catalog. So are `--trigger` and `--alike`, following the file, the spectrum, and all else that the screen shows. That real quakes are found is only tested on made-up stations, and not on a real recording. The runtime lets the program read only its sample file and the catalog, and write only the catalog.

The proofs say nothing about a run that panics, and arithmetic that isn't proved to fit is checked at run time. That a damaged file causes no panic is only tested, by damaging one at random and drawing the screen for it.
