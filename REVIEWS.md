# Reviews
Bugs 1 to 3 have since been fixed. So have the first review's points 3 and 11, and the swapped names in its point 1. The owner has decided that the other points stay as they are.

## 2027-01-09, at 7fb2d74
I ran the built program in a terminal, and read its screen and its catalog. I found two bugs. Each gives one source two families, with no warning.

*Ground* is the ticket's: start with X = 1, and for each sample replace X by X × 48271 mod 2147483647, and let the sample be 3970 + X mod 61. Both files have one block of 380 seconds of ground at 100 samples a second, from 2027-01-09 00:00:00, and are read with the default options.

### Bug 1. A quake with a long, fading tail is split when its other wave is the taller
**Input.** Quakes at 60, 140, 220 and 300 s, each with two waves that last for t = 0, 0.01, … 11.99.
- The first adds round(H × e^(−2t) × sin(2π × 12t)), where H is 6000, 12000, 6000 and 12000.
- The second begins 6 s later, and is the same in all four. It adds round(3000 × e^(−0.2t) × S), where S is the sum of sin(2πFt) for F = 3.5, 4.4, 7.1 and 8.9. It only fades: each second's largest swing is lower than the last second's.

**Right answer.** 4 events, all in A, by rule 12: "Clear repeats of one quake share one family, whichever of two waves within ten seconds is the taller." README.md excepts a source with three waves of nearly equal height, but this has two.

**What it did.** "4 events, 2 families", so each chart has half of the repeats and twice the true wait.

    1,2027-01-09T00:00:59.790Z,2027-01-09T00:01:06.040Z,9711,A,,,
    2,2027-01-09T00:02:19.770Z,2027-01-09T00:02:20.020Z,11150,B,1,9,
    3,2027-01-09T00:03:39.790Z,2027-01-09T00:03:46.040Z,9718,A,1,99,
    4,2027-01-09T00:04:59.780Z,2027-01-09T00:05:00.020Z,11181,B,2,99,

**How often.** 16 of 200 random sources were split. Each had a brief first wave that was 0.7 or 1.2 times as tall as the second, which came 3 to 9 s later, had 20 tones from 2 to 8 Hz, and faded as e^(−t/4). None of 800 was split when each wave was a single tone.

### Bug 2. Exact repeats are split if they arrive between two samples
**Input.** The same quake at 60, 140.005, 220 and 300.005 s. It adds round(10000 × e^(−2t) × sin(2π × 25t)) to each sample in its first 12 seconds, where t is that sample's time from the quake's start.

**Right answer.** 4 events, all in A, by SPEC.md and rule 12. The ground moves in just the same way each time, 300 times as far as the noise, and at half of the highest frequency that the rate can show. Real quakes don't wait for the recorder's clock. At 60, 140, 220 and 300 s they are all in A.

**What it did.** "4 events, 2 families". So it does with `--band 10-40`.

    1,2027-01-09T00:00:59.810Z,2027-01-09T00:01:00.010Z,9639,A,,,
    2,2027-01-09T00:02:19.810Z,2027-01-09T00:02:20.030Z,6802,B,1,71,
    3,2027-01-09T00:03:39.840Z,2027-01-09T00:03:40.010Z,9617,A,1,99,
    4,2027-01-09T00:04:59.810Z,2027-01-09T00:05:00.010Z,6797,B,2,99,

**How often.** The same happens at 12.5 Hz and 50 sps, 10 Hz and 40 sps, and 5 Hz and 20 sps. A tone at a fifth of the rate only just matches, at 81% or 82%. With twelve repeats at random times, 1 of 5 sources of 2 to 40 Hz at 100 sps was split, and so was 1 of 5 of 1 to 8 Hz at 20 sps. None of 15 was that spread from 2 Hz to 15, 25 or 30 Hz at 100 sps.

### For the owner to decide
These follow the rules as they're written, or nearly, but could hurt. I saw each one.
1. **The catalog can wipe something valuable.** With the two names swapped, as in `events.csv --catalog station.slist`, the recording is replaced by a catalog with no events. And when the sample file is moved away for an empty one, as at midnight, the day's catalog is emptied too.
2. **`onset` can be ten seconds after `peak`.** It's the time of the trigger, and a brief first wave may not trigger. On ground of 4010, 3990, 4010 and so on, I added 200 × e^(−40t) at 20 Hz at 60 s, and 60 × e^(−0.5t) at 7 Hz at 69.9 s. The onset was 00:01:10.230 and the peak 00:01:00.010, which would mislead a comparison with another station.
3. **A drifting clock loses quakes.** Two hours in blocks of 10 s at 100 sps had 58 clear quakes and no lost sample. With headers that drift by 20 parts in a million, 52 were listed, and with 100, just 33. The gaps are marked on the drum, but the catalog has no sign of them.
4. **A correction in the middle of the file isn't noticed,** if it keeps the file's length. I replaced the file by a copy with a spike of 9999 mended, and the false event stayed on the screen and in the catalog.
5. **A recorder that keeps its header's count up to date can keep the program READING for good.** With one day in the file and that count changed every second, no catalog was saved in 20 s. Left alone, the file took 2 s.
6. **Long files are slow.** At 720 events a day and 100 sps, a day took 2 s and a week 85 s. At that growth a month would take over 20 minutes, at each start and each change of band.
7. **A quake that holds the sensor at its limit for a second isn't listed,** since that's a fill. It may be the day's largest.
8. **Damage that can't be seen reaches the catalog.** With 800 samples cut out of a block, every later quake was 8 s early. Four zeros in a row were listed as an event of size 3689.
9. **Multiplying an event about zero can lose it.** I doubled the samples within 11 s of the third quake's largest swing in the ticket's case 1, offset and all. The two steps were listed, and the quake wasn't. Doubled about 4000, it stayed in A. Rule 2 doesn't say which is meant.
10. **A file of one block whose lines end in a lone CR** shows "Waiting for samples…", with no yellow line.
11. **`--catalog /dev/stdout`** writes over the screen, with no red line.

### What else I tried, and found right
- **The catalog:** PATH as the sample file by five names, a folder, a link that leads nowhere, a name of 255 bytes, and a folder that's missing, moved or made again.
- **The sample file:** grown, moved away, replaced, and reached through links that change. The same content twice, CR LF, a byte-order mark, escape codes in the name, the years 1, 1969 and 9999, and a first block dated 1970.
- **Signals:** 400 random sources with two waves, at 50 to 200 sps and with several bands. Two were split as in bug 1, and one was listed twice, as rule 6 allows. Larger copies, and full 32-bit swings at 10 to 1000 sps with the narrowest and widest bands.
- **The screen:** 1,500 random keys in the demo, while the terminal changed between 1 and 250 columns and between 1 and 70 rows. Nothing panicked.

I didn't try a file that the user may not write, a full disk, or a real recording.

## 2027-01-09, a second review, at 58c7d2b
I ran the built program in a terminal, and looked where the review above didn't. The code is the same, so its two bugs stand. I found one more. *Ground* is as above.

### Bug 3. Repeats get no family when a brief wave is the taller
**Input.** One block of 380 seconds of ground at 100 samples a second, from 2027-01-09 00:00:00, read with the default options. There are quakes at 60, 140, 220 and 300 s, each with two waves that last for t = 0, 0.01, … 11.99.
- The first adds round(H × e^(−10t) × sin(2π × 12t)), where H is 350, 500, 350 and 500.
- The second begins 7 s later, and is the same in all four. It adds round(320 × e^(−0.5t) × sin(2π × 7t)).

**Right answer.** 4 events, all in A, by rule 12: "Clear repeats of one quake share one family, whichever of two waves within ten seconds is the taller." They're clear, since each wave is over nine times the noise's largest swing, and all four events are larger than those of the ticket's case 1. With H = 350 in all four, or with no first wave, they're all in A, at 95% or 96%. README.md excepts a taller glitch, but this is a wave of several swings that comes with every repeat. Its steps 4 and 5 do lead to this answer, so they and rule 12 disagree.

**What it did.** The two larger repeats have no family, with no warning. So A has half of the repeats and twice the true wait.

    1,2027-01-09T00:01:00.030Z,2027-01-09T00:01:07.100Z,342,A,,,
    2,2027-01-09T00:02:20.020Z,2027-01-09T00:02:20.020Z,389,,1,63,
    3,2027-01-09T00:03:40.030Z,2027-01-09T00:03:47.110Z,336,A,1,96,
    4,2027-01-09T00:05:00.020Z,2027-01-09T00:05:00.020Z,421,,2,72,

With H = 500 in all four, the quakes are exactly the same, and the screen says "4 events, 0 families" and "No two events match yet." At 600 there's still no family, and at 700 there's one again. It also happens when the brief wave comes second.

**How often.** It's the small quakes that suffer. I made random sources with a first wave that faded in 0.05 to 0.2 s, and a lasting one 5½ to 9 s later, each of 12 tones. Then I raised the first from 0.7 to 1.3 times the second's height. With a second wave of 200 to 400 counts, 194 of 200 sources had all four repeats in A before, and only 43 of those did after. With 400 to 800 counts, 5 of 200 lost repeats.

### For the owner to decide
These follow the rules as they're written, or nearly, but could hurt. I saw each one.
1. **Two sources share a family if just their taller waves are alike.** Both began with 5000 × e^(−10t) at 12 Hz. One had 3000 × e^(−0.5t) at 7 Hz 6 s later, and the other had that at 3 Hz 9 s later. All were in A at 99%, though most of their shaking had nothing in common.
2. **Without a band, a size depends on the pitch.** A swing of 10,000 counts had size 3762 at 1 Hz, 12061 at 3 Hz and 8789 at 5 Hz. README.md says "A size is the largest swing, in counts", and the catalog is for comparing with other stations.
3. **A short fill of zeros can trigger under a swell,** when the ground is passing near zero. With a swell of 6000 at 0.2 Hz, 4 of 200 fills of 30 zeros were listed as events, with no band and with 3-15. Three at the same point of the swell made a family.
4. **Samples that are written into space set aside for them are never read.** A file had the first 100 seconds of the ticket's case 1, and then 400,000 NUL bytes. I wrote the rest over those. The title stayed at WATCHING and 1 event, with no yellow line.
5. **The spectrum shows a swell as shaking at 1 Hz.** Under a swell of 50,000 at 0.2 Hz, case 1's quakes of 7 Hz read "strongest: event 1 Hz", though nothing was added at 1 Hz. At 30,000 they read 7 Hz. A swell of 6000 is enough for "noise 1 Hz".
6. **The chart of a swarm that has ended can't be read.** Twenty repeats in the first 35 minutes of a day were squeezed into two columns by its end, even with one of them chosen.
7. **Families can share a color.** Among A to Z, three pairs did with `TERM=xterm-256color` and no `COLORTERM`. With `TERM=screen`, `xterm` or `linux` there were six colors, and A and D had the same one.
8. **Two rare kinds of text lose samples with no yellow line.** If a header's line break is missing and each sample has its own line, as in `Counts3990`, the first sample is lost and the block is one sample early. And a file whose samples are separated by vertical tabs shows "Waiting for samples…".

### What else I tried, and found right
- **The command line:** options before and after FILE, with `=`, and out of range. Names with spaces, `*` or a leading dash, and a catalog's that isn't UTF-8. Input or output that isn't a terminal, and a named pipe as the sample file.
- **The catalog:** a save that fails on a limit to the file's size gave a red line, kept the old catalog and left nothing behind. A save keeps the file's permissions, and came within a second while a key was held down.
- **While it runs:** the file cut short and grown again, or replaced by a pipe. Ctrl-C, Ctrl-S, SIGTERM, SIGHUP and a closed terminal.
- **Rule 13:** 20 runs of random band keys, appends and cuts on two hours with gaps each ended with the catalog of a fresh start. In 25 demos, each had four families, and the same events after `b` and `B`.
- **Signals:** 600 random sources, with one slow swelling wave, a long ringing tone or a coda of up to a minute. Each had its four repeats listed once, in one family. So did three repeats at nine rates from 10 to 1000 sps.
- **Headers:** other units, names, and forms of the time and the rate. A day in 86,400 blocks, with or without a gap after each, or on one line, took under 2 s.

I didn't try a file that the user may not write, a disk that's really full, or a real recording.
