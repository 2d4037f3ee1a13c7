# Reviews

## 2027-01-09, at 7fb2d74
I ran the built program in a terminal, and read its screen and its catalog. I found two bugs. Each gives one source two families, with no warning.

*Ground* is the ticket's: start with X = 1, and for each sample replace X by X × 48271 mod 2147483647, and let the sample be 3970 + X mod 61. Both files have one block of 380 seconds of ground at 100 samples a second, from 2027-01-09 00:00:00, and are read with the default options.

### Bug 1. A quake with a long, fading tail is split when its other wave is the taller
**Input.** Quakes at 60, 140, 220 and 300 s, each with two waves that last for t = 0, 0.01, … 11.99.
- The first adds round(H × e^(−2t) × sin(2π × 12t)), where H is 6000, 12000, 6000 and 12000.
- The second begins 6 s later, and is the same in all four. It adds round(3000 × e^(−0.2t) × S), where S is the sum of sin(2πFt) for F = 3.5, 4.4, 7.1 and 8.9. It only fades: each second's largest swing is lower than the last second's.

**Right answer.** 4 events, all in A, by rule 12: "Clear repeats of one quake share one family, whichever of two waves within ten seconds is the taller." README.md excepts a source with three waves of nearly equal height, but this has two.

**What it did.** "4 events, 2 families", so each chart has half of the repeats and twice the true wait.

    1,2027-01-09T00:00:59.790Z,2027-01-09T00:01:06.040Z,9711,A,,,
    2,2027-01-09T00:02:19.770Z,2027-01-09T00:02:20.020Z,11150,B,1,9,
    3,2027-01-09T00:03:39.790Z,2027-01-09T00:03:46.040Z,9718,A,1,99,
    4,2027-01-09T00:04:59.780Z,2027-01-09T00:05:00.020Z,11181,B,2,99,

**How often.** 16 of 200 random sources were split. Each had a brief first wave that was 0.7 or 1.2 times as tall as the second, which came 3 to 9 s later, had 20 tones from 2 to 8 Hz, and faded as e^(−t/4). None of 800 was split when each wave was a single tone.

### Bug 2. Exact repeats are split if they arrive between two samples
**Input.** The same quake at 60, 140.005, 220 and 300.005 s. It adds round(10000 × e^(−2t) × sin(2π × 25t)) to each sample in its first 12 seconds, where t is that sample's time from the quake's start.

**Right answer.** 4 events, all in A, by SPEC.md and rule 12. The ground moves in just the same way each time, 300 times as far as the noise, and at half of the highest frequency that the rate can show. Real quakes don't wait for the recorder's clock. At 60, 140, 220 and 300 s they are all in A.

**What it did.** "4 events, 2 families". So it does with `--band 10-40`.

    1,2027-01-09T00:00:59.810Z,2027-01-09T00:01:00.010Z,9639,A,,,
    2,2027-01-09T00:02:19.810Z,2027-01-09T00:02:20.030Z,6802,B,1,71,
    3,2027-01-09T00:03:39.840Z,2027-01-09T00:03:40.010Z,9617,A,1,99,
    4,2027-01-09T00:04:59.810Z,2027-01-09T00:05:00.010Z,6797,B,2,99,

**How often.** The same happens at 12.5 Hz and 50 sps, 10 Hz and 40 sps, and 5 Hz and 20 sps. A tone at a fifth of the rate only just matches, at 81% or 82%. With twelve repeats at random times, 1 of 5 sources of 2 to 40 Hz at 100 sps was split, and so was 1 of 5 of 1 to 8 Hz at 20 sps. None of 15 was that spread from 2 Hz to 15, 25 or 30 Hz at 100 sps.

### For the owner to decide
These follow the rules as they're written, or nearly, but could hurt. I saw each one.
1. **The catalog can wipe something valuable.** With the two names swapped, as in `events.csv --catalog station.slist`, the recording is replaced by a catalog with no events. And when the sample file is moved away for an empty one, as at midnight, the day's catalog is emptied too.
2. **`onset` can be ten seconds after `peak`.** It's the time of the trigger, and a brief first wave may not trigger. On ground of 4010, 3990, 4010 and so on, I added 200 × e^(−40t) at 20 Hz at 60 s, and 60 × e^(−0.5t) at 7 Hz at 69.9 s. The onset was 00:01:10.230 and the peak 00:01:00.010, which would mislead a comparison with another station.
3. **A drifting clock loses quakes.** Two hours in blocks of 10 s at 100 sps had 58 clear quakes and no lost sample. With headers that drift by 20 parts in a million, 52 were listed, and with 100, just 33. The gaps are marked on the drum, but the catalog has no sign of them.
4. **A correction in the middle of the file isn't noticed,** if it keeps the file's length. I replaced the file by a copy with a spike of 9999 mended, and the false event stayed on the screen and in the catalog.
5. **A recorder that keeps its header's count up to date can keep the program READING for good.** With one day in the file and that count changed every second, no catalog was saved in 20 s. Left alone, the file took 2 s.
6. **Long files are slow.** At 720 events a day and 100 sps, a day took 2 s and a week 85 s. At that growth a month would take over 20 minutes, at each start and each change of band.
7. **A quake that holds the sensor at its limit for a second isn't listed,** since that's a fill. It may be the day's largest.
8. **Damage that can't be seen reaches the catalog.** With 800 samples cut out of a block, every later quake was 8 s early. Four zeros in a row were listed as an event of size 3689.
9. **Multiplying an event about zero can lose it.** I doubled the samples within 11 s of the third quake's largest swing in the ticket's case 1, offset and all. The two steps were listed, and the quake wasn't. Doubled about 4000, it stayed in A. Rule 2 doesn't say which is meant.
10. **A file of one block whose lines end in a lone CR** shows "Waiting for samples…", with no yellow line.
11. **`--catalog /dev/stdout`** writes over the screen, with no red line.

### What else I tried, and found right
- **The catalog:** PATH as the sample file by five names, a folder, a link that leads nowhere, a name of 255 bytes, and a folder that's missing, moved or made again.
- **The sample file:** grown, moved away, replaced, and reached through links that change. The same content twice, CR LF, a byte-order mark, escape codes in the name, the years 1, 1969 and 9999, and a first block dated 1970.
- **Signals:** 400 random sources with two waves, at 50 to 200 sps and with several bands. Two were split as in bug 1, and one was listed twice, as rule 6 allows. Larger copies, and full 32-bit swings at 10 to 1000 sps with the narrowest and widest bands.
- **The screen:** 1,500 random keys in the demo, while the terminal changed between 1 and 250 columns and between 1 and 70 rows. Nothing panicked.

I didn't try a file that the user may not write, a full disk, or a real recording.
