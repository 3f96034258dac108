# Reviews

## 2027-01-08, at 9b1ef39
I ran the built program on:
- 12,000 simulated firings with a known hold, each also with false readings or cut off between rows;
- 40,000 wild programs, logs and options, with no panic;
- short runs of false or blank readings at every place around a hold that comes before a climb;
- odd numbers and options, a file cut inside a row, two firings in one log, a change of the clock, and most of the limits that README.md names;
- logs of up to a million readings, and 2,000 pieces. The slowest took 1.2 s.

Unless a case says otherwise, it uses the example's maturity table, the schedule `climb,180,1100,` and `top,60,1220,0:15`, and a reading each minute, in tenths of a degree, on straight lines between the points given. FULL is 0:00 20°, 6:00 1100°, 8:00 1220°, 8:15 1220°, 10:15 800°, and has a heat of 71.48. The mug needs a heat of 45 to 100. A false reading is a 0, with `--min-reading 1 --max-reading 1400`.

### Bugs, worst first
**1. A log that's cut off inside its last number gets a firm, wrong rating.** A logger that loses power, or a copy made while it's writing, can leave such a file.
- Input: FULL as far as 8:15, and then `8:16,121` with no newline, in place of `8:16,1216.5`. A bowl needs 45 to 70.
- Right: uncertain, as it is with that row whole, or else a refusal. The whole log overfires the bowl, and rule 10 rules out "in range" if the heat after the log could change it.
- Got: `bowl: in range`, exit code 0, and no line about the log's end. The kiln is taken to have fallen 1,099° in a minute. It's the same with `12` or `1`, and the reading limits above don't catch them.
- Likewise, FULL as far as 8:05 and then `8:06,121` gives `mug: underfired`, "held 0:05 of the 0:13:30 it needs". With the row whole, it's uncertain.

**2. A short run of false or blank readings makes a served hold "missed".**
- Input: the schedule `climb,180,1100,0:10` and `top,60,1220,0:15`. The log is 0:00 20°, 6:00 1098°, 6:10 1098°, 8:10 1220°, 8:25 1220°, 10:25 800°, with false readings from 5:59 to 6:09. The mug's `holds` is `climb`.
- Right: uncertain or in range. It's in range with no false readings, and uncertain with those rows blank. Rule 7 says that a served hold never underfires a piece. README.md says that if either end of a line is hot enough, all of its time may be the hold's, and this line lasts 12 minutes and ends within tolerance. There's no overshoot, so it isn't the limit that README.md names.
- Got: `mug: underfired`, "climb hold: held 0:00 of the 0:09 it needs".
- Blank rows do it too, before a faster climb. Make the top ramp 150° an hour, the log's later points 6:58 1220°, 7:13 1220° and 9:13 800°, and the same rows blank. The mug is underfired for the same reason, and is in range with the rows filled in.
- I also saw it with a 15-minute hold that was read every five minutes, with just two false readings.

**3. Blank or false rows at the log's end aren't a gap, unless it's near the peak.**
- Input: FULL as far as 8:15, then 8:45 1115°, and then blank or false rows until 18:45.
- Right: uncertain. NOTES.md says that if a log "runs on with blank temperatures, those are a gap like any other", and that a gap away from the peak adds up to the heat of staying at its hotter end. That's a total of 128.91, and the mug is uncertain if just the last row reads 1115°.
- Got: `mug: in range`, exit code 0. A heat of 2.24 is allowed for those ten hours.

**4. No heat is allowed for before the first good reading, and nothing says so.** The error is under 3% with this table and the default `--near-peak`.
- Input: FULL, with false readings from 0:00 to 6:14, or with those rows left out. A bowl needs 45 to 70, and a vase 71 to 100.
- Right: both uncertain, as they are if just the reading at 0:00 is good. The kiln had to climb to 1115° somehow. The whole log overfires the bowl, and puts the vase in range.
- Got: the bowl is in range, and the vase is underfired, by a heat of 69.44.

### For the owner to decide
Each of these follows a rule or a limit that README.md or NOTES.md gives, and each could hurt.

| Case | What happens |
|-|-|
| A power cut in the hold, and a gap in which the kiln fires again: FULL to 8:03, 8:50 1000°, then no rows until 13:05 800° | Underfired, which invites another firing. With 10:50 1220° and 11:05 1220° logged in that gap, it's overfired |
| FULL stops at 8:15, and the kiln really cools at 60° an hour. The piece's limit is 90 | In range, though the whole log has 103.80 |
| False readings from 8:01 to 8:14 hide a dip to 1190° | The line confirms the hold, and the mug is in range. The true log underfires it |
| No hold, between ramps of 20° an hour, with 13 false readings across the peak | The hold passes, as it does with blank rows |
| No hold, between ramps of 30° an hour, read every 15 minutes, with equal readings on both sides of the peak | The hold passes |
| No hold, but cooling at 8° an hour to 1216° and then quickly, or at 2° an hour in whole degrees | The hold passes |
| A skipped hold at 1100°, and a stall of ten minutes at 1107° in the next climb | The hold passes |
| No hold, with 2° or 3° of ripple, or a wave of a degree every 20 or 30 minutes, beside ramps of 15° or 30° an hour | The hold passed in 1 to 4 of 40 tries |
| The program peaks with no hold, drops to a soak at 1200°, and the soak is skipped | A piece that lists no holds is in range |
| An hour's hold sags at 5° an hour to 1213°, or a hold drifts up at 15° an hour after a ramp of 20° | Underfired, with "held 0:00" |
| A served hold of ten minutes overshoots by 8°, and 11 false readings hide its return before a climb | Underfired |
| One reading of 1300° at 2:00, inside the reading limits | A piece with a top temperature of 1250° is overfired |
| 16 false readings from 6:40, or one at 7:30 in a log that's read every ten minutes | Uncertain, where the ticket asks for a line. This is the first open question in NOTES.md |

## 2027-01-08, at 373e1bd
I looked where the review above didn't, and didn't try its bugs again. I ran the built program on:
- about 40,000 drawn programs of several segments, with cooling holds, reheats, skipped holds, power cuts, gaps, stray readings and a kiln that runs hot;
- 4,000 firings of a simulated kiln and controller, some in Fahrenheit, and 6,900 with other roundings and tolerances. No hold got a wrong firm rating;
- 2,000 loads with cones, shelves, witnesses and ramp limits, beside a model of my own. All agreed;
- files as spreadsheets write them, timestamps, odd names, pipes and a full disk. I saw no panic;
- logs of days, read each second, with 20 shelves and 200 pieces. The slowest took 19 s.

The cases are written as above. TOP is FULL as far as 8:15, and STANDARD is the schedule above. The pot needs a heat of 45 to 200.

### Bugs, worst first
**5. A skipped hold passes after a power cut, or one low reading, on the cooling ramp to it.**
- Input: STANDARD and then `cool,60,1100,0:30`. The log is TOP, 9:15 1160°, 9:35 1090°, 10:05 1160°, 11:05 1100°, 12:35 800°. The pot's `holds` is `cool`.
- Right: underfired or uncertain, by rules 3 and 8. The kiln never stays at any temperature: it goes back to its ramp, and comes down at the ramp's own pace. Without the cut (TOP, 10:15 1100°, 11:45 800°), the pot is underfired. README.md's limits name a stall within `--max-overshoot`, a program that climbs again, and a dip that stays within a degree of the tolerance. This is none of those.
- Got: `pot: in range`, exit code 0, and a hold that "ran long".
- It's also in range if the log without the cut has one reading of 0 at 8:45 and no limits are given, or one of 1000° that's inside them.

**6. A hold after a cooling ramp is "not seen" if the kiln keeps it just above the tolerance.** A logger that reads 6° hotter than the controller would do this in every such firing.
- Input: STANDARD and then `drop,full,1050,0:30`. The log is TOP, 9:00 1056°, 9:30 1056°, 11:00 750°. The pot's `holds` is `drop`.
- Right: in range, or at worst uncertain. By rule 7, a hold that's served "on target or overshooting" never underfires a piece, and README.md gives no limit for this. It's in range at 1055°, and at 1056° if the kiln first touches 1050° for one reading.
- Got: `pot: underfired`, "drop hold: held 0:00 of the 0:27 it needs". It's the same at 1080°.

**7. A hold that was served in a long gap is called missed, if the gap ends below the target.**
- Input: the schedule `dry,80,100,2:00`, `climb,200,1100,` and `top,60,1220,0:15`. The kiln does 0:00 20°, 1:00 100°, 2:15 100°, 3:00 60° (a power cut), 3:30 100°, 4:20 100°, 9:20 1100°, 11:20 1220°, 11:35 1220°, 13:35 800°. The log has no rows between 0:50 and 3:00. The pot's `holds` is `dry`.
- Right: uncertain. NOTES.md says that a hold which may have been served in a gap makes a piece "uncertain and not underfired". The whole log puts it in range.
- Got: `pot: underfired`, "dry hold: held 0:50 of the 1:48 it needs".
- It needs no power cut, and is then like bug 2, but with a whole hold in a gap. Take `burn,60,920,2:00` and `top,100,1220,0:15`, and 0:00 20°, 15:00 918°, 17:00 918°, 20:00 1220°, 20:15 1220°, 22:15 800°, with no rows between 14:30 and 17:00. A pot that needs `burn` is underfired, "held 0:00". It's uncertain if the gap ends at 16:59 or 17:02.

**8. A dip ends a hold for good, if the next target is 6° to 10° lower.**
- Input: the schedule `climb,180,1100,`, `top,60,1220,0:30` and `soak,60,1210,0:20`. The log is 0:00 20°, 6:00 1100°, 8:00 1220°, 8:10 1220°, 8:15 1200°, 8:35 1220°, 8:55 1220°, 9:05 1210°, 9:25 1210°, 11:25 800°.
- Right: in range, as it is if the soak's target is 1209°. The kiln had 30 minutes at 1220°. NOTES.md says that a fall as far as the next target is still a dip if the kiln comes back in time, and this program has no later climb.
- Got: `pot: underfired`, "top hold: held 0:10 of the 0:27 it needs". With `--tolerance 10`, I saw it with a soak that's 20° lower.

**9. One stray reading as hot as the peak loses a served hold that comes after it.**
- Input: the schedule `burn,180,920,0:30` and `top,60,1220,0:15`, with `--min-reading 1 --max-reading 1400`. The log is 0:00 20°, 5:00 920°, 5:30 920°, 10:30 1220°, 10:45 1220°, 12:45 800°, but reads 1230° at 2:00. The pot's `holds` is `burn`.
- Right: in range or uncertain, by rule 7. All 30 minutes are in the log, three hours after the spike. It's in range if the spike is 1100°.
- Got: `pot: underfired`, "burn hold: held 0:00 of the 0:27 it needs".

### For the owner to decide
Each of these follows a rule or a limit that README.md or NOTES.md gives, or looks deliberate, and each could hurt.

| Case | What happens |
|-|-|
| STANDARD and `drop,full,1050,0:20`. The log is TOP, 8:45 1050°, 9:05 1050°, 9:45 1115°, and ends with the kiln climbing, as with a stuck relay | Only cooling is allowed for, and the mug is in range. If the climb goes on to 1240°, it's overfired |
| A piece rated cone 04 is held at 1140°, with the example's chart, whose next cone after 04 (1063°) is 4 (1162°) | In range. Nothing warns that a chart skips cones |
| The only witness is cone 4, on a shelf with an offset of 0 where the log gives cone 7 | That shelf's pieces are uncertain, but a cone 7 piece with no shelf is in range |
| A shelf at -40 gets no hotter than 1180° | It's counted as having had the hold at 1220° |
| No hold: the kiln climbs straight through to 1231° at 60° an hour, and is switched off | The hold passes as an overshoot, and the mug is in range |
| No hold at a valley of 1200°: the kiln falls to 1196° and climbs again, both at 30° an hour | A hold of 15 minutes passes |
| A power cut on a slow cooling ramp falls past its hold's target, in a program that climbs again later | The hold is served afterward, but is called missed |
| A dip in a cooling hold, and then a gap in which the kiln comes back and serves the rest | Underfired |
| FULL, but with a hold of 18 minutes, and the log ends at 1125° after 27 minutes of cooling | Uncertain, as "the kiln may have gone on firing". With 15 minutes it's in range. NOTES.md says that a log which stops after the program is allowed the cooling |
