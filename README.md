# Kiln Firing Verdict

Did the firing do what you programmed? This library, and the command that drives it, line a kiln's log up with its schedule, total the heat, and rate each kind of piece **underfired**, **in range**, **overfired** or **uncertain**, naming the stages responsible.

    stet build
    tmp/main example/schedule.csv example/log.csv example/maturity.csv example/pieces.csv

In that example, tired elements took an extra hour over the last climb:

```
Stage       Start  Took     Plan  Ended at   Heat  Result
dry ramp     0:00  1:00     1:00      100°   0.00  ok
dry hold     1:00  0:30     0:30      100°   0.00  ok
climb ramp   1:30  6:05  5:33:20     1100°   1.06  ok
top ramp     7:35  3:00     2:00     1220°  64.41  slow
top hold    10:35  0:15     0:15     1220°  15.00  ok
drop ramp   10:50  0:25        -     1050°   6.56  ok
drop hold   11:15  0:20     0:20     1050°   0.30  ok
kiln off    11:35  1:30        -      720°   0.14  ok

Peak 1220°, recorded heat 87.47

stoneware mugs: in range
runny blue bowls: overfired
  top ramp: total heat 87.47 is over its limit of 70
porcelain vase: underfired
  top hold: held 0:15 of the 0:30 it needs
thick sculpture: in range
  warning, drop ramp: 408° an hour is over its limit of 200°
```

It exits with 0 if every piece is in range, 1 if any isn't, and 2 if it can't give a verdict.

## The four files
Each is CSV with a header. Any temperature scale will do if all four share it, but the options' defaults suit Celsius. The example's numbers are illustrations, so use your own clay's.

| File | Column | Holds |
|-|-|-|
| Schedule | `name` | A name for the segment |
| | `ramp` | Degrees an hour, up or down, or `full` |
| | `target` | The temperature to reach |
| | `hold` (optional) | How long to stay there, as `0:15` |
| Log | `time` | Elapsed time, as `10:35` or `10:35:20`, or a timestamp, as `2027-01-08 09:30` |
| | `temperature` | Blank if the reading was missed |
| Maturity | `temperature`, `rate` | The heat gained in a minute at that temperature. The rate runs straight from row to row, and is 0 below the first |
| Pieces | `name`, `min_heat`, `max_heat` | The total heat that it needs, unless it gives a `cone`. If the rate is 1 at 1220°, a heat of 45 is as good as 45 minutes there |
| | `cone` (optional) | In place of those two, a cone or a range, as `6` or `5 to 6` |
| | `shelf` (optional) | The shelf that it stood on. Blank is at the thermocouple |
| | `max_temperature` (optional) | Any reading above this, with its shelf's offset, overfires it |
| | `max_ramp` (optional) | A ramp steeper than this many degrees an hour gets a warning |
| | `holds` (optional) | The holds that it needs. Blank is the hold at the schedule's peak, and `none` is none. `dry; top 0:30` is dry's hold as planned, and half an hour of top's |

| Option | Default | Meaning |
|-|-|-|
| `--cones FILE` | | A chart of cones, as below |
| `--shelves FILE` | | The kiln's shelves, as below |
| `--tolerance DEGREES` | 5 | This close to a target is on target |
| `--timing PERCENT` | 10 | This close to a stage's planned length is on time |
| `--max-gap MINUTES` | 15 | A longer time between readings is a gap |
| `--near-peak DEGREES` | 100 | A gap this close to the peak could hide anything |
| `--max-overshoot DEGREES` | 30 | Time further above a hold's target doesn't confirm it, unless it's within tolerance |
| `--cooling DEGREES` | 100 | After the log ends, the kiln is taken to cool by this much an hour |
| `--min-reading DEGREES` | | A logged temperature below this is false, as below |
| `--max-reading DEGREES` | | So is one above this |

Log often around a short hold, or note its start and end. Readings five minutes apart can seldom confirm a hold of ten, and the rating is then uncertain.

## False readings
A logger that loses its thermocouple may write 0, 2047 or 9999 in place of the temperature. With `--min-reading 1 --max-reading 1400`, or either alone, any number outside the limits is **false**. One that's exactly at a limit is good. The limits apply to the log as written, before any shelf's offset.

A false reading takes the temperature on the straight line between the nearest good readings before and after it. Stages, holds, heat, the peak, shelves and ratings then go by that. One with no good reading before it, or none after it, is treated as a blank row. The report counts them all, but not the blank rows:

```
Peak 1220°, recorded heat 87.47
False readings: 3
```

A limit that isn't a temperature, a minimum above the maximum, a log with fewer than two good readings and a temperature that isn't a number are refused.

A line is only a guess, so there are two exceptions:
- **A long run of false readings is a gap.** If the good readings on either side are over `--max-gap` apart, the false ones between them are counted and left blank. Near the peak, that leaves every piece uncertain, unless it's already overfired. With readings ten minutes apart, one false reading is enough. Such long lines are drawn only if no rating could depend on any of them: they're too cool to give heat even on a shelf that's 200° hotter, they change no hold's time, and the firing's heat has a known bound.
- **The time under a line may be a hold's.** A line from inside a hold to the ramp beside it cuts the corner, so the hold seems shorter than it was. If either end of that line is hot enough, all of its time may be the hold's. If that could make up the rest, the piece is uncertain and not underfired.

## When readings are lost at a hold
Readings are **lost** between two good ones that have a gap between them, or over half as long again as the pair before or after. It doesn't matter whether the rows are false, blank or missing.

**Lost time may be a hold's, apart from what the kiln needed to get there and away.** That's judged by the programmed pace, or by the one in the ten minutes on either side if that's faster. It goes for any loss until the kiln has plainly left the hold, unless it's all inside another hold. If that time could make up the rest, the piece is uncertain. A hold that's too long to have fitted is still missed.

**Where the program climbs to a hold and then cools, two good readings that are both below the target don't confirm it by themselves,** whatever line is drawn between them. The kiln may only have risen to its target and fallen back, so the piece is uncertain. That goes for a log that's seldom read, too. Their time does count if it's no more than a third of the hold, or if the kiln is seen level beside them for longer than rounding or ripple explains.

The rules' limits are these:
- Two readings still confirm a hold if either is at or above the target, or at the bottom of a program that cools and climbs again. The kiln may only have turned between them. That takes slow ramps, a short hold, and no good reading for about as long as the hold.
- A served hold can be called missed if the kiln went faster in the lost time than both its program and the readings beside it.
- So can an overshoot that's still rising when readings are lost, before a climb, if the loss is shorter than the hold or ends just where that climb would have been.
- A loss that begins after the kiln has fallen away from a hold is taken for the cooling, even if the kiln came back.

## Cones and shelves
Here is the same firing, with pieces that are labeled in cones and stood on three shelves:

    tmp/main example/schedule.csv example/log.csv example/maturity.csv example/cone_pieces.csv \
      --cones example/cones.csv --shelves example/shelves.csv

After the same table of stages, it says:

```
Peak 1220°, recorded heat 87.47, cone 8

Shelf top: peak 1225°, recorded heat 98.12, cone 8
Shelf middle: peak 1205°, recorded heat 62.74, cone 6
  witness 6 fits; offsets from -27 to -11 would fit
Shelf bottom: peak 1200°, recorded heat 55.93, cone 6
  witness 5 doesn't fit; offsets from -63 to -28 would fit

test tiles: in range
celadon bowls: overfired
  top ramp: total heat 98.12 fells cone 7, which needs 69.21
stoneware mugs: in range
porcelain cups: underfired
  top ramp: total heat 62.73 is under the 69.21 that cone 7 needs
planters: uncertain
  top ramp: witness cone 5 is cooler than the log allows on this shelf
```

| File | Column | Holds |
|-|-|-|
| Cones, coolest first | `cone` | Its name. Names are text, so `06` isn't `6` |
| | `temperature` | Where it falls |
| | `ramp` (optional) | The degrees an hour at which it falls there. Blank is 60 |
| Shelves | `name` | A name for the shelf |
| | `offset` | How much hotter it is than the thermocouple, from -200 to 200 |
| | `witness` (optional) | The hottest real cone that fell there, with the chart's next left standing. Only this needs a chart |

**A cone falls** once it has the heat of climbing at its ramp from the maturity table's first row to its temperature. A piece needs its first cone to fall, and is overfired if the chart's next cone after its last falls. So the chart has to go one cone past any piece's range.

The "Peak" line, and each shelf's, ends with the hottest cone that the recorded heat fells, or `no cone`. `perhaps 7` is the hottest that the heat allowed for gaps and after the log could fell. `perhaps more` means that the heat has no known bound, as with a gap near the peak.

**A shelf's temperature** is the kiln's plus its offset. That decides its pieces' heat, the stages blamed for it, their top temperature, and whether they went above the maturity table. After the log, the shelf itself cools to the table's first row. Stages, holds, ramp warnings and nearness to the peak go by the log as it is.

**An offset is taken as constant,** through the whole firing. A real shelf may lag on a climb and catch up in a hold, so use the offset that it has near the peak.

**A witness fits** if its shelf's line allows that cone, and then changes no rating. If it doesn't fit, that shelf's pieces are uncertain, except that a witness hotter than the line allows leaves an overfired piece overfired. Either way, the report gives the lowest and highest whole-degree offsets at which it would fit.

## When the log ends early
Heat is allowed for after the last reading: what's left of the program, as planned from that reading, and then cooling to the maturity table's first row. That cooling, and any `full` ramp that's left, go at the pace of `--cooling`. A log that has run on into "kiln off" is allowed only the cooling.

The report says how much is allowed. It's never in the recorded heat, never overfires a piece and confirms no hold. If it could tip a rating, the piece is uncertain:

```
Peak 1220°, recorded heat 58.55
The log ends at 1220°, so a heat of 27.15 is allowed for after that.

runny blue bowls: uncertain
  top hold: the log ended too soon, which leaves the heat anywhere from 58.54 to 85.70
```

A log that ends near its peak before the program has been carried out leaves every piece uncertain, unless it's already overfired. So does one whose program finishes at its peak with no hold, if the kiln is still on target at the last reading, more than `--max-gap` after it arrived.

The rule's limits are these:
- A kiln can cool more slowly than `--cooling`, or lag behind the rest of its program, and so give more heat than is allowed. Log the cooling once, and set the option to its slowest pace above the table's first row.
- A log that ends in a dip looks like one that has left its hold, so the rest of that hold isn't allowed for.
- A kiln that gave out, and is logged cooling well below where it stopped, is taken to have stayed off, in a later gap or after the log.

## When the last row is cut off
A logger that loses power while writing `8:16,1216.5` may leave `8:16,121`. A file can't show that for sure, so **the last row is treated as blank** if all of these hold:
- It has no line ending.
- Its reading isn't false.
- The good reading before it is above zero, over twice as high, and at most `--max-gap` earlier.

It isn't counted as a false reading. The report says `The last row looks cut off, and was left out.`

The rule's limits are these:
- A cut row is read as it stands if a line ending was added afterward, as an editor may do, or if the reading before it is too old, too low, or zero or below. So is one that lost only its fraction.
- A whole last row with no line ending is left out if the kiln really fell by over half.
- A row that's cut off before its temperature's column, or before a later one, is refused.

## Where a hold begins and ends
A hold is confirmed from when the kiln reaches its target, or stops getting nearer within tolerance, until it sets off again. The next section has more for one that the kiln cools to. After a climb, an overshoot doesn't pause its clock. Before a climb, the overshoot is confirmed if it stopped rising in the first half of the hold, or if it stopped within the hold's time and came back. A dip pauses the clock, and the hold carries on when the kiln comes back.

**Time far above the target confirms nothing.** That's the time between two readings if either is over `--max-overshoot` above it, and out of tolerance. It may still be the hold's, so it leaves a piece uncertain and never underfired.

**Nor does the climb back from a dip.** After a reading that's over a degree below the tolerance, a hold is confirmed again from where the kiln reaches the target or levels off within tolerance, as at the end of a ramp. The climb back may be the hold's too, and the time held before the dip still counts.

A log can't always tell a ramp's slow finish from a hold's start, or a hold's end from a ramp's slow start. The rule is that **time beside a hold may be the hold's if the kiln lingered**: on target at under three quarters of that ramp's own pace, or above it at under half of the next climb's. The pace is the one that the log shows, and not the programmed one. Lingering never confirms a hold, and isn't in the time that the report gives as held. If it could make up the rest, the hold "may be short" and the piece is uncertain.

The rule's limits are these:
- A hold that drifts nearly as fast as the ramp beside it is taken for that ramp, and can still be called missed. Beside a ramp of 20° an hour, that's a drift of 15° an hour. A hold that sags out of tolerance, as at 5° an hour to 7° below its target, can be missed too. The same goes for one that creeps all the way to the next target, or that creeps out of tolerance with no climb after it.
- Slow cooling that turns into a quick fall while it's still near the target looks like a hold that sagged, and can count as one. Near is within tolerance or up to 3° past it, or further if readings are over five minutes apart. From 1220°, a fall of 8° an hour passes for a hold if it speeds up at 1216°, and doesn't if it speeds up at 1210°. The same goes for a climb's slow start.
- Cooling at under 3° an hour can pass for a hold, since rounded readings then stand still for minutes. At any pace, readings that round to the target itself count as held.
- A tired kiln that slows sharply over its last few degrees, and never holds, can be uncertain and not underfired.
- A stall or a power cut early in a climb, before the hold's time is up, looks like an overshoot. So a short hold can still pass on a low one, or on the time that a higher one spends within `--max-overshoot`.
- A stall within tolerance is a hold, and so is the time within tolerance after it. So a slow ramp's last degrees can still pass for the hold after a stall, a spike or a dip, if no reading then is over a degree below the tolerance.
- A kiln that climbs slowly back to just below its target, and sets off on the next climb sooner than three degrees took, isn't seen to level off. Its hold can be uncertain.
- Two equal readings within tolerance are a hold, even if the kiln only passed through and came back between them. The exception is at a peak, as under "When readings are lost at a hold".
- In a program that cools and climbs again, a deep power cut can be taken for the planned fall, or the other way around.
- An overshoot that gets to the next target is shown as that ramp, and leaves the hold uncertain. If the kiln then stays there no longer than planned, the hold looks skipped.

## A hold after a cooling ramp
A cooling kiln comes down through every temperature that could be an overshoot. So **above the tolerance, it confirms such a hold only while it's level.** The hold begins where the kiln first levels off within `--max-overshoot`, as it does if the logger reads a little hot. The fall to that level doesn't count, and nor does the fall from it to the target. If a power cut or a low reading takes it past the target, neither the climb back to its ramp nor the way down again counts. That time may still be the hold's, so the piece is uncertain.

The kiln is **level** along a straight stretch of three minutes or more, which drifts by under 5° in all, at under 8° an hour and under a third of the ramp's programmed pace. In whole degrees or under ripple, it also has to last as long as a ramp beside it takes over 2°. An overshoot from such a stretch on target, and back to that level, counts whole, if it stays within `--max-overshoot` and lasts no more than twice as long as that stretch did.

The rule's limits are these:
- A log can't tell a stall within `--max-overshoot` from a hold that sits high. So stalls that last as long as the hold pass for it, and a brief one leaves a skipped hold uncertain, if the fall from it takes long enough.
- A hold that never comes within tolerance is taken for the ramp, and can be called missed, unless it's level. That goes for one that's beyond `--max-overshoot`, sinks steadily, wavers by over a degree, or is within tolerance of where the ramp began or of the next climb's target. The same goes for one that's shorter than the ramp takes over 3°, or over 8° under ripple.
- Ripple can blur a level into a small step to the edge of the tolerance, or in whole degrees into a ramp of under 24° an hour. A served hold is then uncertain.
- Any other overshoot counts only while it's level, so a served hold that rises or falls by more than the tolerance can be uncertain.
- If a stall, a cut or a stray reading comes when the kiln is already near the target, the ramp's last degrees are known only by their programmed pace. They can pass for a short hold if the ramp is `full`, if the kiln keeps under half of that pace, or if the log ripples. Near is up to a degree past the tolerance, or three if the readings ripple, are whole degrees or are minutes apart.
- A rebound that stays as near counts as the hold if it's slow, or if it comes down by 3° or less, like a controller that's settling. So can the climb back from a cut, if ripple or sparse readings hide the dip.

## When the readings ripple
A log ripples if its readings keep bending one way and then the other, by more than rounding explains. No single reading is then trusted to begin or end a hold. The rule is that **a rippling hold runs from where a straight line through its ramp meets a level line through the hold**, or meets the target if that's sooner, and likewise at its end. Each line is a best fit, over the ramp's nearest 7°. The kiln has leveled off only if it stayed for as long as that ramp takes over 2°.

The rest of the time beside the hold that's within tolerance, or a degree outside it, may be the hold's. So a hold that was skipped beside a slow ramp is usually uncertain, and it's underfired if even that time is too little. The heat and the peak never come from the fit.

**The rule's limit is a degree of ripple either way, on ramps of 15° an hour or more, for a hold of 15 minutes or more that's read each minute.** Even then, random ripple can move each end of a hold by a few minutes. In simulated firings beside a ramp of 15° an hour, about one in ten holds of just 15 minutes was uncertain, and one in thirty holds of 10 minutes passed for 15. Beyond the limit:
- A skipped hold can pass under more ripple, beside slower ramps, if it's shorter, or if the readings are further apart. It can also pass under a wave that takes over a quarter of an hour, which looks like a kiln that really paused.
- A creep of under 10° an hour, beside a much faster ramp, can count as level.
- A served hold can be called missed at the very edge of the tolerance under more ripple, or in an overshoot under such a slow wave.
- A log of under 100 readings in whole degrees may not show its ripple, and is then judged as a smooth one.

## As a library
Only src/main.stet touches files. Other projects can't import the library. From a module beside it:

```stet
import ./firing { Firing }
import ./log_file { read_log }
import ./piece { HeatRange, Piece }
import ./plan_files { read_maturity, read_schedule }
import ./verdict { judge }

pub fn is_mug_done(schedule: Str, log: Str, maturity: Str) -> Bool {
  firing = Firing.new(read_schedule(schedule), read_log(log), read_maturity(maturity))
  mug = Piece { name: "mug", limits: :heat(HeatRange { min: 45, max: 100 }) }
  judge(firing, mug).rating == :in_range
}
```

`Schedule.new`, `KilnLog.new` and `MaturityTable.new` take values in place of CSV. The last argument of `Firing.new` can set any of the options, as in `Tolerances { max_overshoot: 20, cooling: 150 }`. `firing.outcomes` says how each stage went, and `report.report` writes the text above.

For a logger that writes false readings:

```stet
import ./kiln_log { KilnLog }
import ./log_file { read_log }
import ./reading_limits { ReadingLimits }

pub fn read_real_log(log: Str) -> KilnLog { read_log(log, ReadingLimits { min: 1, max: 1400 }) }
```

`KilnLog.mended` takes values in place of CSV: an `Entry` for each row, with no temperature if it's false, which `limits.rule_out` tells. `log.false_count` counts those. The log has every line drawn, and `Firing.new` takes out the ones that would hide a gap. If you change `max_gap`, pass it to `read_log` too, which needs it to tell whether the last row was cut off. `log.has_cut_row` says so.

For cones and shelves:

```stet
import ./firing { Firing }
import ./plan_files { read_cones, read_pieces, read_shelves }
import ./report { report }
import ./verdict { judge }

pub fn report_by_shelf(firing: Firing, cones_csv: Str, shelves_csv: Str, pieces_csv: Str) -> Text {
  chart = read_cones(cones_csv, firing.rates)
  shelves = read_shelves(shelves_csv, firing, chart)
  verdicts = read_pieces(pieces_csv, chart, shelves).map(piece => judge(firing, piece, shelves))
  report(firing, verdicts, chart, shelves)
}
```

`Chart.new` and `Shelves.new` take values in place of CSV. A piece's limits can be `:cones(chart.range("5", "6"))`, and a shelf's witness `Witness.named("6", chart)`. `firing.on(shelf)` is the firing as one shelf had it. A chart belongs to the maturity table that it was made with, and shelves to their firing.

## What's proved
These hold for any input that gets a verdict, once its files have been read. A **gap** here is a time of over `--max-gap` between two readings, so blank or false rows at either end of the log aren't one. No heat is allowed for before the first good reading, and how much is allowed after the last is only tested.

**False readings,** once they've been told from the good ones
- The false numbers are dropped before any line is drawn, so they can't change one.
- Every false reading is counted, and every good one is kept as it is. With none false, the log has just the readings that were logged.
- Any reading that's added is on the line between the nearest good ones, to the nearest hundredth of a degree, and is never hotter or cooler than both.
- If two good readings have only false ones between them, are over `--max-gap` apart, and either is near the logged or the planned peak, that's a gap near the peak, as under "Ratings".

From here on, a reading on a line counts as a real one. It can confirm a hold, unless it's between two lone readings at a peak, and its heat is recorded heat.

**Stages,** where a smooth log is one that doesn't ripple
- The schedule has each segment's ramp and hold, as programmed and in that order.
- Every logged interval belongs to exactly one stage, in schedule order.
- In a smooth log, a hold doesn't begin until its ramp has reached the target, has got no nearer for three minutes within tolerance, or has come its nearest before giving out or going back by more than the tolerance. It has begun by the first reading that reaches the target. After a cooling ramp it may begin sooner, in any log, but only at a reading within `--max-overshoot`.
- In a smooth log, a hold doesn't run on past its target into the cooling or the climb after it, with two exceptions: the kiln had got no further from the target for three minutes, or it then left so quickly that it could still have been at the target. Cooling from an overshoot down to the target, or climbing up to it, can still count as the hold. For a climb, this is proved only if it's the next stage, and leaves the tolerance both in the plan and in the log.
- In a smooth log, a hold that ends the program lasts until the last reading at or above its target.
- In a rippling log, a hold doesn't begin until its ramp has come within tolerance or given out, and has begun by the first reading that's over a degree past the target. It ends no later than a smooth log's could.
- After a reading in a hold that's over a degree below the tolerance, a smooth log confirms no more of it until the kiln has reached the target, or has got no nearer for three minutes within tolerance.
- Time is left out as a climb back only after such a reading, and only until the kiln reaches the target. In a rippling log, that's until it's over a degree past it.

**Heat,** at the thermocouple or on any shelf, whose offset is added to each reading
- An interval's heat is its length times the table's mean rate between its two readings, with rates rounded down to a millionth. That's no less than its cooler end would give, and no more than its hotter end would.
- The stages' recorded heat adds up to the whole log's, and a gap adds nothing to it.
- The heat that's allowed for a gap is that of spending all of it at its hotter end, and no cooler temperature gives more. That the kiln was no hotter, in a gap away from the peak, is assumed.
- A hotter offset never gives a shelf less recorded heat, or less that's allowed for gaps.

**Cones**
- A cone needs the table's mean rate over its climb, times the climb's length. A chart is refused just if it's empty, repeats a cone, or has one that's above the table, needs no heat, or needs no more than the one before.
- The cones that are counted as fallen are just those whose heat was recorded, and those that may have fallen are just those within the allowed heat, if it has a bound. A witness fits just if its cone may have been the hottest to fall.
- A piece rated by cones is in range only if every cone that may have been the hottest to fall on its shelf is in its range, and any witness fits.

**Ratings,** each by the heat and temperature of the shelf that the piece names
- A piece is overfired just when the recorded heat, or a reading, is over its limit, unless the recorded heat would have felled the cone after its shelf's witness. For a piece rated by cones, the heat is over its limit if it fells the cone after its last.
- A piece that isn't overfired is uncertain if a gap has either end near the logged or the planned peak, if a reading is above the maturity table, or if its shelf's witness doesn't fit.
- A piece is in range only if its heat is within its limits with or without what's allowed for gaps and after the log, and each hold stage that it needs has enough time at temperature. Time in a ramp stage, a dip or a gap, far above the target or in a climb back as bounded above never counts toward that, and nor does any cone, witness or offset. Nor does the time that was found not to be level after a cooling ramp, or to be between two lone readings at a peak. Finding that is only tested.
- A piece is underfired only if it has too little heat even with what's allowed for gaps and after the log, or if a hold that it needs is short even when it's allowed:
  - every interval of its stage that's a gap, or has either end hot enough;
  - the time beside it in which the kiln lingered on target at every step, unless the next stage is at much the same temperature;
  - in a rippling log, the time beside it that's within a degree of the tolerance;
  - one more interval at each end;
  - or its planned time, if the log starts or ends without the kiln moving by more than the tolerance from the stage's edge.
- That doesn't prove that a served hold never underfires a piece, since its time may have been given to the ramp beside it. The time that's allowed for lost readings there is only tested.
- A piece isn't underfired unless it stays within its upper limit on heat, even with all that's allowed for gaps and after the log.
- A rating other than in range has a reason, and each reason names a stage.

## What's only tested
- Which readings are false, and that each one between good readings gets its place on the line. On drawn firings: which false number was written never changes the report, and nor do limits that make no reading false.
- Also on drawn firings: a long run of false readings gets the heat and the ratings that blank rows would, on any shelf. A short one near a served hold doesn't underfire a piece. Lines don't make straight ramps ripple.
- Just where a hold begins and ends, within the bounds above. That takes in the fit to a rippling log, so no proof keeps a rippling ramp's last degrees within tolerance out of a hold. It also takes in that a hold doesn't end too soon, if it's in a rippling log or has more of the program after it. Ripple, or readings far apart, can move an end by a few minutes, which matters for a hold as short as five.
- Just where a climb back ends, which in a rippling log is by the same fit, and one that follows a dip in an earlier stage.
- Where one ramp ends and the next begins, and whether a log ripples, which is compared with a model.
- The rest of what makes a hold uncertain and not missed: lingering that's uneven, above the tolerance, or beside holds at one temperature, and noise in a log that doesn't ripple. Also that a hold which was skipped at the ramps' own pace is called missed, and not just uncertain.
- On drawn firings: a hold that was served, on target or above it, with or without a degree of ripple, doesn't underfire a piece, within the limits above. A ramp that keeps its own pace is no hold, nor is a slow start that keeps its pace for 3° past the tolerance. With a degree of ripple, a hold of 20 minutes or more isn't confirmed if it got a third of its time or less, and is if it had ten minutes to spare and was read each minute.
- Also on drawn firings: a climb that outlasts a skipped hold doesn't confirm it, even if the kiln then falls back, and nor does a logger that wavers only slightly or seldom. A hold keeps its time through a dip of any depth. A steady climb back at 6° an hour or more confirms nothing, even in whole degrees, nor does one at 15° or more under ripple.
- Where the kiln is level after a cooling ramp. On drawn firings, coming down that ramp at its programmed pace of 15° an hour or more confirms no hold of 20 minutes, after a stall, a power cut or a low reading, within the limits above. A half-hour hold that's kept 6° to 29° high isn't confirmed with a third of its time. With ten minutes to spare it is, though ripple can leave it uncertain before a climb or beside a slow ramp.
- How much lost time may be a hold's. On drawn firings, losing a served hold's start, or all of it, never makes it missed, whether it's kept low, high or through a dip. A skipped one is still missed if the loss is no longer than half of it, nor than 15 minutes.
- Which two readings stand alone at a peak. On drawn firings, no loss across a peak confirms a skipped hold if both of its ends are below the target. That's for ramps of 15° an hour or more, and a hold of 10 minutes or more, or 20 under ripple.
- On drawn programs that climb and fall in any order: a long gap in which the kiln came near its peak leaves a piece uncertain, even if both its ends are cooler, or it's written as blank rows. Losing any one part of the log doesn't let a served hold underfire a piece.
- How much heat is allowed after a log's end. On drawn programs, it's what a kiln that keeps to its plan goes on to give, and cutting the log short never changes one firm rating to another.
- Whether the last row was cut off. On drawn programs, a file that's cut at any byte of a row is refused, uncertain or rated as the whole log is.
- That a hotter offset never gives less heat after the log, and which offsets would fit a witness. On drawn firings, a shelf gets just the heat that the thermocouple would with the maturity table moved by its offset.
- That a gap away from the peak leaves a plain answer; noticing a log that starts or ends near the peak; which reasons are given and which stages are blamed; ramp warnings; reading the files; and the report.
