# Kiln Firing Verdict

This program tells you whether a firing did what you programmed. You give it your schedule, the kiln's temperature log, a table of how quickly your clay matures, and the limits of your pieces. It lines the log up with the schedule, even if the kiln lagged, and adds up the heat. Then it rates each kind of piece, and names the stages that are responsible.

It judges only what the log shows, so read its [limits](#limits) before you trust it with a load that matters.

## Try it
Run these two commands in the project's folder. The first builds the program, and needs the Stet compiler.

    stet build
    tmp/main example/schedule.csv example/log.csv example/maturity.csv example/pieces.csv

```
Stage       Start  Took     Plan  Ended at   Heat  Result
dry ramp     0:00  1:00     1:00      100°   0.00  ok
dry hold     1:00  0:30     0:30      100°   0.00  ok
climb ramp   1:30  6:05  5:33:20     1100°   1.06  ok
top ramp     7:35  3:00     2:00     1220°  64.41  slow
top hold    10:35  0:15     0:15     1220°  15.00  ok
drop ramp   10:50  0:25        -     1050°   6.56  ok
drop hold   11:15  0:20     0:20     1050°   0.30  ok
kiln off    11:35  1:30        -      720°   0.14  ok

Peak 1220°, recorded heat 87.47

stoneware mugs: in range
runny blue bowls: overfired
  top ramp: total heat 87.47 is over its limit of 70
porcelain vase: underfired
  top hold: held 0:15 of the 0:30 it needs
thick sculpture: in range
  warning, drop ramp: 408° an hour is over its limit of 200°
```

## Reading the report
The table has a row for each **stage**, which is a ramp to a temperature or a hold at one. The last stage, "kiln off", is whatever was logged after the program. A row says when its stage started, how long it took and was planned to take, where it ended, the heat that it gave, and how it strayed from the plan, if it did. Here, tired elements took an extra hour over the top ramp, and that overfired the bowls.

**Heat** is the work of temperature and time together. The example's clay gains 1 in a minute at 1220°, so a heat of 87.47 is as good as 87 minutes there.

| Rating | What it means |
|-|-|
| in range | The piece had enough heat, not too much, and every hold that it needs. |
| underfired | It had too little heat, or missed a hold. Reaching the peak never makes up for a hold. |
| overfired | The log shows too much heat, or a temperature above the piece's limit. |
| uncertain | The log can't settle it, perhaps because it has a gap or ends too soon. |

The lines under a piece give the reasons. A warning about a steep ramp doesn't change the rating. The command exits with 0 if every piece is in range, 1 if any isn't, and 2 if it can't give a verdict.

## Judging your own firing
Copy the example's four files, and put in your own numbers, since the example's are only illustrations. Each file is CSV with a header. Any temperature scale will do if all four share it, but the options' defaults suit Celsius.

| File | Column | What it gives |
|-|-|-|
| Schedule | `name` | A name for the segment |
| | `ramp` | Degrees an hour, up or down, or `full` |
| | `target` | The temperature to reach |
| | `hold` (optional) | How long to stay there, as `0:15` |
| Log | `time` | Elapsed time, as `10:35` or `10:35:20`, or a timestamp, as `2027-01-08 09:30` |
| | `temperature` | Blank if the reading was missed |
| Maturity | `temperature`, `rate` | The heat gained in a minute at that temperature. The rate runs straight from row to row, and is 0 below the first |
| Pieces | `name`, `min_heat`, `max_heat` | The total heat that it needs, unless it gives a `cone`. If the rate is 1 at 1220°, a heat of 45 is as good as 45 minutes there |
| | `cone` (optional) | In place of those two, a cone or a range, as `6` or `5 to 6` |
| | `shelf` (optional) | The shelf that it stood on. Blank is at the thermocouple |
| | `max_temperature` (optional) | Any reading above this, with its shelf's offset, overfires it |
| | `max_ramp` (optional) | A ramp steeper than this many degrees an hour gets a warning |
| | `holds` (optional) | The holds that it needs. Blank is the hold at the schedule's peak, and `none` is none. `dry; top 0:30` is dry's hold as planned, and half an hour of top's |

Options go after the four files.

| Option | Default | Meaning |
|-|-|-|
| `--cones FILE` | | A chart of cones |
| `--shelves FILE` | | The kiln's shelves |
| `--tolerance DEGREES` | 5 | This close to a target is on target |
| `--timing PERCENT` | 10 | This close to a stage's planned length is on time |
| `--max-gap MINUTES` | 15 | A longer time between readings is a gap |
| `--near-peak DEGREES` | 100 | A gap this close to the peak could hide anything |
| `--max-overshoot DEGREES` | 30 | Time further above a hold's target doesn't confirm it, unless it's within tolerance |
| `--cooling DEGREES` | 100 | After the log ends, the kiln is taken to cool by this much an hour |
| `--min-reading DEGREES` | | A logged temperature below this is false |
| `--max-reading DEGREES` | | A logged temperature above this is false |

Log every minute around a short hold, or note its start and end. Readings five minutes apart can seldom confirm a hold of ten, and the rating is then uncertain.

## Cones and shelves
Here is the same firing, with pieces that are labeled in cones and stood on three shelves:

    tmp/main example/schedule.csv example/log.csv example/maturity.csv example/cone_pieces.csv \
      --cones example/cones.csv --shelves example/shelves.csv

After the same table of stages, it says:

```
Peak 1220°, recorded heat 87.47, cone 8

Shelf top: peak 1225°, recorded heat 98.12, cone 8
Shelf middle: peak 1205°, recorded heat 62.74, cone 6
  witness 6 fits; offsets from -27 to -11 would fit
Shelf bottom: peak 1200°, recorded heat 55.93, cone 6
  witness 5 doesn't fit; offsets from -63 to -28 would fit

test tiles: in range
celadon bowls: overfired
  top ramp: total heat 98.12 fells cone 7, which needs 69.21
stoneware mugs: in range
porcelain cups: underfired
  top ramp: total heat 62.73 is under the 69.21 that cone 7 needs
planters: uncertain
  top ramp: witness cone 5 is cooler than the log allows on this shelf
```

| File | Column | What it gives |
|-|-|-|
| Cones, coolest first | `cone` | Its name. Names are text, so `06` isn't `6` |
| | `temperature` | Where it falls |
| | `ramp` (optional) | The degrees an hour at which it falls there. Blank is 60 |
| Shelves | `name` | A name for the shelf |
| | `offset` | How much hotter it is than the thermocouple, from -200 to 200 |
| | `witness` (optional) | The hottest real cone that fell there, with the chart's next left standing. Only this needs a chart |

**A cone falls** once it has the heat of climbing at its ramp from the maturity table's first row to its temperature. A piece needs its first cone to fall, and is overfired if the chart's next cone after its last falls. So the chart has to go one cone past any piece's range.

The "Peak" line and each shelf's line end with the hottest cone that the recorded heat fells, or with `no cone`. They add `perhaps 7` if heat that wasn't logged could have felled cone 7, and `perhaps more` if that heat has no known bound.

**A shelf's temperature** is the kiln's plus its offset, and decides its pieces' heat and top temperature. **A witness fits** if its shelf's line allows that cone, and then changes no rating. If it doesn't fit, that shelf's pieces are uncertain, except that a witness hotter than the line allows leaves an overfired piece overfired. Either way, the report gives the lowest and highest whole-degree offsets at which it would fit.

## If the log isn't perfect
**A gap** is a time of over `--max-gap` between readings. One near the peak leaves every piece uncertain, unless it's already overfired. Any other gap adds anything from no heat to that of staying at its hotter end, and a piece is uncertain if that could tip it.

**If the log ends early,** the report allows heat for the rest of the program and for the cooling, and says how much. That heat is never in the recorded heat, overfires nothing and confirms no hold, but a piece is uncertain if it could tip the rating. A log that ends near its peak before the program is over counts as having a gap there.

**A false reading** is a number such as 0, 2047 or 9999, which a logger writes when it loses its thermocouple. With `--min-reading 1 --max-reading 1400`, or either alone, any number outside the limits is false, and the report counts it. It's replaced by the temperature on a straight line between the good readings on either side. If those are over `--max-gap` apart, it's a gap.

**A last row that's cut off,** as when a logger loses power and leaves `8:16,121` for `8:16,1216.5`, is treated as blank, and the report says so. The program tells it by its missing line ending, and by a fall of over half since a recent reading.

## How a hold is judged
A hold is **confirmed** from when the kiln reaches its target, or stops getting nearer within tolerance, until it sets off again. A dip pauses its clock. After a climb, an overshoot within `--max-overshoot` doesn't. After a cooling ramp, time above the tolerance counts only while the kiln is level, since a cooling kiln passes through those temperatures anyway.

Some time may be the hold's, though it doesn't confirm it. That goes for time far above the target, the climb back from a dip, time in which readings were lost, and time in which the kiln **lingered** beside the hold, well below its ramp's pace. If such time could make up the rest, the piece is uncertain. Otherwise the hold was **missed**, and the piece is underfired.

A log **ripples** if its readings keep bending one way and then the other, by more than rounding explains, and is otherwise **smooth**. In a rippling log, a hold's ends are found by fitting lines to the readings, and not from any single one.

[NOTES.md](NOTES.md) has the exact rules for holds, and for the sections above.

## Limits
The numbers here are for the default options.

### A bad pot can pass
**Heat can go uncounted, so that an overfired piece is in range.** The same shortfall can make a good piece underfired.
- No heat is allowed for before the first good reading, and the report doesn't say so. A log that starts at 1115° in a firing to 1220° loses about 3% of its heat.
- Blank or false rows at the log's end aren't a gap, unless the last good reading is near the peak. Only the usual heat after the log is allowed for them, even if they last ten hours.
- A log that ends with the kiln climbing after its last hold, as with a stuck relay, is allowed only cooling, unless it ends near the peak.
- A kiln can cool more slowly than `--cooling`, or lag behind the rest of its program, and so give more heat than is allowed. Log the cooling once, and set the option to its slowest pace above the table's first row.
- A log that ends in a dip looks like one that has left its hold, so the rest of that hold isn't allowed for.
- In a gap away from the peak, the kiln is taken to have been no hotter than at its ends. A kiln that gave out, and is logged cooling well below where it stopped, is taken to have stayed off, in a later gap or after the log.
- A cut-off row is read as it stands if a line ending was added afterward, as an editor may do, or if the reading before it is too old, too low, or zero or below. So is one that lost only its fraction.

**Cones, shelves and pieces are taken as you give them.**
- A chart that skips cones gets no warning, so a piece can be in range well past its cone. The example's goes from cone 04, at 1063°, to cone 4, at 1162°.
- A shelf counts as having had a hold, however cool its offset makes it.
- An offset is taken as constant. A real shelf may lag on a climb and catch up in a hold, so use the offset that it has near the peak.
- A witness that doesn't fit casts doubt only on its own shelf.
- If the program peaks with no hold and then drops to a soak, a piece needs that soak only if it lists it.

**A skipped or short hold can pass beside a slow ramp, or after a mishap.**
- Slow cooling that turns into a quick fall while it's still near the target looks like a hold that sagged. Near is within tolerance or up to 3° past it, or further if readings are over five minutes apart. From 1220°, a fall of 8° an hour passes if it speeds up at 1216°, and doesn't if it speeds up at 1210°. The same goes for a climb's slow start.
- Cooling at under 3° an hour can pass for a hold, since rounded readings then stand still for minutes. At any pace, readings that round to the target itself count as held.
- A stall or a power cut early in a climb, before the hold's time is up, looks like an overshoot. So a short hold can pass on a low one, or on the time that a higher one spends within `--max-overshoot`.
- A kiln that goes a little past its target and turns back can pass a short hold without ever staying there. That goes for one that's switched off at 1231° for a target of 1220°, and for a slow turn at the bottom of a program that cools and climbs again.
- A stall within tolerance is a hold, and so is the time within tolerance after it. So a slow ramp's last degrees can pass after a stall, a spike or a dip, if no reading then is over a degree below the tolerance.
- In a program that cools and climbs again, a deep power cut can be taken for the planned fall, or the other way around. That can also make a served hold missed.

**It can pass between two readings.**
- Two equal readings within tolerance are a hold, even if the kiln only passed through and came back between them.
- At a peak, two readings confirm a hold by themselves only if one is at or above the target, but at the bottom of a program that cools and climbs again any two within tolerance can. The kiln may only have turned between them. That takes slow ramps, a short hold, and no good reading for about as long as the hold.
- The line over a short run of false readings confirms a hold, even if the kiln dipped meanwhile.

**It can pass after a cooling ramp.**
- A log can't tell a stall within `--max-overshoot` from a hold that sits high, so stalls that last as long as the hold pass for it.
- If a stall, a cut or a stray reading comes when the kiln is already near the target, the ramp's last degrees can pass for a short hold. That takes a ramp that's `full`, a kiln that keeps under half of the programmed pace, or a rippling log. Near is up to a degree past the tolerance, or three if the readings ripple, are whole degrees or are minutes apart.
- A rebound that stays as near counts as the hold if it's slow, or if it comes down by 3° or less, like a controller that's settling. So can the climb back from a cut, if ripple or sparse readings hide the dip.

**It can pass under ripple.** The fit is meant for a degree of ripple either way, ramps of 15° an hour or more, and a hold of 15 minutes or more that's read each minute.
- Even then, random ripple can move each end of a hold by a few minutes. In simulated firings beside a ramp of 15° an hour, one in thirty holds of 10 minutes passed for 15, and about one in ten holds of just 15 minutes was uncertain.
- A skipped hold can pass under more ripple, beside slower ramps, if it's shorter, or if the readings are further apart. It can also pass under a wave that takes over a quarter of an hour, which looks like a kiln that really paused.
- A creep of under 10° an hour, beside a much faster ramp, can count as level.
- A log of under 100 readings in whole degrees may not show its ripple, and is then judged as a smooth one. That can also make a served hold missed.

### A good pot can fail
One stray reading that isn't false can overfire a piece, if it's above the piece's top temperature. In the other cases, a hold that was served can be called missed, so check the log before you fire a piece again.
- One stray reading as hot as the peak can lose a hold that comes after it, even hours later.
- A dip can end a hold for good if the next target is lower by one to two tolerances, such as 6° to 10°, even though the kiln came back and served the rest.
- A hold that drifts nearly as fast as the ramp beside it is taken for that ramp. Beside a ramp of 20° an hour, that's a drift of 15° an hour.
- A hold can be missed if it sags out of tolerance, as at 5° an hour to 7° below its target. So can one that creeps all the way to the next target, or that creeps out of tolerance with no climb after it.
- An overshoot that gets to the next target is shown as that ramp, and leaves the hold uncertain. If the kiln then stays there no longer than planned, the hold looks skipped.
- After a cooling ramp, a hold that never comes within tolerance is taken for the ramp, unless it's level. That goes for one that's beyond `--max-overshoot`, sinks steadily, wavers by over a degree, or is within tolerance of where the ramp began or of the next climb's target. It also goes for one that's shorter than the ramp takes over 3°, or over 8° under ripple.
- A hold whose readings were lost can be missed if the kiln went faster in that time than both its program and the readings beside it.
- So can an overshoot that's still rising when readings are lost, before a climb, if the loss is shorter than the hold or ends just where that climb would have been.
- A loss of readings that begins after the kiln has fallen away from a hold is taken for the cooling, even if the kiln came back.
- Under more than a degree of ripple, a hold at the very edge of the tolerance can be missed. So can an overshoot under a wave that takes over a quarter of an hour.

### You can get no firm answer
- A tired kiln that slows sharply over its last few degrees, and never holds, can be uncertain and not underfired. A hold that was skipped beside a slow ramp is usually uncertain under ripple.
- A kiln that climbs slowly back to just below its target, and sets off on the next climb sooner than three degrees took, isn't seen to level off. Its hold can be uncertain.
- On a cooling ramp, a brief stall within `--max-overshoot` leaves a skipped hold uncertain, if the fall from it takes long enough.
- A served cooling hold that rises or falls by more than the tolerance can be uncertain, since most overshoots there count only while they're level.
- Ripple can blur a cooling hold's level into a small step to the edge of the tolerance, or in whole degrees into a ramp of under 24° an hour. A served hold is then uncertain.
- With readings ten minutes apart, one false reading makes a gap.
- A log that ends near the peak is uncertain if its last hold ran long, even if the kiln is cooling by then.
- A whole last row with no line ending is left out if the kiln really fell by over half. A row that's cut off before its temperature's column, or before a later one, is refused.

## What's proved
The compiler proves these for any input that gets a verdict, once its files have been read. A gap here lies between two readings, and a reading on a line over false ones counts as a real one. `stet prove --list-claims` prints the exact claims.

**Ratings** go by the heat and temperature of the piece's shelf.
- A piece is overfired just when the recorded heat, or a reading, is over its limit, unless that heat would have felled the cone after its shelf's witness.
- A piece that isn't overfired is uncertain if a gap has either end near the logged or the planned peak, if a reading is above the maturity table, or if its shelf's witness doesn't fit.
- A piece is in range only if its heat is within its limits, with or without what's allowed for gaps and after the log. If it's rated by cones, every cone that may have been the hottest to fall is then in its range.
- A piece is in range only if each hold that it needs has enough time at temperature in that hold's own stage. Time in a ramp, a dip, a gap or far above the target never counts, and nor does any cone, witness or offset. Nor does time that was found to be a climb back, not level, or between two lone readings at a peak.
- A piece is underfired only if it has too little heat even with all that's allowed, or if a hold that it needs is short. That hold is short even with every gap and hot interval in its stage, the time that the kiln lingered steadily on target beside it, and one more interval at each end. Lingering is left out of this proof if the next stage is at much the same temperature, and a served hold can still be missed if its time was given to a ramp.
- A piece isn't underfired if the heat that's allowed could have overfired it.
- A rating other than in range has a reason, and each reason names a stage.

**Heat** is worked out in the same way at the thermocouple and on any shelf.
- An interval's heat is its length times the table's mean rate between its two readings. The stages' heat adds up to the whole log's, and a gap adds nothing to it.
- A gap is allowed the heat of spending all of it at its hotter end, and no cooler temperature gives more.
- A hotter offset never gives a shelf less recorded heat, or less that's allowed for gaps.
- A cone needs the heat of its climb, and is counted as fallen just if that much was recorded. A witness fits just if its cone may have been the hottest to fall.

**Stages** are the schedule's ramps and holds, as programmed.
- Every logged interval belongs to exactly one stage, in schedule order.
- In a smooth log, a hold doesn't begin until its ramp has reached the target, got no nearer for three minutes within tolerance, or given out or turned back. It has begun by the first reading that reaches the target. After a cooling ramp it may begin sooner, in any log, but only within `--max-overshoot`.
- In a smooth log, a hold doesn't run on past its target into the cooling, or into a climb that follows it directly and leaves the tolerance, both in the plan and in the log. The exceptions are a kiln that had got no further away for three minutes, and one that then left so quickly that it could still have been at the target. A hold that ends the program lasts until the last reading at or above its target.
- In a rippling log, a hold doesn't begin until its ramp has come within tolerance or given out, and has begun by the first reading that's over a degree past the target. It ends no later than a smooth log's could.
- After a reading in a hold that's over a degree below the tolerance, a smooth log confirms no more of it until the kiln has reached the target, or got no nearer for three minutes within tolerance. No time is left out as a climb back unless it follows such a reading.

**False readings** are dropped before any line is drawn, so their numbers can't change one.
- Every good reading is kept as it is, and with none false, the log has just the readings that were logged.
- Any reading that's added is on the line between the nearest good ones, to a hundredth of a degree. No line hides a gap near the peak.

## What's only tested
These jobs are checked on examples, and many of them on random firings too, but they aren't proved.
- **Reading the files** is only tested. That takes in which readings are false, their count, and whether the last row was cut off. A random log that's cut at any byte of a row is refused, uncertain or rated as the whole log is.
- **Just where a stage begins and ends,** within the proved bounds, is only tested. That takes in whether a log ripples and the fit to one that does, so no proof keeps a rippling ramp's last degrees out of a hold. Ripple, or readings far apart, can move an end by a few minutes, which matters for a hold as short as five.
- **Finding the time that doesn't confirm a hold** is mostly only tested. That takes in just where a climb back ends, where the kiln is level after a cooling ramp, and which two readings stand alone at a peak. On random firings within the limits above, a skipped hold doesn't pass after a dip, a stall, a power cut, a stray reading, ripple or lost readings.
- **That a served hold isn't called missed** is only tested, beyond what's proved above. That takes in uneven lingering, overshoots, holds at one temperature and lost readings. So is the rule that a hold skipped at the ramps' own pace is missed, and not just uncertain.
- **How much heat is allowed after the log** is only tested. On random programs, it's what a kiln that keeps to its plan goes on to give, and cutting the log short never changes one firm rating to another.
- **Noticing a hidden peak** is only tested, if the log starts or ends near it, or if both ends of a gap are cooler. So is the rule that a gap away from the peak leaves a plain answer.
- **The report** is only tested. That takes in which reasons are given, which stages are blamed, the ramp warnings, and the offsets at which a witness would fit.

## For programmers
`stet prove --thorough` checks the proofs, and `stet test --thorough --scripts` runs the tests.

| To change | Look in src/ at |
|-|-|
| How files are read | main, plan_files, log_file and kiln_log |
| Where the stages are | alignment, which calls arrivals and departures |
| How much time a hold had | held, which gathers evidence from lingering, pauses and losses, and measures |
| The heat, and what isn't known of it | firing, maturity, tail and unknowns |
| A rating and its reasons | rating, verdict, blame and report |

edge_spec and lingering_spec are specifications for the proofs. Keep them, the other spec functions and the tests' models apart from the code that they check.

Only src/main.stet touches files. Other projects can't import the library, but a module beside it can:

```stet
import ./firing { Firing }
import ./log_file { read_log }
import ./piece { HeatRange, Piece }
import ./plan_files { read_maturity, read_schedule }
import ./verdict { judge }

pub fn is_mug_done(schedule: Str, log: Str, maturity: Str) -> Bool {
  firing = Firing.new(read_schedule(schedule), read_log(log), read_maturity(maturity))
  mug = Piece { name: "mug", limits: :heat(HeatRange { min: 45, max: 100 }) }
  judge(firing, mug).rating == :in_range
}
```

`Schedule.new`, `KilnLog.new` and `MaturityTable.new` take values in place of CSV. The last argument of `Firing.new` sets the options, as in `Tolerances { max_overshoot: 20, cooling: 150 }`. `firing.outcomes` says how each stage went, and `report.report` writes the report.

For false readings, call `read_log(log, ReadingLimits { min: 1, max: 1400 })`. If you change `max_gap`, pass that too, so that it can tell whether the last row was cut off. `log.false_count` and `log.has_cut_row` say what it found. `KilnLog.mended` takes an `Entry` for each row in place of CSV, with no temperature if `limits.rule_out` says that it's false. The log has every line drawn, and `Firing.new` takes out those that would hide a gap.

This judges a load by cones and shelves:

```stet
import ./firing { Firing }
import ./plan_files { read_cones, read_pieces, read_shelves }
import ./report { report }
import ./verdict { judge }

pub fn report_by_shelf(firing: Firing, cones_csv: Str, shelves_csv: Str, pieces_csv: Str) -> Text {
  chart = read_cones(cones_csv, firing.rates)
  shelves = read_shelves(shelves_csv, firing, chart)
  verdicts = read_pieces(pieces_csv, chart, shelves).map(piece => judge(firing, piece, shelves))
  report(firing, verdicts, chart, shelves)
}
```

`Chart.new` and `Shelves.new` take values in place of CSV. A piece's limits can be `:cones(chart.range("5", "6"))`, and a shelf's witness `Witness.named("6", chart)`. `firing.on(shelf)` is the firing as one shelf had it. A chart belongs to the maturity table that it was made with, and shelves to their firing.
