# Notes

## Rules that must always hold
README.md's limits say where a log can't show enough to keep one of these.

1. Every interval of my log belongs to exactly one stage, and the stages come in the order that I programmed.
2. No heat is lost or counted twice: the stages' heat adds up to the log's.
3. A piece that didn't get a hold that it needs is never in range, however hot the kiln got. No cone, witness or offset stands in for a hold.
4. Passing through the tolerance at a ramp's own pace is no hold, with or without a degree of ripple. Nor is slow cooling after switch-off, or coming down a cooling ramp, whatever happened earlier on it.
5. Time far above a hold's target, or spent climbing back to it, never puts a piece in range.
6. A hold that my kiln served, on target or overshooting, is never the reason that a piece is underfired, even if the readings from its start, or all through it, were lost.
7. With a long gap near the peak, every piece is uncertain, unless what was recorded already overfired it.
8. A piece is called overfired just when the record proves it and its shelf's witness isn't cooler than the record allows, and never on a guess about a gap, or about what came after the log.
9. A piece is never in range or underfired if the heat allowed in a gap, or after the log's end, could change that.
10. A piece rated by cones is in range only if every cone that its shelf's line allows is in its range, and any witness fits.
11. A hotter offset never gives a shelf less heat.
12. A piece that isn't in range always comes with a reason, and the stages responsible.
13. The report depends neither on which false number the logger wrote, nor on limits that make no reading false.

## Other rules
### Files
- These are refused: readings that are out of order or in the same second, a log with fewer than two good readings, a maturity rate that falls, a repeated segment name, a needed hold that the schedule lacks, and an empty load.
- So are a limit on readings that isn't a temperature, a minimum above the maximum, and a logged temperature that isn't a number, or that's no temperature and isn't false. The two limits may be equal.
- A chart is refused if it's empty, repeats a cone, or has one that's above the table, needs no heat, or needs no more heat than the one before, whatever their temperatures.
- The schedule, the pieces, the chart and the shelves may have a `note` column, and no other extra one. Extra columns in the log and the maturity table are ignored. An offset may have a fraction, and a file of shelves may have no rows.
- A piece's `cone` is read as one name if the chart has it, and otherwise as a range. Names of cones and shelves are matched exactly, capitals included.
- Temperatures are rounded to a hundredth of a degree, rates are rounded down to a millionth, and times are cut to the second.

### False and cut-off readings
- A reading is compared with its limits as it's written, before rounding or any shelf's offset, so 1400.004 is above 1400. One that's exactly at a limit is good.
- A false reading between good ones has to be in order, like any other. One at either end of the log is counted, and is otherwise a blank row. Blank rows aren't counted.
- A line between good readings that are over `--max-gap` apart is drawn only if no rating could depend on any such line: they give no heat even on a shelf that's 200° hotter, they change no hold's time, and the firing's heat has a known bound.
- The last row looks cut off if it has no line ending, it isn't false, and the good reading before it is above zero, over twice as high and at most `--max-gap` earlier. That goes by its rounded temperature, whichever column that's in. It still has to be later than that reading, and counts as neither a good nor a false one.
- A log ripples if it bends back and forth a dozen times, or as few as eight if it's short. Ripple anywhere in it counts for all of its holds. If its good readings are all whole degrees, a bend at a line's fraction has to be over a degree.

### Where a stage ends
- A wait before the program starts is part of the first ramp.
- A ramp ends when the kiln reaches its target, or gets no nearer for three minutes while within tolerance. On a slow ramp, it also mustn't get a degree nearer for as long as its last three degrees outside the tolerance took. Failing those, it ends where it came nearest. With no hold after it, it also takes any pause there, and any overshoot unless a climb follows.
- A cooling ramp before a hold ends sooner, where the kiln first levels off within `--max-overshoot`, and isn't then shown as having fallen short. A power cut that falls past the target begins the hold's stage, so the rest of the ramp is shown there.
- A hold ends when the kiln sets off from it for good. A drift within tolerance is still the hold if the kiln then leaves much more quickly, going by its slowest pace over the first few degrees past the tolerance.
- An overshoot stays in its hold, even if the kiln never comes back on target. Before a climb, that takes one that stopped rising in the first half of the hold and is under halfway up the climb, or one that stopped within the hold's time and came back. After a cooling ramp, halfway is measured from where the hold began. A kiln that's still rising once the hold's time is up has set off, even if it falls back later.
- A fall as far as the next target is still a dip if the kiln comes back before the hold has had its time, unless that return is a later climb of the program. If the next target is lower by just one to two tolerances, such a dip can end the hold for good.
- Two holds that the kiln is on target for at once are told apart by the clock, and both end if it sets off early. Time far above the target runs that clock. A climb back pauses it, and so does time that isn't level after a cooling ramp, though the later hold is never missed for want of that time.
- In a rippling log, a hold runs from where a best-fit line through its ramp's nearest 7° meets a level line through the hold, or meets the target if that's sooner, and likewise at its end, with a minute's grace each. The kiln has leveled off only if it stayed for as long as that ramp takes over 2°. The heat and the peak never come from the fit.

### What confirms a hold
- A hold that's needed "as planned" may be short by the timing tolerance. A length that a piece gives is exact.
- Time between two readings is far above the target if either is over `--max-overshoot` above it, and out of tolerance. Only time above a target overshoots it, so falling past a cooling ramp's target is a dip.
- After a reading that's over a degree below the tolerance, a hold is confirmed again from where the kiln reaches the target or levels off, as at the end of a ramp. If the dip is too shallow to show three degrees of the climb back, that goes by the pace of those that it does show. The time held before the dip still counts.
- After a cooling ramp, the kiln is level along a straight stretch of three minutes or more, which drifts by under 5° in all, at under 8° an hour and under a third of the ramp's programmed pace. In whole degrees or under ripple, it also has to last as long as a ramp beside it takes over 2°.
- The fall to such a level doesn't count, nor the fall from it to the target, nor the climb back to the ramp after a cut or a low reading. An overshoot from a level stretch on target, and back to that level, counts whole if it stays within `--max-overshoot` and lasts no more than twice as long as that stretch did.
- Where the program climbs to a hold and then cools, two good readings below the target don't confirm it by themselves, whatever line is drawn between them. Their time does count if it's no more than a third of the hold, or if the rest of the hold is longer than its two ramps take over a tenth of a degree each. That's a degree and a quarter in whole degrees, and three under ripple. Holds that follow one another are judged together.
- Time far above the target, climbing back within tolerance or not level still counts toward whether a hold ran long, or the program ended on time.

### What may be a hold's, without confirming it
- Any time in its stage that's a gap or has either end hot enough may be the hold's, and so may one more interval at each end, and noise beside it. So may all of a line over false readings, if either end is hot enough. None of this is in the time that the report gives as held.
- The kiln lingers if it's on target at under three quarters of the ramp's logged pace, or above the target at under half of the next climb's.
- In a rippling log, the time beside a hold that's within a degree of the tolerance may be the hold's. A reading just below the tolerance pauses its clock, but doesn't prove that it was missed.
- Readings are lost between two good ones that have a gap between them, or over half as long again as the pair before or after, whether the rows are false, blank or missing.
- Lost time may be a hold's, less what the kiln needed to get there and away, at the programmed pace or at any faster one in the ten minutes on either side. That goes for any loss until the kiln has plainly left the hold, unless it's all inside another. Each hold is allowed the same lost time, even if they couldn't all have fitted in it, and up to ten minutes on each side in which the kiln stood still at its temperature.
- If the log starts too late to show the kiln coming to a hold, or ends too soon to show it leaving, the hold may have run as planned, but no longer.

### Heat that wasn't logged
- "The peak" is the planned one, or where the climb to it seems to have stopped if that's lower. If the program comes near its peak, cools and climbs again, and any of those climbs seems to have stopped short, it's as low as the valley between them.
- A log that starts near its peak counts as having a gap there, and so does one of a kiln that never warmed up.
- So does a log that ends near its peak and then has blank or false rows for longer than a gap. Such rows are no gap if the last good reading is away from the peak.
- So does a log whose program finishes at its peak with no hold, if the kiln is still on target at the last reading, more than `--max-gap` after it arrived.
- A log ends in the stage that has its last interval, or in an earlier one that's unfinished, if the kiln has since moved by no more than the tolerance. One that has run on into "kiln off" is allowed only the cooling.
- After the log, the rest of the program runs as planned from the last reading, and then each shelf cools to the maturity table's first row. A hold gets its planned time less what was confirmed, at its target. The last cooling, any `full` ramp, and the fall from an overshoot to a hold with time left all go at the pace of `--cooling`.
- Above the maturity table's last row, heat is counted at that row's rate. It's the shelf's temperature that has to stay within the table.

### Ratings and blame
- Limits on heat and temperature are inclusive. A cone falls at exactly its heat, so that much overfires a piece whose range ends just before it.
- Every reading that isn't false counts toward the heat and the peak, even a lone spike. A piece that's both overfired and short of a hold is overfired.
- A witness that doesn't fit leaves a piece uncertain even if it missed a hold, or has heat limits and no cone. One that's too cool does so even if the piece is over its top temperature. Any other doubts are given too. A witness may be the chart's last cone, and then no heat is too much for it.
- On a shelf, stages, holds, ramp warnings and nearness to the peak go by the log as it is. A stage's heat and its plan's are both taken at the shelf's temperature.
- Too much or too little heat is blamed on the fewest stages that strayed from the plan enough to explain it. If they can't, the blame is shared by the stage with the most heat (for too much) or the last one at the planned peak (for too little). If only a cool shelf left the piece short, the last ramp to the peak shares it in place of its hold. A climb that gave out is always blamed for too little. A stage that the log's end cut off is judged with the heat that it's allowed.
- A piece's ramp limit applies to the steepest quarter of an hour of each programmed ramp, up or down, and not to the cooling once the kiln is off.
