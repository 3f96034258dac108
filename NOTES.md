# Notes

## Rules that must always hold
1. Every interval of my log belongs to exactly one stage, and the stages come in the order that I programmed.
2. No heat is lost or counted twice: the stages' heat adds up to the log's.
3. A piece that didn't get a hold that it needs is never in range, however hot the kiln got.
4. With a long gap near the peak, every piece is uncertain, unless what was recorded already overfired it.
5. A piece is called overfired just when the record proves it and its shelf's witness isn't cooler than the record allows, and never on a guess about a gap, or about what came after the log.
6. A piece that isn't in range always comes with a reason, and the stages responsible.
7. A hold that my kiln served, on target or overshooting, is never the reason that a piece is underfired. README.md says where a log can't tell such a hold from a ramp.
8. Reaching the peak never substitutes for a required hold, with or without a degree of ripple in the readings. Passing through the tolerance at the ramp's own pace is no hold, and neither is slow cooling after switch-off, nor ripple on a steady climb or fall. README.md says how much ripple can hide, and where a log can't tell slow cooling from a hold that sagged.
9. Time far above a hold's target, or spent climbing back to it, never puts a piece in range.
10. A piece is never in range or underfired if the heat allowed in a gap, or after the log's end, could change that.
11. A piece rated by cones is in range only if every cone that its shelf's line allows is in its range, and any witness fits.
12. A hotter offset never gives a shelf less heat.
13. No cone, witness or offset stands in for a hold.
14. Which false number the logger wrote never changes the report.
15. If no reading is false, the report is just as it is without `--min-reading` and `--max-reading`.
16. Coming down a cooling ramp at its own pace is never a hold, whatever happened earlier on that ramp. README.md says where a log can't tell its last degrees from a hold.
17. Losing the readings from a served hold's start, or all through it, never makes it missed. README.md says how fast the kiln is taken to have moved meanwhile.

## Other rules
- A piece that lists no holds needs the one at the schedule's peak. A short preheat is reported, but underfires only the pieces that list it.
- A ramp that's too steep for a piece is a warning, and doesn't change its rating.
- A gap is "long" if it's over 15 minutes, and "near" the peak within 100°. Both are settings.
- A reading above a piece's top temperature proves overfiring, even when there's a gap. On a shelf, that's the reading plus the offset.
- The end of the log is a gap if it stops near the peak before the schedule has been carried out. A log that stops after that is allowed the cooling. Blank or false rows that run on for longer than a gap after the last reading count as one only if that reading is near the peak.
- A log ends in the stage that has its last interval, or in an earlier one that's unfinished, if the kiln has since moved by no more than the tolerance. So a waver in the last readings doesn't count as running on into "kiln off".
- After the log's end, a hold is allowed its planned time less what was confirmed, at its target. If it has any left and the kiln is above the target, the kiln first cools to it at the pace of `--cooling`.
- A piece that missed a hold is uncertain and not underfired, if the heat in a gap, or after the log's end, could overfire it.
- A last stage, "kiln off", takes whatever is logged after the program. A wait before the program starts is part of the first ramp.
- A ramp ends when the kiln reaches its target, or gets no nearer for three minutes while within tolerance. On a slow ramp, it also mustn't get a degree nearer for as long as its last three degrees outside the tolerance took. Failing those, it ends where it came nearest. With no hold after it, it also takes any pause there, and any overshoot unless a climb follows.
- A cooling ramp before a hold ends sooner if the kiln levels off within `--max-overshoot`. It isn't then shown as having fallen short.
- After a cooling ramp, a hold that's kept only beyond `--max-overshoot` is missed, since it can't be told from a stall in the ramp.
- An overshoot in a cooling hold counts while it rises and falls only if it's between two level stretches on target.
- A hold ends when the kiln sets off from it for good. A dip pauses its clock, and an overshoot doesn't, even if the kiln never comes back on target. Before a climb, a kiln that's still rising once the hold's time is up has set off, even if it falls back later.
- A fall as far as the next target is still a dip if the kiln comes back before the hold has had its time, unless that return is a later climb of the program. If the next target is lower by just one to two tolerances, such a dip can end the hold for good.
- A drift within tolerance is still the hold if the kiln then leaves much more quickly. That's judged by its slowest pace over the first few degrees past the tolerance.
- Time far above a hold's target, climbing back within tolerance, or not level after a cooling ramp, still counts toward whether a hold ran long or the program ended on time.
- After a dip that's too shallow to show three degrees of the climb back outside the tolerance, leveling off is judged by the pace of the degrees that it does show.
- Falling past the target of a cooling ramp is a dip. Only time above a target counts as overshooting it. A power cut that falls past it begins the hold's stage, so the rest of the ramp is shown there, and a skipped hold is then uncertain.
- A log ripples if it bends back and forth a dozen times, or as few as eight if it's short. Ripple anywhere in it counts for all of its holds.
- In a rippling log, a hold's ends are fitted as README.md says, with a minute's grace each. A reading just below the tolerance still pauses its clock, but doesn't prove that the hold was missed.
- A pause above a hold's target, before a climb, is the hold's overshoot if the kiln got that hot in the first half of the hold, and is under halfway up the climb. After a cooling ramp, that's measured from where the hold began.
- Two holds that the kiln is on target for at once are told apart by the clock. Both end if it sets off early. Time far above the target runs that clock. A climb back pauses it, and so does time that isn't level after a cooling ramp, though the later hold is never missed for want of that time.
- A hold that's needed "as planned" may be short by the timing tolerance. A length that a piece gives is exact.
- A hold that may have been served between readings, in a gap, in noise or while the kiln lingered beside it makes a piece uncertain and not underfired.
- Two readings below a peak's target stand alone if the rest of the hold is no longer than its two ramps take over a tenth of a degree each. That's a degree and a quarter in a log of whole degrees, and three under ripple. Holds that follow one another are judged together.
- Each hold is allowed the same lost time, even if they couldn't all have fitted in it. It's also allowed up to ten minutes on each side in which the kiln stood still at the hold's temperature.
- If the log starts too late to show the kiln coming to a hold, or ends too soon to show it leaving, the hold may have run as planned. A piece that needs no more than that is uncertain.
- Limits on heat and temperature are inclusive. A cone falls at exactly its heat, so that much overfires a piece whose range ends just before it. A piece that's both overfired and short of a hold is overfired.
- "The peak" is the planned one, or where the climb to it seems to have stopped if that's lower. If the program comes near its peak, cools and climbs again, and any of those climbs seems to have stopped short, it's as low as the valley between them.
- A gap away from the peak adds anything from no heat to that of staying at its hotter end. A piece is uncertain if that could tip it.
- A log that starts near its peak counts as having a gap there. So does one of a kiln that never warmed up.
- Above the maturity table's last row, heat is counted at that row's rate, and a piece that this doesn't overfire is uncertain.
- Too much or too little heat is blamed on the fewest stages that strayed from the plan enough to explain it. If they can't, the blame is shared by the stage with the most heat (for too much) or the last one at the planned peak (for too little). A climb that gave out is always blamed for too little. A stage that the log's end cut off is judged with the heat that it's allowed.
- On a shelf, a stage's heat and its plan's are both taken at the shelf's temperature. If the piece would have had enough heat at the thermocouple, the last ramp to the peak shares the blame for too little, in place of its hold.
- A witness that doesn't fit leaves a piece uncertain even if it missed a hold, or has heat limits and no cone. One that's too cool does so even if the piece is over its top temperature. Any other doubts are given too.
- A witness may be the chart's last cone, and then no heat is too much for it.
- A piece's `cone` is read as one name if the chart has it, and otherwise as a range. Names of cones and shelves are matched exactly, capitals included.
- A chart is in order if each cone needs more heat than the one before, whatever their temperatures. An offset may have a fraction, and a file of shelves may have no rows.
- A piece's ramp limit applies to the steepest quarter of an hour of each programmed ramp, up or down, and not to the cooling once the kiln is off.
- Every reading that isn't false counts toward the heat and the peak, even a lone spike. Temperatures are rounded to a hundredth of a degree, those on a line included, and times are cut to the second.
- A reading is compared with `--min-reading` and `--max-reading` before it's rounded, so 1400.004 is above 1400. The two may be equal. A number that's no temperature, and that neither limit makes false, is refused.
- A false reading between good ones has to be in order, like any other. The time of one at either end is checked only as a blank row's is.
- A last row that looks cut off is judged by its rounded temperature, whichever column that's in. It still has to be later than the good reading before it, and doesn't count toward the two readings that a log needs.
- A log whose good readings are all whole degrees is in whole degrees when it's checked for ripple, whatever fractions its lines have. A bend at such a fraction has to be over a degree.
- These are refused: readings that are out of order or in the same second, a maturity rate that falls, a repeated segment name, a needed hold that the schedule lacks, and an empty load.
- The schedule, the pieces, the chart and the shelves may have a `note` column, and no other extra one. Extra columns in the log and the maturity table are ignored.
