# Notes

## Open questions about the spec
- **Which holds are "required"?** Each piece may list the holds that it needs. If it lists nothing, it needs the schedule's hold at the peak. A short preheat is reported, but by itself underfires nothing.
- **What does a bad ramp do to a rating?** The four ratings are about maturity, and none fits a pot that may have cracked. So a ramp that's too steep for a piece is a warning beside its rating.
- **What is a "long" gap, and what is "near" the peak?** More than 15 minutes, and within 100°. Both are settings.
- **Is a reading above a piece's top temperature "recorded heat"?** It's taken to be, so it proves overfiring even when there's a gap.
- **Is the end of the log a gap?** It is if the log stops near the peak before the schedule has been carried out. Many controllers stop logging when they switch off, so a log that stops after that is judged as it stands, and the report says that the cooling wasn't counted.

## Rules that must always hold
1. Every interval of my log belongs to exactly one stage, and the stages come in the order that I programmed.
2. No heat is lost or counted twice: the stages' heat adds up to the log's.
3. A piece that didn't get a hold that it needs is never in range, however hot the kiln got.
4. With a long gap near the peak, every piece is uncertain, unless what was recorded already overfired it.
5. A piece is called overfired just when the record proves it, and never on a guess about a gap.
6. A piece that isn't in range always comes with a reason, and the stages responsible.
