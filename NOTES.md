# Notes

## Open questions
SPEC.md is a short brief, so these were decided here. The mill should confirm them.

- **What do the logs look like?** No samples were given. The command reads CSV files, and needs each style's speed to tell a few minutes of trial from full running between two counter readings.
- **How long is "steady"?** An hour's worth of cloth, with no stop of more than 5 minutes. Both are options.
- **Is cloth good while it awaits approval?** No. A loom that runs before the approval is on trial, even if that cloth is later sold.
- **What is a minute in which two things happen?** Trial comes before work, and work before closed. So a trial that the crew watches is trial, and overtime on a closed day is work.

## Rules that must always hold
1. A short trial run never ends a changeover.
2. A changeover runs from the last good cloth to steady good cloth. Cloth that quality hasn't approved never ends it.
3. Work, waiting, trial and closed minutes add up to the whole span. No minute counts twice, however many people were at the loom.
4. Changes that only ever occurred together are reported together, with no invented separate costs.
5. Hours when the mill stood closed never make a kind of change look slower.
6. No style change goes missing: each is measured, or is left out with a reason.
