# Notes

## Rules that must always hold
1. A short trial run never ends a changeover, nor does cloth woven after the loom's next change counts as logged.
2. A changeover runs from the last good cloth to steady good cloth. Cloth that quality hasn't approved never ends it.
3. Work, waiting, trial and closed minutes add up to the whole span. No minute counts twice, however many people were at the loom.
4. Changes that only ever occurred together are reported together, with no invented separate costs.
5. Hours when the mill stood closed never make a kind of change look slower.
6. The seconds of the readings never put a stop into unbroken weaving. Nor do they make a kind of change look slower, beyond moving an end as README.md's Limits say.
7. No style change goes missing: each is measured, or is left out with a reason.
8. A visit left open over a whole closure gives the same answers as one that's signed off at closing and signed on again at opening.
9. Logging a change again as a repeat never alters any changeover's minutes, any cost or any allowance.
10. Every order appears once in the schedule. The open minutes from the start to its Done are exactly its loom's allowances and weaving minutes up to and including it.
11. The schedule never invents a changeover's minutes. They're the plan's or the planner's, and no time is shown that depends on an unknown one.
12. Only `--max-idle` makes an answer depend on how long a wait was, and it only ever leaves changeovers out. One that stays has the same times and minutes as without it.

## Other rules
These are the ones that neither SPEC.md nor README.md gives.

### The logs
- Times are the mill's wall clock, with no zones or clock changes. Seconds are dropped, except in counters.csv.
- Names match whatever their case, and I, İ, ı and i count as one letter. `red` is accepted for `ret`.
- Different readings of a loom at one time are refused. So are different changes in one minute (even if one would be a repeat), different details for one style, and different orders at one loom's step.
- A style that isn't in styles.csv is refused. So is a visit, a verdict or an order for a loom that has neither readings nor changes, a row with too few cells, and a number above 2^56.
- Closed periods that overlap or touch are one closure. Each row of visits.csv is judged alone, and is paused for every closure that it starts at or before and ends at or after.
- A counter that falls was reset to zero. Picks between the last reading and the reset are lost.

### Runs and stops
- Between two readings, a loom mostly ran if it wove at least half of what the style's speed would give. A run begins and ends with such a pair of readings. A slower pair inside it is part of a brief stop, and its picks count as the run's cloth.
- A stop is seen where a pair of readings is slower than that, or where two neighboring pairs lost half of their open time. It takes in all the slower pairs in a row, and whatever the pair on each side lost. The crew attends it by being there during a slower pair, or in the whole minutes that the pair on each side lost, which are put next to the stop.
- The time that's lost goes by the loom's own rate. On each side of a stop, that's the second highest of the four pairs beyond the one that it reaches into, as far as the loom mostly ran, and passing over a closure. A side with fewer is made up from the other, and with just two it's the higher. With none, it's the faster of the two pairs that the stop reaches into. The slower pairs go by the lower side's rate.
- A stop has to be over `--max-stop` by more than 3 seconds, since counts are whole picks, or by more than 20 if any of its counts are estimates.
- If the crew was there, and the loom lost more than `--max-stop` minutes between two readings at the style's full speed, that time is no part of the new style's steady run. The minutes on both sides of a closure are judged together, and only those in which the cloth stood approved.
- A rejection stands until the next approval, and outweighs one in the same minute. It ends a run of either style, however soon the cloth is approved again. Once a run is steady, a rejection doesn't reopen its changeover.
- Where a run has to be steady by some minute, the cloth between two readings is spread evenly.

### Where a changeover begins and ends
- The old style needs a good run that's steady by the time at which the change counts as logged. Later short runs that begin before that time are good cloth too, until the crew attends a stop. A visit doesn't count there if the old style is approved between it and that time.
- A loom's first style is taken as approved. After a change that was left out, its new style needs an approval from the time at which it counts as logged, or later.
- For a change to count as logged at an approval, that approval has to stand at the logged time. The approvals that count are those since the previous changeover ended, or since it counted as logged if it was left out. The previous new style has to be steady by the earlier of those two answers.

### The minutes
- Trial minutes are the picks divided by the new style's speed, rounded to the nearest minute for each pair of readings, with a half going up. So inching a loom isn't a trial. They fall in closed time only if the mill was closed all the time between the two, or the picks are more than twice what the faster of the two styles would weave in the open part.
- The minutes run between two readings are put next to the busier neighboring pair, passing over pairs that lie wholly in a closure and show no picks. They come first if the neighbors tie, or if one side has none left.
- A wait is as long as its waiting minutes, so it goes by where the trial minutes are put. Overtime in a closure ends it. A stop in the steady run that ends the changeover is no part of it.

### Changes that are left out
- A change to the same style is left out. Neither it nor a repeat counts as the loom's previous or next change.
- A change that's made without stopping the loom is left out, since the counter can't show when it began. That shows as a verdict on the new style before the last good cloth, with no approval of the old style in between.
- A counter that shows more than twice the style's speed is at fault, which leaves out the changeover that it falls in. From the new style's first approval in the changeover until its run is steady, that's its own speed. For a pair of readings that begins before that approval, it's the faster style's.
- `--max-gap` goes by the minutes in which two readings were taken. Before the last good cloth, a gap only counts if the crew was there during it, and it ends after the change counts as logged or reaches into the look back for earlier work.
- Earlier work is counted as for a changeover, overtime included, but at the old style's speed. The look back stops as soon as it has 240 open minutes. It also stops at the end of the previous changeover, or where that counted as logged if it was left out. And it stops at the old style's last approval before the last good cloth or the time that counts as logged, whichever is later.
- Any other reason wins over `--max-idle`, and any but that one wins over earlier work.
- A changeover that `--max-idle` leaves out has no part in any total, cost or allowance, and a kind that has no others counts as never seen. For the loom's later changes and its style, it counts as measured.
- `--max-idle` is a whole number from 0, and 2^63 or more is refused as out of range.

### Readings with seconds
- If a minute's first reading isn't on the minute, the count at the minute's start is estimated. The picks since the reading before are spread evenly, and the count is rounded up to a whole pick. That count then stands for the minute's readings in every other rule. The minute's own picks count with the next pair's, or in that minute if the loom then stood or the log ended.
- Where readings show no rise for a minute or more, the weaving before is taken to end on the minute if that's up to 30 seconds earlier. The weaving after is taken to begin on the minute if that's less than 30 seconds later. There's also an estimate at the first whole minute of a loom's log.
- For an estimate, picks are spread over open time alone, unless there's none or the loom wove on while closed. It did if the highest rate of the two pairs of readings on each side is at least as near to this pair's rate by the clock as either is to its rate in open time.
- An estimate gets the benefit of the doubt: one pick in reaching half speed, and that pick and one minute's shortfall in the time lost with the crew there. Neither counts as cloth. Nor do the picks that an estimate takes over from a pair of readings that's two minutes or more apart and too slow to begin a run, unless that pair is left with none.

### The plan and the schedule
- Costs are fitted by least squares, and a negative one is shown as it is. An allowance is never added up to negative work, waiting or trial: it's then the kind's own average, or unknown.
- A change that was made in every changeover shares its cost with the base. One that always came on top of another has a note, and has its own cost if the measured kinds determine it.
- The schedule's allowances come from all the logs, including changes after the start.
- A loom's style at the start passes over rows whose style stayed the same. With no other change by then, it's the first order's style.
- Each order's weaving is rounded up to a minute.
- Two rows of orders.csv are identical if they mean the same, however their names, numbers and times are written. A blank allow isn't the same as 0.
- In judging risk, given minutes stay as they are, and so do those of a kind that was never seen.
- A Done after the year 9999 is refused as a mistake in orders.csv. An order that would only pass that year with "8 in 10" changeovers isn't refused, and is at risk if it has a due and isn't late.
