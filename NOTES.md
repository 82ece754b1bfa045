# Notes

## Rules that must always hold
1. A short trial run never ends a changeover, nor does cloth woven after the loom's next change counts as logged.
2. A changeover runs from the last good cloth to steady good cloth. Cloth that quality hasn't approved never ends it.
3. Work, waiting, trial and closed minutes add up to the whole span. No minute counts twice, however many people were at the loom.
4. Changes that only ever occurred together are reported together, with no invented separate costs.
5. Neither hours when the mill stood closed nor readings whose seconds wander make a kind of change look slower.
6. No style change goes missing: each is measured, or is left out with a reason.
7. A visit left open over a whole closure gives the same answers as one that's signed off at closing and signed on again at opening.
8. Logging a change again as a repeat never alters any changeover's minutes, any cost or any allowance.
9. The seconds of the readings never put a stop into unbroken weaving.
10. Every order appears once in the schedule. The open minutes from START to its Done are exactly its loom's allowances and weaving minutes up to and including it.
11. The schedule never invents a changeover's minutes. They're the plan's or the planner's, and no time is shown that depends on an unknown one.
12. Without `--max-idle`, no changeover is left out for standing idle, and no answer depends on how long a stretch was.
13. `--max-idle` only ever leaves changeovers out. One that stays has the same times and minutes as without it.

## Other rules
- A loom that runs before the approval is on trial, even if that cloth is later sold.
- Very long waits count unless `--max-idle` leaves them out, even when a loom stood for want of an order, since the logs don't say why it stood.
- An idle stretch is as long as its waiting minutes, so it goes by where the trial minutes are put between two readings. Overtime in a closure ends it, as any work or trial does. A stop in the steady run that ends the changeover is no part of it.
- A `--max-idle` of 2^63 or more is refused as out of range, with exit 2.
- For the loom's later changes, one that `--max-idle` leaves out counts as measured, in every rule here.
- Times are the mill's wall clock, with no zones or clock changes. Seconds are dropped, except in counters.csv. `--max-gap` goes by the minutes in which two readings were taken.
- If a minute's first reading isn't on the minute, the count at the minute's start is estimated. The picks since the reading before are spread evenly, and the count is rounded up to a whole pick. That count then stands for the minute's readings in every other rule. The minute's own picks count with the next pair's, or in that minute if the loom then stood or the log ended.
- Where readings show no rise for a minute or more, the weaving before is taken to end on the minute if that's up to 30 seconds earlier. The weaving after is taken to begin on the minute if that's less than 30 seconds later. There's also an estimate at the first whole minute of a loom's log.
- For an estimate, picks are spread over open time alone, unless there's none or the loom wove on while closed. It did if the highest pace of the two pairs of readings on each side is at least as near to this pair's pace by the clock as either is to its pace in open time.
- An estimate gets the benefit of the doubt: one pick in reaching half speed, and that pick and one minute's shortfall in the time lost with the crew there. Neither counts as cloth. Nor do the picks that an estimate takes over from a pair of readings that's two minutes or more apart and too slow to begin a run, unless that pair is left with none.
- Names match whatever their case, and I, İ, ı and i count as one letter. `red` is accepted for `ret`.
- Identical rows count once. Different readings of a loom at one time, different changes in one minute (even if one would be a repeat), and different details for one style are refused.
- A style that isn't in styles.csv is refused. So is a visit or a verdict for a loom that has neither readings nor changes.
- A counter that falls was reset to zero. Picks between the last reading and the reset are lost.
- Between two readings, a loom mostly ran if it wove at least half of what the style's speed would give. A run begins and ends with such a pair of readings. A slower pair inside it is part of a brief stop, and its picks count as the run's cloth.
- A stop is seen where a pair of readings is slower than that, or where two neighboring pairs lost half of their open time. The crew attends it by being there during a slower pair, or in the whole minutes that the pair on each side lost, which are put next to the stop.
- The pace on each side of a stop is the second highest of the four pairs beyond the one that it reaches into, as far as the loom mostly ran, and passing over a closure. A side with fewer is made up from the other, and with just two it's the higher. With none, it's the faster of the two pairs that the stop reaches into. The slower pairs go by the lower side's pace.
- A stop has to be over `--max-stop` by more than 3 seconds, since counts are whole picks, or by more than 20 if any of its counts are estimates.
- A counter that shows more than twice the style's speed is at fault, which leaves out the changeover that it falls in. From the new style's first approval in the changeover until its run is steady, that's its own speed. For a pair of readings that begins before that approval, it's the faster style's.
- If the crew was there, and the loom lost more than `--max-stop` minutes between two readings at the style's full speed, that time is no part of the new style's steady run. That holds even for a loom that weaves evenly below its speed. The minutes on both sides of a closure are judged together, and only those in which the cloth stood approved.
- Trial minutes are the picks divided by the new style's speed, rounded to the nearest minute for each pair of readings, with a half going up. They fall in closed time only if the mill was closed all the time between the two, or the picks are more than twice what the faster of the two styles would weave in the open part.
- The minutes run between two readings are put next to the busier neighboring pair, passing over pairs that lie wholly in a closure and show no picks. They come first if the neighbors tie, or if one side has none left.
- A rejection stands until the next approval, and outweighs one in the same minute. It ends a run of either style, however soon the cloth is approved again. Once a run is steady, a rejection doesn't reopen its changeover.
- The old style needs a good run that's steady by the minute of the change's logged time, with the cloth between two readings spread evenly. Later short runs that begin before that time are good cloth too, until the crew attends a stop. A visit doesn't count there if the old style is approved between it and the logged time.
- A change that's logged while the new style stands approved, but isn't steady yet, counts as logged at that approval. That goes by the approvals since the previous changeover ended, or since it counted as logged if it was left out. The previous new style has to be steady by the earlier of those two answers.
- A loom's first style is taken as approved. After a change that was left out, its new style needs an approval from the time at which it counts as logged, or later.
- The look back for earlier work stops as soon as it has 240 open minutes, and counts overtime within them. It goes by the time at which a change counts as logged, which also stands in for the end of a previous changeover that was left out.
- A change to the same style is left out. So is one made without stopping the loom, since the counter can't show when it began. That shows as a verdict on the new style before the last good cloth, with no approval of the old style in between.
- Work is the loom's minutes, and not each person's.
- Costs are fitted by least squares, and a negative one is shown as it is. An allowance is never added up to negative work, waiting or trial: it's then the kind's own average, or unknown.
- A change that was made in every changeover shares its cost with the base. One that always came on top of another has a note, and has its own cost if the measured kinds determine it.
- Two rows of orders.csv are identical if they mean the same, however their names, numbers and times are written. A blank allow isn't the same as 0.
- Due and allow are absent if the first line doesn't name them. As in any log, a row with too few cells is refused, and so is a number above 2^56.
- The schedule's allowances come from all the logs, including changes after START.
- An order that would only pass the year 9999 with "8 in 10" changeovers isn't refused. If it has a due and isn't late, it's at risk.
- Only `schedule` takes `--efficiency`.
