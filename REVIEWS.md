# Reviews
Bugs 1 to 5 below have since been fixed, and the owner has settled that closed minutes aren't idle.

## 2027-01-08, at ae3c6ef
Two bugs were found, and the program wasn't changed. Unless a case says otherwise, it's `list` with no options, for one loom on 2026-03-02. The counter is read every 5 minutes all day, and the loom weaves at its style's speed. These are the styles:

```text
style,yarn,width,pattern,speed
A,c,190,p,600
B,c,190,t,600
C,l,190,p,400
D,l,280,t,700
```

### Bug 1: two short trials with a stop of 9 minutes between them end a changeover
- **Input.** The loom weaves 00:00–08:00, 10:00–10:33, 10:42–11:15, and from 15:00 on. A to B is logged at 08:00, and B is approved at 10:00. The crew is there 08:00–10:00 and 11:15–15:00.
- **Right answer.** Steady again at 15:00, with 345 work, 9 waiting and 66 trial, as it gives when the counter is read every minute. A short trial never ends a changeover, and a stop of more than 5 minutes ends a run. README.md only excuses "a stop that's no longer than the time between two" readings. This one is longer, and the readings show all 9 minutes as lost.
- **What it did.** Steady again at 10:00, with 120 work and a span of 120 in place of 420, and no warning. A stop of 10:34–10:40 does the same.

### Bug 2: a change that's logged late ends the one before it, with the wrong style's cloth
- **Input.** The loom weaves A 00:00–08:00, a sample of C 10:00–10:40, and D from 12:40 on at 560 picks a minute. The crew is there 08:00–10:00 and 10:40–12:40. C is approved at 10:00, and D at 12:40. A to C is logged at 08:00, and C to D at 13:45. That's within README.md's limits, since D isn't steady until 13:55.
- **Right answer.** A to C is left out, since C only ran for 40 minutes. NOTES.md says that C to D counts as logged at 12:40, and with that time in changes.csv, A to C is left out as having no steady run.
- **What it did.** It measured A to C as a yarn change from 08:00 to 12:40, with 240 work and 40 trial. Half of that work was the change to D, and the steady cloth was D's. Readings every minute give the same. With readings every 15 minutes it's 285 minutes, which `plan` then allows for a yarn change.

### For the owner to decide
Each of these follows a rule or a limit in README.md or NOTES.md, but could hurt a planner. The usual changeover here is A to B, with the crew there 08:00–10:00, and B approved and running from 10:00. It takes 120 minutes.

These give a wrong figure with no warning:
- **A visit that's signed off a minute before a closure ends.** Over a closed day, it counts as 1,559 work. Signed off a minute later, it's 120.
- **A misnamed file or column.** In example/, with Closed.csv for closed.csv, yarn + width + pattern is allowed 1,405 minutes in place of 445. With a heading `due date`, README.md's schedule has "0 late and 0 at risk".
- **A change that's logged early.** Logged at 02:00, with a 10-minute stop at 03:20, it takes 400 minutes, of which 270 are trial.
- **Rejected cloth that runs on.** A is rejected at 02:00, and runs until 08:00. Logged at 02:30, the change takes 480 minutes, of which 360 are trial. Logged at 03:20 or 08:00, it's left out.
- **A change that's logged late.** With 60 minutes' work on each side of a 70-minute trial, and logged after that trial, a changeover of 190 minutes comes out as 60.
- **A reset hides a gap in the readings.** With none between 02:00 and 09:00, and a reset at 08:00, it takes 480 minutes, of which 360 are waiting. Without the reset, it's left out for the gap.
- **A reset on a running loom.** With readings every 15 minutes and a reset at 10:44, it takes 165.
- **Half-hourly readings.** They hid a 20-minute setup, so that 130 minutes came out as 60. They also joined two trials of 45 minutes with a 30-minute stop between them, so that 420 came out as 120.
- **A closure between two readings.** A counter fault of 18,000 picks in it became 30 trial minutes.
- **One minute ends an idle stretch.** A loom that stood for 17 hours passes `--max-idle 600` if the crew called for a minute halfway, or if it wove 300 picks then.
- **Closed minutes aren't idle,** which is NOTES.md's open question. A loom that stood for 26 hours, 24 of them closed, passes `--max-idle 120`.

These lose a good changeover, or refuse the logs, and say so:
- **A crawling loom counts as idle.** Four hours at 45% of its speed, read every minute, are left out by `--max-idle 120`. Read every 5 minutes, they aren't.
- **A long repair near an order's end.** One of 04:10–06:40 leaves the changeover out.
- **Half-hourly readings that are sometimes 2 seconds early** leave it out as too far apart.
- **A mistyped first row.** B to B at 07:59, put right at 08:00, leaves it out for having no approved old cloth.
- **A log that's a link to a file outside the folder** exits with 2 and "access is denied", after advice about package.stet that a planner can't use.

### What else was tried
- 9,000 drawn logs were compared with their known truth, to within the readings' spacing. They had readings from 10 seconds to 10 minutes apart, wandering seconds, closures and rejected trials, and 3,000 had changes logged early or late. One charged a single closed minute, and the rest agreed.
- In all 255 mixes of kinds, the printed totals, ±, allowances, medians and "8 in 10" agreed with a separate fit in exact fractions.
- Byte order marks, CR LF, lone CRs, stray quotes, extra cells, every row twice, a file cut short, a pipe, a linked folder and a full disk gave the right answer or a refusal. So did odd times, and each option at its ends. Two lone `"` cells in a notes column do swallow the rows between them, as CSV says.
- `plan --max-idle 100` took 5 seconds on a year of 200 looms (18 million rows).

## 2027-01-08, second review, at f31f8b5
Three more bugs were found, and the program wasn't changed. The two above are still open. The cases use the same loom, day, styles and readings as above, unless they say otherwise.

### Bug 3: a gap in the readings swallows the setup, and the rest is measured as the whole changeover
- **Input.** The loom weaves 00:00–08:00, 09:00–09:30, and from 11:00 on. A to B is logged at 08:00, and B is approved at 11:00. The crew is there 08:00–09:00 and 09:30–11:00. There are no readings between those at 07:00 and 09:10.
- **Right answer.** Left out, as "the counter readings are too far apart". README.md says that a changeover is left out if the loom wove between readings more than 30 minutes apart. The logged change and the first visit both lie in this gap of 130 minutes. With all the readings, it takes 180 minutes from 08:00, with 150 work and 30 trial.
- **What it did.** It took B's trial for A's last good cloth, at 09:30, and measured 90 minutes with no warning. `plan` then allows 90. A shorter gap, from 07:30 to 09:10, does leave it out, and a longer one, from 02:00 to 09:25, doesn't.
- **A worse case.** B runs 10:00–13:00 and from its approval at 13:20 on. The crew is there 08:00–10:00 and 13:00–13:20, and the gap is from 07:00 to 12:00. A changeover of 320 minutes comes out as 20.

### Bug 4: a stop of 4 minutes ends a run, and adds an hour or more to a changeover
- **Input.** The loom weaves at 492 picks a minute, which is 82% of its speed, as in example/. It weaves 00:00–08:00, 10:00–10:48, and from 10:52 on. A to B is logged at 08:00, and B is approved at 10:00. The crew is there 08:00–10:00 only.
- **Right answer.** Steady again at 10:00, with a span of 120, as it gives when the counter is read every minute or every 15. README.md says that an unattended stop only ends a run if it's over 5 minutes, and that times are as fine as the readings. These readings show 4 minutes lost. NOTES.md's rule of half speed between two readings allows what the program did, so the two pages disagree.
- **What it did.** Steady again at 10:55, with 15 waiting, 40 trial and a span of 175, and no warning. With such a stop every hour until 16:00, the span is 485.
- **It ends the old style's run too.** Move the stop to 03:18–03:22, and log the change at 02:00, which is within README.md's limits. The last good cloth is then at 03:15, and the span is 405.
- **How often.** In 300 drawn days at that pace, with a stop of 1 to 4 minutes about every half hour, the span was wrong in 72 with readings every 2 minutes, in 34 with every 5, and in 98 with every 10. The worst was 560. It was never wrong with readings every minute or every 15.

### Bug 5: a counter fault after a change to a slower style is charged as trial
- **Input.** The counter is read every 15 minutes. The loom weaves D 00:00–08:00, and C from 10:00 on. D to C is logged at 08:00, C is approved at 10:00, and the crew is there 08:00–10:00. Every reading from 11:00 on is 12,000 too high, so 10:45–11:00 shows three times C's speed. There's no closure.
- **Right answer.** Left out, as "the counter rose faster than the loom can weave". NOTES.md says that more than twice the style's speed is a fault, and leaves out the changeover that it falls in. Three times B's speed in the same place does leave out A to B. Without the fault, the span is 120.
- **What it did.** Steady again at 11:00, with 60 trial and a span of 180, and no warning. The loom never stopped after 10:00.

### For the owner to decide
These follow the rules in README.md or NOTES.md, and aren't in the list above. The usual changeover is the same, and takes 120 minutes.

These give a misleading figure with no warning:
- **A short repair in an order's last hour.** The crew mends A 07:00–07:05, and A runs on until 08:00. The change takes 180 minutes, with 55 of A's cloth as trial. README.md's Limits only speak of a long repair.
- **An order that ends slowly.** With A's last three hours at 45% of its speed, it takes 300.
- **A crew beside a loom that never stops.** At 82% of its speed, with half-hourly readings, a one-minute call at 10:50 makes it 180. A visit that's left open until 14:00 makes it 360.
- **A slow start after a closure.** B runs for 50 minutes until closing, and starts again 10 minutes after opening. That's 180 open minutes, where a start after 5 gives 120.
- **A late approval.** B runs from 10:00, and is approved at 22:00. It takes 840, which `--max-idle` can't set aside, and `schedule` takes trial minutes to weave none of the order.
- **A change that's never logged.** Bug 2's case, with D at full speed and no row for C to D, gives A to C 280 minutes, although approvals.csv shows D on the loom.
- **A visit that ends in a mistyped year.** All of that loom's waiting until then counts as work.
- **Spaces inside a name.** `Ne 30/1` with two spaces, or with a no-break space, is another yarn, so a pattern change counts as yarn + pattern.

These lose a good changeover, or refuse the logs, and say so:
- **A few picks in a closure.** With readings at closing and at opening, as README.md advises, 12 picks between them leave it out as too far apart, if the closure falls in the steady run.
- **A late verdict on the previous order's cloth.** After B to A, an approval of B while A runs leaves out the next A to B.
- **A time of 24:00,** or a line that holds only a space, refuses the whole file.

### What else was tried
- 3,000 drawn logs of two looms had uneven seconds, gaps, resets, jumps, closures and drawn options. None crashed any of the three commands, or lost a change. Shuffling and repeating the logs' rows altered nothing, and every Steady and Done agreed with a count of open minutes.
- These gave the right answer or a refusal: a quote in a heading, a log inside a notes cell, two exports joined, tabs, UTF-16, one folder of logs inside another, and times with zones, PM or two-digit years. A closed.csv that's a folder or a broken link is refused, and isn't taken as absent.
- `plan` took 9 seconds on ten years of one loom that's read every minute (5 million shuffled rows), with a change and a closure each day and hourly verdicts.
