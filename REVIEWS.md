# Reviews

## 2027-01-08, at ae3c6ef
Two bugs were found, and the program wasn't changed. Unless a case says otherwise, it's `list` with no options, for one loom on 2026-03-02. The counter is read every 5 minutes all day, and the loom weaves at its style's speed. These are the styles:

```text
style,yarn,width,pattern,speed
A,c,190,p,600
B,c,190,t,600
C,l,190,p,400
D,l,280,t,700
```

### Bug 1: two short trials with a stop of 9 minutes between them end a changeover
- **Input.** The loom weaves 00:00–08:00, 10:00–10:33, 10:42–11:15, and from 15:00 on. A to B is logged at 08:00, and B is approved at 10:00. The crew is there 08:00–10:00 and 11:15–15:00.
- **Right answer.** Steady again at 15:00, with 345 work, 9 waiting and 66 trial, as it gives when the counter is read every minute. A short trial never ends a changeover, and a stop of more than 5 minutes ends a run. README.md only excuses "a stop that's no longer than the time between two" readings. This one is longer, and the readings show all 9 minutes as lost.
- **What it did.** Steady again at 10:00, with 120 work and a span of 120 in place of 420, and no warning. A stop of 10:34–10:40 does the same.

### Bug 2: a change that's logged late ends the one before it, with the wrong style's cloth
- **Input.** The loom weaves A 00:00–08:00, a sample of C 10:00–10:40, and D from 12:40 on at 560 picks a minute. The crew is there 08:00–10:00 and 10:40–12:40. C is approved at 10:00, and D at 12:40. A to C is logged at 08:00, and C to D at 13:45. That's within README.md's limits, since D isn't steady until 13:55.
- **Right answer.** A to C is left out, since C only ran for 40 minutes. NOTES.md says that C to D counts as logged at 12:40, and with that time in changes.csv, A to C is left out as having no steady run.
- **What it did.** It measured A to C as a yarn change from 08:00 to 12:40, with 240 work and 40 trial. Half of that work was the change to D, and the steady cloth was D's. Readings every minute give the same. With readings every 15 minutes it's 285 minutes, which `plan` then allows for a yarn change.

### For the owner to decide
Each of these follows a rule or a limit in README.md or NOTES.md, but could hurt a planner. The usual changeover here is A to B, with the crew there 08:00–10:00, and B approved and running from 10:00. It takes 120 minutes.

These give a wrong figure with no warning:
- **A visit that's signed off a minute before a closure ends.** Over a closed day, it counts as 1,559 work. Signed off a minute later, it's 120.
- **A misnamed file or column.** In example/, with Closed.csv for closed.csv, yarn + width + pattern is allowed 1,405 minutes in place of 445. With a heading `due date`, README.md's schedule has "0 late and 0 at risk".
- **A change that's logged early.** Logged at 02:00, with a 10-minute stop at 03:20, it takes 400 minutes, of which 270 are trial.
- **Rejected cloth that runs on.** A is rejected at 02:00, and runs until 08:00. Logged at 02:30, the change takes 480 minutes, of which 360 are trial. Logged at 03:20 or 08:00, it's left out.
- **A change that's logged late.** With 60 minutes' work on each side of a 70-minute trial, and logged after that trial, a changeover of 190 minutes comes out as 60.
- **A reset hides a gap in the readings.** With none between 02:00 and 09:00, and a reset at 08:00, it takes 480 minutes, of which 360 are waiting. Without the reset, it's left out for the gap.
- **A reset on a running loom.** With readings every 15 minutes and a reset at 10:44, it takes 165.
- **Half-hourly readings.** They hid a 20-minute setup, so that 130 minutes came out as 60. They also joined two trials of 45 minutes with a 30-minute stop between them, so that 420 came out as 120.
- **A closure between two readings.** A counter fault of 18,000 picks in it became 30 trial minutes.
- **One minute ends an idle stretch.** A loom that stood for 17 hours passes `--max-idle 600` if the crew called for a minute halfway, or if it wove 300 picks then.
- **Closed minutes aren't idle,** which is NOTES.md's open question. A loom that stood for 26 hours, 24 of them closed, passes `--max-idle 120`.

These lose a good changeover, or refuse the logs, and say so:
- **A crawling loom counts as idle.** Four hours at 45% of its speed, read every minute, are left out by `--max-idle 120`. Read every 5 minutes, they aren't.
- **A long repair near an order's end.** One of 04:10–06:40 leaves the changeover out.
- **Half-hourly readings that are sometimes 2 seconds early** leave it out as too far apart.
- **A mistyped first row.** B to B at 07:59, put right at 08:00, leaves it out for having no approved old cloth.
- **A log that's a link to a file outside the folder** exits with 2 and "access is denied", after advice about package.stet that a planner can't use.

### What else was tried
- 9,000 drawn logs were compared with their known truth, to within the readings' spacing. They had readings from 10 seconds to 10 minutes apart, wandering seconds, closures and rejected trials, and 3,000 had changes logged early or late. One charged a single closed minute, and the rest agreed.
- In all 255 mixes of kinds, the printed totals, ±, allowances, medians and "8 in 10" agreed with a separate fit in exact fractions.
- Byte order marks, CR LF, lone CRs, stray quotes, extra cells, every row twice, a file cut short, a pipe, a linked folder and a full disk gave the right answer or a refusal. So did odd times, and each option at its ends. Two lone `"` cells in a notes column do swallow the rows between them, as CSV says.
- `plan --max-idle 100` took 5 seconds on a year of 200 looms (18 million rows).
