// Rebuilds each changeover, from the last good cloth to steady good cloth again. This file walks
// each loom's changes, and measuring.stet measures one.
part measuring

import ./breakdown { Breakdown }
import ./counters { Speed, cloth_in }
import ./mill { Change, Loom, Mill, Style }
import ./periods { Minute, Period, Timeline, all_time }
import ./runs { Run }
import ./stops { StopRules }

pub type Length = Int where it >= 1
pub type IdleLimit = Int where it >= 0

// These are in minutes.
pub data Rules { steady: Length, max_stop: Size, max_gap: Length }

// For how many open minutes the same change, logged again, is a repeat.
const repeat_minutes = 480

// Why a change can't be measured.
pub table Reason | message: Str {
  same_style     | "the style stayed the same"
  no_readings    | "the loom has no counter readings"
  no_old_cloth   | "the old style has no steady approved run before it"
  ran_rejected   | "the old style ran on after quality rejected it"
  no_stop        | "quality saw the new style before the old one stopped"
  not_approved   | "the new style was never approved"
  not_steady     | "the new style has no steady run while approved"
  counter_gap    | "the counter readings are too far apart (see --max-gap)"
  counter_jump   | "the counter rose faster than the loom can weave"
  earlier_work   | "most of the work came before the last good cloth"
  repeat         | "it repeats the change logged before it"
  stood_idle     | "the loom stood idle too long (see --max-idle)"
}

// `steady_run` is the weaving that showed the changeover to be over.
pub data Measured { minutes: Breakdown, steady_run: Run }

pub type Outcome = measured(Measured) | left_out(Reason)

pub data Changeover { loom: Text, change: Change, outcome: Outcome }

pub fn Changeover.minutes(self) -> Breakdown? {
  if @outcome is :measured(found) { found.minutes } else { none }
}

// A short trial run never ends a changeover.
spec fn Measured.ends_steady(
  self,
  loom: Loom,
  change: Change,
  closures: Timeline,
  rules: Rules,
) -> Bool {
  @minutes.span.end == @steady_run.start()
    and is_steady(@steady_run, loom, change.new_style.speed, closures, rules)
}

spec fn is_steady(run: Run, loom: Loom, speed: Speed, closures: Timeline, rules: Rules) -> Bool {
  run.running_minutes() >= rules.steady
    and run.is_unbroken(loom.crew, closures, rules.max_stop)
    and run.is_counted(loom.counter, speed, rules.steady)
}

// Nor does cloth that quality hasn't approved since the changeover began, or that it rejects before
// the run is steady.
spec fn Measured.ends_approved(self, loom: Loom, change: Change) -> Bool {
  @minutes.span.end < @steady_run.end() and every minute in @minutes.span.end..@steady_run.end() {
    loom.verdicts_on(change.new_style).is_good(@minutes.span.start, minute)
  }
}

// Nor does cloth that's woven after the loom's next change counts as logged.
spec fn Measured.ends_in_time(
  self,
  loom: Loom,
  change: Change,
  closures: Timeline,
  rules: Rules,
) -> Bool {
  every j, next in loom.changes {
    if is_next_change(j, change, loom.changes, reasons_to_pass_over(loom.changes, closures)) {
      @steady_run.end()
        <= Evidence { loom, closures, rules }.counts_as_logged(next, @minutes.span.end)
    }
  }
}

// Whether the change at position j is the first real one that was logged after this one.
spec fn is_next_change(j: Int, change: Change, changes: [Change], passed_over: [Reason?]) -> Bool {
  change.at < changes[j].at
    and passed_over[j] is none
    and every k in 0..j { changes[k].at <= change.at or passed_over[k] is not none }
}

// The minutes come from this loom's counter and crew, and the mill's closures.
spec fn Measured.has_own_minutes(self, loom: Loom, change: Change, closures: Timeline) -> Bool {
  running =
    loom.counter.running(@minutes.span, change.new_style.speed, change.top_speed(), closures)
  @minutes.is_count_of(running, loom.crew, closures)
    and @minutes.has_longest_idle_of(running, loom.crew, closures)
}

// A closed minute is only charged to a change if the crew was there or the counter rose.
spec fn Measured.spares_closed_time(self, loom: Loom, closures: Timeline) -> Bool {
  @minutes.work + @minutes.waiting + @minutes.trial
    <= range_list(@minutes.span.start, @minutes.span.end).count(minute => {
      not closures.has(minute) or loom.crew.has(minute) or loom.counter.rose_around(minute)
    })
}

spec fn Changeover.is_true_to(self, loom: Loom, closures: Timeline, rules: Rules) -> Bool {
  @loom == loom.name
    and loom.changes.has(@change)
    and if @outcome is :measured(found) {
      found.ends_steady(loom, @change, closures, rules)
        and found.ends_approved(loom, @change)
        and found.ends_in_time(loom, @change, closures, rules)
        and found.has_own_minutes(loom, @change, closures)
        and found.spares_closed_time(loom, closures)
    } else {
      true
    }
}

// No two changeovers of a loom share a minute.
spec fn are_apart(changeovers: [Changeover]) -> Bool {
  every j in 0..changeovers.size {
    every i in 0..j {
      if changeovers[i].loom == changeovers[j].loom and changeovers[j].outcome is :measured(later) {
        changeovers[i].is_over_by(later.minutes.span.start)
      }
    }
  }
}

spec fn Changeover.is_over_by(self, minute: Int) -> Bool {
  if @outcome is :measured(found) { found.minutes.span.end <= minute } else { true }
}

pub fn rebuild(mill: Mill, rules: Rules) -> List<Changeover> {
  // Each change comes out once, under its own loom's name.
  claim result.map(changeover => (changeover.loom, changeover.change))
    == mill.looms.flat_map(loom => loom.changes.map(change => (loom.name, change)))

  claim every changeover in result {
    any loom in mill.looms { changeover.is_true_to(loom, mill.closures, rules) }
  }

  claim if mill.has_distinct_names() { are_apart(result) }

  var found = List<Changeover>()
  for at, loom in mill.looms {
    invariant every changeover in found {
      any i in 0..at { changeover.loom == mill.looms[i].name }
    }

    found.append(rebuild_loom(loom, mill.closures, rules))
  }

  found
}

// This comes after `rebuild`, so a loom's later changes are found as if all had been measured.
pub fn leave_out_idle(changeovers: [Changeover], max_idle: IdleLimit?) -> List<Changeover> {
  claim if max_idle is none { result == changeovers }

  // Nothing changes but that a measured changeover may be left out.
  claim result.size == changeovers.size
  claim every i, before in changeovers {
    result[i] == before
      or (before.outcome is :measured(_)
        and result[i] == Changeover { ..before, outcome: :left_out(:stood_idle) })
  }

  claim every i, before in changeovers {
    if max_idle is some(limit) and before.outcome is :measured(found) {
      (result[i] == before) == (found.minutes.longest_idle <= limit)
    }
  }

  // Work, trial and closed minutes never get a changeover left out, however many there are.
  claim every i, before in changeovers {
    if max_idle is some(limit) and before.outcome is :measured(found) {
      found.minutes.waiting > limit or result[i] == before
    }
  }

  changeovers.map(changeover => {
    if max_idle is some(limit)
        and changeover.minutes() is some(minutes)
        and minutes.longest_idle > limit {
      Changeover { ..changeover, outcome: :left_out(:stood_idle) }
    } else {
      changeover
    }
  })
}

fn rebuild_loom(loom: Loom, closures: Timeline, rules: Rules) -> List<Changeover> {
  claim result.map(changeover => (changeover.loom, changeover.change))
    == loom.changes.map(change => (loom.name, change))

  claim every changeover in result { changeover.is_true_to(loom, closures, rules) }
  claim are_apart(result)

  // Loom's `where` only compares neighbors.
  prove every j in 0..loom.changes.size {
    every i in 0..j { loom.changes[i].at < loom.changes[j].at }
  }

  evidence = Evidence { loom, closures, rules }
  passed_over = reasons_to_pass_over(loom.changes, closures)

  // Each search begins where the last changeover ended, so no two of them share a minute. What the
  // loom wove when its logs begin is taken as approved.
  var found = List<Changeover>(), since = all_time.start
  var approved_style = loom.changes.first()?.old_style
  for at, change in loom.changes {
    invariant every changeover in found { changeover.is_over_by(since) }

    // No search begins after its change was logged.
    invariant every i in at..loom.changes.size {
      passed_over[i] is not none or since <= loom.changes[i].at
    }

    if passed_over[at] is some(reason) {
      found.push(Changeover { loom: loom.name, change, outcome: :left_out(reason) })
      continue
    }

    next = passed_over[at + 1..].find(none).map(skipped => loom.changes[at + 1 + skipped])
    search = evidence.search_for(change, next, since, approved_style == change.old_style)
    outcome = Outcome.measured(evidence.measure(search)) catch reason { Outcome.left_out(reason) }
    match outcome {
      :measured(measured) => (since, approved_style) = (measured.minutes.span.end, change.new_style)
      :left_out(_) => (since, approved_style) = (search.counts_as_logged, none)
    }

    found.push(Changeover { loom: loom.name, change, outcome })
  }

  found
}

// For each of a loom's logged changes, in order, why it changed nothing, or none if it's a real
// one.
fn reasons_to_pass_over(changes: [Change], closures: Timeline) -> List<Reason?> {
  claim result.size == changes.size

  // No change is lost as a repeat unless the last real one was the same.
  claim every j in 0..changes.size {
    if result[j] == :repeat {
      any i in 0..j {
        result[i] is none
          and changes[i].old_style == changes[j].old_style
          and changes[i].new_style == changes[j].new_style
          and every k in i + 1..j { result[k] is not none }
      }
    }
  }

  var reasons = List<Reason?>(), previous: Size? = none
  for at, change in changes {
    invariant if previous is some(i) {
      i < at and reasons[i] is none and every k in i + 1..at { reasons[k] is not none }
    }

    if change.new_style == change.old_style {
      reasons.push(:same_style)
    } else if previous is some(i) and repeats(change, changes[i], closures) {
      reasons.push(:repeat)
    } else {
      reasons.push(none)
      previous = at
    }
  }

  reasons
}

fn repeats(change: Change, previous: Change, closures: Timeline) -> Bool {
  change.old_style == previous.old_style
    and change.new_style == previous.new_style
    and closures.minutes_outside(Period { start: previous.at, end: change.at }) <= repeat_minutes
}
