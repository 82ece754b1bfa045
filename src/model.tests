// A slow model of README.md and NOTES.md, which walks through a loom's logs a minute at a time.
// It's for a sound counter that's read every minute, in a mill that never closes and logs no
// repeats.
import ./changeovers { Reason, Rules }
import ./made_up { Logs, style }

// The minutes are work, waiting and trial.
pub type Answer = measured(start: Int, end: Int, minutes: [Int; 3]) | left_out(Reason)

data Run { start: Int, end: Int, cloth: Int = 0, steady_at: Int? = none }

pub fn answers(logs: Logs, rules: Rules, max_idle: Int?) -> List<Answer> {
  var found = List<Answer>(), since = 0, was_approved = true
  for index, (logged, from, to) in logs.changes {
    if from == to {
      found.push(:left_out(:same_style))
      continue
    }

    at = counts_as_logged(logs, (logged, from, to), since, rules)
    next = logs.changes[index + 1..].first_where(((_, a, b)) => a != b)
    until =
      next.map(change => counts_as_logged(logs, change, at, rules)) else logs.readings.size + 100
    answer = {
      start = last_good_cloth(logs, (at, from, to), (since, until), was_approved, rules)
      good = good_minutes(logs, to, (start, until), false)
      if not good.has(true) { fail Reason.not_approved }
      steady = runs(logs, to, good, rules).first_where(run => run.steady_at is not none)
        else fail Reason.not_steady
      if next is some(change)
          and steady.steady_at is some(steady_at)
          and steady_at > counts_as_logged(logs, change, steady.start, rules) {
        fail Reason.not_steady
      }

      minutes = count_minutes(logs, to, start, steady.start)
      var back = max(start - 240, since)
      for (time, name) in logs.approvals {
        if name == from and (time < start or time < at) { back = max(back, time) }
      }

      if count_minutes(logs, from, back, start)[0] > minutes[0] { fail Reason.earlier_work }
      Answer.measured(start, steady.start, minutes)
    } catch reason {
      Answer.left_out(reason)
    }

    (since, was_approved) = if answer is :measured(_, end, _) { (end, true) } else { (at, false) }
    if max_idle is some(limit)
        and answer is :measured(start, end, _)
        and stood_idle(logs, to, (start, end), limit) {
      found.push(:left_out(:stood_idle))
    } else {
      found.push(answer)
    }
  }

  found
}

fn last_good_cloth(
  logs: Logs,
  change: (Int, Text, Text),
  window: (Int, Int),
  was_approved: Bool,
  rules: Rules,
) -> Int {
  (at, from, to) = change
  var found: Int? = none, has_crew_come = false
  for run in runs(logs, from, good_minutes(logs, from, window, was_approved), rules) {
    if run.steady_at is some(steady_at) and steady_at <= at {
      (found, has_crew_come) = (run.end, false)
    } else if found is some(end) and run.start < at {
      (stopped, restarted, _) = stop_in(logs, style(from).speed, end, run.start)
      for minute in stopped..restarted {
        is_repair = logs.approvals.any(((time, name)) => name == from and minute < time < at)
        if has_crew(logs, minute) and not is_repair { has_crew_come = true }
      }

      if not has_crew_come { found = run.end }
    }
  }

  end = found else fail Reason.no_old_cloth
  var is_new_on_loom = false
  for minute in window.0..end {
    if logs.approvals.has((minute, from)) { is_new_on_loom = false }
    if logs.approvals.has((minute, to)) or logs.rejections.has((minute, to)) {
      is_new_on_loom = true
    }
  }

  if is_new_on_loom { fail Reason.no_stop }

  later = runs(logs, from, List.filled_by(at, minute => minute >= end), rules)
  if later.any(run => run.steady_at is not none) { fail Reason.ran_rejected }
  end
}

fn counts_as_logged(logs: Logs, change: (Int, Text, Text), since: Int, rules: Rules) -> Int {
  (logged, _, to) = change
  approval = approved_since(logs, change, since)
  new_runs = runs(logs, to, good_minutes(logs, to, (approval, logged), false), rules)
  if new_runs.any(run => run.steady_at is not none) { logged } else { approval }
}

// When the new style got the approval that it had as the change was logged, or else the logged
// time.
fn approved_since(logs: Logs, change: (Int, Text, Text), since: Int) -> Int {
  (logged, from, to) = change
  var found = logged
  for minute in since..logged {
    if logs.approvals.has((minute, from)) { found = logged }
    if logs.approvals.has((minute, to)) { found = min(found, minute) }
    if logs.rejections.has((minute, to)) { found = logged }
  }

  found
}

// Whether the style stood approved in each minute, until the window ends.
fn good_minutes(logs: Logs, name: Str, window: (Int, Int), was_approved: Bool) -> List<Bool> {
  var good = List.filled(window.0, false), is_good = was_approved
  for minute in window.0..window.1 {
    if logs.approvals.any(((at, each)) => at == minute and each == name) { is_good = true }
    if logs.rejections.any(((at, each)) => at == minute and each == name) { is_good = false }
    good.push(is_good)
  }

  good
}

fn runs(logs: Logs, name: Str, good: [Bool], rules: Rules) -> List<Run> {
  var found = List<Run>(), has_ended = true
  speed = style(name).speed
  for minute, is_good in good {
    if not is_good { has_ended = true }
    if not is_good or 2 * picks_in(logs, minute) < speed { continue }

    if not has_ended {
      (start, end, lost) = stop_in(logs, speed, found[found.size - 1].end, minute)
      has_ended = lost > 100 * rules.max_stop + 5 or has_crew_in(logs, start, end)
    }

    if has_ended { found.push(Run { start: minute, end: minute }) }
    has_ended = false
    edit run = found[found.size - 1]
    while run.end <= minute {
      run.cloth += min(picks_in(logs, run.end) * 100 / speed, 100)
      run.end += 1
      if run.steady_at is none and run.cloth >= rules.steady * 100 { run.steady_at = run.end }
    }
  }

  found
}

// The loom ran in the minutes `from - 1` and `to`. This gives the start and the end of the stop
// between them, and how many hundredths of a minute it lost.
fn stop_in(logs: Logs, speed: Int, from: Int, to: Int) -> (Int, Int, Int) {
  (earlier, later) = (running_from(logs, speed, from - 2, -1), running_from(logs, speed, to + 1, 1))
  own = max(picks_in(logs, from - 1), picks_in(logs, to))
  (before, after) = (usual_rate(earlier + later) else own, usual_rate(later + earlier) else own)
  (first, last) = (lost_in(logs, from - 1, before), lost_in(logs, to, after))
  var lost = first + last
  for minute in from..to { lost += lost_in(logs, minute, min(before, after)) }
  if from == to and lost < 95 { return (from, to, 0) }
  (from - (first + 5) / 100, to + (last + 5) / 100, lost)
}

// The picks of up to four running minutes in a row.
fn running_from(logs: Logs, speed: Int, start: Int, step: Int) -> List<Int> {
  var found = List<Int>(), minute = start
  while found.size < 4 and minute >= 0 and 2 * picks_in(logs, minute) >= speed {
    found.push(picks_in(logs, minute))
    minute += step
  }

  found
}

fn usual_rate(picks: [Int]) -> Int? { picks.first_items(4).sorted().get(min(picks.size, 4) / 2) }

fn lost_in(logs: Logs, minute: Int, rate: Int) -> Int {
  max(100 - 100 * picks_in(logs, minute) / rate, 0)
}

fn count_minutes(logs: Logs, name: Str, start: Int, end: Int) -> [Int; 3] {
  var work = 0, waiting = 0, trial = 0
  for minute in start..end {
    if 2 * picks_in(logs, minute) >= style(name).speed {
      trial += 1
    } else if has_crew(logs, minute) {
      work += 1
    } else {
      waiting += 1
    }
  }

  [work, waiting, trial]
}

// Whether the loom stood still with no crew for more than `limit` minutes in a row.
fn stood_idle(logs: Logs, name: Str, span: (Int, Int), limit: Int) -> Bool {
  for start in span.0..span.1 - limit {
    if count_minutes(logs, name, start, start + limit + 1) == [0, limit + 1, 0] { return true }
  }

  false
}

fn picks_in(logs: Logs, minute: Int) -> Int {
  later = logs.readings.get(minute + 1) else return 0
  later.count - logs.readings[minute].count
}

fn has_crew(logs: Logs, minute: Int) -> Bool {
  logs.visits.any(((start, end)) => start <= minute < end)
}

fn has_crew_in(logs: Logs, start: Int, end: Int) -> Bool {
  logs.visits.any(((from, to)) => max(from, start) < min(to, end))
}
