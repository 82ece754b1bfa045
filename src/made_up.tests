// Made-up logs of one loom, whose time begins at minute 0.
import random { Rng }
import ./counters { Counter, Reading }
import ./helpers { period, timeline }
import ./mill { Change, Loom, Mill, Style }
import ./periods { Minute }
import ./quality { Verdicts }
import ./visits { crew_time }

pub data Logs {
  readings: List<Reading> = [],
  changes: List<(Minute, Text, Text)> = [],
  approvals: List<(Minute, Text)> = [],
  rejections: List<(Minute, Text)> = [],
  visits: List<(Minute, Minute)> = [],
  closures: List<(Minute, Minute)> = [],
}

pub fn style(name: Str) -> Style {
  plain = Style { name, yarn: name, width: 190, pattern: "plain", speed: 500 }
  match name {
    "Twill" => Style { ..plain, yarn: "A", pattern: "twill", speed: 600 }
    "Wide" => Style { ..plain, width: 280, speed: 350 }
    "Slow" => Style { ..plain, speed: 200 }
    else => plain
  }
}

pub fn Logs.mill(self) -> Mill {
  var verdicts = Map<Text, Verdicts>()
  for (at, name) in @approvals { verdicts.get_or_insert(name, Verdicts {}).approvals.push(at) }
  for (at, name) in @rejections {
    verdicts.get_or_insert(name, Verdicts {}).rejections.push(at)
  }

  changes = @changes.map(((at, a, b)) => Change { at, old_style: style(a), new_style: style(b) })
  closures = timeline(@closures)
  crew = crew_time(@visits.map(((start, end)) => period(start, end)), closures)
  loom = Loom { name: "T1", counter: Counter(@readings), changes, verdicts, crew }
  Mill { looms: [loom], closures }
}

// Three changes in a mill that never closes. They're logged early and late, among trials, stops,
// visits and verdicts in any order, so that most can be measured but many can't.
pub fn draw_logs(edit rng: Rng, read_every: Int) -> Logs {
  names: List<Text> = ["A", "B", "Twill", "Wide"]
  var logs = Logs {}, picks = List<Int>(), name = names[rng.below(names.size)]
  for order in 0..4 {
    if order > 0 {
      others = names.filter(other => other != name)
      next = if rng.below(10) == 0 { name } else { others[rng.below(others.size)] }
      logs.changes.push((picks.size - 20 + rng.below(60), name, next))
      name = next
      picks.grow_by(rng.below(40), 0)
      for _ in 0..rng.below(8) { draw_event(edit rng, edit logs, edit picks, name) }
      if rng.below(8) > 0 { logs.approvals.push((picks.size + rng.below(20), name)) }
    }

    for _ in 0..3 {
      picks.grow_by(20 + rng.below(70), style(name).speed * (80 + rng.below(25)) / 100)
      draw_event(edit rng, edit logs, edit picks, name)
    }
  }

  var count = 0
  for at, woven in picks {
    if at % read_every == 0 { logs.readings.push(Reading { at, count }) }
    count += woven
  }

  logs
}

// `picks` has what the loom wove in each minute so far.
fn draw_event(edit rng: Rng, edit logs: Logs, edit picks: List<Int>, name: Str) {
  now = picks.size
  match rng.below(10) {
    0 | 1 | 2 => picks.grow_by(rng.below(8), 0)
    3 => picks.grow_by(rng.below(70), style(name).speed)
    4 => logs.visits.push((now - rng.below(10), now + rng.below(30)))
    5 | 6 => {
      picks.grow_by(rng.below(20), 0)
      logs.visits.push((now, picks.size))
    }
    7 | 8 => logs.approvals.push((now, name))
    else => {
      logs.rejections.push((now, name))
      if rng.below(4) > 0 { logs.approvals.push((now + rng.below(10), name)) }
    }
  }
}

// The same logs, had the mill closed for a while as minute `at` was about to begin. Visits are left
// open over the closure, and a reading that's due just then is taken at closing or at opening.
pub fn Logs.with_closure(self, at: Minute, minutes: Int, reads_at_closing: Bool) -> Logs {
  last_unmoved = if reads_at_closing { at } else { at - 1 }
  Logs {
    readings: @readings.map(each => Reading { ..each, at: moved(each.at, last_unmoved, minutes) }),
    changes: @changes.map(((time, a, b)) => (moved(time, at - 1, minutes), a, b)),
    approvals: @approvals.map(((time, name)) => (moved(time, at - 1, minutes), name)),
    rejections: @rejections.map(((time, name)) => (moved(time, at - 1, minutes), name)),
    visits: @visits.map(
      ((start, end)) => (moved(start, at - 1, minutes), moved(end, at - 1, minutes))
    ),
    closures: @closures.map(
      ((start, end)) => (moved(start, at - 1, minutes), moved(end, at - 1, minutes))
    ) + [(at, at + minutes)],
  }
}

fn moved(time: Minute, last_unmoved: Int, minutes: Int) -> Minute {
  if time > last_unmoved { time + minutes } else { time }
}
