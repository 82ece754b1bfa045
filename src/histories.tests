// Orders at one loom whose true changeovers are known, since the logs are written from them.
import random { Rng }
import ./counters { Reading }
import ./helpers { period }
import ./made_up { Logs, style }
import ./periods { Period }

pub data Truth {
  order: Period,      // from the old style's first good cloth to its last
  span: Period,       // the changeover that followed
  earliest_log: Int,  // when the logs first show that the order's last run is of the old style
}

pub data History { logs: Logs, changeovers: List<Truth> }

pub fn other_style(edit rng: Rng, name: Str) -> Text {
  names: List<Text> = ["A", "B", "Twill", "Wide", "Slow"]
  others = names.filter(other => other != name)
  others[rng.below(others.size)]
}

// Four changes, each logged as the loom stops. The counter is read every minute. Each order ends
// with this many repairs, and after each comes a short run that quality approves.
pub fn draw_history(edit rng: Rng, repairs: Int = 0) -> History {
  var logs = Logs {}, changeovers = List<Truth>(), name: Text = "A", order_start = 0
  var picks = List<Int>()  // what the loom wove in each minute so far
  for _ in 0..4 {
    picks.grow_by(60 + rng.below(120), style(name).speed)
    var earliest_log = order_start + 60
    for _ in 0..repairs {
      visit(edit rng, edit logs, edit picks)
      length = 1 + rng.below(59)
      approval = picks.size + rng.below(length)
      logs.approvals.push((approval, name))
      picks.grow_by(length, style(name).speed)
      earliest_log = approval + 1
    }

    stop = picks.size
    next = other_style(edit rng, name)
    logs.changes.push((stop, name, next))
    set_up(edit rng, edit logs, edit picks, next)
    changeovers.push(Truth {
      order: period(order_start, stop),
      span: period(stop, picks.size),
      earliest_log,
    })

    (name, order_start) = (next, picks.size)
  }

  picks.grow_by(61, style(name).speed)
  var count = 0
  for at, woven in picks {
    logs.readings.push(Reading { at, count })
    count += woven
  }

  History { logs, changeovers }
}

// Logs each change at any time from the earliest until the new style is steady.
pub fn History.log_at_any_time(edit self, edit rng: Rng) {
  for index, truth in @changeovers {
    (earliest, latest) = (truth.earliest_log, truth.span.end + 59)
    @logs.changes[index].0 =
      (earliest - 20 + rng.below(latest - earliest + 40)).clamp(earliest, latest)
  }
}

// Waiting, work and short trials, until the style is approved with the loom standing or running.
fn set_up(edit rng: Rng, edit logs: Logs, edit picks: List<Int>, name: Str) {
  picks.grow_by(rng.below(30), 0)
  visit(edit rng, edit logs, edit picks)
  for _ in 0..rng.below(3) {
    picks.grow_by(1 + rng.below(59), style(name).speed)
    if rng.below(2) == 0 { logs.rejections.push((picks.size, name)) }
    visit(edit rng, edit logs, edit picks)
  }

  is_running = rng.below(2) == 0
  if is_running { picks.grow_by(rng.below(60), style(name).speed) }
  logs.approvals.push((picks.size, name))
  if not is_running { picks.grow_by(rng.below(30), 0) }
}

fn visit(edit rng: Rng, edit logs: Logs, edit picks: List<Int>) {
  start = picks.size
  picks.grow_by(1 + rng.below(40), 0)
  logs.visits.push((start, picks.size))
}
