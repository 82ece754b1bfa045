import random { Rng }
import ./cells { start_of }
import ./counters { Reading }
import ./helpers { period, timeline, usual }
import ./histories { History, draw_history, other_style }
import ./made_up { Logs, draw_logs, style }
import ./model
import ./readings { LoggedReading, in_whole_minutes }
import ./spells { Spell, count_at, readings_at, spells_of, steps }

// What happened at one loom.
data Story {
  weaving: List<(Minute, Minute)>,
  changes: List<(Minute, Text, Text)> = [(110, "A", "B")],
  approvals: List<(Minute, Text)> = [],
  rejections: List<(Minute, Text)> = [],
  visits: List<(Minute, Minute)> = [],
  closures: List<(Minute, Minute)> = [],
  unread: List<(Minute, Minute)> = [],
  read_every: Int = 1,
  jump_at: Minute? = none,
  length: Int = 1000,
}

fn within(pairs: [(Minute, Minute)], minute: Int) -> Bool {
  pairs.any(((start, end)) => start <= minute < end)
}

fn Story.mill(self) -> Mill {
  var spells = spells_of(@weaving, 60 * 500)
  if @jump_at is some(at) { spells += spells_of([(at - 1, at)], 60 * 1_000_000) }
  minutes = steps(0, @length, @read_every).filter(at => not within(@unread, at))
  Logs {
    readings: readings_at(minutes, spells),
    changes: @changes,
    approvals: @approvals,
    rejections: @rejections,
    visits: @visits,
    closures: @closures,
  }.mill()
}

fn Story.spans(self) -> Text { describe_spans(@mill()) }

// Each changeover's span, or why it was left out.
fn describe_spans(mill: Mill) -> Text {
  rebuild(mill, usual)
    .map(changeover => match changeover.outcome {
      :measured(found) => "{found.minutes.span.start}-{found.minutes.span.end}"
      :left_out(reason) => "{reason.name}"
    })
    .join(" ")
}

const simple = Story { weaving: [(0, 100), (300, 1000)], approvals: [(200, "B")] }

test "a change may be logged early or late" {
  story = Story { ..simple, visits: [(120, 150)], weaving: [(0, 100), (150, 160), (300, 1000)] }
  expect Story { ..story, changes: [(each(60, 100, 155, 250, 359), "A", "B")] }.spans() == "100-300"
}

test "a change may be logged an hour into the old run, though the next reading is later" {
  story = Story { ..simple, read_every: 25 }
  expect Story { ..story, changes: [(60, "A", "B")] }.spans() == "100-300"
  expect Story { ..story, changes: [(59, "A", "B")] }.spans() == "no_old_cloth"
}

test "a trial that's a minute short doesn't end the changeover, though it's approved" {
  expect Story { ..simple, weaving: [(0, 100), (200, 259), (300, 1000)] }.spans() == "100-300"
  expect Story { ..simple, weaving: [(0, 100), (200, 260), (300, 1000)] }.spans() == "100-200"
}

test "trials don't add up to a steady run" {
  trials = Story { ..simple, weaving: [(0, 100), (200, 240), (243, 290)], visits: [(190, 290)] }
  expect trials.spans() == "not_steady"
}

test "a long run is a trial until it's approved" {
  expect Story { ..simple, approvals: [(500, "B")] }.spans() == "100-500"
}

test "a rejection reopens a changeover only until the run is steady" {
  story = Story { ..simple, approvals: [(200, "B"), (500, "B")] }
  expect Story { ..story, rejections: [(359, "B")] }.spans() == "100-500"
  expect Story { ..story, rejections: [(360, "B")] }.spans() == "100-300"
}

test "a rejection ends a run, however soon the cloth is approved again" {
  story = Story { ..simple, rejections: [(330, "B")] }
  expect Story { ..story, approvals: [(200, "B"), (331, "B")] }.spans() == "100-331"

  // This loom weaves rejected cloth all through a closure, which has no open minutes.
  expect Story { ..story, approvals: [(200, "B"), (800, "B")], closures: [(330, 800)] }.spans()
    == "100-800"

  expect Story { ..simple, rejections: [(50, "A")], approvals: [(51, "A"), (200, "B")] }.spans()
    == "no_old_cloth"
}

test "a short last run of the old order is good cloth, unless it's rejected" {
  story = Story { ..simple, weaving: [(0, 70), (90, 100), (300, 1000)] }
  expect story.spans() == "100-300"
  expect Story { ..story, rejections: [(95, "A")] }.spans() == "95-300"
}

test "a paused visit doesn't end a run, but overtime does" {
  story = Story { ..simple, weaving: [(0, 100), (300, 330), (500, 1000)], closures: [(330, 500)] }
  expect Story { ..story, visits: [(320, 510)] }.spans() == "100-300"
  expect Story { ..story, visits: [(320, 499)] }.spans() == "100-500"
}

test "one changeover follows another" {
  story = Story {
    weaving: [(0, 100), (300, 500), (700, 1000)],
    changes: [(110, "A", "B"), (320, "B", "B"), (510, "B", "A")],
    approvals: [(10, "A"), (200, "B"), (750, "A")],
  }

  expect story.spans() == "100-300 same_style 500-750"
  expect Story { ..story, approvals: [(750, "A")] }.spans()
    == "not_approved same_style no_old_cloth"
  expect Story { ..story, unread: [(0, 90)] }.spans() == "no_old_cloth same_style 500-750"
}

test "what the logs can't show is left out" {
  expect Story { ..simple, unread: [(0, 1001)] }.spans() == "no_readings"
  expect Story { ..simple, approvals: [(200, "C")] }.spans() == "not_approved"
  expect Story { ..simple, length: 359 }.spans() == "not_steady"
  expect Story { ..simple, weaving: [(0, 1000)] }.spans() == "no_stop"
  expect Story { ..simple, changes: [(500, "A", "B")] }.spans() == "no_stop"
  expect Story { ..simple, unread: [each((65, 100), (280, 320), (310, 400))] }.spans()
    == "counter_gap"
  expect Story { ..simple, jump_at: 250 }.spans() == "counter_jump"

  ignored = Story { ..simple, weaving: [(0, 180), (300, 1000)], rejections: [(70, "A")] }
  expect Story { ..ignored, changes: [(190, "A", "B")] }.spans() == "ran_rejected"
}

test "an adjustment between two readings still ends a trial" {
  // Each half hour from minute 210 on has at least 15 minutes of weaving.
  story = Story {
    ..simple,
    weaving: [(0, 90), (210, 225), (240, 260), (270, 1000)],
    visits: [(100, 270)],
    read_every: 30,
  }

  expect story.spans() == "90-270"
}

test "a closure between two readings doesn't hide an adjustment" {
  // From minute 210 to 270 the loom loses 4 minutes before the closure, and 4 after it.
  story = Story {
    ..simple,
    weaving: [(0, 90), (210, 221), (259, 1000)],
    visits: [(100, 259)],
    closures: [(225, 255)],
    unread: [(225, 255)],
    read_every: 30,
  }

  expect story.spans() == "90-270"
}

test "an earlier order of the new style doesn't leave a change out" {
  expect Story { ..simple, approvals: [(-40_000, "B"), (-20_000, "A"), (200, "B")] }.spans()
    == "100-300"
}

test "a change may be logged after the approval, while the new style runs" {
  story = Story { weaving: [(0, 100), (200, 1000)], visits: [(100, 200)], approvals: [(215, "B")] }

  expect Story { ..story, changes: [(each(260, 274), "A", "B")] }.spans() == "100-215"
  expect Story { ..story, changes: [(275, "A", "B")] }.spans() == "no_stop"
  expect Story { ..simple, changes: [(310, "A", "B")] }.spans() == "100-300"
}

test "a counter fault in one changeover doesn't leave out all the later ones" {
  story = Story {
    weaving: [(0, 100), (200, 400), (500, 700), (800, 1000)],
    changes: [(210, "A", "B"), (510, "B", "C"), (810, "C", "A")],
    approvals: [(200, "B"), (500, "C"), (800, "A")],
    jump_at: 150,
  }

  expect story.spans() == "counter_jump 400-500 700-800"
}

test "old cloth that quality approves after a repair isn't a trial of the new style" {
  story = Story {
    weaving: [(0, 100), (200, 250), (400, 1000)],
    changes: [(260, "A", "B")],
    visits: [(100, 200), (260, 400)],
  }

  expect Story { ..story, approvals: [(each(200, 230), "A"), (400, "B")] }.spans() == "250-400"

  // The crew worked on after this approval, and may have changed the style.
  expect Story { ..story, approvals: [(199, "A"), (400, "B")] }.spans() == "100-400"
}

test "a fast old style's last cloth, spread over a closure, doesn't make a short trial steady" {
  // The old style weaves until the mill closes at 90, and the new one has a trial of 15 minutes.
  counts = [(0, 0), (30, 15_000), (60, 30_000), (180, 45_000), (195, 48_000), (400, 48_000)]
  logs = Logs {
    readings: counts.map(((at, count)) => Reading { at, count }),
    changes: [(90, "A", "Slow")],
    approvals: [(90, "Slow")],
    closures: [(90, 180)],
  }

  expect rebuild(logs.mill(), usual)[0].outcome == :left_out(:counter_gap)
}

test "a fast new style's trial, spread over a closure, isn't the last good cloth" {
  // The old style stops at 60, and the new one has a trial from 200 until the mill closes at 230.
  counts = [
    (0, 0),
    (30, 6000),
    (60, 12_000),
    (200, 12_000),
    (330, 27_000),
    (400, 27_000),
    (430, 42_000),
    (460, 57_000),
  ]
  logs = Logs {
    readings: counts.map(((at, count)) => Reading { at, count }),
    changes: [(390, "Slow", "A")],
    approvals: [(400, "A")],
    visits: [(60, 200)],
    closures: [(230, 330)],
  }

  expect rebuild(logs.mill(), usual)[0].outcome == :left_out(:counter_gap)
}

type Step = Int where 1 <= it <= 30
type Short = Int where 1 <= it <= 59

test "wherever the readings fall, a short trial ends nothing, and each end is within half a step" (
  read_every: Step,
  offset: Step,
  trials: [Short; 3],
) {
  start = 100 + offset
  var weaving: List<(Minute, Minute)> = [(0, start)], end = 200 + offset
  for trial in trials {
    weaving.push((end, end + trial))
    end += trial + read_every + 6  // A stop of this length always shows in the readings.
  }

  weaving.push((end, 1000))
  :measured(found) = rebuild(Story { ..simple, weaving, read_every }.mill(), usual)[0].outcome
    else panic("it was left out")
  expect 2 * (found.minutes.span.start - start).abs() <= read_every
  expect 2 * (found.minutes.span.end - end).abs() <= read_every
}

test "agrees with a model that goes minute by minute" (seed: u32) {
  var rng = random.new(seed)
  logs = draw_logs(edit rng, 1)
  rules = Rules { ..usual, steady: 20 + rng.below(50), max_stop: 1 + rng.below(8) }
  max_idle: IdleLimit? = each(none, some(rng.below(40)))
  rebuilt = leave_out_idle(rebuild(logs.mill(), rules), max_idle)
  found = rebuilt.map(changeover => match changeover.outcome {
    :measured(Measured { minutes, .. }) => model.Answer.measured(
      minutes.span.start,
      minutes.span.end,
      [minutes.work, minutes.waiting, minutes.trial],
    )
    :left_out(reason) => model.Answer.left_out(reason)
  })

  expect found == model.answers(logs, rules, max_idle)
}

// Each changeover's span, or none if it was left out.
fn spans_in(logs: Logs) -> List<Period?> {
  rebuild(logs.mill(), usual).map(changeover => changeover.minutes()?.span)
}

fn true_spans(history: History) -> List<Period?> {
  history.changeovers.map(truth => some(truth.span))
}

test "verdicts on other styles don't matter once the style on the loom is approved again" (
  seed: u32,
) {
  var rng = random.new(seed)
  var history = draw_history(edit rng)
  for index, truth in copy history.changeovers {
    name = history.logs.changes[index].1
    since = if index == 0 { -1000 } else { truth.order.start }
    approval = truth.order.end - 1 - rng.below(truth.order.end - since - 1)
    history.logs.approvals.push((approval, name))
    for _ in 0..3 {
      verdict = (since + rng.below(approval - since), other_style(edit rng, name))
      if rng.below(2) == 0 {
        history.logs.approvals.push(verdict)
      } else {
        history.logs.rejections.push(verdict)
      }
    }
  }

  expect spans_in(history.logs) == true_spans(history)
}

test "a changeover is found wherever README.md lets it be logged" (seed: u32) {
  var rng = random.new(seed)
  var history = draw_history(edit rng, repairs: each(0, 1, 2))
  history.log_at_any_time(edit rng)
  expect spans_in(history.logs) == true_spans(history)
}

test "a fault in the logs only leaves out the changeovers that it touches" (seed: u32) {
  var rng = random.new(seed)
  var history = draw_history(edit rng)
  history.log_at_any_time(edit rng)
  var expected = true_spans(history)
  faulty = rng.below(expected.size - 1)
  expected[faulty] = none
  if rng.below(2) == 0 {
    jump_at = history.changeovers[faulty].span.end
    for edit reading in history.logs.readings[jump_at..] { reading.count += 1_000_000 }
  } else {
    // Without its approval, the order has no good cloth for the next changeover to begin from.
    _ = history.logs.approvals.remove(faulty)
    expected[faulty + 1] = none
  }

  expect spans_in(history.logs) == expected
}

// The loom weaves on through these closures, as it would in overtime, but the counter isn't read.
test "neither end of a changeover rests on closed time between readings too far apart" (seed: u32) {
  var rng = random.new(seed)
  history = draw_history(edit rng)
  var logs = copy history.logs
  for truth in history.changeovers {
    last_read = [truth.span.start, truth.span.end][rng.below(2)] - 40 + rng.below(60)
    closing = last_read + rng.below(30)
    opening = last_read + usual.max_gap + 1 + rng.below(30)
    logs.readings.retain(reading => not (last_read < reading.at < opening))
    logs.closures.push((closing, opening))
  }

  for changeover in rebuild(logs.mill(), usual) {
    :measured(found) = changeover.outcome else continue
    expect not within(logs.closures, found.minutes.span.start - 1)
    expect found.steady_run.stretches.all(each => not within(logs.closures, each.period.start))
  }
}

// The plan is made from the measured changeovers alone, so it stays the same too.
test "repeats are listed, and every other change comes out as if they weren't there" (seed: u32) {
  var rng = random.new(seed)
  logs = draw_logs(edit rng, 5).with_closure(rng.below(900), rng.below(1440), true)
  changes = logs.changes.filter(((_, from, to)) => from != to)
  var repeats = List<(Minute, Text, Text)>()
  for index, (logged, from, to) in changes {
    var open = 0
    for at in logged + 1..(changes.get(index + 1).map(next => next.0) else logged + 2000) {
      if not within(logs.closures, at - 1) { open += 1 }
      if open > 480 or logs.changes.any(change => change.0 == at) { continue }
      if rng.below(if open is 1 | 480 { 2 } else { 200 }) == 0 { repeats.push((at, from, to)) }
    }
  }

  found = rebuild(Logs { ..logs, changes: (logs.changes + repeats).sorted() }.mill(), usual)
  expect found.filter(each => not is_called_repeat(each)) == rebuild(logs.mill(), usual)
  expect found.filter(is_called_repeat).map(each => each.change.at) == repeats.map(each => each.0)
}

fn is_called_repeat(changeover: Changeover) -> Bool {
  changeover.outcome is :left_out(why) and why.message == "it repeats the change logged before it"
}

test "a repeat is found past rows whose style stayed the same, but not past another change" {
  story = Story {
    weaving: [(0, 100), (200, 300), (350, 450), (500, 1000)],
    approvals: [(200, "B"), (350, "A"), (500, "B")],
    changes: [
      (110, "A", "B"),
      (111, "B", "B"),
      (112, "B", "B"),
      (113, "A", "B"),
      (310, "B", "A"),
      (460, "A", "B"),
    ],
  }

  expect story.spans() == "100-200 same_style same_style repeat 300-350 450-500"
}

test "a repeat has both styles the same, and its change needn't have been measured" {
  story = Story { ..simple, approvals: [] }
  expect Story { ..story, changes: [(110, "A", "B"), (120, "A", "B")] }.spans()
    == "not_approved repeat"
  expect Story { ..story, changes: [(110, "A", "B"), (120, "A", "C"), (130, "B", "C")] }.spans()
    == "not_approved no_old_cloth no_old_cloth"
}

test "a change logged after a long trial is left out just when it would lose most of its work" (
  seed: u32,
) {
  var rng = random.new(seed)
  setup = 1 + rng.below(100)
  adjustment = [0, setup - 1, setup, rng.below(100)][rng.below(4)]
  trial = (100 + setup, 160 + setup + rng.below(81))
  steady = trial.1 + adjustment + 10
  logged = trial.1 + rng.below(adjustment + 10)
  story = Story {
    weaving: [(0, 100), trial, (steady, 1000)],
    changes: [(logged, "A", "B")],
    approvals: [(steady, "B")],
    visits: [(100, trial.0), (trial.1, trial.1 + adjustment)],
  }

  work = rebuild(story.mill(), usual)[0].minutes()?.work
  expect work == if setup > adjustment { none } else { some(adjustment) }
}

test "every other reason comes before earlier work" {
  story = Story { ..simple, weaving: [(20, 100), (300, 1000)], visits: [(0, 20)] }
  expect story.spans() == "earlier_work"
  expect Story { ..story, jump_at: 250 }.spans() == "counter_jump"
  expect Story { ..story, unread: [(280, 320)] }.spans() == "counter_gap"
  expect Story { ..story, length: 359 }.spans() == "not_steady"
}

// Each story adds one fault to the one before it.
test "a jump wins over a gap, then the next change, a gap over the setup and earlier work" {
  var story = Story {
    weaving: [(20, 150), (200, 240), (300, 1000)],
    changes: [(150, "A", "B"), (380, "B", "Twill")],
    approvals: [(200, "B"), (290, "Twill")],
    visits: [(0, 20), (50, 51)],
  }

  expect story.spans().starts_with("earlier_work ")
  story.unread.push((30, 70))
  expect story.spans().starts_with("counter_gap ")
  story.approvals.push((330, "Twill"))
  expect story.spans().starts_with("not_steady ")
  story.unread.push((205, 240))
  expect story.spans().starts_with("counter_gap ")
  story.jump_at = 250
  expect story.spans().starts_with("counter_jump ")
}

test "a change that's already left out keeps its reason, however long the loom stood" {
  story = Story { ..simple, weaving: [(20, 100), (300, 1000)], visits: [(0, 20)] }
  expect leave_out_idle(rebuild(story.mill(), usual), 0)[0].outcome == :left_out(:earlier_work)
}

test "an approval before the last good cloth or the logged time ends the look back" {
  story = Story { ..simple, weaving: [(20, 100), (300, 1000)], visits: [(0, 20)] }
  (logged, later) = each((110, 110), (85, 100))
  spans = [later - 1, later].map(at => {
    Story { ..story, changes: [(logged, "A", "B")], approvals: [(at, "A"), (200, "B")] }.spans()
  })

  expect spans == ["100-300", "earlier_work"]
}

test "the previous changeover's work isn't earlier work, though it came after the approval" {
  story = Story {
    weaving: [(0, 100), (300, 400), (500, 1000)],
    changes: [(110, "A", "B"), (410, "B", "A")],
    approvals: [(200, "B"), (500, "A")],
    visits: [(100, 300)],
  }

  expect story.spans() == "100-300 400-500"
}

test "a gap in the readings may leave a changeover out, but never gives it another span" (
  seed: u32,
) {
  var rng = random.new(seed)
  var history = draw_history(edit rng)
  if each(false, true) { history.log_at_any_time(edit rng) }
  for truth in copy history.changeovers {
    last_read = truth.span.start - 150 + rng.below(180)
    next_read = last_read + usual.max_gap + 1 + rng.below(200)
    if rng.below(2) == 0 {
      history.logs.readings.retain(reading => not (last_read < reading.at < next_read))
    }
  }

  for index, span in spans_in(history.logs) {
    expect span is none or span == history.changeovers[index].span
  }
}

// The loom never stops before minute 600, so the look back begins at 360 or at an approval.
test "a gap in the old order counts if it has the crew, and is after the log or in the look back" (
  seed: u32,
) {
  var rng = random.new(seed)
  logged = [610, 100 + rng.below(500)][rng.below(2)]
  approval = [0, rng.below(600)][rng.below(2)]
  look_back = max(360, approval)
  next_read = ([logged, look_back, rng.below(600)][rng.below(3)] + rng.below(2)).clamp(100, 599)
  last_read = next_read - usual.max_gap - 1 - rng.below(60)
  call = [last_read - 1, last_read, next_read - 1, next_read][rng.below(4)]
  story = Story {
    weaving: [(0, 600), (700, 1000)],
    changes: [(logged, "A", "B")],
    approvals: [(approval, "A"), (700, "B")],
    visits: [(call, call + 1), (600, 700)],
    unread: [(last_read + 1, next_read)],
  }

  counts = last_read <= call < next_read and (next_read > logged or next_read > look_back)
  expect story.spans() == if counts { "counter_gap" } else { "600-700" }
}

// B's only cloth is a sample or a short order. Twill is steady 72 minutes after it starts.
test "a changeover is over before the next style's cloth, however late that change is logged" (
  seed: u32,
) {
  var rng = random.new(seed)
  stop = 201 + rng.below(80)
  restart = stop + 10 + rng.below(60)
  approval = restart - rng.below(10)
  story = Story {
    weaving: [(0, 100), (200, stop), (restart, 1000)],
    changes: [(100, "A", "B"), (stop + rng.below(restart + 72 - stop), "B", "Twill")],
    approvals: [(200, "B"), (approval, "Twill")],
    visits: [(100, 200), (stop, restart)],
  }

  expect story.spans()
    == if stop < 260 { "not_steady no_old_cloth" } else { "100-200 {stop}-{restart}" }
}

test "a steady run has to be over by the next style's second approval too" {
  story = Story {
    weaving: [(0, 100), (200, 240), (300, 1000)],
    changes: [(100, "A", "B"), (380, "B", "Twill")],
    approvals: [(200, "B"), (290, "Twill"), (330, "Twill")],
    visits: [(100, 200), (240, 300)],
  }

  expect story.spans() == "not_steady no_stop"
}

// The new style is first approved at 180, as it has a trial, and is rejected at 210. It's approved
// again at 270, and is steady at 330 unless there's a fault.
test "a counter fault leaves a change out or does no harm, whichever style is faster" (seed: u32) {
  var rng = random.new(seed)
  old_name = ["Twill", "Wide", "Slow"][rng.below(3)]
  new_name = other_style(edit rng, old_name)
  (old_speed, speed) = (style(old_name).speed, style(new_name).speed)
  step = [1, 5, 15, 30][rng.below(4)]
  fault = [180 - step, 180, 330 - step, 330, 150 + step * rng.below(240 / step)][rng.below(5)]
  limit = 2 * step * if fault < 180 { max(old_speed, speed) } else { speed }
  picks = limit + [0, 1, 1 + rng.below(limit)][rng.below(3)]
  var readings = List<Reading>(), count = 0
  for at in 0..=600 by step {
    readings.push(Reading { at, count })
    if at == fault {
      count += picks
    } else if at < 90 {
      count += step * old_speed
    } else if 150 <= at < 210 or at >= 270 {
      count += step * speed
    }
  }

  logs = Logs {
    readings,
    changes: [(90, old_name, new_name)],
    approvals: [(180, new_name), (270, new_name)],
    rejections: [(210, new_name)],
  }

  match rebuild(logs.mill(), usual)[0].outcome {
    :measured(found) => {
      expect picks == limit or fault >= 330
      expect found.minutes.span.start == 90 and found.minutes.span.end == 270
    }
    :left_out(reason) => expect reason == :counter_jump and picks > limit and fault < 330
  }
}

// A loom weaves A until minute 600 and B from 720, but for one stop.
data Stoppage {
  picks_an_hour: Int,  // where the styles' speed is 30,000
  at: Minute,
  open_minutes: Int,
  closed: (Minute, Minute),  // within the stop
  step: Int,                 // the minutes between readings
  seconds: List<Int>,        // how late the readings are, in turn
  is_read_while_closed: Bool,
}

fn draw_stoppage(edit rng: Rng, open_minutes: Int) -> Stoppage {
  at = [240, 750][rng.below(2)] + rng.below(15)
  closing = at + rng.below(open_minutes + 1)
  second = [-2, rng.below(60)][rng.below(2)]
  rates = [30_000, 24_600, 16_500 + rng.below(13_500), 30_000 + rng.below(15_000)]
  Stoppage {
    picks_an_hour: rates[rng.below(4)],
    at,
    open_minutes,
    closed: (closing, closing + [0, 0, 60][rng.below(3)]),
    step: [1, 2, 3, 5, 5, 10, 15][rng.below(7)],
    seconds: if rng.below(2) == 0 { [0] } else { List.filled_by(7, _ => second + rng.below(5)) },
    is_read_while_closed: rng.below(2) == 0,
  }
}

fn Stoppage.restart(self) -> Minute { @at + @open_minutes + @closed.1 - @closed.0 }

// The change is logged early, so that a stop that ends A's run shows in the span too.
fn Stoppage.span(self, max_stop: Size, visits: [(Minute, Minute)] = []) -> Period {
  weaving = timeline([(@at, @restart()), (600, 720)]).outside(period(-1, 1021))
  spells = spells_of(weaving.map(each => (each.start, each.end)), @picks_an_hour)
  var logged = List<LoggedReading>()
  for due in 0..1020 by @step {
    if not @is_read_while_closed and @closed.0 < due < @closed.1 { continue }
    second = 60 * due + @seconds[due % @seconds.size]
    count = count_at(second, spells)
    logged.push(LoggedReading { line: due, at: start_of(0) + 1s * second, count })
  }

  logs = Logs {
    readings: in_whole_minutes(logged, timeline([@closed])).map(((_, reading)) => reading),
    changes: [(180, "A", "B")],
    approvals: [(720, "B")],
    visits: visits + [(600, 700)],
    closures: [@closed],
  }

  rebuild(logs.mill(), Rules { ..usual, max_stop })[0].minutes()?.span else panic("it was left out")
}

// Whether the changeover began or ended at the stop, as nearly as the readings can show. An
// estimate shares a pair of readings' picks with the next pair.
fn Stoppage.is_an_end_of(self, span: Period) -> Bool {
  (truth, found) = if @at < 600 { (@at, span.start) } else { (@restart(), span.end) }
  error = Period { start: min(truth, found), end: max(truth, found) }
  timeline([@closed]).minutes_outside(error) <= if @seconds == [0] { @step } else { 2 * @step + 1 }
}

test "a stop of up to --max-stop changes nothing, at any pace and wherever the readings fall" (
  seed: u32,
) {
  var rng = random.new(seed)
  max_stop = [5, 1 + rng.below(12)][rng.below(2)]
  stoppage = draw_stoppage(edit rng, [max_stop, 1 + rng.below(max_stop)][rng.below(2)])
  span = stoppage.span(max_stop)
  blur = if stoppage.seconds == [0] { 0 } else { stoppage.step + 1 }
  expect (span.start - 600).abs() <= blur and (span.end - 720).abs() <= blur
}

test "a longer stop or an attended one ends a run, if it's longer than the readings are apart" (
  seed: u32,
) {
  var rng = random.new(seed)
  length = [6, 2 + rng.below(20)][rng.below(2)]
  stoppage = draw_stoppage(edit rng, length)
  if length <= stoppage.step { return }

  expect stoppage.is_an_end_of(stoppage.span(length - 1))

  // The crew calls for the stop's first or last minute, which only whole-minute readings can place.
  call = [stoppage.at, stoppage.restart() - 1][rng.below(2)]
  if stoppage.seconds == [0] and not within([stoppage.closed], call) {
    expect stoppage.is_an_end_of(stoppage.span(length, [(call, call + 1)]))
  }
}

test "the cloth around a brief stop counts toward a steady run, wherever the readings fall" {
  (step, stop) = (each(1, 2, 5, 10), each(330..340))
  (picks_a_minute, expected) = each((400, "100-300"), (399, "not_steady"))
  spells = spells_of([(0, 100), (300, stop), (stop + 5, 380)], 60 * picks_a_minute)
  readings = readings_at(steps(0, 399, step), spells)
  logs = Logs { readings, changes: [(110, "A", "B")], approvals: [(200, "B")] }
  expect describe_spans(logs.mill()) == expected
}

test "a long stop shows though an estimate cuts up the pair of readings that it begins in" {
  stoppage = Stoppage {
    picks_an_hour: 30_000,
    at: 253,
    open_minutes: 20,
    closed: (0, 0),
    step: 5,
    seconds: [-2, 0, 1, -1, 2, 1, -1],
    is_read_while_closed: true,
  }

  expect stoppage.is_an_end_of(stoppage.span(19))

  // Here two of the readings fall in one minute.
  brief = Stoppage { ..stoppage, at: 764, open_minutes: 2, step: 1, seconds: [-1, -1, 0, -2, 0] }
  expect brief.is_an_end_of(brief.span(1))
}

test "the crew attends the old style's stop in the minutes that it lost before a reading" {
  story = Story { ..simple, weaving: [(0, 73), (78, 100), (300, 1000)], read_every: 5 }
  expect Story { ..story, visits: [(72, 73), (100, 200)] }.spans() == "100-300"
  expect Story { ..story, visits: [(73, 74), (100, 200)] }.spans() == "75-300"
}
