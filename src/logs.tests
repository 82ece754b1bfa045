import random
import system { FakeDisk }
import ./cells { parse_time }
import ./changeovers { rebuild }
import ./helpers { one_changeover, period, usual }
import ./spells { Spell, count_at }

with Fs, Disk, FileInfo, FileControl = FakeDisk.new()

fn load_with(file: Str, extra_row: Str) -> Mill {
  for (name, text) in one_changeover {
    io.save("./{name}", if name == file { "{text}\n{extra_row}" } else { text })
  }

  load(".")
}

fn complaint(file: Str, extra_row: Str) -> Text {
  _ = load_with(file, extra_row) catch InvalidLog(e) { return e.message }
  "none"
}

test "the order of rows doesn't matter, and nor do repeats" (seed: u8) {
  expected = load_with("", "")
  var rng = random.new(seed)
  for (name, text) in one_changeover {
    if name == "approvals.csv" { continue }  // Verdicts keep their order, and don't depend on it.
    lines = text.lines()
    var rows = lines[1..] + lines[1..]
    rng.shuffle(edit rows)
    io.save("./{name}", "{lines[0]}\n{rows.join("\n")}")
  }

  expect load(".") == expected
}

test "a mistyped row is refused" {
  expect complaint("styles.csv", "Saten,ipek,0,saten,500") == `width "0" isn't like 190 or 190.5`
  expect complaint("styles.csv", "Saten,ipek,90,saten,0") == `speed "0" has to be 1 or more`
  expect complaint("counters.csv", "T1,2026-03-03 00:00,1.500")
    == `picks "1.500" isn't a count in plain digits`
  expect complaint("counters.csv", "T1,2026-03-03 00:00,999999999999999999")
    == `picks "999999999999999999" is too large`
  expect complaint("changes.csv", "T1,2026-03-03 00:00,Dimi,Saten")
    == `to "Saten" isn't in styles.csv`
  expect complaint("approvals.csv", "T1,2026-03-03 00:00,Dimi,ok")
    == `result "ok" isn't approved, rejected, onay or ret`
  expect complaint("approvals.csv", "T7,2026-03-03 00:00,Dimi,RET")
    == `loom "T7" isn't in counters.csv or changes.csv`
  expect complaint("visits.csv", "T7,2026-03-03 00:00,2026-03-03 01:00")
    == `loom "T7" isn't in counters.csv or changes.csv`
  expect complaint("closed.csv", "2026-03-03 22:00,2026-03-03 06:00")
    == "the end is before the start"
}

test "picks that add up to more than can be counted in one minute are refused" {
  rows = List.filled_by(300, at => "T1,2026-03-03 00:00:00.{at.zero_pad(3)},{at % 2 * (1 << 56)}")
  expect load_with("counters.csv", rows.join("\n")) fails InvalidLog {
    file: "counters.csv",
    line: some(266),
    message: "this loom's picks in this minute are too large",
  }
}

test "rows that contradict each other are refused" {
  expect complaint("styles.csv", "DİMİ,PAMUK,190.0,DİMİ,500") == "none"
  expect complaint("styles.csv", "Dimi,keten,190,dimi,500")
    == `style "Dimi" is already listed with other details`
  expect complaint("counters.csv", "t1,2026-03-02 06:00,1")
    == "line 2 says otherwise for this loom and time"
  expect complaint("counters.csv", "t1,2026-03-02 06:00:30,1") == "none"
  expect complaint("changes.csv", "T1,2026-03-02 07:10,Dimi,Poplin")
    == "line 2 says otherwise for this loom and time"
}

test "a contradiction is reported before a mistake in closed.csv" {
  _ = complaint("counters.csv", "T1,2026-03-02 06:00,1")
  io.save("./closed.csv", "start")
  expect load(".") fails InvalidLog { file: "counters.csv", .. }
}

// Times below count from when Dimi, whose speed is 500, is approved.
fn approval() -> Moment {
  parse_time("2026-03-02 12:15") else panic("that isn't a time")
}

fn time_cell(after: Duration) -> Text { "{approval() + after}".trim_suffix("Z") }

// Before these readings, T1 wove Poplin until 07:00 and was reset. T2 only has these.
fn load_counts(
  counts: [(Duration, Int)],
  visits: [(Duration, Duration)] = [],
  closed: [(Duration, Duration)] = [],
) -> Mill {
  for (name, text) in one_changeover { io.save("./{name}", text) }
  var counters = "loom,time,picks\n"
  for (clock, count) in [("06:00", 0), ("06:30", 18_000), ("07:00", 36_000), ("07:01", 0)] {
    counters += "T1,2026-03-02 {clock},{count}\n"
  }

  for (at, count) in counts {
    counters += "T1,{time_cell(at)},{count}\nT2,{time_cell(at)},{count}\n"
  }

  io.save("./counters.csv", counters)
  for (name, periods) in [("visits.csv", visits), ("closed.csv", closed)] {
    rows = periods.map(((start, end)) => "T1,{time_cell(start)},{time_cell(end)}\n")
    io.save("./{name}", "loom,start,end\n{rows.join("")}")
  }

  load(".")
}

// Steady from this many minutes after the approval, or else why not.
fn ending(mill: Mill) -> Text {
  match rebuild(mill, usual)[0].outcome {
    :measured(found) => "{found.minutes.span.end - minute_of(approval())}"
    :left_out(reason) => "{reason.name}"
  }
}

// The loom stands through a closure or weaves on, and its counter is now and then read and reset.
test "even weaving shows at its pace in every open minute, on whatever seconds it's read" (
  seed: u32,
) {
  var rng = random.new(seed)
  per_minute = [250, 500, 250 + rng.below(250)][rng.below(3)]
  step = [20, 60, 60, 120, 600][rng.below(5)]
  (offset, wander) = ([0, 28, 58, rng.below(60)][rng.below(4)], min([1, 5, 60][rng.below(3)], step))
  closing = 60 * (40 + rng.below(10))
  opening = closing + 60 * [0, 1, 30][rng.below(3)]
  has_overtime = rng.below(2) == 0

  var counts = List<(Duration, Int)>(), zero = 0
  phase = rng.below(60)
  for due in 0..7200 by step {
    at = due + offset + rng.below(wander)
    stood = if has_overtime { 0 } else { at.clamp(closing, opening) - closing }
    woven = ((at - stood) * per_minute + phase) / 60
    for _ in 0..=rng.below(2) { counts.push((1s * at, woven - zero)) }
    if rng.below(20) == 0 {
      counts.push((1s * at + 1ms, 0))
      zero = woven
    }
  }

  mill = load_counts(counts, closed: [(1s * closing, 1s * opening)])
  (first, last) = (approval() + counts[0].0, approval() + counts[counts.size - 1].0)
  whole = period(minute_of(first.round_up(1m)), minute_of(last))
  counter = mill.looms[1].counter
  found = counter.stretches(whole, 500, mill.closures)
  shown = Timeline(found.map(stretch => stretch.period) + mill.closures.periods)
  expect shown.outside(whole) == []
  expect counter.jumps(whole, 500) == []

  // Counts are whole picks, so an estimate may be one out.
  for stretch in found {
    expect not stretch.is_slow() and stretch.pace >= (per_minute - 1) / 5
    expect has_overtime or stretch.pace <= (per_minute + 1) / 5
    expect has_overtime or mill.closures.inside(stretch.period) == []
  }
}

// Each rate is the least at which the crew can watch a loom that's read on whole minutes.
test "wandering seconds don't make a slow loom that's watched look adjusted" (seed: u32) {
  var rng = random.new(seed)
  (step, per_minute) = each((60, 250), (600, 250), (900, 335), (1200, 375))
  phase = rng.below(60)
  counts = List.filled_by(9000 / step + 1, i => {
    at = max(i * step - rng.below(3), 0)
    (1s * at, (at * per_minute + phase) / 60)
  })

  expect ending(load_counts(counts, visits: [(0s, 3h)])) == "0"
}

test "an hour's cloth is steady on any seconds, and a second less isn't" (seed: u32) {
  var rng = random.new(seed)
  (length, expected) = each((3600, "0"), (3599, "not_steady"))
  var counts = List<(Duration, Int)>(), at = 0
  longest = [60, 120, 900][rng.below(3)]
  while at < length {
    counts.push((1s * at, at * 500 / 60))
    at += 1 + rng.below(longest)
  }

  counts.push((1s * length, length * 500 / 60))
  expect ending(load_counts(counts, visits: [(0s, 3h)])) == expected
}

// Readings at these seconds, of a loom that weaves at full speed in these spells.
fn counts_at(seconds: [Int], weaving: [(Int, Int)]) -> List<(Duration, Int)> {
  spells = weaving.map(((start, end)) => Spell { start, end, picks_an_hour: 60 * 500 })
  seconds.map(at => (1s * at, count_at(at, spells)))
}

test "a stop that the readings show parts two trials, on whatever second it begins" {
  stop = 2400 + each(0..60)
  (length, is_attended) = each((60, true), (360, false))
  (before, after) = (each(60, 600), each(60, 600))
  seconds = List.filled_by(2400 / before + 2, i => stop - i * before)
    + List.filled_by(2400 / after + 2, i => stop + length + i * after)
  counts = counts_at(seconds, [(0, stop), (stop + length, stop + length + 2400)])
  visits: List<(Duration, Duration)> = if is_attended { [(0s, 3h)] } else { [] }
  expect ending(load_counts(counts, visits)) == "not_steady"
}

test "an adjustment between two readings parts two trials, on whatever second they fall" {
  (second, step) = (each(0..60), each(900, 1800))
  seconds = List.filled_by(10, i => second + i * step)
  counts = counts_at(seconds, [(second, 2000), (2360, 5400)])
  expect ending(load_counts(counts, visits: [(0s, 3h)])) == "not_steady"
}

test "seconds don't change how far apart readings may be" {
  start = each(0..60)
  (apart, expected) = each((1800, if start > 30 { "1" } else { "0" }), (1860, "counter_gap"))
  seconds = [0, apart, apart + 1200, apart + 2400].map(after => start + after)
  expect ending(load_counts(counts_at(seconds, [(start, 9000)]))) == expected
}

test "the cloth of a run's last part of a minute counts, whether the log ends or the loom stands" {
  var counts: List<(Duration, Int)> = [(0s, 0), (30m, 14_250), (60m, 28_500), (63m + 48s, 30_305)]
  if each(true, false) { counts.push((5h, 30_305)) }
  expect ending(load_counts(counts)) == "0"
}

test "on whatever seconds trials and readings fall, a short trial ends nothing" (seed: u32) {
  var rng = random.new(seed), spells = List<(Int, Int)>(), start = 60 + rng.below(600)
  step = 60 * [1, 2, 5, 10, 25][rng.below(5)]
  for _ in 0..3 {
    end = start + 3599 - [0, rng.below(1800)][rng.below(2)]
    spells.push((start, end))
    start = end + step + 8 * 60  // A stop of this length always shows in the readings.
  }

  seconds = List.filled_by(start / step + 2, i => i * step + rng.below(60))
  expect ending(load_counts(counts_at(seconds, spells))) == "not_steady"
}

// The first pair of readings has an earlier trial and then a stop, or an adjustment that it hides.
test "an estimate doesn't make up a trial's last second from the trial before it" {
  earlier = each(2500, 9000)
  later = [(1555, 0), (3056, 6433), (4527, 18_692), (6022, 29_992), (7505, 29_992)]
  counts = [(0s, 0)] + later.map(((second, picks)) => (1s * second, earlier + picks))
  expect ending(load_counts(counts, visits: [(18m, 25m)])) == "not_steady"
}
