import random
import system { FakeDisk }
import ./helpers { one_changeover }

with Fs, Disk, FileInfo, FileControl = FakeDisk.new()

fn load_with(file: Str, extra_row: Str) -> Mill {
  for (name, text) in one_changeover {
    io.save("./{name}", if name == file { "{text}\n{extra_row}" } else { text })
  }

  load(".")
}

fn complaint(file: Str, extra_row: Str) -> Text {
  _ = load_with(file, extra_row) catch InvalidLog(e) { return e.message }
  "none"
}

test "the order of rows doesn't matter, and nor do repeats" (seed: u8) {
  expected = load_with("", "")
  var rng = random.new(seed)
  for (name, text) in one_changeover {
    if name == "approvals.csv" { continue }  // Verdicts keep their order, and don't depend on it.
    lines = text.lines()
    var rows = lines[1..] + lines[1..]
    rng.shuffle(edit rows)
    io.save("./{name}", "{lines[0]}\n{rows.join("\n")}")
  }

  expect load(".") == expected
}

test "a mistyped row is refused" {
  expect complaint("styles.csv", "Saten,ipek,0,saten,500") == `width "0" isn't like 190 or 190.5`
  expect complaint("styles.csv", "Saten,ipek,90,saten,0") == `speed "0" has to be 1 or more`
  expect complaint("counters.csv", "T1,2026-03-03 00:00,1.500")
    == `picks "1.500" isn't a count in plain digits`
  expect complaint("counters.csv", "T1,2026-03-03 00:00,999999999999999999")
    == `picks "999999999999999999" is too large`
  expect complaint("changes.csv", "T1,2026-03-03 00:00,Dimi,Saten")
    == `to "Saten" isn't in styles.csv`
  expect complaint("approvals.csv", "T1,2026-03-03 00:00,Dimi,ok")
    == `result "ok" isn't approved, rejected, onay or ret`
  expect complaint("approvals.csv", "T7,2026-03-03 00:00,Dimi,RET")
    == `loom "T7" isn't in counters.csv or changes.csv`
  expect complaint("visits.csv", "T7,2026-03-03 00:00,2026-03-03 01:00")
    == `loom "T7" isn't in counters.csv or changes.csv`
  expect complaint("closed.csv", "2026-03-03 22:00,2026-03-03 06:00")
    == "the end is before the start"
}

test "picks that add up to more than can be counted in one minute are refused" {
  rows = List.filled_by(300, at => "T1,2026-03-03 00:00:00.{at.zero_pad(3)},{at % 2 * (1 << 56)}")
  expect load_with("counters.csv", rows.join("\n")) fails InvalidLog {
    file: "counters.csv",
    line: some(266),
    message: "this loom's picks in this minute are too large",
  }
}

test "rows that contradict each other are refused" {
  expect complaint("styles.csv", "DİMİ,PAMUK,190.0,DİMİ,500") == "none"
  expect complaint("styles.csv", "Dimi,keten,190,dimi,500")
    == `style "Dimi" is already listed with other details`
  expect complaint("counters.csv", "t1,2026-03-02 06:00,1")
    == "line 2 says otherwise for this loom and time"
  expect complaint("counters.csv", "t1,2026-03-02 06:00:30,1") == "none"
  expect complaint("changes.csv", "T1,2026-03-02 07:10,Dimi,Poplin")
    == "line 2 says otherwise for this loom and time"
}

test "a contradiction is reported before a mistake in closed.csv" {
  _ = complaint("counters.csv", "T1,2026-03-02 06:00,1")
  io.save("./closed.csv", "start")
  expect load(".") fails InvalidLog { file: "counters.csv", .. }
}
