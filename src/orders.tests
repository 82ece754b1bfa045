import io
import system { FakeDisk }
import ./cells { format_minute }
import ./helpers { one_changeover }

with Fs, Disk, FileInfo, FileControl = FakeDisk.new()

// Besides T1, the mill has İz, which has just one reading, and T3, which has just a change.
fn load_text(orders: Str) -> List<Queue> {
  for (name, text) in one_changeover {
    io.save("./{name}", match name {
      "counters.csv" => "{text}\nİz,2026-03-02 06:00,0"
      "changes.csv" => "{text}\nT3,2026-03-02 06:00,Dimi,Poplin"
      else => text
    })
  }

  io.save("./orders.csv", orders)
  load(".", logs.load("."))
}

// Each order's loom, step, style, picks, due and allow, or else the complaint.
fn read_back(rows: Str, header: Str = "loom,step,style,picks,due,allow") -> Text {
  queues = load_text("{header}\n{rows}") catch InvalidLog(e) { return e.describe() }
  var found = List<Text>()
  for queue in queues {
    for order in queue.orders {
      due = order.due.map(format_minute) else "-"
      allow = order.allow.map(minutes => "{minutes}") else "-"
      found.push("{queue.loom} {order.step} {order.style.name} {order.picks} {due} {allow}")
    }
  }

  found.join("; ")
}

test "looms keep their first place and spelling, and steps rise as numbers" {
  expect read_back(
    "t3,10,DİMİ,5,,\nİZ,1,poplin,0,,0\nT3,2,Dimi,6,,\nT3,0,Dimi,7,3.03.2026 6:00:59,45"
  ) == "t3 0 Dimi 7 2026-03-03 06:00 45; t3 2 Dimi 6 - -; t3 10 Dimi 5 - -; İZ 1 Poplin 0 - 0"
}

test "each loom has its own changes" {
  queues = load_text("loom,step,style,picks\nT3,1,Dimi,5\niz,1,Dimi,5\nt1,1,Dimi,5")
  expect queues.map(queue => queue.changes.map(change => change.new_style.name).join(" "))
    == ["Poplin", "", "Dimi"]
}

test "due and allow may each be blank or absent" {
  expect read_back("T1,1,Dimi,5, ,\u{a0}") == "T1 1 Dimi 5 - -"
  expect read_back("T1,1,Dimi,5", "loom,step,style,picks") == "T1 1 Dimi 5 - -"
  expect read_back(
    "9;T1;1;a;Dimi;5",
    "ALLOW;Loom;Step;Ad, soyad, il, ilçe, no, kat, oda;Style;Picks",
  ) == "T1 1 Dimi 5 - 9"
  expect read_back("", "loom,step,style,due") == "orders.csv, line 1: no column is called picks"
  expect read_back("", "loom,step,style,picks,due,Due")
    == "orders.csv, line 1: two columns are called due"
}

const first_row = "T1,1,Dimi,5,2026-03-03 06:00,"

test "rows that mean the same count once" {
  expect read_back("{first_row}\nT1,2,Dimi,5,,\nt1,01,DIMI,5,03.03.2026 06:00:30,")
    == "T1 1 Dimi 5 2026-03-03 06:00 -; T1 2 Dimi 5 - -"
}

test "different orders at one loom's step are refused" {
  other = each(
    "T1,1,Poplin,5,2026-03-03 06:00,",
    "T1,1,Dimi,6,2026-03-03 06:00,",
    "t1,1,Dimi,5,,",
    "T1,1,Dimi,5,2026-03-03 06:00,0",
  )
  expect read_back("{first_row}\nT3,1,Poplin,9,,\n{other}\n{first_row}")
    == "orders.csv, line 4: line 2 says otherwise for this loom and step"
}

test "a bad cell is refused, with its line" {
  (row, message) = each(
    ("T7,1,Dimi,5,,", `loom "T7" isn't in counters.csv or changes.csv`),
    ("T1,-1,Dimi,5,,", `step "-1" isn't a count in plain digits`),
    ("T1,1,Saten,5,,", `style "Saten" isn't in styles.csv`),
    ("T1,1,Dimi,,,", "picks is blank"),
    ("T1,1,Dimi,999999999999999999,,", `picks "999999999999999999" is too large`),
    ("T1,1,Dimi,5,2026-03-03,", `due "2026-03-03" isn't like 2026-03-02 14:05 or 02.03.2026 14:05`),
    ("T1,1,Dimi,5,,1.5", `allow "1.5" isn't a count in plain digits`),
  )
  expect read_back(row) == "orders.csv, line 2: {message}"
}
