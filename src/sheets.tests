import random
import system { FakeDisk }

with Fs, Disk, FileInfo, FileControl = FakeDisk.new()

// Each row's line, loom and note, or else the complaint.
fn read_back(contents: [u8]) -> Text {
  io.save("a.csv", contents)
  var rows = List<Text>()
  each_row(
    ".",
    "a.csv",
    ["loom", "note"],
    row => rows.push("{row.line}:{row.text(0)}:{row.text(1)}"),
  ) catch InvalidLog(e) {
    return "{e.line else 0}: {e.message}"
  }

  rows.join(" ")
}

test "columns are found by name, in what a Turkish spreadsheet saves" {
  expect read_back("\u{feff}Note;Usta; LOOM\r\n1,5;Ayşe; T1\r\n;;\r\n\r\nb;Ali;T2")
    == "2:T1:1,5 5:T2:b"
}

test "other columns may share a name, or have commas or line breaks in it" {
  others = each("Usta;Usta", "Usta;Ad, soyad, sicil, vardiya, ekip", "Usta;\"Sicil\nno\"")
  expect read_back("loom;note;{others}\nT1;a;b;c").ends_with(":T1:a")
}

test "other columns are ignored, whatever they hold and wherever they are" (seed: u32) {
  var rng = random.new(seed)
  pieces = ["a", "ş", "1", " ", ",", ";", "|", "\t", "\"", "\n"]
  var rows: List<List<Text>> = [["loom", "note"], ["T1", "a"]]
  for _ in 0..rng.below(5) {
    position = rng.below(rows[0].size + 1)
    for edit row in rows {
      row.insert(
        position,
        List.filled_by(rng.below(8), _ => pieces[rng.below(pieces.size)]).join(""),
      )
    }
  }

  separator: csv.Separator = each(',', ';')
  var text = ""
  for row in rows { csv.add_exact_row(edit text, row, separator) }
  expect read_back(text) == "{2 + rows[0].join("").count("\n")}:T1:a"
}

test "a quoted cell may span lines" {
  expect read_back("loom,note,more\nT1,a,\"x\ny\"\nT2,\"b,c\",\n") == "2:T1:a 4:T2:b,c"
}

test "a damaged file is refused, with its line" {
  expect read_back("") == "0: the file is empty"
  expect read_back("loom,time\n") == "1: no column is called note"
  expect read_back("loom,note,Note\n") == "1: two columns are called note"
  expect read_back("loom,note\nT1, \n") == "2: note is blank"
  expect read_back(concat(["loom,note\nT1,", [0xfe]]))
    == "2: this isn't UTF-8, so save the file as CSV UTF-8"
  expect read_back("loom,note\nT1\n").starts_with("2: ")
  expect read_back("loom,note\nT1,\"a\n").starts_with("2: ")
}
