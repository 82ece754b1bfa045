// The way to describe a loom's day to the command. To add a test, go to its subject's file in this
// folder, describe each loom as a `Day`, and run the command inside `with_days`.
import ../cells { minute_of, parse_time }
import ../made_up { Logs }
import ../mill { Style }
import ../periods { Minute }
import ../spells { Spell, count_at, steps }
import ./folders { Folder, Log, on_a_machine, period_cells }

// Unless it says otherwise, A is changed to B at 08:00, and the crew is there until B is approved
// at 10:00. Times are written as `moment` reads them.
pub data Day {
  weaving: List<(Text, Text, PicksAMinute)>,  // from when and until when. Overlaps add up.
  read: Read = :every(5),
  unread: (Text, Text)? = none,  // there are no readings between these two
  changes: List<(Text, Text, Text)> = [("08:00", "A", "B")],
  approvals: List<(Text, Text)> = [("10:00", "B")],
  rejections: List<(Text, Text)> = [],
  visits: List<(Text, Text)> = [("08:00", "10:00")],
}

pub type PicksAMinute = Decimal(1)

// When the counter is read.
pub type Read =
  | every(minutes: Int)  // from when the loom first weaves until it last does
  | at_each_event  // at each end of a spell or a visit, at approvals, and half-hourly in spells
  | at(List<Moment>)

const styles = [
  Style { name: "A", yarn: "c", width: 190, pattern: "p", speed: 600 },
  Style { name: "B", yarn: "c", width: 190, pattern: "t", speed: 600 },
  Style { name: "C", yarn: "l", width: 190, pattern: "p", speed: 400 },
  Style { name: "D", yarn: "l", width: 280, pattern: "t", speed: 700 },
  Style { name: "A2", yarn: "c", width: 190, pattern: "p", speed: 600 },
  Style { name: "Y", yarn: "l", width: 190, pattern: "p", speed: 600 },
  Style { name: "YW", yarn: "l", width: 280, pattern: "p", speed: 600 },
  Style { name: "Poplin", yarn: "pamuk", width: 190, pattern: "bez", speed: 600 },
  Style { name: "Gabardin", yarn: "pamuk", width: 190, pattern: "dimi", speed: 600 },
  Style { name: "Keten", yarn: "keten", width: 280, pattern: "dimi", speed: 500 },
  Style { name: "Çarşaf", yarn: "keten", width: 280, pattern: "bez", speed: 500 },
]

// A changeover from 08:00 to 11:00, with a trial of 20 minutes.
pub const to_keten = Day {
  weaving: [("06:00", "08:00", 600), ("10:00", "10:20", 500), ("11:00", "12:30", 500)],
  read: :every(10),
  changes: [("08:10", "Poplin", "Keten")],
  approvals: [("11:00", "Keten")],
}

// The same day, with its first change logged at each of these times.
pub fn Day.logged_at(self, times: [Text]) -> Day {
  (_, from, to) = @changes[0]
  Day { ..self, changes: times.map(at => (at, from, to)) }
}

// The same day, with these spells of weaving too.
pub fn Day.also_weaving(self, spells: [(Text, Text, PicksAMinute)]) -> Day {
  Day { ..self, weaving: @weaving + spells }
}

// The looms are T1, T2 and so on, and their logs are in the folder logs/.
pub fn with_days(looms: [Day], scene: fn()) {
  var folder = Folder(styles)
  for index, day in looms {
    folder.add_loom("T{index + 1}", day.events())
    folder.add_counts("T{index + 1}", day.counts())
  }

  on_a_machine(() => {
    folder.write()
    scene()
  })
}

// Without this, the mill never closes.
pub fn write_closed(periods: [(Text, Text)]) {
  Log.closed.write(periods.map(ends => period_cells(minutes_of(ends))))
}

// A time with no date is on Monday 2026-03-02.
pub fn moment(time: Str) -> Moment {
  parse_time(time) else parse_time("2026-03-02 {time}") else panic("that isn't a time")
}

fn minute(time: Str) -> Minute { minute_of(moment(time)) }

fn minutes_of(ends: (Text, Text)) -> (Minute, Minute) { (minute(ends.0), minute(ends.1)) }

// All but the counter's readings.
fn Day.events(self) -> Logs {
  Logs {
    changes: @changes.map(((at, from, to)) => (minute(at), from, to)),
    approvals: @approvals.map(((at, style)) => (minute(at), style)),
    rejections: @rejections.map(((at, style)) => (minute(at), style)),
    visits: @visits.map(minutes_of),
  }
}

fn Day.counts(self) -> List<(Moment, Size)> {
  spells = @weaving.map(((start, end, picks)) => Spell {
    start: moment(start).seconds(),
    end: moment(end).seconds(),
    picks_an_hour: 6 * picks.units,
  })

  var seconds = @seconds_read(spells)
  if @unread is some((start, end)) {
    seconds.retain(second => not (moment(start).seconds() < second < moment(end).seconds()))
  }

  seconds.map(second => (Moment.from_seconds(second), count_at(second, spells)))
}

fn Day.seconds_read(self, spells: [Spell]) -> List<Int> {
  ends = spells.flat_map(spell => [spell.start, spell.end]).sorted()
  match @read {
    :every(minutes) => steps(ends[0], ends[ends.size - 1], 60 * minutes)
    :at_each_event => {
      times = @visits.flat_map(((start, end)) => [start, end]) + @approvals.map(each => each.0)
      half_hours = spells.flat_map(spell => steps(spell.start, spell.end, 30 * 60))
      Set.of(ends + times.map(time => moment(time).seconds()) + half_hours).keys().sorted()
    }
    :at(moments) => moments.map(each => each.seconds())
  }
}
