// Turns spells of weaving into a counter's readings, for every test that describes a loom that way.
import ./counters { Reading }
import ./periods { Minute }

// The start and the end are in seconds. Spells that overlap add up.
pub data Spell { start: Int, end: Int, picks_an_hour: Int }

// What the counter shows at this second. It only counts finished picks.
pub fn count_at(second: Int, spells: [Spell]) -> Size {
  spells.sum(each => (second.clamp(each.start, each.end) - each.start) * each.picks_an_hour) / 3600
}

// A spell for each start and end, which are in minutes.
pub fn spells_of(weaving: [(Minute, Minute)], picks_an_hour: Int) -> List<Spell> {
  weaving.map(((start, end)) => Spell { start: 60 * start, end: 60 * end, picks_an_hour })
}

pub fn readings_at(minutes: [Int], spells: [Spell]) -> List<Reading> {
  minutes.map(at => Reading { at, count: count_at(60 * at, spells) })
}

// The times from the first to the last, if a step falls on it.
pub fn steps(first: Int, last: Int, step: Int) -> List<Int> {
  List.filled_by((last - first) / step + 1, i => first + i * step)
}
