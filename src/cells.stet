// Times, widths and names as a Turkish or an English spreadsheet writes them.
import time
import unicode
import ./mill { Centimeters, Width }
import ./periods { Minute }

// Reads 2026-03-02 14:05 or 2.03.2026 14:05, with or without seconds. Türkiye has no clock changes,
// so its wall clock can stand in for UTC.
pub fn parse_time(text: Str) -> Moment? {
  (date, clock) = text.cut(if text.has('T') { 'T' } else { ' ' })
  (try parse_date(date)).at(try parse_clock(try clock))
}

fn parse_date(text: Str) -> time.Date? {
  (day, some(rest)) = text.cut('.') else return time.Date.parse(text)
  (month, some(year)) = rest.cut('.') else return none
  time.Date.parse("{year}-{month.pad_start(2, '0')}-{day.pad_start(2, '0')}")
}

fn parse_clock(text: Str) -> time.TimeOfDay? {
  if text.find(':') == 1 { time.TimeOfDay.parse("0{text}") } else { time.TimeOfDay.parse(text) }
}

pub fn minute_of(moment: Moment) -> Minute { moment.ms().floor_div(60_000) }

pub fn start_of(minute: Minute) -> Moment { Moment.from_seconds(minute * 60) }

pub fn format_minute(minute: Minute) -> Text {
  moment = start_of(minute)
  clock = time.time_of_day(moment)
  "{time.date(moment)} {clock.hour.zero_pad(2)}:{clock.minute.zero_pad(2)}"
}

pub fn parse_width(text: Str) -> Width? { Width.of(try Centimeters.read(text.replace(",", "."))) }

// Names are compared whatever their case. Turkish pairs I with ı and İ with i, and other keyboards
// pair I with i, so all four count as one letter.
pub fn name_key(name: Str) -> Text {
  if name.is_ascii() { return name.lower_ascii() }

  // Unicode's lower case of İ is an i with a combining dot.
  unicode.name_key(name.replace("ı", "i")).replace("i\u{307}", "i")
}
