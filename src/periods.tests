import ./helpers { Early, between, is_in, period, timeline }

test "periods that overlap or touch are merged, and empty ones are dropped" {
  expect timeline([(20, 30), (0, 5), (5, 8), (22, 25), (12, 12)]).periods
    == [period(0, 8), period(20, 30)]
}

test "each minute of a window is inside or outside, once" (
  pairs: List<(Early, Early)>,
  ends: (Early, Early),
) {
  given = pairs.map(between)
  window = between(ends)
  inside = Timeline(given).inside(window)
  outside = Timeline(given).outside(window)
  expect total_minutes(inside) + total_minutes(outside) == window.minutes()
  for minute in window.start..window.end {
    expect is_in(inside, minute) == is_in(given, minute)
    expect is_in(outside, minute) != is_in(given, minute)
  }
}

test "going back by minutes outside stops as soon as there are enough" (
  pairs: List<(Early, Early)>,
  ends: (Early, Early),
) {
  given = pairs.map(between)
  window = between(ends)
  for minutes in 1..=40 {
    var start = window.end, passed = 0
    while start > window.start and passed < minutes {
      start -= 1
      if not is_in(given, start) { passed += 1 }
    }

    expect Timeline(given).last_minutes_outside(window, minutes) == period(start, window.end)
  }
}

test "going on by minutes outside stops as soon as there are enough" (
  pairs: List<(Early, Early)>,
  start: Early,
) {
  given = pairs.map(between)
  var end: Minute = start
  for minutes in 0..=40 {
    expect Timeline(given).after_minutes_outside(start, minutes) == end
    while is_in(given, end) { end += 1 }
    end += 1
  }
}

test "no time is reached after the year 9999" {
  end = all_time.end
  expect timeline([]).after_minutes_outside(end - 10, 9) == end - 1
  expect timeline([]).after_minutes_outside(end - 10, each(10, Int.max_value())) is none
  expect timeline([(end - 5, end)]).after_minutes_outside(end - 10, 6) is none
}
