import ./fit { Minutes }
import ./helpers { timeline }
import ./jobs { Basis }
import ./made_up { style }
import ./orders { Order }
import ./periods { all_time }
import ./sheets { InvalidLog }

fn job_with(basis: Basis, weaving: Size, due: Minute? = none) -> Job {
  order = Order { line: 2, step: 0, style: style("A"), picks: 0, due, allow: none }
  Job { order, kind: none, basis, weaving }
}

fn planned(allow: Int, eight_in_ten: Int?) -> Basis {
  :planned(:average(Minutes { work: allow, waiting: 0, trial: 0 }), eight_in_ten)
}

// The mill is closed from minute 100 to 200.
fn entries_from(start: Minute, jobs: [Job]) -> List<Entry> {
  back_to_back(jobs, start, timeline([(100, 200)]))
}

// When each job is steady and done.
fn times_from(start: Minute, jobs: [Job]) -> Text {
  entries_from(start, jobs)
    .map(entry => entry.times.map(times => "{times.steady}-{times.done}") else "-")
    .join(" ")
}

test "work that ends at closing shows the closing time, and no work takes no time" {
  nothing = job_with(:same_style, 0)
  expect times_from(0, [job_with(:given(60), 40), nothing, job_with(:same_style, 1)])
    == "60-100 100-100 100-201"
  expect times_from(150, [nothing, job_with(:given(5), 5)]) == "150-150 205-210"
}

test "nothing has a time from an unknown changeover on, however long it would take" {
  unknown = job_with(:planned(:unknown, none), 1)
  expect times_from(0, [job_with(:same_style, 5), unknown, job_with(:given(1), 1 << 56)])
    == "0-5 - -"
}

test "an order is at risk if the slow changeovers so far would make it late" {
  (due, expected) =
    each((89, Status.late), (90, Status.at_risk), (209, Status.at_risk), (210, Status.on_time))
  jobs = [job_with(planned(30, 40), 10), job_with(planned(30, 40), 10), job_with(:given(5), 5, due)]
  expect entries_from(0, jobs).map(entry => entry.status()) == [:no_due, :no_due, expected]
}

test "an 8 in 10 that's missing or below the allowance wins no time back" {
  jobs = [job_with(planned(30, each(none, some(10))), 0), job_with(planned(30, 31), 0, 60)]
  expect entries_from(0, jobs)[1].status() == :at_risk
}

test "a Done after the year 9999 is refused, but one that only might be is at risk" {
  last = all_time.end - 1
  expect entries_from(last - 10, [job_with(planned(5, 6), 5, last)])[0].status() == :at_risk

  (allow, weaving) = each((11, 0), (5, 6), (1 << 56, 1 << 56))
  expect entries_from(last - 10, [job_with(:given(allow), weaving)]) fails InvalidLog {
    file: "orders.csv",
    line: some(2),
    message: "this order would be done after the year 9999",
  }
}
