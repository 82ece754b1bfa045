// The open minutes that each order takes, to change over to its style and then to weave it.
import ./counters { Speed }
import ./kinds { Parts, kind_between }
import ./mill { Change, Style }
import ./orders { Order, Queue }
import ./periods { Minute }
import ./plan { Allowance, Plan }

// The percentage of a style's speed at which its orders are woven.
pub type Efficiency = Int where 1 <= it <= 100

// Where a changeover's minutes come from.
pub type Basis = same_style | given(Size) | planned(allowance: Allowance, eight_in_ten: Int?)

// `kind` is none if the loom is already on the order's style.
pub data Job { order: Order, kind: Parts?, basis: Basis, weaving: Int }

pub fn jobs_for(queue: Queue, start: Minute, plan: Plan, efficiency: Efficiency) -> List<Job> {
  var jobs = List<Job>(), on_loom = style_at(start, queue.changes)
  for order in queue.orders {
    jobs.push(Job(order, on_loom else order.style, plan, efficiency))
    on_loom = order.style
  }

  jobs
}

// The changes are in order of time. Returns none if they don't say what's on the loom.
fn style_at(time: Minute, changes: [Change]) -> Style? {
  changes.last_where(
    change => change.at <= time and change.old_style != change.new_style
  )?.new_style
}

fn Job.new(order: Order, on_loom: Style, plan: Plan, efficiency: Efficiency) -> Job {
  kind = if on_loom == order.style { none } else { some(kind_between(on_loom, order.style)) }
  weaving = weaving_minutes(order.picks, order.style.speed, efficiency)
  Job { order, kind, basis: basis_for(order, kind, plan), weaving }
}

fn basis_for(order: Order, kind: Parts?, plan: Plan) -> Basis {
  if order.allow is some(minutes) { return :given(minutes) }
  changed = kind else return :same_style
  row = plan.row(changed)
  :planned(row.allowance, row.percentile(80))
}

fn weaving_minutes(picks: Size, speed: Speed, efficiency: Efficiency) -> Int {
  // Rounding up twice comes to the same as rounding up once, and can't overflow.
  (picks * 100).ceil_div(speed).ceil_div(efficiency)
}

// The changeover's minutes, or none if there's no figure for it.
pub fn Job.allow(self) -> Int? {
  match @basis {
    :same_style => 0
    :given(minutes) => minutes
    :planned(allowance, _) => allowance.minutes()?.total()
  }
}

// The same, had the changeover taken its kind's "8 in 10" where that's longer. Given minutes stay.
pub fn Job.slow_allow(self) -> Int? {
  allow = try @allow()
  if @basis is :planned(_, some(eight_in_ten)) { max(allow, eight_in_ten) } else { allow }
}
