// The open minutes that each order takes, to change over to its style and then to weave it.
import ./counters { Speed }
import ./kinds { Parts, kind_between }
import ./mill { Change, Style }
import ./orders { Order, Queue }
import ./periods { Minute }
import ./plan { Allowance, Plan }

// The percentage of a style's speed at which its orders are woven.
pub type Efficiency = Int where 1 <= it <= 100

// Where a changeover's minutes come from.
pub type Basis = same_style | given(Size) | planned(allowance: Allowance, eight_in_ten: Int?)

// `kind` is none if the loom is already on the order's style.
pub data Job { order: Order, kind: Parts?, basis: Basis, weaving: Int }

// The changeover's minutes are the planner's, or else the plan's for just what changes.
spec fn Job.is_founded(self, on_loom: Style, plan: Plan) -> Bool {
  style = @order.style
  match @basis {
    :given(minutes) => @order.allow == minutes
    :same_style => @order.allow is none and on_loom == style
    :planned(allowance, _) => @order.allow is none and on_loom != style and any row in plan.rows {
      row.allowance == allowance
        and row.kind.yarn == (on_loom.yarn != style.yarn)
        and row.kind.width == (on_loom.width != style.width)
        and row.kind.pattern == (on_loom.pattern != style.pattern)
    }
  }
}

// The weaving minutes are enough for the order's picks, and one fewer wouldn't be.
spec fn Job.weaves_enough(self, efficiency: Int) -> Bool {
  rate = @order.style.speed * efficiency
  (@weaving - 1) * rate < @order.picks * 100 <= @weaving * rate
}

pub fn jobs_for(queue: Queue, start: Minute, plan: Plan, efficiency: Efficiency) -> List<Job> {
  claim result.map(job => job.order) == queue.orders
  claim every job in result { job.weaves_enough(efficiency) }
  claim if result.first() is some(job) {
    job.is_founded(style_at(start, queue.changes) else job.order.style, plan)
  }

  claim every i in 1..result.size { result[i].is_founded(result[i - 1].order.style, plan) }

  var jobs = List<Job>(), on_loom = style_at(start, queue.changes)
  for order in queue.orders {
    invariant on_loom
      == if jobs.last() is some(job) {
        some(job.order.style)
      } else {
        style_at(start, queue.changes)
      }

    jobs.push(Job(order, on_loom else order.style, plan, efficiency))
    on_loom = order.style
  }

  jobs
}

spec fn is_made_by(change: Change, time: Int) -> Bool {
  change.at <= time and change.old_style != change.new_style
}

// The changes are in order of time. Returns none if they don't say what's on the loom.
fn style_at(time: Minute, changes: [Change]) -> Style? {
  claim (result is none) == every change in changes { not is_made_by(change, time) }
  claim every i in 0..changes.size {
    if is_made_by(changes[i], time)
        and every k in i + 1..changes.size { not is_made_by(changes[k], time) } {
      result == changes[i].new_style
    }
  }

  changes.last_where(
    change => change.at <= time and change.old_style != change.new_style
  )?.new_style
}

fn Job.new(order: Order, on_loom: Style, plan: Plan, efficiency: Efficiency) -> Job {
  claim result.order == order and result.is_founded(on_loom, plan)
  claim result.weaves_enough(efficiency)

  kind = if on_loom == order.style { none } else { some(kind_between(on_loom, order.style)) }
  weaving = weaving_minutes(order.picks, order.style.speed, efficiency)
  Job { order, kind, basis: basis_for(order, kind, plan), weaving }
}

fn basis_for(order: Order, kind: Parts?, plan: Plan) -> Basis {
  if order.allow is some(minutes) { return :given(minutes) }
  changed = kind else return :same_style
  row = plan.row(changed)
  :planned(row.allowance, row.percentile(80))
}

fn weaving_minutes(picks: Size, speed: Speed, efficiency: Efficiency) -> Int {
  claim (result - 1) * (speed * efficiency) < picks * 100 <= result * (speed * efficiency)

  // Rounding up twice comes to the same as rounding up once, and can't overflow.
  (picks * 100).ceil_div(speed).ceil_div(efficiency)
}

pub spec fn Job.is_known(self) -> Bool { @basis is not :planned(:unknown, _) }

// An unknown changeover has none to count.
pub spec fn Job.known_minutes(self) -> Int {
  match @basis {
    :given(minutes) => minutes
    :planned(:average(each) | :added_up(each), _) => each.work + each.waiting + each.trial
    :same_style | :planned(:unknown, _) => 0
  }
}

// The changeover's minutes, or none if there's no figure for it.
pub fn Job.allow(self) -> Int? {
  claim (result is not none) == @is_known()
  claim if result is some(minutes) { minutes == @known_minutes() }

  match @basis {
    :same_style => 0
    :given(minutes) => minutes
    :planned(allowance, _) => allowance.minutes()?.total()
  }
}

// The same, had the changeover taken its kind's "8 in 10" where that's longer. Given minutes stay.
pub fn Job.slow_allow(self) -> Int? {
  allow = try @allow()
  if @basis is :planned(_, some(eight_in_ten)) { max(allow, eight_in_ten) } else { allow }
}
