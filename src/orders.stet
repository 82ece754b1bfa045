// Loads the orders that are still to weave. Rows may come in any order, and may be repeated.
import ./cells { minute_of, name_key }
import ./logs { count_in, style_in, unknown_loom }
import ./mill { Change, Mill, Style }
import ./periods { Minute }
import ./sheets { InvalidLog, each_row_with }

const file = "orders.csv"

// `allow` is the planner's own figure for the changeover before the order, in minutes.
pub data Order { line: Int, step: Size, style: Style, picks: Size, due: Minute?, allow: Size? }

// One loom's orders by rising step, and the changes that it has logged, in order of time.
pub data Queue { loom: Text, changes: List<Change>, orders: List<Order> }

// The looms come in the order and the spelling in which the file first has them.
pub fn load(folder: Path, mill: Mill) -> List<Queue> {
  histories = Map.of(mill.looms, loom => (name_key(loom.name), loom.changes))
  var queues = Map<Text, Queue>()
  each_row_with(folder, file, ["loom", "step", "style", "picks"], ["due", "allow"], row => {
    changes = histories.get(row.key(0)) else fail row.invalid_cell(0, unknown_loom)
    order = Order {
      line: row.line,
      step: count_in(row, 1),
      style: style_in(row, 2, mill.styles),
      picks: count_in(row, 3),
      due: if row.is_blank(4) { none } else { minute_of(row.time(4)) },
      allow: if row.is_blank(5) { none } else { count_in(row, 5) },
    }

    loom = row.text(0)
    edit queue = queues.get_or_insert_by(row.key(0), () => Queue { loom, changes, orders: [] })
    queue.orders.push(order)
  })

  for _, edit queue in queues { put_in_order(edit queue.orders) }
  queues.values()
}

// Two orders that differ at the same step have no order, so they're refused.
fn put_in_order(edit orders: List<Order>) {
  // Only identical rows are dropped, and no step is left twice.
  claim every row in old orders {
    any order in orders { Order { ..order, line: 0 } == Order { ..row, line: 0 } }
  }

  claim every order in orders { (old orders).has(order) }
  claim if succeeds {
    every i in 1..orders.size { orders[i - 1].step < orders[i].step }
  }

  orders.sort_by(order => order.step)
  orders.dedup_by(order => Order { ..order, line: 0 })
  for i in 1..orders.size {
    (earlier, later) = (orders[i - 1], orders[i])
    if earlier.step == later.step {
      fail later.invalid("line {earlier.line} says otherwise for this loom and step")
    }
  }
}

pub fn Order.invalid(self, message: Str) -> InvalidLog { InvalidLog { file, line: @line, message } }
