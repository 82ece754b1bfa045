// Rebuilds loom changeovers from a folder of logs, learns what each kind costs, and says when each
// order will be done.
import cli
import io
import system
import unicode
import ./cells { format_minute, minute_of, parse_time }
import ./changeovers { Changeover, IdleLimit, Length, Rules }
import ./jobs { Efficiency }
import ./logs
import ./mill { Mill }
import ./orders
import ./periods { Minute }
import ./plan { Plan, samples_of }
import ./report
import ./schedule
import ./sheets { InvalidLog }

// Rebuilds loom changeovers from production and crew logs. FOLDER holds counters.csv, styles.csv,
// changes.csv, approvals.csv, visits.csv and, if the mill ever closes, closed.csv.
data Options {
  steady: Length = 60,   // a run is steady once it has woven this many minutes' cloth
  max_stop: Size = 5,    // a longer stop ends a run
  max_gap: Length = 30,  // readings of a running loom may be this far apart
  // leave out a changeover if the loom stood idle, with no crew, for more open minutes in a row
  max_idle: IdleLimit?,
  efficiency: Efficiency?,  // schedule weaves at this percentage of full speed, or else at 100
  command: Command,
} where efficiency is none or command is :schedule(_, _), "only schedule takes --efficiency"

type Command =
  | plan(folder: cli.File)  // estimate what each kind of change costs, and how long to allow
  | list(folder: cli.File)  // show each changeover, and where its minutes went
  // say when each order in orders.csv will be done
  | schedule(folder: cli.File, start: Start)

type Start { minute: Minute }

Start is Shown {
  fn text(self) -> Text { format_minute(@minute) }
}

Start is FromText {
  misfit = "must be like 2026-03-02 14:05 or 02.03.2026 14:05"
  fn read(text: Str) -> Start? {
    Start { minute: minute_of(try parse_time(unicode.trim(text))) }
  }
}

Options is cli.Cli {
  steady as "--steady MINUTES",
  max_stop as "--max-stop MINUTES",
  max_gap as "--max-gap MINUTES",
  max_idle as "--max-idle MINUTES",
  efficiency as "--efficiency PERCENT",
  command as "COMMAND"
}

fn run(options: Options) -> Text {
  match options.command {
    :plan(folder) => report.planning(changeovers_in(logs.load(folder.path()), options))
    :list(folder) => report.list(changeovers_in(logs.load(folder.path()), options))
    :schedule(folder, start) => schedule_orders(folder.path(), start.minute, options)
  }
}

fn changeovers_in(mill: Mill, options: Options) -> List<Changeover> {
  rules = Rules { steady: options.steady, max_stop: options.max_stop, max_gap: options.max_gap }
  changeovers.leave_out_idle(changeovers.rebuild(mill, rules), options.max_idle)
}

fn schedule_orders(folder: Path, start: Minute, options: Options) -> Text {
  mill = logs.load(folder)
  queues = orders.load(folder, mill)
  rebuilt = changeovers_in(mill, options)
  plan = Plan(samples_of(rebuilt))
  efficiency = options.efficiency else 100
  report.scheduling(rebuilt, schedule.for_looms(queues, start, plan, efficiency, mill.closures))
}

fn report_error(exit_code: u8, message: Str) -> u8 {
  io.report(exit_code, "changeovers: {system.unquoted_line(message)}")
}

fn main() -> u8 {
  options = cli.read<Options>("changeovers") catch e { return cli.report(e) }
  output = run(options) catch e {
    return match e {
      InvalidLog(invalid) => report_error(1, invalid.describe())
      io.Error(unreadable) => report_error(2, "{unreadable}")
    }
  }

  io.with_stdout(add => add(output)) catch e {
    return report_error(3, "the output is incomplete: {e}")
  }

  0
}
