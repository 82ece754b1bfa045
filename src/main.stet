// Rebuilds loom changeovers from a folder of logs, and learns what each kind costs.
import cli
import io
import system
import ./changeovers { Length, Rules }
import ./logs
import ./report
import ./sheets { InvalidLog }

// Rebuilds loom changeovers from production and crew logs. FOLDER holds counters.csv, styles.csv,
// changes.csv, approvals.csv, visits.csv and, if the mill ever closes, closed.csv.
data Options {
  steady: Length = 60,   // a run is steady once it has woven this many minutes' cloth
  max_stop: Size = 5,    // a longer stop ends a run
  max_gap: Length = 30,  // readings of a running loom may be this far apart
  command: Command,
}

type Command =
  | plan(folder: cli.File)  // estimate what each kind of change costs, and how long to allow
  | list(folder: cli.File)  // show each changeover, and where its minutes went

Options is cli.Cli {
  steady as "--steady MINUTES",
  max_stop as "--max-stop MINUTES",
  max_gap as "--max-gap MINUTES",
  command as "COMMAND"
}

fn run(options: Options) -> Text {
  rules = Rules { steady: options.steady, max_stop: options.max_stop, max_gap: options.max_gap }
  match options.command {
    :plan(folder) => report.planning(changeovers.rebuild(logs.load(folder.path()), rules))
    :list(folder) => report.list(changeovers.rebuild(logs.load(folder.path()), rules))
  }
}

fn report_error(exit_code: u8, message: Str) -> u8 {
  io.report(exit_code, "changeovers: {system.unquoted_line(message)}")
}

fn main() -> u8 {
  options = cli.read<Options>("changeovers") catch e { return cli.report(e) }
  output = run(options) catch e {
    return match e {
      InvalidLog(invalid) => report_error(1, invalid.describe())
      io.Error(unreadable) => report_error(2, "{unreadable}")
    }
  }

  io.with_stdout(add => add(output)) catch e {
    return report_error(3, "the output is incomplete: {e}")
  }

  0
}
