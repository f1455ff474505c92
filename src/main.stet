// samemoment [--check] [--pace DURATION] PLAN
//
// Reads sensor readings from standard input, passes them through the plan's helpers, and writes a
// row of JSON for each set of readings that the helpers have time for.
import cli
import io
import settings
import sockets
import system
import ./plan { Draft, Plan }
import ./processes
import ./runner

// Runs a yacht's chained calculations, and never mixes readings from different moments.
data Options {
  plan: cli.File,   // the sensors and helpers, in JSON
  check: Bool,      // print the order of the calculations, and run nothing
  pace: Pace = 0s,  // the least time between rows, for a slow display
}

Options is cli.Cli {
  plan as "PLAN"
  pace as "--pace DURATION"
}

type Pace = Duration where it >= 0s, "can't be negative"

fn coordinate(plan: Plan, pace: Duration) -> u8 {
  runner.run(plan, pace) catch failure {
    return match failure {
      runner.FeedFailed(e) => io.report(1, "samemoment: can't read the readings: {e.reason}")
      io.Error(e) => report_lost_output(e)
    }
  }

  0
}

fn report_lost_output(e: io.Error) -> u8 {
  match e.reason {
    :closed => 141  // The reader has gone, as with `| head`, so end as quietly as SIGPIPE would.
    :canceled => 1  // A signal came, and main will end by it.
    else => io.report(1, "samemoment: {e}")
  }
}

fn main() -> u8 {
  options = cli.read<Options>("samemoment") catch e { return cli.report(e) }
  draft = settings.json_file<Draft>(options.plan.path()) catch e {
    return io.report(2, "samemoment: {e}")
  }

  plan = Plan.new(draft) catch mistake {
    return io.report(2, "samemoment: {options.plan}: {system.unquoted_line("{mistake}")}")
  }

  if options.check {
    io.write_stdout(plan.outline()) catch e { return report_lost_output(e) }
    return 0
  }

  // A signal cancels the work, which then needs long enough to stop the helpers.
  (exit_code, received) = sockets.until_signal([:int, :term, :hup], processes.grace * 3, () => {
    coordinate(plan, options.pace)
  })

  if received is some(signal) { Signals.exit_with_signal(signal) }
  exit_code
}
