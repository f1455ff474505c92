// samemoment PLAN
//
// Checks a plan, and prints the order that its calculations are worked out in.
import cli
import io
import settings
import system
import ./plan { Draft, Plan }

// Runs a yacht's chained calculations, and never mixes readings from different moments.
data Options {
  plan: cli.File,  // the sensors and helpers, in JSON
}

Options is cli.Cli { plan as "PLAN" }

fn main() -> u8 {
  options = cli.read<Options>("samemoment") catch e { return cli.report(e) }
  draft = settings.json_file<Draft>(options.plan.path()) catch e {
    return io.report(2, "samemoment: {e}")
  }

  plan = Plan.new(draft) catch mistake {
    return io.report(2, "samemoment: {options.plan}: {system.unquoted_line("{mistake}")}")
  }

  io.write_stdout(plan.outline()) catch e { return io.report(1, "samemoment: {e}") }
  0
}
