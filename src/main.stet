// swarm [--seed N] SCENARIO
import cli
import io
import system
import ./report
import ./scenario
import ./swarm

// Simulates peers that spread a file by fetching the rarest pieces first. Reports when each one
// finished, who supplied it, and whether any piece disappeared.
data Options {
  scenario: cli.FileOrDash,  // a JSON file that describes the swarm, or - for standard input
  seed: Int = 1,             // another seed gives another run of the same swarm
}

Options is cli.Cli { scenario as "SCENARIO" }

fn report_error(exit_code: u8, message: Str) -> u8 {
  io.report(exit_code, "swarm: {system.unquoted_line(message)}")
}

fn main() -> u8 {
  options = cli.read<Options>("swarm") catch e { return cli.report(e) }
  source = io.reader_or_stdin(options.scenario.path()).read_all() catch e {
    return report_error(2, "{e}")
  }

  described = scenario.parse(source) catch e { return report_error(2, e.message) }
  text = report.render(swarm.run(described, options.seed))
  io.with_stdout(add => add(text)) catch e {
    return report_error(3, "the output is incomplete: {e}")
  }

  0
}
