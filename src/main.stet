// cellplan FACTORY
import cli
import io
import system
import ./factory_file
import ./plan
import ./problems
import ./report

// Plans a factory's radio cells.
data Options {
  factory: cli.File,  // a JSON file with the floor, walls, radios and routes
}

Options is cli.Cli { factory as "FACTORY" }

const has_problems: u8 = 1
const bad_input: u8 = 2
const write_failed: u8 = 3

fn report_error(exit_code: u8, message: Str) -> u8 {
  io.report(exit_code, "cellplan: {system.unquoted_line(message)}")
}

fn main() -> u8 {
  options = cli.read<Options>("cellplan") catch e { return cli.report(e) }
  source = io.read(options.factory.path()) catch e { return report_error(bad_input, e.unquoted()) }
  factory = factory_file.read_factory(source) catch mistake {
    return report_error(bad_input, "{options.factory.text()}: {mistake.message}")
  }

  made = plan.make_plan(factory) catch e {
    return report_error(bad_input, "{options.factory.text()}: {e.message()}")
  }

  found = problems.find_problems(factory, made)
  io.with_stdout(add => add(report.summary(factory, made, found))) catch e {
    return report_error(write_failed, "the summary wasn't printed: {e.unquoted()}")
  }

  if found.is_empty() { 0 } else { has_problems }
}
