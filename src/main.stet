// cellplan FACTORY FOLDER
import cli
import error
import io
import system
import ./factory { Factory }
import ./factory_file
import ./output
import ./plan
import ./problems
import ./report

// Plans a factory's radio cells: their identities, their neighbor lists and the carts' handovers.
data Options {
  factory: cli.File,  // a JSON file with the floor, walls, radios and routes
  folder: cli.File,   // where to write the plan, in place of any earlier one
}

Options is cli.Cli { factory as "FACTORY", folder as "FOLDER" }

// The only way to change a file is the one that first looks for the user's own.
claim never uses files except [files.read, output.save]

const has_problems: u8 = 1

// The ways that a run can end without a plan. Each holds the message for the user.
type Failure = bad_input(Text) | write_failed(Text)

fn load(file: cli.File) -> Factory {
  source = io.read(file.path()) catch e { fail Failure.bad_input(e.unquoted()) }
  factory_file.read_factory(source) catch mistake {
    fail Failure.bad_input("{file.text()}: {mistake.message}")
  }
}

fn save(folder: cli.File, files: [output.File]) {
  output.save(folder.path(), files) catch e {
    fail match e {
      output.ForeignFile(foreign) => Failure.bad_input(
        "{folder.text()} wasn't replaced, since {foreign.name} in it isn't part of a plan"
      )
      io.Error(reason) => Failure.write_failed("can't write the plan: {reason.unquoted()}")
      error.Error(reason) => Failure.write_failed("can't write the plan: {folder.text()}: {reason}")
    }
  }
}

fn run(options: Options) -> u8 {
  described = load(options.factory)
  made = plan.make_plan(described) catch e {
    fail Failure.bad_input("{options.factory.text()}: {e.message()}")
  }

  found = problems.find_problems(described, made)
  save(options.folder, output.files_of(described, made, found))
  io.with_stdout(add => add(report.summary(described, made, found))) catch e {
    fail Failure.write_failed("the plan is saved, but its summary wasn't printed: {e.unquoted()}")
  }

  if found.is_empty() { 0 } else { has_problems }
}

fn report_error(exit_code: u8, message: Str) -> u8 {
  io.report(exit_code, "cellplan: {system.unquoted_line(message)}")
}

fn main() -> u8 {
  options = cli.read<Options>("cellplan") catch e { return cli.report(e) }
  run(options) catch failure {
    match failure {
      :bad_input(message) => report_error(2, message)
      :write_failed(message) => report_error(3, message)
    }
  }
}
