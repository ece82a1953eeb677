// cellplan FACTORY FOLDER [--from OLD]
import cli
import error
import io
import system
import ./factory { Factory }
import ./factory_file
import ./in_service
import ./journey
import ./output
import ./plan { Settings }
import ./problems
import ./report

// Plans a factory's radio cells: their identities, their neighbor lists and the carts' handovers.
data Options {
  factory: cli.File,  // a JSON file with the floor, walls, radios and routes
  folder: cli.File,   // where to write the plan, in place of any earlier one
  from: cli.File?,    // the plan in service: keep its identities, and list what to change
}

Options is cli.Cli {
  factory as "FACTORY", folder as "FOLDER", from as "--from OLD"
}

// The only way to change a file is the one that first looks for the user's own.
claim never uses files except [files.read, output.save]

// What's saved is the plan of the factory that was read, with that plan's problems.
claim before output.save(_, files) {
  last load returned described and any plan.make_plan(factory) returned made {
    identical(factory, described)
      and output.hold_plan(files, factory, made, problems.find_problems(factory, made))
  }
}

// No settings come out of a plan in which an assignment failed.
claim before output.save(_, files) {
  last plan.make_plan returned made
    and if made.assignment.has_failure() {
      every file in files { not file.name.starts_with("radios/") }
    }
}

// With --from, the plan is made from the settings that were read there, and is saved only in a
// folder that was found to be apart from them.
claim before output.save(folder, _) {
  last cli.read<Options> returned options
    and last plan.make_plan returned made
    and match options.from {
      none => made.in_service is none
      some(from) => last in_service.would_change(target, source) returned false
        and target == folder
        and source == from.path()
        and last in_service.read(path) returned settings
        and path == from.path()
        and made.in_service == settings
    }
}

const has_problems: u8 = 1

// The ways that a run can end without a plan. Each holds the message for the user.
type Failure = bad_input(Text) | write_failed(Text)

fn load(file: cli.File) -> Factory {
  claim if succeeds {
    any factory_file.read_factory(_) returned described { identical(result, described) }
  }

  source = io.read(file.path()) catch e { fail Failure.bad_input(e.unquoted()) }
  factory_file.read_factory(source) catch mistake {
    fail Failure.bad_input("{file.text()}: {mistake.message}")
  }
}

// Reads the plan in service, unless saving the new one in `folder` would change it.
fn load_in_service(from: cli.File, folder: cli.File) -> List<Settings> {
  settings = in_service.read(from.path()) catch e {
    fail Failure.bad_input(match e {
      in_service.Refusal(refusal) => refusal.message(from.text())
      io.Error(reason) => reason.unquoted()
    })
  }

  would_change = in_service.would_change(folder.path(), from.path()) catch e {
    fail Failure.write_failed("can't write the plan: {e.unquoted()}")
  }

  if would_change {
    fail Failure.bad_input("{folder.text()} would change the plan in service")
  }

  settings
}

fn save(folder: cli.File, files: [output.File]) {
  output.save(folder.path(), files) catch e {
    fail match e {
      output.Refusal(refusal) =>
        Failure.bad_input("{folder.text()} wasn't replaced, since {refusal.reason()}")
      io.Error(reason) => Failure.write_failed("can't write the plan: {reason.unquoted()}")
      error.Error(reason) => Failure.write_failed("can't write the plan: {folder.text()}: {reason}")
    }
  }
}

fn run(options: Options) -> u8 {
  claim if succeeds {
    any plan.make_plan(factory) returned made {
      io.printed() == report.summary(factory, made, problems.find_problems(factory, made))
    }
  }

  described = load(options.factory)
  settings = options.from.map(from => load_in_service(from, options.folder))
  made = plan.make_plan(described, settings) catch e {
    fail Failure.bad_input("{options.factory.text()}: {e.message()}")
  }

  found = problems.find_problems(described, made)
  save(options.folder, output.files_of(described, made, found))
  io.with_stdout(add => add(report.summary(described, made, found))) catch e {
    fail Failure.write_failed("the plan is saved, but its summary wasn't printed: {e.unquoted()}")
  }

  if found.is_empty() { 0 } else { has_problems }
}

fn report_error(exit_code: u8, message: Str) -> u8 {
  io.report(exit_code, "cellplan: {system.unquoted_line(message)}")
}

fn main() -> u8 {
  // Apart from --help, 0 or 1 means that a plan was saved, and says whether it has problems.
  claim cli.read<Options> failed _ or result >= 2 or output.save returned _
  claim every plan.make_plan(factory) returned made {
    result >= 2 or result == if problems.find_problems(factory, made).is_empty() { 0 } else { 1 }
  }

  claim if run returned _ { result < 2 }
  claim if run failed _ { result >= 2 }

  // A script that goes by the exit code never uses a plan that's unsafe.
  claim every plan.make_plan(_) returned made {
    if result == 0 {
      not made.assignment.has_failure()
        and every trip in made.trips { journey.is_unbroken(trip.steps) }
    }
  }

  options = cli.read<Options>("cellplan") catch e { return cli.report(e) }
  run(options) catch failure {
    match failure {
      :bad_input(message) => report_error(2, message)
      :write_failed(message) => report_error(3, message)
    }
  }
}
