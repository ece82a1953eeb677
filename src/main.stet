// cellplan FACTORY
import cli
import io
import system
import ./factory_file

// Plans a factory's radio cells.
data Options {
  factory: cli.File,  // a JSON file with the floor, walls, radios and routes
}

Options is cli.Cli { factory as "FACTORY" }

const bad_input: u8 = 2

fn report_error(exit_code: u8, message: Str) -> u8 {
  io.report(exit_code, "cellplan: {system.unquoted_line(message)}")
}

fn main() -> u8 {
  options = cli.read<Options>("cellplan") catch e { return cli.report(e) }
  source = io.read(options.factory.path()) catch e { return report_error(bad_input, e.unquoted()) }
  factory = factory_file.read_factory(source) catch mistake {
    return report_error(bad_input, "{options.factory.text()}: {mistake.message}")
  }

  Console.print("{factory.name}: {factory.radios.size.with_noun("radio", "radios")}")
  0
}
