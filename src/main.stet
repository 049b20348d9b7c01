// unflow EXPORT
//
// This is the only module that touches files or the terminal.
import cli
import io
import printf
import system
import ./export
import ./findings

// Turns troubleshooting flows into help articles.
data Options {
  export_file: cli.File,  // the troubleshooter's export, in JSON
}

Options is cli.Cli { export_file as "EXPORT" }

data Failure { exit_code: u8, message: Text }

fn read_export(file: cli.File) -> export.Export {
  source = io.read(file.path()) catch e { fail Failure { exit_code: 2, message: "{e}" } }
  export.parse(source) catch e {
    fail Failure { exit_code: 2, message: "{file.text()}: {e.message}" }
  }
}

fn run(options: Options) -> u8 {
  flows = read_export(options.export_file)
  found = findings.find(flows.chart)
  for finding in found {
    Console.print(printf.replace_control_chars(finding.describe(flows)))
  }

  if found.is_empty() { 0 } else { 1 }
}

fn main() -> u8 {
  options = cli.read<Options>("unflow") catch e { return cli.report(e) }
  run(options) catch failure {
    io.report(failure.exit_code, "unflow: {system.unquoted_line(failure.message)}")
  }
}
