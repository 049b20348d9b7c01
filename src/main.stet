// unflow EXPORT FOLDER
//
// This is the only module that touches files or the terminal.
import cli
import file_trees
import io
import printf
import system
import ./article { Count, Limits, Page }
import ./convert
import ./export
import ./findings

// Only articles that have passed their check are saved.
claim before save(_, pages) { convert.convert returned pages }
claim never uses files except [io.read, save]

// Turns troubleshooting flows into help articles.
data Options {
  export_file: cli.File,  // the troubleshooter's export, in JSON
  folder: cli.File,       // a new or empty folder for the articles
  max_steps: Count = 20,  // the most steps in one article
  max_depth: Count = 2,   // the most levels of indented cases
  min_shared: Count = 4,  // the fewest shared steps that get an article of their own
}

Options is cli.Cli { export_file as "EXPORT", folder as "FOLDER" }

table Trouble | exit_code: u8 {
  bad_export  | 2
  not_saved   | 3
  bug         | 4
}

data Failure { trouble: Trouble, message: Text }

fn read_export(file: cli.File) -> export.Export {
  source = io.read(file.path()) catch e { fail Failure { trouble: :bad_export, message: "{e}" } }
  export.parse(source) catch e {
    fail Failure { trouble: :bad_export, message: "{file.text()}: {e.message}" }
  }
}

// The folder appears whole or not at all, and one that has anything in it is left alone.
fn save(folder: Path, pages: [Page]) {
  options = system.TreeOptions {
    max_total_bytes: Size.largest(),
    max_entries: Size.largest(),
    mode: 0o666,
    allow_empty_target: true,
  }

  file_trees.save_tree_with(folder, options, tree => {
    for page in pages { tree.add_file(page.file, fill: add => add(page.text)) }
  })
}

fn run(options: Options) -> u8 {
  flows = read_export(options.export_file)
  limits = Limits { max_steps: options.max_steps, max_depth: options.max_depth }
  pages = convert.convert(flows, limits, options.min_shared) catch e {
    fail Failure { trouble: :bug, message: "nothing was saved, because of a bug: {e.reason}" }
  }

  save(options.folder.path(), pages) catch e {
    fail Failure { trouble: :not_saved, message: "can't save {options.folder.text()}: {e}" }
  }

  for page in pages { Console.print("wrote {page.file}") }
  found = findings.find(flows.chart)
  for finding in found {
    Console.print(printf.replace_control_chars(finding.describe(flows)))
  }

  if found.is_empty() { 0 } else { 1 }
}

fn main() -> u8 {
  options = cli.read<Options>("unflow") catch e { return cli.report(e) }
  run(options) catch failure {
    io.report(failure.trouble.exit_code, "unflow: {system.unquoted_line(failure.message)}")
  }
}
