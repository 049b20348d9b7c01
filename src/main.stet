// unflow EXPORT FOLDER [--plan FILE]
//
// This is the only module that touches files or the terminal.
import cli
import file_trees
import io
import printf
import system
import ./check/verify
import ./convert
import ./export as exports { Export }
import ./findings { Finding }
import ./output { Count, Limits, Page }
import ./plan as plans { Plan }

// What's saved is faithful to the export and any plan that the command line names, under the limits
// that it gives, and goes in the folder that it names.
claim before save(folder, pages) {
  any cli.read<Options>(_, _, _, _, _) returned options {
    folder == options.folder.path() and any io.read(path, _) returned source {
      path == options.export_file.path()
        and exports.parse(source) returns export
        and exports.is_read_from(export, source)
        and any read_plan(_, _) returned plan {
          (if options.plan is some(file) {
            any io.read(plan_path, _) returned plan_source {
              plan_path == file.path() and plans.is_read_from(plan, plan_source, export)
            }
          } else {
            plan == Plan {}
          })
            and verify.are_faithful(pages, export, plan, Limits {
              max_steps: options.max_steps,
              max_depth: options.max_depth,
            })
        }
    }
  }
}

claim never uses files except [io.read, save]

// Turns troubleshooting flows into help articles.
data Options {
  export_file: cli.File,  // the troubleshooter's export, in JSON
  folder: cli.File,       // a new or empty folder for the articles
  plan: cli.File?,        // a plan in JSON, which places, titles and names articles
  max_steps: Count = 20,  // the most steps in one article
  max_depth: Count = 2,   // the most levels of indented cases

  // the fewest shared steps that get an article of their own, where each answer after a question's
  // fifth counts as a step
  min_shared: Count = 4,
}

Options is cli.Cli {
  export_file as "EXPORT", folder as "FOLDER", plan as "--plan FILE"
}

table Trouble | exit_code: u8 {
  bad_input   | 2
  not_saved   | 3
  bug         | 4
  not_printed | 5
}

data Failure { trouble: Trouble, message: Text }

fn read_export(file: cli.File) -> Export {
  source = io.read(file.path()) catch e { fail Failure { trouble: :bad_input, message: "{e}" } }
  exports.parse(source) catch e {
    fail Failure { trouble: :bad_input, message: "{file.text()}: {e.message}" }
  }
}

fn read_plan(given: cli.File?, export: Export) -> Plan {
  file = given else return Plan {}
  source = io.read(file.path()) catch e { fail Failure { trouble: :bad_input, message: "{e}" } }
  plans.parse(source, export) catch e {
    fail Failure { trouble: :bad_input, message: "{file.text()}: {e.message}" }
  }
}

// The folder appears whole or not at all, and one that has anything in it is left alone.
fn save(folder: Path, pages: [Page]) {
  claim never uses files except [file_trees.save_tree_with, file_trees.TreeWriter.add_file]
  claim before file_trees.save_tree_with(to, how, _) { to == folder and not how.replace_target }

  // Each page is added once, under its own name.
  claim if succeeds { file_trees.TreeWriter.add_file.calls.size == pages.size }
  claim before file_trees.TreeWriter.add_file(_, name, _, _) {
    pages.get(file_trees.TreeWriter.add_file.calls.size)?.file == name
  }

  options = system.TreeOptions {
    max_total_bytes: Size.largest(),
    max_entries: Size.largest(),
    mode: 0o666,
    allow_empty_target: true,
  }

  file_trees.save_tree_with(folder, options, tree => {
    for page in pages { tree.add_file(page.file, fill: add => add(page.text)) }
  })
}

// A page whose title was made up, and the step of the export that it starts at.
data Unnamed { file: Text, start: Size }

fn left_to_name(pages: [Page]) -> List<Unnamed> {
  claim every page in pages {
    if page.to_name is some(start) { result.has(Unnamed { file: page.file, start }) }
  }

  claim every listed in result {
    any page in pages { page.file == listed.file and page.to_name == listed.start }
  }

  pages.filter_map(page => Unnamed { file: page.file, start: try page.to_name })
}

fn Unnamed.describe(self, export: Export) -> Text {
  "to name: {@file} starts at step {findings.quoted_id(export, @start)}"
}

// Prints a line for each page, then for each finding, then for each of `unnamed`, and nothing else.
fn report(pages: [Page], found: [Finding], unnamed: [Unnamed], export: Export) {
  claim Console.print.calls.size == pages.size + found.size + unnamed.size
  claim before Console.print(line) {
    if Console.print.calls.size < pages.size {
      line == "wrote {pages[Console.print.calls.size].file}"
    } else if found.get(Console.print.calls.size - pages.size) is some(finding) {
      line == printf.replace_control_chars(finding.describe(export))
    } else {
      unnamed.get(Console.print.calls.size - pages.size - found.size) is some(page)
        and line == printf.replace_control_chars(page.describe(export))
    }
  }

  claim never uses Console except [Console.print]

  // A print only fills a buffer, so the report doesn't succeed until that has been written out.
  claim if succeeds {
    after Console.print returned _ { Stdout.flush returned :done }
  }

  for page in pages { Console.print("wrote {page.file}") }
  for finding in found {
    Console.print(printf.replace_control_chars(finding.describe(export)))
  }

  for page in unnamed {
    Console.print(printf.replace_control_chars(page.describe(export)))
  }

  if Stdout.flush() is :failed(reason) {
    message = "the articles were saved, but the report couldn't be printed: {reason}"
    fail Failure { trouble: :not_printed, message }
  }
}

fn run(options: Options) -> u8 {
  // There's one export, at most one plan and one folder, so the claims here and above are about the
  // same ones.
  claim io.read.calls.size <= if options.plan is none { 1 } else { 2 }
  claim read_plan.calls.size <= 1 and save.calls.size <= 1 and report.calls.size <= 1
  claim never uses Console except [report]

  // The report is of the pages that were saved, and of exactly the findings of the export that was
  // read. The exit code says whether there are any. With a plan, it also has what's left to name.
  claim before report(pages, found, unnamed, export) {
    (any save(_, saved) returned _ { saved == pages })
      and (if options.plan is none { unnamed.is_empty() } else { unnamed == left_to_name(pages) })
      and findings.are_exact(found, export.chart)
      and any io.read(path, _) returned source {
        path == options.export_file.path()
          and exports.parse(source) returns parsed
          and parsed == export
      }
  }

  claim if succeeds {
    any report(_, found, _, _) returned _ {
      result == if found.is_empty() { 0 } else { 1 }
    }
  }

  // Once the articles are saved, only the report can fail.
  claim if fails {
    report failed _ or (report never called and not save returned _)
  }

  export = read_export(options.export_file)
  plan = read_plan(options.plan, export)
  limits = Limits { max_steps: options.max_steps, max_depth: options.max_depth }
  pages = convert.convert(export, limits, options.min_shared, plan) catch e {
    fail Failure { trouble: :bug, message: "nothing was saved, because of a bug: {e.reason}" }
  }

  save(options.folder.path(), pages) catch e {
    fail Failure { trouble: :not_saved, message: "can't save {options.folder.text()}: {e}" }
  }

  found = findings.find(export.chart)
  unnamed = if options.plan is none { [] } else { left_to_name(pages) }
  report(pages, found, unnamed, export)
  if found.is_empty() { 0 } else { 1 }
}

fn main() -> u8 {
  // If it returns, which it doesn't for --help, the code is that of a run on the command line's
  // options, or else at least 2.
  claim run.calls.size <= 1
  claim before run(given) {
    any cli.read<Options>(_, _, _, _, _) returned options { given == options }
  }

  claim every run(_) returned code { code == result }
  claim if not run returned _ { result >= 2 }
  claim never uses Console except [run, cli.read, cli.report]

  options = cli.read<Options>("unflow") catch e { return cli.report(e) }
  run(options) catch failure {
    io.report(failure.trouble.exit_code, "unflow: {system.unquoted_line(failure.message)}")
  }
}
