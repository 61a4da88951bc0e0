// netlines INVOICES --rules FILE --out FOLDER [--join]
import cli
import error
import file_trees
import io
import system
import ./batch { OutputFile }
import ./rules

const exit_set_aside = 1
const exit_bad_input = 2
const exit_not_saved = 3

// Converts invoices with tax-inclusive prices into pretax lines that come to the same totals.
data Options {
  invoices: cli.FileOrDash,  // the old invoices, one JSON object on each line, or - for stdin
  rules: cli.File,           // the tax rates, rounding, allowed adjustment, products and bundles
  out: cli.File,             // a new folder for the results, inside one that exists
  join: Bool,                // join an invoice's rows of one product and price, where they can be
}

Options is cli.Cli {
  invoices as "INVOICES", rules as "--rules FILE", out as "--out FOLDER"
}

// A run never replaces a folder, or changes who may open one. It writes only by saving a tree, and
// only under a name that's free.
claim never uses files except [
  files.read,
  file_trees.save_tree_with,
  file_trees.TreeWriter.add_file,
]

claim before file_trees.save_tree_with(_, options, _) {
  not options.allow_empty_target and not options.replace_target
}

// No invoice is converted until a save has been tried, and nothing stood in its way.
claim before batch.convert(_, _, _) { file_trees.save_tree_with called and try_saving returned _ }

const tree_options = system.TreeOptions { max_total_bytes: Size.largest(), mode: 0o666 }

type CalledOff {}

// Begins a save and calls it off, so it fails as a real one would, and leaves nothing behind.
fn try_saving(folder: Path) {
  file_trees.save_tree_with(folder, tree_options, _ => fail CalledOff {}) catch CalledOff(_) {}
}

// The folder appears whole or not at all.
fn save(folder: Path, files: [OutputFile]) {
  file_trees.save_tree_with(folder, tree_options, tree => {
    for file in files { tree.add_file(file.name, fill: add => add(file.contents)) }
  })
}

fn report(exit_code: u8, message: Str) -> u8 {
  io.report(exit_code, "netlines: {system.unquoted_line(message)}")
}

fn report_not_saved(folder: Path, failure: error.Error) -> u8 {
  // A name such as `.` is refused as invalid, and only a folder can hold a new one.
  is_folder = (io.stat(folder)?.kind == :folder) catch _ { false }
  why = if is_folder and failure.code is "exists" | "invalid" {
    "{failure.subject}: it already exists. Name a new folder, which may be inside that one"
  } else {
    failure.operator_message()
  }

  report(exit_not_saved, "couldn't save the results: {why}")
}

fn main() -> u8 {
  options = cli.read<Options>("netlines") catch e { return cli.report(e) }
  (supplied, invoices) = {
    parsed = rules.parse(io.read(options.rules.path()))
    (parsed, io.reader_or_stdin(options.invoices.path()).read_all())
  } catch e {
    return match e {
      io.Error(failure) => report(exit_bad_input, "{failure}")
      rules.InvalidRules(invalid) => report(exit_bad_input, "in the rules: {invalid.message}")
    }
  }

  folder = options.out.path()
  try_saving(folder) catch e { return report_not_saved(folder, e) }
  outcome = batch.convert(invoices, supplied, options.join)
  save(folder, outcome.files) catch e { return report_not_saved(folder, e) }

  exit_code: u8 = if outcome.set_aside == 0 { 0 } else { exit_set_aside }
  io.write_stdout("{outcome.accepted} accepted, {outcome.set_aside} set aside\n") catch e {
    return report(exit_code, "the results are saved, but the summary couldn't be printed: {e}")
  }

  exit_code
}
