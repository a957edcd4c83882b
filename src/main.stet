// The command: reads a notebook, traces one lot, and prints or saves its chart.
import cli
import io
import system
import ./entry { Mistake }
import ./outline
import ./svg
import ./tracing

// Nothing is written unless the notebook has no mistakes, and isn't the file to be written.
claim before io.save_or_print(_, _) {
  would_overwrite returned false and tracing.scheme_of returned some(_)
}

claim never uses files except [files.read, io.save_or_print]
claim never uses Console except [cli.read, cli.report, io.save_or_print]

// Charts the history of one seed lot in a crossing notebook.
data Options {
  // a CSV file with the columns lot, season, seed parent and pollen parent
  notebook: cli.FileOrDash,
  lot: Text,       // the lot to trace
  out: cli.File?,  // save to this file, and don't print
  text: Bool,      // write an outline in plain text, and not an SVG picture
}

Options is cli.Cli { notebook as "NOTEBOOK", lot as "LOT", out as "-o --out FILE" }

type Failure =
  | mistakes(List<Mistake>)
  | no_such_lot
  | out_is_notebook
  | read_failed(Text)
  | write_failed(Text)

// Returns the notebook's bytes, and the identity of the file that they're from, if there is one.
fn read_input(path: Path?) -> (List<u8>, io.Stat?) {
  if path is some(named) { return (io.reader(named).read_all(), io.stat(named)) }

  // Standard input is a file too, after `< notebook.csv`.
  if io.open_stdin() is some(file) {
    (file.read_all(), file.stat())
  } else {
    (io.read_stdin(), none)
  }
}

fn would_overwrite(bytes: [u8], source: io.Stat?, out: cli.File?) -> Bool {
  file = out else return false
  found = io.stat(file.path()) else return false
  if source is some(input) and found.is_same_file(input) { return true }

  // A pipe doesn't say which file it's from, so only the contents can tell.
  is_piped = source?.kind is not some(:file)
  is_piped
    and found.kind is :file
    and 0 < found.size == bytes.size
    and io.read(file.path()) == bytes
}

fn run(options: Options) {
  (bytes, source) = read_input(options.notebook.path()) catch e { fail Failure.read_failed("{e}") }
  is_notebook = would_overwrite(bytes, source, options.out) catch e {
    fail Failure.write_failed("{e}")
  }

  if is_notebook { fail Failure.out_is_notebook }

  text = bytes.utf8() else fail Failure.read_failed("the notebook has to be saved as UTF-8")
  found = tracing.scheme_of(text, options.lot) catch e { fail Failure.mistakes(e.all) }
  condensed = found else fail Failure.no_such_lot
  output = if options.text { outline.render(condensed) } else { svg.render(condensed) }
  io.save_or_print(options.out?.path(), add => add(output)) catch e {
    fail Failure.write_failed("{e}")
  }
}

// Prints the message on standard error, with any control characters escaped, and returns the code.
fn report(exit_code: u8, message: Str) -> u8 {
  io.report(exit_code, "scheme: {system.unquoted_line(message)}")
}

fn main() -> u8 {
  options = cli.read<Options>("scheme") catch e { return cli.report(e) }
  run(options) catch failure {
    return match failure {
      :mistakes(all) => {
        for mistake in all { _ = report(1, "line {mistake.line}: {mistake.message}") }
        1
      }
      :no_such_lot => report(1, "the notebook has no lot named \"{options.lot}\"")
      :out_is_notebook => report(2, "--out would overwrite the notebook")
      :read_failed(message) => report(2, message)
      :write_failed(message) => report(3, "couldn't write the chart: {message}")
    }
  }

  0
}
