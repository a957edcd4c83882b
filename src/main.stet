// The command: reads a notebook, traces one lot, and prints or saves its chart.
import cli
import io
import system
import ./entry { Mistake }
import ./makeup
import ./outline
import ./svg
import ./tracing

// Nothing is written unless the notebook has no mistakes, and the very file to be written has been
// checked.
claim before io.save_or_print(path, _) {
  check_output(out: path) returned _ and tracing.scheme_of returned some(_)
}

claim never uses files except [files.read, io.save_or_print]
claim never uses Console except [cli.read, cli.report, io.save_or_print]

// Charts the history of one seed lot in a crossing notebook.
data Options {
  // a CSV file with the columns lot, season, seed parent and pollen parent
  notebook: cli.FileOrDash,
  lot: Text,       // the lot to trace
  out: cli.File?,  // save to this file, and don't print
  text: Bool,      // write an outline in plain text, and not an SVG picture
  makeup: Bool,    // add each lot's generation, and what the lot is made of
  short: Bool,     // fold each line of selfings and sibling crosses into one step
}

Options is cli.Cli { notebook as "NOTEBOOK", lot as "LOT", out as "-o --out FILE" }

type Failure =
  | mistakes(List<Mistake>)
  | no_such_lot
  | out_is_notebook
  | out_may_be_notebook
  | read_failed(Text)
  | write_failed(Text)

// Returns the notebook's bytes, and the identity of the file that they're from, if there is one.
fn read_input(path: Path?) -> (List<u8>, io.Stat?) {
  if path is some(named) { return (io.reader(named).read_all(), io.stat(named)) }

  // Standard input is a file too, after `< notebook.csv`.
  if io.open_stdin() is some(file) {
    (file.read_all(), file.stat())
  } else {
    (io.read_stdin(), none)
  }
}

// Fails if saving to `out` could destroy the notebook, which was read from `source`.
fn check_output(out: Path?, source: io.Stat?) {
  path = out else return
  found = io.stat(path) else return
  if source is some(input) and found.is_same_file(input) { fail Failure.out_is_notebook }

  // A pipe doesn't say which file it's from, and may have changed the contents on the way.
  is_piped = source?.kind is not some(:file)
  if is_piped and found.kind is :file and found.size > 0 and not is_chart(io.read(path)) {
    fail Failure.out_may_be_notebook
  }
}

fn is_chart(bytes: [u8]) -> Bool {
  bytes.utf8() is some(text) and (svg.is_picture(text) or outline.is_outline(text))
}

fn run(options: Options) {
  (bytes, source) = read_input(options.notebook.path()) catch e { fail Failure.read_failed("{e}") }
  text = bytes.utf8() else fail Failure.read_failed("the notebook has to be saved as UTF-8")
  found = tracing.scheme_of(text, options.lot, options.short) catch e {
    fail Failure.mistakes(e.all)
  }

  condensed = found else fail Failure.no_such_lot
  added = if options.makeup { makeup.of(condensed) } else { none }
  output = if options.text {
    outline.render(condensed, added)
  } else {
    svg.render(condensed, added)
  }

  out = options.out?.path()
  check_output(out, source) catch io.Error(e) { fail Failure.write_failed("{e}") }
  io.save_or_print(out, add => add(output)) catch e { fail Failure.write_failed("{e}") }
}

// Prints the message on standard error, with any control characters escaped, and returns the code.
fn report(exit_code: u8, message: Str) -> u8 {
  io.report(exit_code, "scheme: {system.unquoted_line(message)}")
}

fn main() -> u8 {
  options = cli.read<Options>("scheme") catch e { return cli.report(e) }
  run(options) catch failure {
    return match failure {
      :mistakes(all) => {
        for mistake in all { _ = report(1, "line {mistake.line}: {mistake.message}") }
        1
      }
      :no_such_lot => report(1, "the notebook has no lot named \"{options.lot}\"")
      :out_is_notebook => report(2, "--out would overwrite the notebook")
      :out_may_be_notebook =>
        report(2, "--out isn't a chart, so it may be the notebook that's piped in")
      :read_failed(message) => report(2, message)
      :write_failed(message) => report(3, "couldn't write the chart: {message}")
    }
  }

  0
}
