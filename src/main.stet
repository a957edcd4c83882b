// The command: reads a notebook, traces one lot, and prints or saves its chart.
import cli
import io
import system
import ./entry { Mistake }
import ./makeup
import ./outline
import ./svg
import ./tracing

// Nothing is written unless the notebook has no mistakes, and the very file to be written has been
// checked.
claim before io.save_or_print(path, _) {
  check_output(out: path) returned _ and tracing.scheme_of returned some(_)
}

claim never uses files except [files.read, io.save_or_print]
claim never uses Console except [cli.read, cli.report, io.save_or_print]

// Charts the history of one seed lot in a crossing notebook.
data Options {
  // a CSV file with the columns lot, season, seed parent and pollen parent
  notebook: cli.FileOrDash,
  lot: Text,       // the lot to trace
  out: cli.File?,  // save to this file, and don't print
  text: Bool,      // write an outline in plain text, and not an SVG picture
  makeup: Bool,    // add each lot's generation, and what the lot is made of
  short: Bool,     // fold each line of selfings and sibling crosses into one step
}

Options is cli.Cli { notebook as "NOTEBOOK", lot as "LOT", out as "-o --out FILE" }

type Failure =
  | mistakes(List<Mistake>)
  | no_such_lot
  | out_is_notebook
  | out_is_not_chart
  | read_failed(Text)
  | write_failed(Text)

// Where the notebook is read from. Standard input is a file too, after `< notebook.csv`.
type Input = named(Path) | redirected(io.File) | piped

fn open_input(path: Path?) -> Input {
  if path is some(named) { return :named(named) }
  if io.open_stdin() is some(file) { :redirected(file) } else { :piped }
}

fn Input.read_all(self) -> List<u8> {
  match self {
    :named(path) => io.reader(path).read_all()
    :redirected(file) => file.read_all()
    :piped => io.read_stdin()
  }
}

fn Input.stat(self) -> io.Stat? {
  match self {
    :named(path) => io.stat(path)
    :redirected(file) => file.stat()
    :piped => none
  }
}

// Fails if there's an objection to saving to `out` now, or if there was one `earlier`.
fn check_output(out: Path?, input: Input, earlier: Failure?) {
  latest = objection_to(out, input) catch e { Failure.write_failed("{e}") }
  if earlier is some(:out_is_notebook) { fail Failure.out_is_notebook }
  if (latest else earlier) is some(failure) { fail failure }
}

fn objection_to(out: Path?, input: Input) -> Failure? {
  path = try out
  found = try io.stat(path)
  source = input.stat()
  if source?.is_same_file(found) == true { return :out_is_notebook }
  if found.kind is not :file or found.size == 0 { return none }

  // After `>> log`, a stream leads to a file, which isn't replaced. But a pipe could be from it.
  if is_standard_stream(path) and source?.kind is some(:file) { return none }
  if holds_chart(path) { none } else { :out_is_not_chart }
}

fn is_standard_stream(path: Path) -> Bool {
  path.display() is "/dev/stdout" | "/dev/stderr" | "/dev/fd/1" | "/dev/fd/2" | "/proc/self/fd/1"
    | "/proc/self/fd/2"
}

fn holds_chart(path: Path) -> Bool {
  // Another kind of file may be too large to read whole.
  var file = io.reader(path)
  _ = file.fill(4096)
  first_line = file.buffered().cut('\n').0.utf8_lossy()
  if not (svg.is_opening(first_line) or outline.is_heading(first_line)) { return false }

  file.read_all().utf8() is some(text) and (svg.is_picture(text) or outline.is_outline(text))
}

fn run(options: Options) {
  input = open_input(options.notebook.path()) catch e { fail Failure.read_failed("{e}") }
  out = options.out?.path()

  // An editor that saves a notebook may leave it empty or missing for a moment, so one look at
  // `out` isn't enough. What this one finds is told later, after any mistakes in the notebook.
  objection = objection_to(out, input) catch e { Failure.write_failed("{e}") }

  bytes = input.read_all() catch e { fail Failure.read_failed("{e}") }
  text = bytes.utf8() else fail Failure.read_failed("the notebook has to be saved as UTF-8")
  found = tracing.scheme_of(text, options.lot, options.short) catch e {
    fail Failure.mistakes(e.all)
  }

  condensed = found else fail Failure.no_such_lot
  added = if options.makeup { makeup.of(condensed) } else { none }
  output = if options.text {
    outline.render(condensed, added)
  } else {
    svg.render(condensed, added)
  }

  check_output(out, input, objection)
  io.save_or_print(out, add => add(output)) catch e { fail Failure.write_failed("{e}") }
}

// Prints the message on standard error, with any control characters escaped, and returns the code.
fn report(exit_code: u8, message: Str) -> u8 {
  io.report(exit_code, "scheme: {system.unquoted_line(message)}")
}

fn main() -> u8 {
  options = cli.read<Options>("scheme") catch e { return cli.report(e) }
  run(options) catch failure {
    return match failure {
      :mistakes(all) => {
        for mistake in all { _ = report(1, "line {mistake.line}: {mistake.message}") }
        1
      }
      :no_such_lot =>
        report(1, "the notebook has no lot named \"{entry.without_marks(options.lot)}\"")
      :out_is_notebook => report(2, "--out would overwrite the notebook")
      :out_is_not_chart => report(2, "--out isn't a chart, so it won't be replaced")
      :read_failed(message) => report(2, message)
      :write_failed(message) => report(3, "couldn't write the chart: {message}")
    }
  }

  0
}
