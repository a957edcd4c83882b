// The command: reads a notebook, traces one lot, and prints or saves its chart.
import cli
import io
import system
import ./input { Input }
import ./makeup
import ./mistake { Mistake }
import ./naming
import ./outline
import ./overwrite { Objection }
import ./svg
import ./tracing

// Nothing is written unless the notebook has no mistakes, and the very file to be written has been
// checked.
claim before io.save_or_print(path, _) {
  overwrite.check(out: path) returned _ and tracing.scheme_of returned some(_)
}

claim never uses files except [files.read, io.save_or_print]
claim never uses Console except [cli.read, cli.report, io.save_or_print]

// Charts the history of one seed lot in a crossing notebook.
data Options {
  // a CSV file with the columns lot, season, seed parent and pollen parent
  notebook: cli.FileOrDash,
  lot: Text,       // the lot to trace
  out: cli.File?,  // save to this file, and don't print
  text: Bool,      // write an outline in plain text, and not an SVG picture
  makeup: Bool,    // add each lot's generation, and what the lot is made of
  short: Bool,     // fold each line of selfings and sibling crosses into one step
}

Options is cli.Cli { notebook as "NOTEBOOK", lot as "LOT", out as "-o --out FILE" }

type Failure =
  | mistakes(List<Mistake>)
  | no_such_lot
  | out_refused(Objection)
  | read_failed(Text)
  | write_failed(Text)

fn run(options: Options) {
  input = Input.open(options.notebook.path()) catch e { fail Failure.read_failed("{e}") }
  out = options.out?.path()

  // What this look finds is told later, after any mistakes in the notebook.
  first_look = overwrite.look_at(out, input)

  bytes = input.read_all() catch e { fail Failure.read_failed("{e}") }
  text = bytes.utf8() else fail Failure.read_failed("the notebook has to be saved as UTF-8")
  found = tracing.scheme_of(text, options.lot, options.short) catch e {
    fail Failure.mistakes(e.all)
  }

  condensed = found else fail Failure.no_such_lot
  added = if options.makeup { makeup.of(condensed) } else { none }
  output = if options.text {
    outline.render(condensed, added)
  } else {
    svg.render(condensed, added)
  }

  overwrite.check(out, input, first_look) catch objection { fail Failure.out_refused(objection) }
  io.save_or_print(out, add => add(output)) catch e { fail Failure.write_failed("{e}") }
}

// Prints the message on standard error, with any control characters escaped, and returns the code.
fn report(exit_code: u8, message: Str) -> u8 {
  io.report(exit_code, "scheme: {system.unquoted_line(message)}")
}

fn main() -> u8 {
  options = cli.read<Options>("scheme") catch e { return cli.report(e) }
  run(options) catch failure {
    return match failure {
      :mistakes(all) => {
        for mistake in all { _ = report(1, "line {mistake.line}: {mistake.message}") }
        1
      }
      :no_such_lot =>
        report(1, "the notebook has no lot named \"{naming.without_marks(options.lot)}\"")
      :out_refused(:notebook) => report(2, "--out would overwrite the notebook")
      :out_refused(:not_chart) => report(2, "--out isn't a chart, so it won't be replaced")
      :read_failed(message) => report(2, message)
      :out_refused(:unreadable(message)) | :write_failed(message) =>
        report(3, "couldn't write the chart: {message}")
    }
  }

  0
}
