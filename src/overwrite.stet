// The guard on --out, which may replace only an empty file or an earlier chart, and never a
// notebook.
//
// An editor that saves a notebook may leave it empty or missing for a moment, so one look at the
// file isn't enough. A run calls `look_at` before it reads the notebook, and `check` just before it
// saves.
import io
import ./input { Input }
import ./season
import ./wording

// Why the file has to be left alone.
pub type Objection = notebook | not_chart | unreadable(Text)

// Takes the last look at the file, and fails if either look had an objection.
pub fn check(out: Path?, input: Input, first: Objection?) {
  if verdict(first, look_at(out, input)) is some(objection) { fail objection }
}

table verdict(first: Objection?, last: Objection?) -> Objection? {
  // An editor may since have saved the notebook as a new file, which the last look doesn't know.
  some(:notebook) | _    => first

  // A file that now seems harmless may be one that an editor is halfway through saving.
  _               | none => first

  // Otherwise the user is told about the file as it is now.
  _               | _    => last
}

pub fn look_at(out: Path?, input: Input) -> Objection? {
  path = try out
  examine(path, input) catch e { Objection.unreadable("{e}") }
}

fn examine(path: Path, input: Input) -> Objection? {
  found = try io.stat(path)
  source = input.stat()
  if source?.is_same_file(found) == true { return :notebook }
  if found.kind is not :file or found.size == 0 { return none }

  // After `>> log`, a stream leads to a file, which isn't replaced. But a pipe could be from it.
  if is_standard_stream(path) and source?.kind is some(:file) { return none }
  if holds_chart(path) { none } else { :not_chart }
}

fn is_standard_stream(path: Path) -> Bool {
  path.display() is "/dev/stdout" | "/dev/stderr" | "/dev/fd/1" | "/dev/fd/2" | "/proc/self/fd/1"
    | "/proc/self/fd/2"
}

// Another kind of file may be too large to read whole, so this much is read to find its first line.
const preview_bytes = 4096

// No notebook can begin this way, since its first cell would be unquoted and have a quote.
const picture_opening = `<svg xmlns="`

fn holds_chart(path: Path) -> Bool {
  var file = io.reader(path)
  _ = file.fill(preview_bytes)
  first_line = file.buffered().cut('\n').0.utf8_lossy()
  if not (first_line.starts_with(picture_opening) or is_heading(first_line)) { return false }

  file.read_all().utf8() is some(text) and (is_picture(text) or is_outline(text))
}

// Whether the text begins and ends as every picture does.
fn is_picture(text: Str) -> Bool {
  (first_line, some(rest)) = text.cut('\n') else return false
  first_line.starts_with(picture_opening)
    and rest.starts_with("<title>{wording.scheme_of}")
    and rest.cut_text("</svg>").1?.is_blank() == true
}

// Whether the text begins with a heading and a founder, and has only the lines that an outline can.
fn is_outline(text: Str) -> Bool {
  lines = text.lines()
  [heading, first_step, ..] = lines else return false
  is_heading(heading)
    and first_step.starts_with("  ")
    and first_step.contains(" = founder")
    and lines.all(line => {
      line.is_empty()
        or line.starts_with("  ")
        or line.starts_with(wording.makeup_of)
        or is_heading(line)
    })
}

fn is_heading(line: Str) -> Bool { line == wording.undated or season.parse(line) is not none }
