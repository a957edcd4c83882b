// Reads the rows of a notebook's CSV file, each by itself. The notebook module links them up.
import csv
import unicode
import ./season { Season }

// `sib` is another plant of the seed parent's lot.
pub type Pollen = own | sib | unknown | lot(Text)

pub data Parents { seed: Text, pollen: Pollen }

// A founder, such as a bought variety, has no parents and needn't have a season.
pub data Entry { line: Int, name: Text, season: Season?, parents: Parents?, note: Text }

pub data Mistake { line: Int, message: Text }
pub data Mistakes { all: List<Mistake> }

// The position of each column in a row.
data Columns { lot: Int, season: Int, seed: Int, pollen: Int, note: Int?, count: Int }

// Fails with the mistakes of all the rows, so that they can be mended in one go.
pub fn read_all(text: Str) -> List<Entry> {
  var entries = List<Entry>(), mistakes = List<Mistake>()
  (first_line, _) = text.trim_start().cut('\n')
  var reader = csv.reader(text, csv.guess_separator(first_line))
  var header: Columns? = none
  loop {
    has_row = reader.next() catch e {
      mistakes.push(Mistake { line: e.line, message: "{e.kind.message()}" })
      break
    }

    if not has_row { break }

    cells = reader.row.map(cell => unicode.words(cell).join(" "))
    if cells.all(cell => cell.is_empty()) { continue }
    if header is some(columns) {
      entries.push(read_row(cells, columns, reader.line)) catch mistake { mistakes.push(mistake) }
    } else {
      header = find_columns(cells, reader.line) catch mistake { fail Mistakes { all: [mistake] } }
    }
  }

  if not mistakes.is_empty() { fail Mistakes { all: mistakes } }
  entries
}

fn find_columns(cells: [Text], line: Int) -> Columns {
  headings = cells.map(cell => cell.lower_ascii().replace("_", " ").replace("-", " "))
  Columns {
    lot: required_column(headings, "lot", line),
    season: required_column(headings, "season", line),
    seed: required_column(headings, "seed parent", line),
    pollen: required_column(headings, "pollen parent", line),
    note: headings.find_where(heading => heading == "note" or heading == "notes"),
    count: headings.size,
  }
}

fn required_column(headings: [Text], name: Str, line: Int) -> Int {
  if headings.count(heading => heading == name) > 1 {
    fail Mistake { line, message: "the header has more than one \"{name}\" column" }
  }

  headings.find_where(heading => heading == name)
    else fail Mistake { line, message: "the header has no \"{name}\" column" }
}

// A row may leave off its last cells, which then count as empty.
fn cell_at(cells: [Text], column: Int) -> Str {
  if column < cells.size { cells[column] } else { "" }
}

fn read_row(cells: [Text], columns: Columns, line: Int) -> Entry {
  if cells.size > columns.count and cells[columns.count..].any(cell => not cell.is_empty()) {
    fail Mistake { line, message: "the row has more cells than the header (is a comma unquoted?)" }
  }

  name = cell_at(cells, columns.lot)
  if name.is_empty() { fail Mistake { line, message: "the lot has no name" } }
  if read_pollen(name) is not :lot(_) {
    fail Mistake {
      line,
      message: "\"{name}\" is a word for a kind of pollen, so it can't name a lot",
    }
  }

  parents = read_parents(cell_at(cells, columns.seed), cell_at(cells, columns.pollen), line)
  season = read_season(cell_at(cells, columns.season), line)
  if season is none and parents is not none {
    fail Mistake { line, message: "\"{name}\" has parents, so it needs a season" }
  }

  note = if columns.note is some(column) { cell_at(cells, column) } else { "" }
  Entry { line, name, season, parents, note }
}

fn read_season(cell: Str, line: Int) -> Season? {
  if cell.is_empty() { return none }
  season.parse(cell) else fail Mistake {
    line,
    message: "\"{cell}\" isn't a season such as 2021, 2021 spring or 2021-2",
  }
}

fn read_parents(seed: Str, pollen_cell: Str, line: Int) -> Parents? {
  pollen = read_pollen(pollen_cell)
  if read_pollen(seed) is :lot(_) { return Parents { seed, pollen } }
  if read_pollen(seed) is :unknown and pollen is :unknown { return none }
  fail Mistake { line, message: "the seed parent has to be the name of a lot" }
}

fn read_pollen(cell: Str) -> Pollen {
  // Only the word "self" says that a plant pollinated itself. A blank cell doesn't.
  claim (result is :own) == (cell.lower_ascii() == "self")

  match cell.lower_ascii() {
    "self" => :own
    "sib" => :sib
    "" | "?" | "op" | "open" | "unknown" => :unknown
    else => :lot(cell)
  }
}
