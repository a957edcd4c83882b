// Reads what each of a notebook's rows says, by itself. The notebook module links them up.
import ./mistake { Mistake, Mistakes }
import ./naming
import ./season { Season }
import ./spreadsheet { Row, Sheet }
import ./wording

// `sib` is another plant of the seed parent's lot.
pub type Pollen = own | sib | unknown | lot(Text)

pub data Parents { seed: Text, pollen: Pollen }

// A founder, such as a bought variety, has no parents and needn't have a season.
pub data Entry { line: Int, name: Text, season: Season?, parents: Parents?, note: Text }

// The position of each column in a row.
data Columns { lot: Int, season: Int, seed: Int, pollen: Int, note: Int?, count: Int }

// Whether a parent's cell is blank, or has one of the ways to say that the parent isn't known.
pub spec fn is_unknown(cell: Str) -> Bool {
  cell.lower_ascii() is "" | "?" | "op" | "open" | "unknown"
    or naming.name_key(cell) == "unknown pollen"
}

pub spec fn is_sib(cell: Str) -> Bool {
  cell.lower_ascii() == "sib" or naming.name_key(cell) == "its sibling"
}

// No name matches the outline's words for pollen, however they're typed.
pub spec fn is_name(cell: Str) -> Bool {
  not is_unknown(cell) and not is_sib(cell) and cell.lower_ascii() != "self"
}

// Whether the parents are those in a row's two cells, in the same roles.
pub spec fn are_parents_in(parents: Parents?, seed: Str, pollen: Str) -> Bool {
  named = parents else return is_unknown(seed) and is_unknown(pollen)
  named.seed == seed and is_name(seed) and match named.pollen {
    :own => pollen.lower_ascii() == "self"
    :sib => is_sib(pollen)
    :unknown => is_unknown(pollen)
    :lot(name) => name == pollen and is_name(pollen)
  }
}

pub spec fn is_read_from(entry: Entry, header: Row, row: Row) -> Bool {
  entry.line == row.line
    and entry.name == row.under("lot", header)
    and is_name(entry.name)
    and are_parents_in(
      entry.parents,
      row.under("seed parent", header),
      row.under("pollen parent", header),
    )
    and if entry.season is some(dated) {
      dated.label == row.under("season", header)
    } else {
      row.under("season", header) == "" and entry.parents is none
    }
}

pub spec fn are_read_from(entries: [Entry], sheet: Sheet) -> Bool {
  header = sheet.header else return entries.is_empty()
  entries.size == sheet.rows.size
    and every id, entry in entries { is_read_from(entry, header, sheet.rows[id]) }
}

fn refuse_dittos(row: Row) {
  message = "a quote by itself looks like a ditto mark, so write the value out"
  if row.has_dittos { fail Mistake { line: row.line, message } }
}

// Fails with the mistakes of all the rows, so that they can be mended in one go.
pub fn read_all(sheet: Sheet) -> List<Entry> {
  // There's an entry for each row, which says what that row's cells say.
  claim if succeeds { sheet.damage is none and are_read_from(result, sheet) }

  var entries = List<Entry>(), mistakes = List<Mistake>()
  if sheet.header is some(header) {
    columns = find_columns(header) catch mistake { fail Mistakes { all: [mistake] } }
    for at, row in sheet.rows {
      invariant if mistakes.is_empty() {
        entries.size == at
          and every id, entry in entries { is_read_from(entry, header, sheet.rows[id]) }
      }

      entries.push(read_row(row, columns)) catch mistake { mistakes.push(mistake) }
    }
  }

  if sheet.damage is some(mistake) { mistakes.push(mistake) }
  if not mistakes.is_empty() { fail Mistakes { all: mistakes } }
  entries
}

fn find_columns(header: Row) -> Columns {
  refuse_dittos(header)
  Columns {
    lot: required_column(header, "lot"),
    season: required_column(header, "season"),
    seed: required_column(header, "seed parent"),
    pollen: required_column(header, "pollen parent"),
    note: header.cells.find_where(heading => heading == "note" or heading == "notes"),
    count: header.cells.size,
  }
}

fn required_column(header: Row, name: Str) -> Int {
  Row { line, cells, .. } = header
  if cells.count(heading => heading == name) > 1 {
    fail Mistake { line, message: "the header has more than one \"{name}\" column" }
  }

  cells.find_where(heading => heading == name)
    else fail Mistake { line, message: "the header has no \"{name}\" column" }
}

// A row may leave off its last cells, which then count as empty.
fn cell_at(cells: [Text], column: Int) -> Str {
  if column < cells.size { cells[column] } else { "" }
}

fn read_row(row: Row, columns: Columns) -> Entry {
  refuse_dittos(row)
  Row { line, cells, .. } = row
  if cells.size > columns.count and cells[columns.count..].any(cell => not cell.is_empty()) {
    fail Mistake { line, message: "the row has more cells than the header (is a comma unquoted?)" }
  }

  name = cell_at(cells, columns.lot)
  if name.is_empty() { fail Mistake { line, message: "the lot has no name" } }
  if reserved_word(name) is not none {
    fail Mistake {
      line,
      message: "\"{name}\" is a word for a kind of pollen, so it can't name a lot",
    }
  }

  parents = read_parents(cell_at(cells, columns.seed), cell_at(cells, columns.pollen), line)
  season = read_season(cell_at(cells, columns.season), line)
  if season is none and parents is not none {
    fail Mistake { line, message: "\"{name}\" has parents, so it needs a season" }
  }

  note = if columns.note is some(column) { cell_at(cells, column) } else { "" }
  Entry { line, name, season, parents, note }
}

fn read_season(cell: Str, line: Int) -> Season? {
  if cell.is_empty() { return none }
  season.parse(cell) else fail Mistake {
    line,
    message: "\"{cell}\" isn't a season such as 2021, 2021 spring or 2021-2",
  }
}

fn read_parents(seed: Str, pollen_cell: Str, line: Int) -> Parents? {
  pollen = reserved_word(pollen_cell) else Pollen.lot(pollen_cell)
  match reserved_word(seed) {
    none => Parents { seed, pollen }
    some(:unknown) if pollen is :unknown => none
    some(_) => fail Mistake { line, message: "the seed parent has to be the name of a lot" }
  }
}

// The kind of pollen that a cell stands for, or none if it's the name of a lot.
fn reserved_word(cell: Str) -> Pollen? {
  // Only the word "self" says that a plant pollinated itself. A blank cell doesn't.
  claim (result is some(:own)) == (cell.lower_ascii() == "self")

  short_word(cell.lower_ascii()) else outline_phrase(naming.name_key(cell))
}

// These are matched in ASCII letters only, so "Sıb" is a name.
table short_word(lower_case: Str) -> Pollen? {
  "self"                                   => :own
  "sib"                                    => :sib
  "" or "?" or "op" or "open" or "unknown" => :unknown
  else                                     => none
}

// The outline's words are matched as names are, so that they can never find a lot.
table outline_phrase(key: Str) -> Pollen? {
  wording.unknown_pollen => :unknown
  wording.its_sibling    => :sib
  else                   => none
}
