// Splits a notebook's CSV file into rows of tidy cells. The entry module reads what they say.
import csv
import unicode
import ./mistake { Mistake }
import ./naming

pub data Row { line: Int, cells: List<Text>, has_dittos: Bool }

// A file's rows that aren't blank, as far as the first place where it isn't valid CSV. The headings
// are in lower case, with spaces between their words.
pub data Sheet { header: Row?, rows: List<Row>, damage: Mistake? }

// The row's cell under that heading, which is empty if the row stops short of it.
pub spec fn Row.under(self, heading: Str, header: Row) -> Str {
  column = header.cells.find_where(found => found == heading) else return ""
  if column < @cells.size { @cells[column] } else { "" }
}

const separators: List<csv.Separator> = [',', ';', '\t', '|']
const required_headings: List<Text> = ["lot", "season", "seed parent", "pollen parent"]

pub fn split(contents: Str) -> Sheet {
  text = naming.without_marks(contents)  // A mark may be outside a cell's quotes, too.
  separator = separators.max_by(each => fit_of(each, text)) else panic("there are separators")
  var reader = csv.reader(text, separator)
  var sheet = Sheet { header: none, rows: [], damage: none }
  {
    sheet.header = read_header(edit reader, separator)
    while next_row(edit reader, separator) is some(row) { sheet.rows.push(row) }
  } catch e {
    sheet.damage = Mistake { line: e.line, message: "{e.kind.message()}" }
  }

  sheet
}

// The best separator finds the most of the headings that we need, or else the most cells.
fn fit_of(separator: csv.Separator, text: Str) -> (Int, Int) {
  var reader = csv.reader(text, separator)
  found = read_header(edit reader, separator) catch _ { none }
  header = found else return (0, 0)
  (required_headings.count(heading => header.cells.has(heading)), header.cells.size)
}

fn read_header(edit reader: csv.Reader, separator: csv.Separator) -> Row? {
  row = try next_row(edit reader, separator)
  cells = row.cells.map(cell => cell.lower_ascii().replace("_", " ").replace("-", " "))
  Row { ..row, cells }
}

// Skips any rows that are blank.
fn next_row(edit reader: csv.Reader, separator: csv.Separator) -> Row? {
  while reader.next() {
    has_dittos = reader.row.any(cell => is_between_dittos(cell, separator))
    cells = reader.row.map(cell => naming.tidy(cell))
    if has_dittos or cells.any(cell => not cell.is_empty()) {
      return Row { line: reader.line, cells, has_dittos }
    }
  }

  none
}

// To CSV, two cells that are each just a quote are the ends of one quoted cell, which swallows all
// that's between them. Only a quoted cell can hold the separator.
fn is_between_dittos(cell: Str, separator: csv.Separator) -> Bool {
  if not cell.has(separator) { return false }
  edges = [Char(separator), '\n', '\r']
  inside = unicode.trim_where(cell, char => char.is_space() and not edges.has(char))
  edges.has(Char(inside[0])) and edges.has(Char(inside[inside.size - 1]))
}
