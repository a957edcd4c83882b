import server/scenarios { CommandResult, run_command }
import ./entry { Parents }
import ./helpers { entries_in, header, row_mistakes_in }
import ./main { refused, with_tool }

const ditto = "a quote by itself looks like a ditto mark, so write the value out"

test "a spreadsheet's export is read, whatever its separator and the order of its columns" {
  text = "\u{feff}Pollen_Parent,Bed,LOT,Seed-parent,Season\r\n,,,,\r\nP,7,C,S,2020\r\n"
  entries = entries_in(text.replace(",", each(",", ";", "\t")))
  expect entries.size == 1 and entries[0].line == 3 and entries[0].name == "C"
  expect entries[0].parents == Parents { seed: "S", pollen: :lot("P") }
}

test "bars can separate the cells, and the note's heading can be Notes" with scenarios {
  lines = """
    Notes|Pollen_Parent|Bed|LOT|Seed-parent|Season
    |||||
    kept, firm|b2|4|x|b4|2017-10
    |Roma|4|b4|b3|2017-9
    |Roma|3|b3|b2|2017-2
    |Roma|3|b2|b1|2016-10
    |Roma|2|b1|f|2016-2
    |Roma|2|f|Wild|2015
    |||Roma||2014
    |||Wild||
    """
  expected = """
    Undated
      Wild = founder
    2014
      Roma = founder
    2015
      f = Wild × Roma
    2016-10
      b2 = f × Roma, backcrossed to Roma for 2 generations, through b1
    2017-9
      b4 = b2 × Roma, backcrossed to Roma for 2 generations, through b3
    2017-10
      x = b4 × b2  (kept, firm)

    """
  input = "\u{feff}{lines}\n".replace("\n", "\r\n")
  with_tool(() => {
    expect run_command("- x --text", input: input) == CommandResult { stdout: expected }
  })
}

test "semicolons are found past a blank line, and whatever the other columns are called" {
  text = each(
    "\u{feff}\r\nlot;season;seed parent;pollen parent\r\nC;2020;S;P",
    "\"Bed\nnumber\";lot;season;seed parent;pollen parent\n7;C;2020;S;P",
    "lot;season;seed parent;pollen parent;size, shape, color, taste, yield, vigor\nC;2020;S;P",
  )
  expect row_mistakes_in(text) == []
  expect entries_in(text).map(entry => entry.name) == ["C"]
}

table Piece | text: Str {
  word      | "bed"
  comma     | ","
  semicolon | ";"
  tab       | "\t"
  bar       | "|"
  quote     | "\""
  line_feed | "\n"
}

type Position = Int where 0 <= it <= 4

fn looks_like_dittos(cell: [Piece], separator: Piece) -> Bool {
  shown = cell.filter(piece => piece == separator or piece is not :tab)
  shown.has(separator)
    and [shown[0], shown[shown.size - 1]].all(end => end == separator or end is :line_feed)
}

test "whatever a spreadsheet has in another column, short of dittos, it gives the same entry" (
  heading: List<Piece>,
  cell: List<Piece>,
  position: Position,
  has_mark: Bool,
  has_blank_row: Bool,
) {
  var headings: List<Text> = ["lot", "season", "seed parent", "pollen parent"]
  var cells: List<Text> = ["C", "2020", "S", "P"]
  headings.insert(position, heading.map(piece => piece.text).join(""))
  cells.insert(position, cell.map(piece => piece.text).join(""))

  (byte, separator) = each((',', Piece.comma), (';', Piece.semicolon), ('\t', Piece.tab))
  var writer = csv.Writer.for_programs(csv.Separator(byte))
  if has_blank_row { writer.write_row(List.filled(headings.size, "")) }
  writer.write_row(headings)
  writer.write_row(cells)
  text = "{if has_mark { "\u{feff}" } else { "" }}{writer.take_text()}"
  header_line = 1 + Int(has_blank_row)
  if looks_like_dittos(heading, separator) {
    expect row_mistakes_in(text) == ["{header_line}: {ditto}"]
    return
  }

  if looks_like_dittos(cell, separator) {
    expect row_mistakes_in(text)
      == ["{header_line + 1 + heading.count(piece => piece is :line_feed)}: {ditto}"]
    return
  }

  expect row_mistakes_in(text) == []
  expect entries_in(text).map(entry => (entry.name, entry.parents))
    == [("C", Parents { seed: "S", pollen: :lot("P") })]
}

test "a quote is read only if it's doubled in a quoted cell" {
  expect entries_in(header + `Roma,,,,"6"" fruit"`)[0].note == `6" fruit`
  expect row_mistakes_in(header + "A\nRoma,,,,6\" fruit")
    == ["3: an unquoted cell contains a quote"]
}

// A mark in one of a notebook's cells, other than a lot's name. Row 0 is the header.
data Ditto { row: u8, column: u8, space_before: Bool, space_after: Bool }

test "no notebook with ditto marks is read, wherever they are" (first: Ditto, rest: List<Ditto>) {
  (separator, ending) = (each(",", ";", "\t", "|"), each("\n", "\r\n"))
  var rows: List<List<Text>> = [
    ["lot", "season", "bed", "row", "seed parent", "pollen parent", "note"],
  ]
  for name in ["C", "D", "E"] { rows.push([name, "2020", "north", "1", "A", "B", "tall"]) }
  expect row_mistakes_in(rows.map(row => row.join(separator)).join(ending)) == []

  for mark in [first] + rest {
    cell = "{" ".repeat(Int(mark.space_before))}\"{" ".repeat(Int(mark.space_after))}"
    rows[mark.row % 4][1 + mark.column % 6] = cell
  }

  expect row_mistakes_in(rows.map(row => row.join(separator)).join(ending)) != []
}

fn is_taken_for_dittos(cell: Str) -> Bool {
  mistakes = row_mistakes_in("{header}A,,,,\"{cell}\"")
  expect mistakes == [] or mistakes == ["2: {ditto}"]
  not mistakes.is_empty()
}

test is_taken_for_dittos {
  ","              => true
  " , "            => true
  "\t,\u{a0}"      => true
  ",tall,"         => true
  "\nB,,,,"        => true
  " \r\nB,tall\n " => true
  ""               => false
  "\n"             => false
  "\ntall\n"       => false
  ",tall"          => false
  "tall,\nlate,"   => false
  ";tall;"         => false
}

test "every row with ditto marks is reported, even a header or one that looks blank" {
  text = "{header}\",\"\nA,soon\nB,,\",\nC,,\"\nD,\",\"".replace(",", each(",", "\t"))
  soon = `3: "soon" isn't a season such as 2021, 2021 spring or 2021-2`
  expect row_mistakes_in(text) == ["2: {ditto}", soon, "4: {ditto}", "6: {ditto}"]
  expect row_mistakes_in(`lot;season;";";seed parent;pollen parent`) == ["1: {ditto}"]
}

test "ditto marks are refused, by the line where their row begins" with scenarios {
  commas = "lot,season,bed,seed parent,pollen parent\nA,,north,,\nB,,north,,\n"
  semicolons = """
    lot;season;bed;row;seed parent;pollen parent
    A;;north;",1,";;
    B;;"
    north
    ";"2; 3;";;
    C;2020;";";A;B

    """
  (input, line) = each((commas + "C,2020,\",A,B\nD,2020,\",B,A\n", 4), (semicolons, 6))
  message = "line {line}: a quote by itself looks like a ditto mark, so write the value out"
  with_tool(() => {
    expect run_command("- C --text", input: input) == refused(1, message)
  })
}

test "a line that ends in CR alone is refused" {
  expect row_mistakes_in("{header}A\n".replace("\n", "\r")) == ["1: a CR isn't followed by an LF"]
  expect row_mistakes_in(header + "A\nB\rC") == ["3: a CR isn't followed by an LF"]
}
