import unicode
import server/scenarios { run_command }
import ./helpers { entries_in, header, row_mistakes_in }
import ./main { expect_outline, refused, with_tool }
import ./outline

test "a row gives a lot, its season, its parents and a note" {
  expect entries_in(header + "F1, 2020 ,Big  Red,Wild,\"tall,\nlate\"") == [
    Entry {
      line: 2,
      name: "F1",
      season: season.parse("2020"),
      parents: Parents { seed: "Big Red", pollen: :lot("Wild") },
      note: "tall, late",
    },
  ]
}

test "a founder needs only a name" {
  row = each("Wild", "Wild,,,", "Wild,,?,?", "Wild,,,,,,")
  expect entries_in(header + row)
    == [Entry { line: 2, name: "Wild", season: none, parents: none, note: "" }]
}

test "every way to say that the pollen isn't known" {
  pollen = each("", ",", ", ", ",?", ",OP", ",open", ",Unknown")
  expect entries_in(header + "B,2020,A" + pollen)[0].parents
    == Parents { seed: "A", pollen: :unknown }
}

fn pollen_in(cell: Str) -> Pollen? { entries_in("{header}B,2020,A,{cell}")[0].parents?.pollen }

test pollen_in {
  "Self"    => :own
  "SIB"     => :sib
  "Selfish" => :lot("Selfish")
  "Sıb"     => :lot("Sıb")
}

test "the outline's words for pollen can be written in the notebook" with scenarios {
  rows = """
    Kale,,,,
    20-1,2020,Kale,unknown pollen,"curly,
    hardy,"
    21-1,2021,20-1,Unknown Pollen,
    22-1,2022,21-1,its sibling,
    """
  expect_outline(
    rows,
    "22-1 --makeup",
    """
      Undated
        Kale = founder
      2020
        20-1 = Kale × unknown pollen  (curly, hardy,)
      2021
        21-1 = 20-1 × unknown pollen
      2022
        22-1 = 21-1 × its sibling
      Makeup of 22-1
        25.0% Kale
        75.0% unknown pollen
        Cytoplasm from Kale

      """,
  )
}

test "unknown pollen can't be given a row" with scenarios {
  input = header + """
    Kale,,,
    unknown pollen,,,
    20-1,2020,Kale,unknown pollen
    21-1,2021,20-1,unknown pollen
    """
  message = `line 3: "unknown pollen" is a word for a kind of pollen, so it can't name a lot`
  with_tool(() => {
    expect run_command("- 21-1 --text --makeup", input: input) == refused(1, message)
  })
}

fn outline_or_mistakes(rows: Str, name: Str) -> Text {
  mistakes = helpers.mistakes_in(rows)
  if mistakes.is_empty() {
    outline.render(helpers.scheme_of(rows, name))
  } else {
    mistakes.join("\n")
  }
}

// The words are taken from the outline, so this covers any that it's given later.
test "in any case, the outline's words for pollen mean what they say, and never name a lot" (
  capitals: u16,
  is_spaced_out: Bool,
) {
  word = each("unknown", "sib")
  original = outline_or_mistakes("A\nB,2020,A,{word}", "B")
  printed = original.cut_text(" × ").1 else panic("B is a cross")
  var words = ""
  for at, char in printed.trim().char_list() {
    words.push_char(if (capitals >> at) % 2 == 1 { unicode.upper_char(char) } else { char })
  }

  if is_spaced_out { words = words.replace(" ", " \u{a0}") }
  for rows in ["A\nB,2020,A,#", "A\nB,2020,#,A", "B,2020,#,#"] {
    expect outline_or_mistakes(rows.replace("#", words), "B")
      == outline_or_mistakes(rows.replace("#", word), "B")
  }

  expect outline_or_mistakes(words, printed).ends_with("so it can't name a lot")
}

test "no lot's name matches the outline's words for a sibling" {
  name = each("İTS SİBLİNG", "ıts sıblıng")
  expect helpers.mistakes_in(name)
    == ["2: \"{name}\" is a word for a kind of pollen, so it can't name a lot"]
  expect helpers.history("A\nB,2020,A,{name}", "B")[1].origin == :sibling_cross(0)
}

test "a header needs each column once" {
  expect row_mistakes_in("lot,season,seed parent\nA")
    == [`1: the header has no "pollen parent" column`]
  expect row_mistakes_in(`"name";"year"`) == [`1: the header has no "lot" column`]
  expect row_mistakes_in("lot," + header) == [`1: the header has more than one "lot" column`]
}

test "every row's mistake is reported" {
  rows = """
    ,2020,A,B
    Self
    C,,A,B
    D,soon,A,B
    E,2020,,B
    F,2020,?,self
    G,2020,A,B,tall, late
    H,2020,"A
    """
  expect row_mistakes_in(header + rows) == [
    "2: the lot has no name",
    `3: "Self" is a word for a kind of pollen, so it can't name a lot`,
    `4: "C" has parents, so it needs a season`,
    `5: "soon" isn't a season such as 2021, 2021 spring or 2021-2`,
    "6: the seed parent has to be the name of a lot",
    "7: the seed parent has to be the name of a lot",
    "8: the row has more cells than the header (is a comma unquoted?)",
    "9: a quote isn't closed",
  ]
}
