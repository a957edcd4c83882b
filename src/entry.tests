import ./helpers { entries_in, header, row_mistakes_in }

test "a row gives a lot, its season, its parents and a note" {
  expect entries_in(header + "F1, 2020 ,Big  Red,Wild,\"tall,\nlate\"") == [
    Entry {
      line: 2,
      name: "F1",
      season: season.parse("2020"),
      parents: Parents { seed: "Big Red", pollen: :lot("Wild") },
      note: "tall, late",
    },
  ]
}

test "a founder needs only a name" {
  row = each("Wild", "Wild,,,", "Wild,,?,?", "Wild,,,,,,")
  expect entries_in(header + row)
    == [Entry { line: 2, name: "Wild", season: none, parents: none, note: "" }]
}

test "every way to say that the pollen isn't known" {
  pollen = each("", ",", ", ", ",?", ",OP", ",open", ",Unknown")
  expect entries_in(header + "B,2020,A" + pollen)[0].parents
    == Parents { seed: "A", pollen: :unknown }
}

fn pollen_in(cell: Str) -> Pollen? { entries_in("{header}B,2020,A,{cell}")[0].parents?.pollen }

test pollen_in {
  "Self"    => :own
  "SIB"     => :sib
  "Selfish" => :lot("Selfish")
  "Sıb"     => :lot("Sıb")
}

test "a header needs each column once" {
  expect row_mistakes_in("lot,season,seed parent\nA")
    == [`1: the header has no "pollen parent" column`]
  expect row_mistakes_in(`"name";"year"`) == [`1: the header has no "lot" column`]
  expect row_mistakes_in("lot," + header) == [`1: the header has more than one "lot" column`]
}

test "every row's mistake is reported" {
  rows = """
    ,2020,A,B
    Self
    C,,A,B
    D,soon,A,B
    E,2020,,B
    F,2020,?,self
    G,2020,A,B,tall, late
    H,2020,"A
    """
  expect row_mistakes_in(header + rows) == [
    "2: the lot has no name",
    `3: "Self" is a word for a kind of pollen, so it can't name a lot`,
    `4: "C" has parents, so it needs a season`,
    `5: "soon" isn't a season such as 2021, 2021 spring or 2021-2`,
    "6: the seed parent has to be the name of a lot",
    "7: the seed parent has to be the name of a lot",
    "8: the row has more cells than the header (is a comma unquoted?)",
    "9: a quote isn't closed",
  ]
}
