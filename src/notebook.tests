import ./helpers { mistakes_in, notebook_of }

fn history(rows: Str, name: Str) -> List<Lot> {
  (notebook_of(rows).history_of(name) else panic("the test names one of its lots")).lots
}

test "a history has just the lot and its ancestors, oldest first" {
  rows = """
    F3,2023,F2,self
    F2,2022,F1,self
    Cousin,2022,F1,Other
    F1,2021 spring,B,A
    B,2021
    A
    Other
    """
  lots = history(rows, "F2")
  expect lots.map(lot => lot.name) == ["A", "B", "F1", "F2"]
  expect lots.map(lot => lot.origin) == [:founder, :founder, :cross(1, 0), :selfed(2)]
}

test "a parent comes first within a season too" {
  expect history("C,2020,B,self\nB,2020,A,self\nA,2020", "C").map(lot => lot.name)
    == ["A", "B", "C"]
}

fn origin_with_pollen(pollen: Str) -> Origin { history("A\nB,2020,A,{pollen}", "B")[1].origin }

test origin_with_pollen {
  "self" => :selfed(0)
  "a"    => :selfed(0)
  "sib"  => :sibling_cross(0)
  ""     => :open(0)
  "?"    => :open(0)
}

test "a name is found whatever its case and spacing" {
  expect history("Cœur de Bœuf", " CŒUR  de bœuf ")[0].name == "Cœur de Bœuf"
  expect notebook_of("A").history_of("B") is none
}

test "accents matter in a name, and so does whether there's a space" {
  (name, typed) = each(("PI 128216", "PI128216"), ("Ντομάτα", "ΝΤΟΜΑΤΑ"), ("Rosé", "Rose"))
  expect notebook_of(name).history_of(typed) is none
  expect mistakes_in("{name}\n{typed}") == []
}

test "a lot whose parents are both unknown or left off is a founder" {
  row = each("V,2020,?,OP", "V,2020,unknown,unknown pollen", "V,2020")
  expect history(row, "V").map(lot => lot.origin) == [:founder]
}

// The ways to write each letter. No two letters share one.
table Letter   | spellings: Str {
  i            | "i ı I İ I\u{307} i\u{307}"
  i_circumflex | "î Î i\u{302} ı\u{302} İ\u{302}"
  i_dot_below  | "ị Ị ı\u{323} İ\u{323} Ị\u{307}"
  z            | "z Z"
  z_dot        | "ż Ż z\u{307}"
  s            | "s S"
  s_cedilla    | "ş Ş S\u{327}"
}

fn spelled(letters: [(Letter, u8)], shift: Int) -> Text {
  var name = "L"
  for (letter, choice) in letters {
    spellings = letter.spellings.words().list()
    name.add(spellings[(Int(choice) + shift) % spellings.size])
  }

  name
}

test "names match just if they have the same letters, however those are written" (
  start: List<(Letter, u8)>,
  one: (Letter, u8),
  other: (Letter, u8),
  shift: u8,
) {
  (name, typed) = (spelled(start + [one], 0), spelled(start + [other], shift))
  if one.0 == other.0 {
    expect history(name, typed)[0].name == name
    expect history("{name}\nX,2020,{typed},{typed}", "X").map(lot => lot.name) == [name, "X"]
    expect mistakes_in("{name}\n{typed}") == ["3: \"{typed}\" is already on line 2"]
  } else {
    expect notebook_of(name).history_of(typed) is none
    expect mistakes_in("{name}\n{typed}") == []
  }
}

test "no lot's name matches the outline's words for a sibling" {
  name = each("İTS SİBLİNG", "ıts sıblıng")
  expect mistakes_in(name)
    == ["2: \"{name}\" is a word for a kind of pollen, so it can't name a lot"]
  expect origin_with_pollen(name) == :sibling_cross(0)
}

test "entries that contradict each other are refused" {
  rows = """
    A,2021 summer
    a
    B,2022,A,Typo
    C,2021 spring,A,self
    D,2021-3
    """
  expect mistakes_in(rows) == [
    `3: "a" is already on line 2`,
    `4: the parent "Typo" has no row of its own`,
    `5: the parent "A" is from a later season, 2021 summer`,
    `6: "2021-3" and "2021 summer" can't be put in order, so use names or numbers`,
  ]
}

test "a lot with only its parent's year is told to take a season" {
  made = each("2020 spring", "Winter 2020", "2020-1", "2020-12")
  parents = each("F1,self", "F1,A", "A,F1")
  advice = "a year by itself comes before its seasons, so give this lot a season"
  expect mistakes_in("A\nB\nF1,{made},A,B\nF2,2020,{parents}")
    == ["5: the parent \"F1\" is from a later season, {made}; {advice}"]
}

test "no other lot with a later parent gets that advice" {
  (own, made) = each(
    ("2020", "2021"),
    ("2020", "2021 spring"),
    ("2020", "2021-1"),
    ("2020 spring", "2020 summer"),
    ("2020-1", "2020-2"),
    ("2020 winter", "2021"),
  )

  expect mistakes_in("F1,{made}\nF2,{own},F1,self")
    == ["3: the parent \"F1\" is from a later season, {made}"]
}

test "a lot can't be its own ancestor" {
  expect mistakes_in("A,2020,A,self") == ["2: a lot is its own ancestor: A from A"]
  expect mistakes_in("X\nA,2020,X,B\nB,2020,A,?")
    == ["3: a lot is its own ancestor: A from B from A"]
}
