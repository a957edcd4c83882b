import ./helpers { history, mistakes_in }

test "a history has just the lot and its ancestors, oldest first" {
  rows = """
    F3,2023,F2,self
    F2,2022,F1,self
    Cousin,2022,F1,Other
    F1,2021 spring,B,A
    B,2021
    A
    Other
    """
  lots = history(rows, "F2")
  expect lots.map(lot => lot.name) == ["A", "B", "F1", "F2"]
  expect lots.map(lot => lot.origin) == [:founder, :founder, :cross(1, 0), :selfed(2)]
}

test "a parent comes first within a season too" {
  expect history("C,2020,B,self\nB,2020,A,self\nA,2020", "C").map(lot => lot.name)
    == ["A", "B", "C"]
}

fn origin_with_pollen(pollen: Str) -> Origin { history("A\nB,2020,A,{pollen}", "B")[1].origin }

test origin_with_pollen {
  "self" => :selfed(0)
  "a"    => :selfed(0)
  "sib"  => :sibling_cross(0)
  ""     => :open(0)
  "?"    => :open(0)
}

test "a lot whose parents are both unknown or left off is a founder" {
  row = each("V,2020,?,OP", "V,2020,unknown,unknown pollen", "V,2020")
  expect history(row, "V").map(lot => lot.origin) == [:founder]
}

test "entries that contradict each other are refused" {
  rows = """
    A,2021 summer
    a
    B,2022,A,Typo
    C,2021 spring,A,self
    D,2021-3
    """
  expect mistakes_in(rows) == [
    `3: "a" is already on line 2`,
    `4: the parent "Typo" has no row of its own`,
    `5: the parent "A" is from a later season, 2021 summer`,
    `6: "2021-3" and "2021 summer" can't be put in order, so use names or numbers`,
  ]
}

test "a lot with only its parent's year is told to take a season" {
  made = each("2020 spring", "Winter 2020", "2020-1", "2020-12")
  parents = each("F1,self", "F1,A", "A,F1")
  advice = "a year by itself comes before its seasons, so give this lot a season"
  expect mistakes_in("A\nB\nF1,{made},A,B\nF2,2020,{parents}")
    == ["5: the parent \"F1\" is from a later season, {made}; {advice}"]
}

test "no other lot with a later parent gets that advice" {
  (own, made) = each(
    ("2020", "2021"),
    ("2020", "2021 spring"),
    ("2020", "2021-1"),
    ("2020 spring", "2020 summer"),
    ("2020-1", "2020-2"),
    ("2020 winter", "2021"),
  )

  expect mistakes_in("F1,{made}\nF2,{own},F1,self")
    == ["3: the parent \"F1\" is from a later season, {made}"]
}

test "a lot can't be its own ancestor" {
  expect mistakes_in("A,2020,A,self") == ["2: a lot is its own ancestor: A from A"]
  expect mistakes_in("X\nA,2020,X,B\nB,2020,A,?")
    == ["3: a lot is its own ancestor: A from B from A"]
}
