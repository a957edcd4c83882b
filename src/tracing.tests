import ./helpers { Move }

// Each is wrong in any notebook that has L0, L1 and a lot named Autumn, from 1999 autumn.
table Contradiction | row: Str {
  missing_seed      | "Bad,2000,Typo,L0"
  missing_pollen    | "Bad,2000,L0,Typo"
  later_seed        | "Bad,1999 summer,Autumn,L0"
  later_pollen      | "Bad,1999 summer,L0,Autumn"
  later_than_year   | "Bad,1999,Autumn,?"
  own_seed          | "Bad,2000,bad,L0"
  own_pollen        | "Bad,2000,L0,bad"
  own_sibling       | "Bad,2000,Bad,sib"
  second_row        | "AUTUMN,1999 fall"
  mixed_styles      | "Bad,1999-11"
  no_season         | "Bad,,L0,L1"
  no_seed           | "Bad,2000,,L0"
}

fn refused_lines(rows: [Text]) -> List<Int?> {
  mistakes = helpers.mistakes_from(() => helpers.scheme_of(rows.join("\n"), "L1"))
  mistakes.map(mistake => mistake.cut(':').0.to_int())
}

test "one wrong row anywhere is refused by its line, and the rest are accepted" (
  moves: List<Move>,
  wrong: Contradiction,
  position: u16,
) {
  var rows =
    "Autumn,1999 autumn\n{helpers.text_of(helpers.breed(moves))}".lines().map(row => "{row}")
  expect refused_lines(rows) == []

  // Lines count from 1, and the header and Autumn come first.
  at = 1 + Int(position) % rows.size
  rows.insert(at, wrong.row)
  expect refused_lines(rows) == [at + 2]
}

test "a cycle is refused, even outside the chosen lot's history" {
  rows = helpers.tomatoes + "A,2021,F1,B,\nB,2021,A,self,\n"
  expect helpers.mistakes_from(() => helpers.scheme_of(rows, "F1"))
    == ["5: a lot is its own ancestor: A from B from A"]
}
