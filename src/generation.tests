import ./helpers { Move, Row }

// The label of lot X, where F is A × B.
fn label_of_x(rows: Str) -> Text {
  chart = helpers.scheme_of("A\nB\nC\nF,2000,A,B\n{rows}", "X")
  of_each(chart)[chart.chosen()].label() else ""
}

test "selfing is counted from a founder or from unknown pollen, and a sibling cross there isn't" {
  expect label_of_x("X") == ""
  expect label_of_x("X,2001,A,sib") == ""
  expect label_of_x("S,2001,A,self\nT,2002,S,sib\nX,2003,T,self") == "S2"
  expect label_of_x("X,2001,F,?") == ""
  expect label_of_x("S,2001,F,self\nO,2002,S,?\nX,2003,O,self") == "S1"
}

test "selfing and sibling crosses each add one after a cross" {
  expect label_of_x("X,2001,F,C") == "F1"
  expect label_of_x("S,2001,F,self\nT,2002,S,sib\nX,2003,T,self") == "F4"
  expect label_of_x("R,2001,F,B\nS,2002,R,sib\nX,2003,S,self") == "BC1F3"
}

test "two lots are siblings only if both are F1, with the very same parents" {
  expect label_of_x("G,2000,{each("A,B", "B,A")}\nX,2001,F,G") == "F2"
  expect label_of_x("G,2000,A,C\nX,2001,F,G") == "F1"
  expect label_of_x("A2,1999,A,self\nG,2000,A2,B\nX,2001,F,G") == "F1"
  expect label_of_x("G,2000,A,B\nS,2001,G,self\nX,2002,F,S") == "F1"
  expect label_of_x("R,2001,F,B\nS,2001,F,B\nX,2002,R,S") == "F1"
}

test "backcrosses are numbered for one parent, whichever bears the seed" {
  first = "R,2001,{each("F,B", "B,F")}"
  expect label_of_x("{first}\nX,2002,{each("R,B", "B,R")}") == "BC2F1"
  expect label_of_x("{first}\nX,2002,R,F") == "BC1F1"
  expect label_of_x("{first}\nX,2002,R,A") == "F1"
}

test "a backcross is found past selfing and either kind of sibling cross" {
  line = "G,2000,B,A\nH,2001,F,G\nS,2002,H,self\nT,2003,S,sib"
  expect label_of_x("{line}\nX,2004,{each("T,A", "B,T")}") == "BC1F1"
}

test "whatever the chart calls a backcross has a BC label" {
  expect label_of_x("S,2001,F,{each("self", "sib", "?")}\nX,2002,S,F") == "BC1F1"
  expect label_of_x("G,2000,B,A\nH,2001,F,G\nX,2002,H,G") == "BC1F1"
  expect label_of_x("S,2001,A,self\nX,2002,A,S") == "BC1F1"
}

test "only a founder's renewed seed counts as the same parent" {
  renewed = "B2,2000,B,self\nB3,2000,B2,sib\nB4,2000,B,sib"
  expect label_of_x("{renewed}\nR,2001,F,B3\nS,2002,B4,R\nX,2003,S,B") == "BC3F1"
  expect label_of_x("O,2000,B,?\nS,2000,O,self\nR,2001,F,B\nX,2002,R,{each("O", "S")}") == "F1"
  expect label_of_x("G,2001,C,F\nS,2001,F,self\nX,2002,G,S") == "F1"
}

test "backcrosses aren't numbered on across unknown pollen" {
  line = "R,2001,F,B\nO,2002,R,?"
  expect label_of_x("{line}\nX,2003,O,B") == "F1"
  expect label_of_x("{line}\nG,2003,O,B\nX,2004,G,B") == "BC1F1"
}

// The rest is a slow model of the rules. It keeps nothing but the labels of the earlier rows, and
// walks back through the rows for all else.
data ModelLabel { letters: Text = "", count: Int = 0, times: Int = 0, parent: Int? = none }

fn parents_of(row: Row) -> List<Int> {
  [row.seed, row.pollen].filter_map(parent => parent).sorted()
}

// Whether the row is a selfing or a sibling cross.
fn is_within_line(row: Row, rows: [Row], labels: [ModelLabel]) -> Bool {
  (some(seed), some(pollen)) = (row.seed, row.pollen) else return false
  f1 = ModelLabel { letters: "F", count: 1 }
  seed == pollen
    or (labels[seed] == f1
      and labels[pollen] == f1
      and parents_of(rows[seed]) == parents_of(rows[pollen]))
}

// This goes by way of the pollen, where the code follows the seed.
fn followed_back(id: Int, rows: [Row], labels: [ModelLabel]) -> Int {
  var at = id
  while is_within_line(rows[at], rows, labels) and rows[at].pollen is some(parent) { at = parent }
  at
}

fn as_founder(id: Int, rows: [Row], labels: [ModelLabel]) -> Int {
  first = followed_back(id, rows, labels)
  if rows[first].seed is none { first } else { id }
}

fn is_crossed_back(line: Int, mate: Int, rows: [Row], labels: [ModelLabel]) -> Bool {
  var unselfed = line
  while not rows[unselfed].is_sib
      and rows[unselfed].seed is some(parent)
      and rows[unselfed].pollen == parent {
    unselfed = parent
  }

  (parents_of(rows[line]) + parents_of(rows[unselfed])).has(mate)
    or parents_of(rows[followed_back(line, rows, labels)])
      .map(parent => as_founder(parent, rows, labels))
      .has(as_founder(mate, rows, labels))
}

fn model_label(row: Row, rows: [Row], labels: [ModelLabel]) -> ModelLabel {
  (some(seed), some(pollen)) = (row.seed, row.pollen) else return ModelLabel {}
  if is_within_line(row, rows, labels) {
    before = labels[seed]
    if before.letters.ends_with("F") { return ModelLabel { ..before, count: before.count + 1 } }
    return if row.is_sib { before } else { ModelLabel { letters: "S", count: before.count + 1 } }
  }

  ways = [(seed, pollen), (pollen, seed)].filter(
    ((line, mate)) => is_crossed_back(line, mate, rows, labels)
  )
  if ways.is_empty() { return ModelLabel { letters: "F", count: 1 } }
  [(line, mate)] = ways else panic("only one side of a cross can be the recurrent parent")
  parent = as_founder(mate, rows, labels)
  times = if labels[line].parent == parent { labels[line].times + 1 } else { 1 }
  ModelLabel { letters: "BC{times}F", count: 1, times, parent }
}

fn expect_model_labels(rows: [Row]) {
  var labels = List<ModelLabel>()
  for row in rows { labels.push(model_label(row, rows, labels)) }

  chart = helpers.scheme_of_rows(rows)
  for id, generation in of_each(chart) {
    model = labels[helpers.number_of(chart.lots[id].name)]
    expect (generation.label() else "")
      == if model.count == 0 { "" } else { "{model.letters}{model.count}" }
  }
}

test "every lot has the model's label, folded or not" (moves: List<Move>) {
  expect_model_labels(helpers.breed(moves))
}

test "every lot of a closely inbred family has the model's label" (matings: List<helpers.Mating>) {
  expect_model_labels(helpers.inbreed(matings))
}
