// Compares the whole path from a notebook's text to its outline with a slow model of the spec.
import ./helpers { Move, Row }

// `kind` is the same for generations that belong in one run, and empty for any other lot.
data ModelStep { lot: Int, seed: Int?, pollen: Int?, kind: Text, through: List<Int> = [] }

fn is_selfed(row: Row) -> Bool {
  row.seed is not none and row.seed == row.pollen and not row.is_sib
}

fn is_child(row: Row, parent: Int) -> Bool { row.seed == parent or row.pollen == parent }

fn goes_back_to(rows: [Row], line: Int, mate: Int) -> Bool {
  var first = line
  while is_selfed(rows[first]) and rows[first].seed is some(parent) { first = parent }
  line != mate and (is_child(rows[line], mate) or is_child(rows[first], mate))
}

fn kind_of(rows: [Row], row: Row) -> Text {
  (some(seed), some(pollen)) = (row.seed, row.pollen) else return ""
  if is_selfed(row) { return "selfed" }
  if goes_back_to(rows, seed, pollen) { return "pollen L{pollen}" }
  if goes_back_to(rows, pollen, seed) { "seed L{seed}" } else { "" }
}

// Begins with a step for each ancestor, and merges two steps into one until no more can be merged.
fn model_steps(rows: [Row]) -> List<ModelStep> {
  var steps = List<ModelStep>()
  for lot, row in reverse rows {
    if steps.is_empty() or steps.any(step => is_child(rows[step.lot], lot)) {
      steps.push(ModelStep { lot, seed: row.seed, pollen: row.pollen, kind: kind_of(rows, row) })
    }
  }

  while merge_one(edit steps) {}
  steps
}

fn merge_one(edit steps: List<ModelStep>) -> Bool {
  for at in 0..steps.size {
    early = copy steps[at]
    users = steps.filter(step => step.seed == early.lot or step.pollen == early.lot)
    [late] = users else continue
    if early.kind.is_empty() or early.kind != late.kind { continue }
    steps.retain(step => step.lot != early.lot and step.lot != late.lot)
    steps.push(ModelStep {
      ..early,
      lot: late.lot,
      through: early.through + [early.lot] + late.through,
    })

    return true
  }

  false
}

fn model_line(rows: [Row], step: ModelStep) -> Text {
  seed = step.seed else return "L{step.lot} = founder"
  pollen = step.pollen else return "L{step.lot} = L{seed} × unknown pollen"
  if rows[step.lot].is_sib { return "L{step.lot} = L{seed} × its sibling" }
  count = if step.through.is_empty() {
    "1 generation"
  } else {
    names = step.through.map(lot => "L{lot}").join(", ")
    "{step.through.size + 1} generations, through {names}"
  }

  match step.kind.cut(' ') {
    ("", _) => "L{step.lot} = L{seed} × L{pollen}"
    (_, none) => "L{step.lot} = L{seed} selfed for {count}"
    (_, some(mate)) => "L{step.lot} = L{seed} × L{pollen}, backcrossed to {mate} for {count}"
  }
}

test "the outline has the model's steps, each under its season" (moves: List<Move>) {
  rows = helpers.breed(moves)
  expected = model_steps(rows).map(step => {
    heading = if rows[step.lot].year is some(year) { "{year}" } else { "Undated" }
    "{heading}: {model_line(rows, step)}"
  })

  var found = List<Text>(), heading = ""
  text = render(helpers.scheme_of_rows(rows))
  for line in text.lines() {
    if line.strip_prefix("  ") is some(step) {
      found.push("{heading}: {step.cut_text("  (").0}")
    } else {
      heading = line
    }
  }

  expect found.sorted() == expected.sorted()
}

test "each of a year's seasons has one heading, however it's spelled" {
  rows = "X,Autumn 2020,D,?\nD,2020 fall,C,?\nC,2020 spring,B,?\nB,2020,A,?\nA,2019 winter"
  expect render(helpers.scheme_of(rows, "X")) == """
    2019 winter
      A = founder
    2020
      B = A × unknown pollen
    2020 spring
      C = B × unknown pollen
    2020 fall
      D = C × unknown pollen
      X = D × unknown pollen

    """
}

// A viewer shows two names in Hebrew, and all that's between them, from right to left. U+200E is
// the invisible mark that ends such a stretch.
test "the seed parent is shown on the left even if the names are in Hebrew" {
  text = render(helpers.scheme_of("אדום\nצהוב\nX,2020,אדום,צהוב", "X"))
  expect text.ends_with("  X = \u{200e}אדום\u{200e} × \u{200e}צהוב\u{200e}\n")
}

test "a name or a note can't send codes to the terminal, or turn the line around" {
  text = render(helpers.scheme_of("A\u{1b},,,,\u{202e}b\nX,2020,A\u{1b},?", "X"))
  expect text
    == "Undated\n  A\u{fffd} = founder  (\u{fffd}b)\n2020\n  X = A\u{fffd} × unknown pollen\n"
}

test "two crosses of lots that are named after their own crosses can be told apart" {
  rows = """
    Sungold
    Brandywine
    Currant
    Sungold × Brandywine,2020,Sungold,Brandywine
    Brandywine × Currant,2020,Brandywine,Currant
    21-1,2021,Sungold × Brandywine,Currant
    21-2,2021,Sungold,Brandywine × Currant
    22-1,2022,21-1,21-2
    """
  expect render(helpers.scheme_of(rows, "22-1")) == """
    Undated
      Sungold = founder
      Brandywine = founder
      Currant = founder
    2020
      Sungold × Brandywine = Sungold × Brandywine
      Brandywine × Currant = Brandywine × Currant
    2021
      21-1 = (Sungold × Brandywine) × Currant
      21-2 = Sungold × (Brandywine × Currant)
    2022
      22-1 = 21-1 × 21-2

    """
}
