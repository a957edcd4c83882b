// Compares the whole path from a notebook's text to its outline with a slow model of the spec.
import unicode
import ./helpers { Move, Row }

// `kind` is the same for generations that belong in one run, and empty for any other lot.
data ModelStep { lot: Int, seed: Int?, pollen: Int?, kind: Text, through: List<Int> = [] }

fn is_selfed(row: Row) -> Bool {
  row.seed is not none and row.seed == row.pollen and not row.is_sib
}

fn is_child(row: Row, parent: Int) -> Bool { row.seed == parent or row.pollen == parent }

fn goes_back_to(rows: [Row], line: Int, mate: Int) -> Bool {
  var first = line
  while is_selfed(rows[first]) and rows[first].seed is some(parent) { first = parent }
  line != mate and (is_child(rows[line], mate) or is_child(rows[first], mate))
}

fn kind_of(rows: [Row], row: Row, is_short: Bool) -> Text {
  (some(seed), some(pollen)) = (row.seed, row.pollen) else return ""
  if is_selfed(row) or (is_short and row.is_sib) { return "carried" }
  if goes_back_to(rows, seed, pollen) { return "pollen L{pollen}" }
  if goes_back_to(rows, pollen, seed) { "seed L{seed}" } else { "" }
}

// Begins with a step for each ancestor, and merges two steps into one until no more can be merged.
fn model_steps(rows: [Row], is_short: Bool) -> List<ModelStep> {
  var steps = List<ModelStep>()
  for lot, row in reverse rows {
    if steps.is_empty() or steps.any(step => is_child(rows[step.lot], lot)) {
      kind = kind_of(rows, row, is_short)
      steps.push(ModelStep { lot, seed: row.seed, pollen: row.pollen, kind })
    }
  }

  while merge_one(edit steps) {}
  steps
}

fn merge_one(edit steps: List<ModelStep>) -> Bool {
  for at in 0..steps.size {
    early = copy steps[at]
    users = steps.filter(step => step.seed == early.lot or step.pollen == early.lot)
    [late] = users else continue
    if early.kind.is_empty() or early.kind != late.kind { continue }
    steps.retain(step => step.lot != early.lot and step.lot != late.lot)
    steps.push(ModelStep {
      ..early,
      lot: late.lot,
      through: early.through + [early.lot] + late.through,
    })

    return true
  }

  false
}

// The ways to name a lot, whose number stands for the #.
table Naming    | pattern: Str | looks_like_cross: Bool {
  plain         | "L#"         | false
  first_x       | "X L#"       | false
  last_x        | "L# x"       | false
  x_in_word     | "L#xB"       | false
  x_ends_word   | "Max L#"     | false
  x_begins_word | "L# X-17"    | false
  in_brackets   | "(L#)"       | false
  sign          | "L# × B"     | true
  tight_sign    | "L#×B"       | true
  first_sign    | "×L#"        | true
  small_x       | "L# x B"     | true
  capital_x     | "L# X B"     | true
  own_brackets  | "(L# x B)"   | true
}

// `names` are as they're written after the =.
fn model_description(rows: [Row], names: [Text], step: ModelStep) -> Text {
  seed = names[step.seed else return "founder"]
  pollen = names[step.pollen else return "{seed} × unknown pollen"]
  if rows[step.lot].is_sib and step.through.is_empty() { return "{seed} × its sibling" }
  made = step.through + [step.lot]
  sibs = made.filter(lot => rows[lot].is_sib)
  by_sibs = if sibs.is_empty() {
    ""
  } else if sibs == made {
    ", all by sibling cross"
  } else {
    ", {sibs.size} by sibling cross"
  }

  count = if step.through.is_empty() {
    "1 generation"
  } else {
    "{made.size} generations{by_sibs}, through {step.through.map(lot => names[lot]).join(", ")}"
  }

  match step.kind.cut(' ').0 {
    "" => "{seed} × {pollen}"
    "carried" if sibs.is_empty() => "{seed} selfed for {count}"
    "carried" => "{seed} inbred for {count}"
    "seed" => "{seed} × {pollen}, backcrossed to {seed} for {count}"
    else => "{seed} × {pollen}, backcrossed to {pollen} for {count}"
  }
}

test "the outline has the model's steps, each under its season" (
  moves: List<Move>,
  namings: List<Naming>,
) {
  (rows, is_short) = (helpers.breed(moves), each(false, true))
  var names = List<Text>(), names_in_steps = List<Text>()
  for id in 0..rows.size {
    naming: Naming = if namings.is_empty() { :plain } else { namings[id % namings.size] }
    name = naming.pattern.replace("#", "{id}")
    names.push(name)
    names_in_steps.push(if naming.looks_like_cross { "({name})" } else { name })
  }

  expected = model_steps(rows, is_short).map(step => {
    heading = if rows[step.lot].year is some(year) { "{year}" } else { "Undated" }
    "{heading}: {names[step.lot]} = {model_description(rows, names_in_steps, step)}"
  })

  var found = List<Text>(), heading = ""
  chart = helpers.scheme_of(helpers.text_with_names(rows, names), names[rows.size - 1], is_short)
  for line in render(chart).lines() {
    if line.strip_prefix("  ") is some(step) {
      found.push("{heading}: {step.cut_text("  (").0}")
    } else {
      heading = line
    }
  }

  expect found.sorted() == expected.sorted()
}

// How a breeder might build a name out of others.
type Name = word | bracketed(Name) | joined(Name, Joint, Name)

table Joint  | text: Str {
  sign       | " × "
  tight_sign | "×"
  small_x    | " x "
  capital_x  | " X "
  space      | " "
}

fn Name.spelled_with(self, word: Str) -> Text {
  match self {
    :word => word
    :bracketed(inner) => "({inner.spelled_with(word)})"
    :joined(left, joint, right) => left.spelled_with(word) + joint.text + right.spelled_with(word)
  }
}

// What a reader could take for the seed parent: all that's before a sign that isn't in brackets.
fn seed_parents_in(description: Str) -> List<Str> {
  var found = List<Str>(), depth = 0
  for (at, char) in unicode.char_indices(description) {
    if char == '(' { depth += 1 }
    if char == ')' { depth -= 1 }
    is_sign = char == '×' or description[at..].first_bytes(3).lower_ascii() == " x "
    if is_sign and depth == 0 { found.push(description[..at].trim()) }
  }

  found
}

test "however lots are named, a cross can be read in just one way" (one: Name, other: Name) {
  (a, b) = (one.spelled_with("A"), other.spelled_with("B"))
  (rows, seed) = each(
    ("{a}\n{b}\nLast,2020,{a},{b}", a),
    ("{a}\nLast,2020,{a},?", a),
    ("{a}\nLast,2020,{a},sib", a),
    ("{a}\nWild\n{b},2020,{a},Wild\nLast,2021,{a},{b}", a),
    ("{a}\nWild\n{b},2020,{a},Wild\nLast,2021,{b},{a}", b),
  )

  text = render(helpers.scheme_of(rows, "Last"))
  description = text.cut_text("  Last = ").1 else panic("the outline has the chosen lot")
  readings = seed_parents_in(description)
  expect readings == [seed] or readings == ["({seed})"]
}

test "each of a year's seasons has one heading, however it's spelled" {
  rows = "X,Autumn 2020,D,?\nD,2020 fall,C,?\nC,2020 spring,B,?\nB,2020,A,?\nA,2019 winter"
  expect render(helpers.scheme_of(rows, "X")) == """
    2019 winter
      A = founder
    2020
      B = A × unknown pollen
    2020 spring
      C = B × unknown pollen
    2020 fall
      D = C × unknown pollen
      X = D × unknown pollen

    """
}

// A viewer shows two names in Hebrew, and all that's between them, from right to left. U+200E is
// the invisible mark that ends such a stretch.
test "the seed parent is shown on the left even if the names are in Hebrew" {
  text = render(helpers.scheme_of("אדום\nצהוב\nX,2020,אדום,צהוב", "X"))
  expect text.ends_with("  X = \u{200e}אדום\u{200e} × \u{200e}צהוב\u{200e}\n")
}

test "a name or a note can't send codes to the terminal, or turn the line around" {
  text = render(helpers.scheme_of("A\u{1b},,,,\u{202e}b\nX,2020,A\u{1b},?", "X"))
  expect text
    == "Undated\n  A\u{fffd} = founder  (\u{fffd}b)\n2020\n  X = A\u{fffd} × unknown pollen\n"
}

test "two crosses of lots that are named after their own crosses can be told apart" {
  rows = """
    Sungold
    Brandywine
    Currant
    Sungold × Brandywine,2020,Sungold,Brandywine
    Brandywine × Currant,2020,Brandywine,Currant
    21-1,2021,Sungold × Brandywine,Currant
    21-2,2021,Sungold,Brandywine × Currant
    22-1,2022,21-1,21-2
    """
  expect render(helpers.scheme_of(rows, "22-1")) == """
    Undated
      Sungold = founder
      Brandywine = founder
      Currant = founder
    2020
      Sungold × Brandywine = Sungold × Brandywine
      Brandywine × Currant = Brandywine × Currant
    2021
      21-1 = (Sungold × Brandywine) × Currant
      21-2 = Sungold × (Brandywine × Currant)
    2022
      22-1 = 21-1 × 21-2

    """
}

test "a run's lots get brackets, but its note and the name that begins its line don't" {
  rows = """
    Ohio x Rutgers
    Wild
    OR X Wild,2019,Ohio x Rutgers,Wild
    OR×Wild BC1,2020,Ohio x Rutgers,OR X Wild
    BC2,2021,Ohio x Rutgers,OR×Wild BC1
    BC3,2022,Ohio x Rutgers,BC2,fruit 6 x 8 cm
    """
  expect render(helpers.scheme_of(rows, "BC3")) == """
    Undated
      Ohio x Rutgers = founder
      Wild = founder
    2019
      OR X Wild = (Ohio x Rutgers) × Wild
    2022
      BC3 = (Ohio x Rutgers) × (OR X Wild), backcrossed to (Ohio x Rutgers) for 3 generations, through (OR×Wild BC1), BC2  (fruit 6 x 8 cm)

    """
}

test "a name gets brackets even if it has its own" {
  rows = """
    (A × B) × C
    ABC x 2,2019,(A × B) × C,self
    (ABC x 3),2020,ABC x 2,self
    ABC x 4,2021,(ABC x 3),sib
    Last,2022,ABC x 4,OP
    """
  expect render(helpers.scheme_of(rows, "Last")) == """
    Undated
      (A × B) × C = founder
    2020
      (ABC x 3) = ((A × B) × C) selfed for 2 generations, through (ABC x 2)
    2021
      ABC x 4 = ((ABC x 3)) × its sibling
    2022
      Last = (ABC x 4) × unknown pollen

    """
}

test "an x without a space on each side doesn't make a name a cross" {
  rows = "X-17\nRoma x\nBig Max F1,2019\nSGxBW,2020,X-17,Roma x\nNext,2021,SGxBW,Big Max F1"
  expect render(helpers.scheme_of(rows, "Next")) == """
    Undated
      X-17 = founder
      Roma x = founder
    2019
      Big Max F1 = founder
    2020
      SGxBW = X-17 × Roma x
    2021
      Next = SGxBW × Big Max F1

    """
}

test "a name's direction marks stay inside its brackets" {
  name = "תמר × שני"
  expect render(helpers.scheme_of("{name}\nRoma,2019\nF1,2020,{name},Roma", "F1")) == """
    Undated
      \u{200e}{name}\u{200e} = founder
    2019
      Roma = founder
    2020
      F1 = (\u{200e}{name}\u{200e}) × Roma

    """
}
