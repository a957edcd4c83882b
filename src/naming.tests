import server/scenarios { run_command }
import ./helpers { history, mistakes_in, notebook_of }
import ./main { book, expect_outline, with_tool }
import ./outline

test "a name is found whatever its case and spacing" {
  expect history("Cœur de Bœuf", " CŒUR  de bœuf ")[0].name == "Cœur de Bœuf"
  expect notebook_of("A").history_of("B") is none
}

test "accents matter in a name, and so does whether there's a space" {
  (name, typed) = each(("PI 128216", "PI128216"), ("Ντομάτα", "ΝΤΟΜΑΤΑ"), ("Rosé", "Rose"))
  expect notebook_of(name).history_of(typed) is none
  expect mistakes_in("{name}\n{typed}") == []
}

// The ways to write each letter. No two letters share one.
table Letter   | spellings: Str {
  i            | "i ı I İ I\u{307} i\u{307}"
  i_circumflex | "î Î i\u{302} ı\u{302} İ\u{302}"
  i_dot_below  | "ị Ị ı\u{323} İ\u{323} Ị\u{307}"
  z            | "z Z"
  z_dot        | "ż Ż z\u{307}"
  s            | "s S"
  s_cedilla    | "ş Ş S\u{327}"
}

fn spelled(letters: [(Letter, u8)], shift: Int) -> Text {
  var name = "L"
  for (letter, choice) in letters {
    spellings = letter.spellings.words().list()
    name.add(spellings[(Int(choice) + shift) % spellings.size])
  }

  name
}

test "names match just if they have the same letters, however those are written" (
  start: List<(Letter, u8)>,
  one: (Letter, u8),
  other: (Letter, u8),
  shift: u8,
) {
  (name, typed) = (spelled(start + [one], 0), spelled(start + [other], shift))
  if one.0 == other.0 {
    expect history(name, typed)[0].name == name
    expect history("{name}\nX,2020,{typed},{typed}", "X").map(lot => lot.name) == [name, "X"]
    expect mistakes_in("{name}\n{typed}") == ["3: \"{typed}\" is already on line 2"]
  } else {
    expect notebook_of(name).history_of(typed) is none
    expect mistakes_in("{name}\n{typed}") == []
  }
}

test "Turkish names are found in another case, and shown as their own rows spell them"
    with scenarios {
  expect_outline(
    "Kırmızı,,,\nSivri,2019,,\nİpek,2020,KIRMIZI,SİVRİ\n",
    "ipek",
    "Undated\n  Kırmızı = founder\n2019\n  Sivri = founder\n2020\n  İpek = Kırmızı × Sivri\n",
  )
}

table Mark      | text: Str {
  left_to_right | "\u{200e}"
  right_to_left | "\u{200f}"
  arabic        | "\u{61c}"
  zero_width    | "\u{200b}"
}

fn with_marks(text: Str, marks: [(u16, Mark)]) -> Text {
  var pieces = text.char_list().map(char => "{char}")
  for (position, mark) in marks { pieces.insert(Int(position) % (pieces.size + 1), mark.text) }
  pieces.join("")
}

test "marks change nothing, anywhere in the notebook or the lot" (marks: List<(u16, Mark)>)
    with scenarios {
  sound = "\u{feff}{book}\r\n\n\"Big  שני\",2022 fall,Sibs,self,\"6\"\" fruit\""
  (input, lot) = each((sound, "big שני"), (sound, "Typo"), (book + "\nX,2022,\",\",F1", "X"))
  options = each("", "--text")
  with_tool(() => {
    expect run_command("- '{with_marks(lot, marks)}' {options}", input: with_marks(input, marks))
      == run_command("- '{lot}' {options}", input: input)
  })
}

test "names with invisible marks are found, and shown without them" with scenarios {
  rows = """
    Roma\u{200e},,,,plum\u{200f}
    F0,2019\u{200e},Roma,self\u{200b},
    Wild\u{61c},2018,,,
    אדום\u{200f},2020,F0,\u{200b}Wild,
    """
  expect_outline(
    rows,
    "\u{200e}אדום\u{200e}",
    """
      Undated
        Roma = founder  (plum)
      2018
        Wild = founder
      2019
        F0 = Roma selfed for 1 generation
      2020
        \u{200e}אדום\u{200e} = F0 × Wild

      """,
  )
}

test "other invisible characters are part of a name" {
  name = "A{each("\u{ad}", "\u{200c}", "\u{200d}", "\u{2060}", "\u{feff}")}B"
  expect outline.render(helpers.scheme_of("AB\n{name}\nX,2020,{name},AB", "X"))
    .ends_with(" = {name} × AB\n")
}

table Piece  | text: Str {
  latin      | "a"
  hebrew     | "ש"
  arabic     | "ع"
  accent     | "\u{301}"
  space      | " "
  no_break   | "\u{a0}"
  sign       | "×"
  bracket    | "("
  mark       | "\u{200f}"
  zero_width | "\u{200b}"
  joiner     | "\u{200d}"
  order_mark | "\u{feff}"
}

test "a name that's copied from the start of a line finds the same lot" (
  before: List<Piece>,
  after: List<Piece>,
) {
  name = [before, after].map(part => part.map(piece => piece.text).join("")).join("1")
  text = outline.render(helpers.scheme_of(name, name))
  copied = text.lines()[1].trim_prefix("  ").trim_suffix(" = founder")
  expect outline.render(helpers.scheme_of(name, copied)) == text
  expect outline.render(helpers.scheme_of("{name}\nX,2020,{copied},{copied}", "X"))
    == outline.render(helpers.scheme_of("{name}\nX,2020,{name},self", "X"))
}
