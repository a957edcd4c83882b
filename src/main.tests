// Tests the command line, by running the real main on a simulated machine. Other modules' tests run
// it with the helpers that are `pub` here.
import server/scenarios { CommandResult, check_all_or_nothing, read_file, run_command }
import ./helpers { header }

pub const book = header + """
  Red,,,,bought
  Wild,2019
  F1,2020,Wild,Red
  Bees,2021,F1,?
  Sibs,2021,Bees,sib
  """

pub const f1_outline = """
  Undated
    Red = founder  (bought)
  2019
    Wild = founder
  2020
    F1 = Wild × Red

  """

pub const old_outline = "Undated\n  Old = founder\n"

// Runs a test's commands on a machine that starts with these files.
pub fn with_tool(scene: fn()) {
  scenarios.run(main, autostart: false, files: [("book.csv", book), ("old", old_outline)], scene)
}

pub fn refused(exit_code: u8, message: Str) -> CommandResult {
  CommandResult { exit_code, stderr: "scheme: {message}\n" }
}

// `rows` are a notebook's, without its header.
pub fn expect_outline(rows: Str, args: Str, expected: Str) {
  input = header + rows
  with_tool(() => {
    expect run_command("- {args} --text", input: input) == CommandResult { stdout: expected }
  })
}

test "an outline is printed, from a file or from standard input" with scenarios {
  with_tool(() => {
    expect run_command("book.csv F1 --text") == CommandResult { stdout: f1_outline }
    later = "2021\n  Bees = F1 × unknown pollen\n  Sibs = Bees × its sibling\n"
    expect run_command("- sibs --text", input: book) == CommandResult { stdout: f1_outline + later }
  })
}

test "--out saves what would be printed" with scenarios {
  with_tool(() => {
    expect run_command("book.csv F1 -o old") == CommandResult {}
    expect read_file("old") == run_command("book.csv F1").stdout
  })
}

test "whatever fails, the saved chart is the old one or the new one" with scenarios {
  with_tool(() => check_all_or_nothing("book.csv F1 -o old"))
}

test "two runs that save to one file at once both succeed, and leave a whole chart" with scenarios {
  with_tool(() => scenarios.check_concurrent("book.csv F1 -o old", "book.csv Sibs --text -o old"))
}

test "each failure has its message and its exit code" with scenarios {
  with_tool(() => {
    expect run_command("book.csv F9") == refused(1, `the notebook has no lot named "F9"`)
    expect run_command("- F1 -o old", input: book + "\nRed\nX,2022,Y,self") == refused(1, """
      line 7: "Red" is already on line 2
      scheme: line 8: the parent "Y" has no row of its own
      """)
    expect read_file("old") == old_outline
    expect run_command("book.csv F9 -o book.csv").exit_code == 1
    expect run_command("x F1") == refused(2, `"x": no such file or folder`)
    expect run_command("- F1", input: [0xe9]) == refused(2, "the notebook has to be saved as UTF-8")
    expect run_command("book.csv").exit_code == 2
    expect run_command("book.csv F1 -o no/chart")
      == refused(3, `couldn't write the chart: "no/chart": no such file or folder`)
  })
}

test "--makeup puts a label after the name that begins a line, and the shares at the end"
    with scenarios {
  with_tool(() => {
    shares = "Makeup of F1\n  50.0% Red\n  50.0% Wild\n  Cytoplasm from Wild\n"
    expect run_command("book.csv F1 --text --makeup")
      == CommandResult { stdout: f1_outline.replace("F1 =", "F1 [F1] =") + shares }
  })
}

test "--makeup puts labels in the picture too" with scenarios {
  with_tool(() => {
    expect run_command("book.csv F1 --makeup").stdout.contains(`class="generation"`)
    expect not run_command("book.csv F1").stdout.contains(`class="generation"`)
  })
}

table Mark      | text: Str {
  left_to_right | "\u{200e}"
  right_to_left | "\u{200f}"
  arabic        | "\u{61c}"
  zero_width    | "\u{200b}"
}

fn with_marks(text: Str, marks: [(u16, Mark)]) -> Text {
  var pieces = text.char_list().map(char => "{char}")
  for (position, mark) in marks { pieces.insert(Int(position) % (pieces.size + 1), mark.text) }
  pieces.join("")
}

test "marks change nothing, anywhere in the notebook or the lot" (marks: List<(u16, Mark)>)
    with scenarios {
  sound = "\u{feff}{book}\r\n\n\"Big  שני\",2022 fall,Sibs,self,\"6\"\" fruit\""
  (input, lot) = each((sound, "big שני"), (sound, "Typo"), (book + "\nX,2022,\",\",F1", "X"))
  options = each("", "--text")
  with_tool(() => {
    expect run_command("- '{with_marks(lot, marks)}' {options}", input: with_marks(input, marks))
      == run_command("- '{lot}' {options}", input: input)
  })
}

test "--short folds the picture too" with scenarios {
  with_tool(() => {
    longer = book + "\nX,2022,Sibs,self"
    expect run_command("- X --short", input: longer).stdout.contains(">Inbred, 2 generations<")
    expect not run_command("- X", input: longer).stdout.contains("Inbred")
  })
}

test "the outline's words for pollen can be written in the notebook" with scenarios {
  rows = """
    Kale,,,,
    20-1,2020,Kale,unknown pollen,"curly,
    hardy,"
    21-1,2021,20-1,Unknown Pollen,
    22-1,2022,21-1,its sibling,
    """
  expect_outline(
    rows,
    "22-1 --makeup",
    """
      Undated
        Kale = founder
      2020
        20-1 = Kale × unknown pollen  (curly, hardy,)
      2021
        21-1 = 20-1 × unknown pollen
      2022
        22-1 = 21-1 × its sibling
      Makeup of 22-1
        25.0% Kale
        75.0% unknown pollen
        Cytoplasm from Kale

      """,
  )
}

test "unknown pollen can't be given a row" with scenarios {
  input = header + """
    Kale,,,
    unknown pollen,,,
    20-1,2020,Kale,unknown pollen
    21-1,2021,20-1,unknown pollen
    """
  message = `line 3: "unknown pollen" is a word for a kind of pollen, so it can't name a lot`
  with_tool(() => {
    expect run_command("- 21-1 --text --makeup", input: input) == refused(1, message)
  })
}

test "names with invisible marks are found, and shown without them" with scenarios {
  rows = """
    Roma\u{200e},,,,plum\u{200f}
    F0,2019\u{200e},Roma,self\u{200b},
    Wild\u{61c},2018,,,
    אדום\u{200f},2020,F0,\u{200b}Wild,
    """
  expect_outline(
    rows,
    "\u{200e}אדום\u{200e}",
    """
      Undated
        Roma = founder  (plum)
      2018
        Wild = founder
      2019
        F0 = Roma selfed for 1 generation
      2020
        \u{200e}אדום\u{200e} = F0 × Wild

      """,
  )
}

test "Turkish names are found in another case, and shown as their own rows spell them"
    with scenarios {
  expect_outline(
    "Kırmızı,,,\nSivri,2019,,\nİpek,2020,KIRMIZI,SİVRİ\n",
    "ipek",
    "Undated\n  Kırmızı = founder\n2019\n  Sivri = founder\n2020\n  İpek = Kırmızı × Sivri\n",
  )
}
