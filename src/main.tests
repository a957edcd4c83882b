// Tests the command line, by running the real main on a simulated machine. Other modules' tests run
// it with the helpers that are `pub` here.
import server/scenarios { CommandResult, check_all_or_nothing, read_file, run_command }
import ./helpers { header }

pub const book = header + """
  Red,,,,bought
  Wild,2019
  F1,2020,Wild,Red
  Bees,2021,F1,?
  Sibs,2021,Bees,sib
  """

pub const f1_outline = """
  Undated
    Red = founder  (bought)
  2019
    Wild = founder
  2020
    F1 = Wild × Red

  """

pub const old_outline = "Undated\n  Old = founder\n"

// Runs a test's commands on a machine that starts with these files.
pub fn with_tool(scene: fn()) {
  scenarios.run(main, autostart: false, files: [("book.csv", book), ("old", old_outline)], scene)
}

pub fn refused(exit_code: u8, message: Str) -> CommandResult {
  CommandResult { exit_code, stderr: "scheme: {message}\n" }
}

test "an outline is printed, from a file or from standard input" with scenarios {
  with_tool(() => {
    expect run_command("book.csv F1 --text") == CommandResult { stdout: f1_outline }
    later = "2021\n  Bees = F1 × unknown pollen\n  Sibs = Bees × its sibling\n"
    expect run_command("- sibs --text", input: book) == CommandResult { stdout: f1_outline + later }
  })
}

test "--out saves what would be printed" with scenarios {
  with_tool(() => {
    expect run_command("book.csv F1 -o old") == CommandResult {}
    expect read_file("old") == run_command("book.csv F1").stdout
  })
}

test "whatever fails, the saved chart is the old one or the new one" with scenarios {
  with_tool(() => check_all_or_nothing("book.csv F1 -o old"))
}

test "two runs that save to one file at once both succeed, and leave a whole chart" with scenarios {
  with_tool(() => scenarios.check_concurrent("book.csv F1 -o old", "book.csv Sibs --text -o old"))
}

test "each failure has its message and its exit code" with scenarios {
  with_tool(() => {
    expect run_command("book.csv F9") == refused(1, `the notebook has no lot named "F9"`)
    expect run_command("- F1 -o old", input: book + "\nRed\nX,2022,Y,self") == refused(1, """
      line 7: "Red" is already on line 2
      scheme: line 8: the parent "Y" has no row of its own
      """)
    expect read_file("old") == old_outline
    expect run_command("book.csv F9 -o book.csv").exit_code == 1
    expect run_command("x F1") == refused(2, `"x": no such file or folder`)
    expect run_command("- F1", input: [0xe9]) == refused(2, "the notebook has to be saved as UTF-8")
    expect run_command("book.csv").exit_code == 2
    expect run_command("book.csv F1 -o no/chart")
      == refused(3, `couldn't write the chart: "no/chart": no such file or folder`)
  })
}

test "--makeup puts a label after the name that begins a line, and the shares at the end"
    with scenarios {
  with_tool(() => {
    shares = "Makeup of F1\n  50.0% Red\n  50.0% Wild\n  Cytoplasm from Wild\n"
    expect run_command("book.csv F1 --text --makeup")
      == CommandResult { stdout: f1_outline.replace("F1 =", "F1 [F1] =") + shares }
  })
}

test "--makeup puts labels in the picture too" with scenarios {
  with_tool(() => {
    expect run_command("book.csv F1 --makeup").stdout.contains(`class="generation"`)
    expect not run_command("book.csv F1").stdout.contains(`class="generation"`)
  })
}

test "ditto marks are refused, by the line where their row begins" with scenarios {
  commas = "lot,season,bed,seed parent,pollen parent\nA,,north,,\nB,,north,,\n"
  semicolons = """
    lot;season;bed;row;seed parent;pollen parent
    A;;north;",1,";;
    B;;"
    north
    ";"2; 3;";;
    C;2020;";";A;B

    """
  (input, line) = each((commas + "C,2020,\",A,B\nD,2020,\",B,A\n", 4), (semicolons, 6))
  message = "line {line}: a quote by itself looks like a ditto mark, so write the value out"
  with_tool(() => {
    expect run_command("- C --text", input: input) == refused(1, message)
  })
}

table Mark      | text: Str {
  left_to_right | "\u{200e}"
  right_to_left | "\u{200f}"
  arabic        | "\u{61c}"
  zero_width    | "\u{200b}"
}

fn with_marks(text: Str, marks: [(u16, Mark)]) -> Text {
  var pieces = text.char_list().map(char => "{char}")
  for (position, mark) in marks { pieces.insert(Int(position) % (pieces.size + 1), mark.text) }
  pieces.join("")
}

test "marks change nothing, anywhere in the notebook or the lot" (marks: List<(u16, Mark)>)
    with scenarios {
  sound = "\u{feff}{book}\r\n\n\"Big  שני\",2022 fall,Sibs,self,\"6\"\" fruit\""
  (input, lot) = each((sound, "big שני"), (sound, "Typo"), (book + "\nX,2022,\",\",F1", "X"))
  options = each("", "--text")
  with_tool(() => {
    expect run_command("- '{with_marks(lot, marks)}' {options}", input: with_marks(input, marks))
      == run_command("- '{lot}' {options}", input: input)
  })
}

// `rows` are a notebook's, without its header.
fn expect_outline(rows: Str, args: Str, expected: Str) {
  input = header + rows
  with_tool(() => {
    expect run_command("- {args} --text", input: input) == CommandResult { stdout: expected }
  })
}

test "--short folds a squash's quiet years, and leaves its backcrosses" with scenarios {
  expect_outline(
    helpers.squash,
    "23-9 --short",
    """
      Undated
        Waltham = founder  (butternut; recurrent parent)
        Nigerian Local = founder  (virus resistant)
        Honeynut = founder
      2015 summer
        15-1 = Waltham × Nigerian Local  (F1)
      2016 summer
        16-3 = 15-1 × Waltham, backcrossed to Waltham for 1 generation  (BC1)
        Waltham-16 = Waltham selfed for 1 generation  (seed increase)
      2016 winter
        16-W2 = Waltham-16 × 16-3  (BC2)
      2017 winter
        17-W1 = 16-W2 × Waltham-16, backcrossed to Waltham-16 for 2 generations, through 17-5  (BC4)
      2021 summer
        21-4 = 17-W1 inbred for 4 generations, 3 by sibling cross, through 18-2, 19-7, 20-4
      2022 summer
        22-1 = 21-4 × Honeynut
        22-2 = Honeynut × 21-4  (reciprocal)
      2023 summer
        23-9 = 22-1 × 22-2

      """,
  )
}

test "a kale's sibling crosses are folded only with --short" with scenarios {
  rows = """
    Lacinato
    k1,2019,Lacinato,sib,hard winter
    k2,2020,k1,sib
    k3,2021,k2,SIB
    k4,2022,k3,sib,darkest leaves
    """
  expect_outline(
    rows,
    "k4 --short",
    """
      Undated
        Lacinato = founder
      2022
        k4 = Lacinato inbred for 4 generations, all by sibling cross, through k1, k2, k3  (darkest leaves)

      """,
  )

  expect_outline(
    rows,
    "k2 --short",
    """
      Undated
        Lacinato = founder
      2020
        k2 = Lacinato inbred for 2 generations, all by sibling cross, through k1

      """,
  )

  expect_outline(
    rows,
    "k4",
    """
      Undated
        Lacinato = founder
      2019
        k1 = Lacinato × its sibling  (hard winter)
      2020
        k2 = k1 × its sibling
      2021
        k3 = k2 × its sibling
      2022
        k4 = k3 × its sibling  (darkest leaves)

      """,
  )
}

test "--short leaves selfing alone, and a single sibling cross" with scenarios {
  rows = """
    Bantam
    Hopi Blue
    Luther Hill
    c1,2016,Bantam,Hopi Blue
    c2,2017,c1,self
    c3,2018,c2,self
    c4,2019,c3,Luther Hill
    c5,2020,c4,sib
    c6,2021,Bantam,c5
    c7,2022,c6,self
    """
  expect_outline(
    rows,
    "c7 --short",
    """
      Undated
        Bantam = founder
        Hopi Blue = founder
        Luther Hill = founder
      2016
        c1 = Bantam × Hopi Blue
      2018
        c3 = c1 selfed for 2 generations, through c2
      2019
        c4 = c3 × Luther Hill
      2020
        c5 = c4 × its sibling
      2021
        c6 = Bantam × c5
      2022
        c7 = c6 selfed for 1 generation

      """,
  )
}

test "an inbred step's lots get brackets, and its note comes last" with scenarios {
  rows = """
    Delicata x Acorn,2018,,,bought as F1
    DA 2,2019 summer,Delicata x Acorn,delicata x acorn
    DA × 3,2019 winter,DA 2,sib
    DA 4,2019 winter,DA × 3,self
    DA x 5,2020 summer,DA 4,DA 4,bush habit
    """
  expect_outline(
    rows,
    "'DA x 5' --short",
    """
      2018
        Delicata x Acorn = founder  (bought as F1)
      2020 summer
        DA x 5 = (Delicata x Acorn) inbred for 4 generations, 1 by sibling cross, through DA 2, (DA × 3), DA 4  (bush habit)

      """,
  )
}

test "--short keeps the labels of backcrosses with inbred years between them" with scenarios {
  rows = """
    Wild
    Roma
    f,2015,Wild,Roma
    b1,2016,f,Roma
    b2,2017,b1,Roma
    s,2018,b2,self
    t,2019,s,sib
    b3,2020,t,Roma
    u,2021,b3,sib
    v,2022,u,self
    """
  expect_outline(
    rows,
    "v --short --makeup",
    """
      Undated
        Wild = founder
        Roma = founder
      2015
        f [F1] = Wild × Roma
      2017
        b2 [BC2F1] = f × Roma, backcrossed to Roma for 2 generations, through b1
      2019
        t [BC2F3] = b2 inbred for 2 generations, 1 by sibling cross, through s
      2020
        b3 [BC3F1] = t × Roma
      2022
        v [BC3F3] = b3 inbred for 2 generations, 1 by sibling cross, through u
      Makeup of v
        93.8% Roma
        6.3% Wild
        Cytoplasm from Wild

      """,
  )
}

test "--short folds both of a hybrid's parent lines, and keeps its makeup" with scenarios {
  rows = """
    Bantam
    Hopi Blue
    a1,2018,Bantam,self
    a2,2019,a1,sib
    a3,2020,a2,self
    h1,2018,Hopi Blue,sib
    h2,2019,h1,sib
    hybrid,2021,h2,a3
    """
  expect_outline(
    rows,
    "hybrid --makeup --short",
    """
      Undated
        Bantam = founder
        Hopi Blue = founder
      2019
        h2 = Hopi Blue inbred for 2 generations, all by sibling cross, through h1
      2020
        a3 [S2] = Bantam inbred for 3 generations, 1 by sibling cross, through a1, a2
      2021
        hybrid [F1] = h2 × a3
      Makeup of hybrid
        50.0% Bantam
        50.0% Hopi Blue
        Cytoplasm from Hopi Blue

      """,
  )
}

test "--short folds the picture too" with scenarios {
  with_tool(() => {
    longer = book + "\nX,2022,Sibs,self"
    expect run_command("- X --short", input: longer).stdout.contains(">Inbred, 2 generations<")
    expect not run_command("- X", input: longer).stdout.contains("Inbred")
  })
}

test "the outline's words for pollen can be written in the notebook" with scenarios {
  rows = """
    Kale,,,,
    20-1,2020,Kale,unknown pollen,"curly,
    hardy,"
    21-1,2021,20-1,Unknown Pollen,
    22-1,2022,21-1,its sibling,
    """
  expect_outline(
    rows,
    "22-1 --makeup",
    """
      Undated
        Kale = founder
      2020
        20-1 = Kale × unknown pollen  (curly, hardy,)
      2021
        21-1 = 20-1 × unknown pollen
      2022
        22-1 = 21-1 × its sibling
      Makeup of 22-1
        25.0% Kale
        75.0% unknown pollen
        Cytoplasm from Kale

      """,
  )
}

test "unknown pollen can't be given a row" with scenarios {
  input = header + """
    Kale,,,
    unknown pollen,,,
    20-1,2020,Kale,unknown pollen
    21-1,2021,20-1,unknown pollen
    """
  message = `line 3: "unknown pollen" is a word for a kind of pollen, so it can't name a lot`
  with_tool(() => {
    expect run_command("- 21-1 --text --makeup", input: input) == refused(1, message)
  })
}

test "names with invisible marks are found, and shown without them" with scenarios {
  rows = """
    Roma\u{200e},,,,plum\u{200f}
    F0,2019\u{200e},Roma,self\u{200b},
    Wild\u{61c},2018,,,
    אדום\u{200f},2020,F0,\u{200b}Wild,
    """
  expect_outline(
    rows,
    "\u{200e}אדום\u{200e}",
    """
      Undated
        Roma = founder  (plum)
      2018
        Wild = founder
      2019
        F0 = Roma selfed for 1 generation
      2020
        \u{200e}אדום\u{200e} = F0 × Wild

      """,
  )
}

test "Turkish names are found in another case, and shown as their own rows spell them"
    with scenarios {
  expect_outline(
    "Kırmızı,,,\nSivri,2019,,\nİpek,2020,KIRMIZI,SİVRİ\n",
    "ipek",
    "Undated\n  Kırmızı = founder\n2019\n  Sivri = founder\n2020\n  İpek = Kırmızı × Sivri\n",
  )
}
