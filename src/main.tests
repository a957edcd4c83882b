// Tests the command line, by running the real main on a simulated machine. Other modules' tests run
// it with the helpers that are `pub` here.
import server/scenarios { CommandResult, check_all_or_nothing, read_file, run_command, write_file }
import ./helpers { header }

pub const book = header + """
  Red,,,,bought
  Wild,2019
  F1,2020,Wild,Red
  Bees,2021,F1,?
  Sibs,2021,Bees,sib
  """

pub const f1_outline = """
  Undated
    Red = founder  (bought)
  2019
    Wild = founder
  2020
    F1 = Wild × Red

  """

pub const old_outline = "Undated\n  Old = founder\n"

// Runs a test's commands on a machine that starts with these files.
pub fn with_tool(scene: fn()) {
  scenarios.run(main, autostart: false, files: [("book.csv", book), ("old", old_outline)], scene)
}

pub fn refused(exit_code: u8, message: Str) -> CommandResult {
  CommandResult { exit_code, stderr: "scheme: {message}\n" }
}

// `rows` are a notebook's, without its header.
pub fn expect_outline(rows: Str, args: Str, expected: Str) {
  input = header + rows
  with_tool(() => {
    expect run_command("- {args} --text", input: input) == CommandResult { stdout: expected }
  })
}

test "an outline is printed, from a file or from standard input" with scenarios {
  with_tool(() => {
    expect run_command("book.csv F1 --text") == CommandResult { stdout: f1_outline }
    later = "2021\n  Bees = F1 × unknown pollen\n  Sibs = Bees × its sibling\n"
    expect run_command("- sibs --text", input: book) == CommandResult { stdout: f1_outline + later }
  })
}

test "a lot whose name begins with a dash can be given after --" with scenarios {
  rows = """
    -7,2020 winter,c,self,greenhouse
    c,Autumn 2020,b,sib,
    b,2020 fall,a,?,
    a,2020 spring,?,OP,volunteer
    """
  expected = """
    2020 spring
      a = founder  (volunteer)
    2020 fall
      b = a × unknown pollen
      c = b × its sibling
    2020 winter
      -7 = c selfed for 1 generation  (greenhouse)

    """
  with_tool(() => {
    write_file("book.csv", header + rows)
    expect run_command("book.csv --text -- -7") == CommandResult { stdout: expected }
  })
}

test "--out saves what would be printed" with scenarios {
  with_tool(() => {
    expect run_command("book.csv F1 -o old") == CommandResult {}
    expect read_file("old") == run_command("book.csv F1").stdout
  })
}

test "whatever fails, the saved chart is the old one or the new one" with scenarios {
  with_tool(() => check_all_or_nothing("book.csv F1 -o old"))
}

test "two runs that save to one file at once both succeed, and leave a whole chart" with scenarios {
  with_tool(() => scenarios.check_concurrent("book.csv F1 -o old", "book.csv Sibs --text -o old"))
}

test "each failure has its message and its exit code" with scenarios {
  with_tool(() => {
    expect run_command("book.csv F9") == refused(1, `the notebook has no lot named "F9"`)
    expect run_command("- F1 -o old", input: book + "\nRed\nX,2022,Y,self") == refused(1, """
      line 7: "Red" is already on line 2
      scheme: line 8: the parent "Y" has no row of its own
      """)
    expect read_file("old") == old_outline
    expect run_command("book.csv F9 -o book.csv").exit_code == 1
    expect run_command("x F1") == refused(2, `"x": no such file or folder`)
    expect run_command("- F1", input: [0xe9]) == refused(2, "the notebook has to be saved as UTF-8")
    expect run_command("book.csv").exit_code == 2
    expect run_command("book.csv F1 -o no/chart")
      == refused(3, `couldn't write the chart: "no/chart": no such file or folder`)
  })
}

test "--makeup puts a label after the name that begins a line, and the shares at the end"
    with scenarios {
  with_tool(() => {
    shares = "Makeup of F1\n  50.0% Red\n  50.0% Wild\n  Cytoplasm from Wild\n"
    expect run_command("book.csv F1 --text --makeup")
      == CommandResult { stdout: f1_outline.replace("F1 =", "F1 [F1] =") + shares }
  })
}

test "--makeup puts labels in the picture too" with scenarios {
  with_tool(() => {
    expect run_command("book.csv F1 --makeup").stdout.contains(`class="generation"`)
    expect not run_command("book.csv F1").stdout.contains(`class="generation"`)
  })
}

test "--short folds the picture too" with scenarios {
  with_tool(() => {
    longer = book + "\nX,2022,Sibs,self"
    expect run_command("- X --short", input: longer).stdout.contains(">Inbred, 2 generations<")
    expect not run_command("- X", input: longer).stdout.contains("Inbred")
  })
}
