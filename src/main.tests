// These tests run the real main on a simulated machine.
import server/scenarios { CommandResult, check_all_or_nothing, read_file, run_command, write_file }
import ./helpers { Move }

const book = """
  lot,season,seed parent,pollen parent,note
  Red,,,,bought
  Wild,2019
  F1,2020,Wild,Red
  Bees,2021,F1,?
  Sibs,2021,Bees,sib
  """

const f1_outline = """
  Undated
    Red = founder  (bought)
  2019
    Wild = founder
  2020
    F1 = Wild × Red

  """

// Runs a test's commands on a machine that starts with these files.
fn with_tool(scene: fn()) {
  scenarios.run(main, autostart: false, files: [("book.csv", book), ("old", "old")], scene)
}

fn refused(exit_code: u8, message: Str) -> CommandResult {
  CommandResult { exit_code, stderr: "scheme: {message}\n" }
}

fn may_be_notebook() -> CommandResult {
  refused(2, "--out isn't a chart, so it may be the notebook that's piped in")
}

test "an outline is printed, from a file or from standard input" with scenarios {
  with_tool(() => {
    expect run_command("book.csv F1 --text") == CommandResult { stdout: f1_outline }
    later = "2021\n  Bees = F1 × unknown pollen\n  Sibs = Bees × its sibling\n"
    expect run_command("- sibs --text", input: book) == CommandResult { stdout: f1_outline + later }
  })
}

test "--out saves what would be printed" with scenarios {
  with_tool(() => {
    expect run_command("book.csv F1 -o old") == CommandResult {}
    expect read_file("old") == run_command("book.csv F1").stdout
  })
}

test "whatever fails, the saved chart is the old one or the new one" with scenarios {
  with_tool(() => check_all_or_nothing("book.csv F1 -o old"))
}

test "the notebook is never overwritten" with scenarios {
  with_tool(() => {
    expect run_command("book.csv F1 -o ./book.csv")
      == refused(2, "--out would overwrite the notebook")
    expect read_file("book.csv") == book
  })
}

test "a notebook that's piped in isn't overwritten" with scenarios {
  with_tool(() => {
    expect run_command("- F1 -o book.csv", input: book) == may_be_notebook()
    expect read_file("book.csv") == book
  })
}

test "each failure has its message and its exit code" with scenarios {
  with_tool(() => {
    expect run_command("book.csv F9") == refused(1, `the notebook has no lot named "F9"`)
    expect run_command("- F1 -o old", input: book + "\nRed\nX,2022,Y,self") == refused(1, """
      line 7: "Red" is already on line 2
      scheme: line 8: the parent "Y" has no row of its own
      """)
    expect read_file("old") == "old"
    expect run_command("x F1") == refused(2, `"x": no such file or folder`)
    expect run_command("- F1", input: [0xe9]) == refused(2, "the notebook has to be saved as UTF-8")
    expect run_command("book.csv").exit_code == 2
    expect run_command("book.csv F1 -o no/chart")
      == refused(3, `couldn't write the chart: "no/chart": no such file or folder`)
  })
}

test "a notebook isn't overwritten by way of a pipe that renames its columns" with scenarios {
  with_tool(() => {
    original = book.replace("seed parent,pollen parent", "mother,father")
    write_file("book.csv", original)
    result = run_command("- F1 -o book.csv", input: book)
    expect read_file("book.csv") == original
    expect result == may_be_notebook()
  })
}

// Whatever file a notebook is kept in, some program can turn it into the CSV that's piped in.
test "with a pipe, a file that isn't a chart is kept" (first: u8, rest: List<u8>) with scenarios {
  with_tool(() => {
    contents = [first] + rest
    write_file("source", contents)
    result = run_command("- F1 -o source", input: book)
    expect scenarios.read_file_bytes("source") == contents
    expect result == may_be_notebook()
  })
}

test "with a pipe, any earlier chart or empty file is replaced" (moves: List<Move>, is_text: Bool)
    with scenarios {
  with_tool(() => {
    earlier = helpers.scheme_of_rows(helpers.breed(moves))
    added = if each(false, true) { makeup.of(earlier) } else { none }
    chart = if is_text { outline.render(earlier, added) } else { svg.render(earlier, added) }
    for contents in ["", chart] {
      write_file("chart", contents)
      expect run_command("- F1 --text -o chart", input: book) == CommandResult {}
      expect read_file("chart") == f1_outline
    }
  })
}

test "--makeup puts a label after the name that begins a line, and the shares at the end"
    with scenarios {
  with_tool(() => {
    shares = "Makeup of F1\n  50.0% Red\n  50.0% Wild\n  Cytoplasm from Wild\n"
    expect run_command("book.csv F1 --text --makeup")
      == CommandResult { stdout: f1_outline.replace("F1 =", "F1 [F1] =") + shares }
  })
}

test "--makeup puts labels in the picture too" with scenarios {
  with_tool(() => {
    expect run_command("book.csv F1 --makeup").stdout.contains(`class="generation"`)
    expect not run_command("book.csv F1").stdout.contains(`class="generation"`)
  })
}
