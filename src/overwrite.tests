// Tries -o on each kind of file, through the real main. test/run.sh has links, pipes and devices.
import sim
import server/scenarios { CommandResult, read_file, run_command, write_file }
import ./helpers { Move, header }
import ./main { book, f1_outline, old_outline, refused, with_tool }
import ./makeup
import ./outline
import ./svg

fn not_a_chart() -> CommandResult { refused(2, "--out isn't a chart, so it won't be replaced") }

test "the notebook is never overwritten" with scenarios {
  with_tool(() => {
    expect run_command("book.csv F1 -o ./book.csv")
      == refused(2, "--out would overwrite the notebook")
    expect read_file("book.csv") == book
  })
}

test "a notebook's mistakes are told before any objection to -o" with scenarios {
  sound = header + helpers.tomatoes
  mistakes = """
    line 5: "ROMA" is already on line 2
    scheme: line 6: the parent "Rmoa" has no row of its own
    """
  (text, expected) = each(
    (sound + "ROMA,,,,\nG,2021,F1,Rmoa,\n", refused(1, mistakes)),
    (sound, refused(2, "--out would overwrite the notebook")),
  )

  with_tool(() => {
    write_file("book.csv", text)
    expect run_command("book.csv F1 -o {each("book.csv", "./book.csv")}") == expected
    expect read_file("book.csv") == text
  })
}

test "another notebook isn't overwritten" with scenarios {
  with_tool(() => {
    write_file("squash.csv", header + "Waltham,,,\nHoneynut,,,\n20-1,2020,Waltham,Honeynut\n")
    write_file("corn.csv", header + "Bantam,,,\nc1,2021,Bantam,self\n")
    expect run_command("squash.csv 20-1 -o corn.csv") == not_a_chart()
    corn = "Undated\n  Bantam = founder\n2021\n  c1 = Bantam selfed for 1 generation\n"
    expect run_command("corn.csv c1 --text") == CommandResult { stdout: corn }
  })
}

test "a notebook that's piped in isn't overwritten" with scenarios {
  with_tool(() => {
    expect run_command("- F1 -o book.csv", input: book) == not_a_chart()
    expect read_file("book.csv") == book
  })
}

test "a notebook isn't overwritten by way of a pipe that renames its columns" with scenarios {
  with_tool(() => {
    original = book.replace("seed parent,pollen parent", "mother,father")
    write_file("book.csv", original)
    result = run_command("- F1 -o book.csv", input: book)
    expect read_file("book.csv") == original
    expect result == not_a_chart()
  })
}

// Saves F1's outline over a file with these contents, with the notebook named or piped in.
fn save_over(contents: [u8]) -> CommandResult {
  write_file("target", contents)
  run_command("{each("book.csv", "-")} F1 --text -o target", input: book)
}

fn expect_kept(contents: [u8]) {
  with_tool(() => {
    result = save_over(contents)
    expect scenarios.read_file_bytes("target") == copy contents
    expect result == not_a_chart()
  })
}

fn any_chart_of(moves: [Move]) -> Text {
  earlier = helpers.scheme_of_rows(helpers.breed(moves))
  added = if each(false, true) { makeup.of(earlier) } else { none }
  if each(false, true) { outline.render(earlier, added) } else { svg.render(earlier, added) }
}

// Whatever file a notebook is kept in, some program can turn it into CSV.
test "a file that isn't a chart is kept" (first: u8, rest: List<u8>) with scenarios {
  expect_kept([first] + rest)
}

test "a notebook that follows a chart in its file is kept" (moves: List<Move>) with scenarios {
  expect_kept(any_chart_of(moves) + book)
}

test "a notebook whose first cells look like a chart is kept" with scenarios {
  (heading, cell) = each(("<svg ", "<title>Breeding scheme of "), ("Undated", "  A = founder"))
  expect_kept("{heading},lot,season,seed parent,pollen parent,note\n{cell},A,,,,</svg>\n")
}

test "any earlier chart or empty file is replaced" (moves: List<Move>) with scenarios {
  with_tool(() => {
    expect save_over(each("", any_chart_of(moves))) == CommandResult {}
    expect read_file("target") == f1_outline
  })
}

test "an earlier outline is replaced, unless a line has been added to it" with scenarios {
  earlier = """
    Undated
      Opalka = founder
    2018
      s1 [S1] = Opalka selfed for 1 generation
    Makeup of s1
      100.0% Opalka
      Cytoplasm from Opalka

    """
  annotated = earlier + "Sow s1 again in March.\n"
  with_tool(() => {
    write_file("book.csv", header + helpers.tomatoes)
    write_file("old.txt", annotated)
    expect run_command("book.csv F1 --text -o old.txt") == not_a_chart()
    expect read_file("old.txt") == annotated

    write_file("old.txt", earlier)
    expect run_command("book.csv F1 --text -o old.txt") == CommandResult {}
    expect read_file("old.txt")
      == "Undated\n  Roma = founder\n2019\n  Wild = founder\n2020\n  F1 = Wild × Roma\n"
  })
}

// An editor may put a new file in the notebook's place. Or it may first empty the old one or move
// it away, and not yet have written the new one when the run ends.
type Saving = replaced | emptied | moved_away

fn Saving.begin(self) {
  match self {
    :replaced => io.save("book.csv", book)
    :emptied => io.open_to_write("book.csv").resize(0)
    :moved_away => io.rename("book.csv", "book.csv~")
  }
}

test "a notebook is kept, whenever an editor saves it during the run" with scenarios {
  (saving, operation) = (each(Saving.all), each(1..=40))
  with_tool(() => {
    (result, saved) = sim.pause_at_file_operation(
      operation,
      1m,
      () => run_command("book.csv F1 -o book.csv"),
      _ => scenarios.main_host().run_function(() => saving.begin()),
    )

    if operation == 40 { expect saved is none }  // So no operation was left out.
    expect read_file("book.csv") == match saving {
      _ if saved is none => book
      :replaced => book
      :emptied => ""
      :moved_away => none
    }

    if saving is :replaced {
      expect result == refused(2, "--out would overwrite the notebook")
    }
  })
}

table Target | contents: Str {
  empty      | ""
  chart      | old_outline
  other      | book
  unreadable | "private"
}

fn Target.put_in_place(self) {
  scenarios.main_host().edit_disk(disk => {
    disk.denied = if self is :unreadable { ["target"] } else { [] }
    disk.write_file("target", @contents)
  })
}

// Saves F1's outline over a file that changes while the run is waiting for its notebook. Returns
// the exit code, having checked that the file is replaced only if that's 0.
fn exit_code_if_changed(first: Target, last: Target) -> Int? {
  first.put_in_place()
  tool = scenarios.start_command("- F1 --text -o target")
  expect tool.wait_for_exit(1s) is none
  last.put_in_place()
  tool.type_text(book)
  tool.close_input()
  exit_code = tool.wait_for_exit(1m)
  expect read_file("target") == if exit_code == 0 { f1_outline } else { last.contents }
  exit_code
}

test "a file is replaced only if it's empty or a chart at both looks" with scenarios {
  (harmless, also_harmless) = (each(Target.empty, :chart), each(Target.empty, :chart))
  with_tool(() => {
    expect exit_code_if_changed(harmless, also_harmless) == 0
    expect exit_code_if_changed(:other, harmless) == 2
    expect exit_code_if_changed(harmless, :other) == 2
    expect exit_code_if_changed(:unreadable, harmless) == 3
    expect exit_code_if_changed(harmless, :unreadable) == 3
  })
}

test "if both looks object to a file, it's refused for what the last one found" with scenarios {
  with_tool(() => {
    expect exit_code_if_changed(:unreadable, :other) == 2
    expect exit_code_if_changed(:other, :unreadable) == 3
  })
}
