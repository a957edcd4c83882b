import ./helpers

// The label of a figure for lot X, with its lines joined by bars.
fn text_of(rows: Str, shape: fn(Int) -> Shape, is_short: Bool = false) -> Text {
  chart = helpers.scheme_of("A\nB\nF1,2019,A,B\n{rows}", "X", is_short)
  of(shape(chart.chosen()), chart).lines.map(line => line.text).join(" | ")
}

fn run_text(rows: Str) -> Text { text_of(rows, id => :run(id)) }

test "a run states its count, its recurrent parent and the seasons that it spans" {
  expect run_text("X,2020,F1,self") == "Selfed, 1 generation"
  expect run_text("F2,2020,F1,self\nX,2020,F2,self") == "Selfed, 2 generations"
  expect run_text("C1,2020,B,F1\nC2,2021,B,C1\nX,2023 fall,B,C2")
    == "Backcrossed, 3 generations | to B | 2020 – 2023 fall"
}

test "an inbred step states both counts, and its last lot doesn't say sibling cross" {
  rows = "F2,2020,F1,self\nF3,2021,F2,sib\nX,2022,F3,sib,dark"
  expect text_of(rows, id => :run(id), is_short: true)
    == "Inbred, 3 generations | 2 by sibling cross | 2020 – 2022"
  expect text_of(rows, id => :lot(id), is_short: true) == "X | dark"
  expect text_of("F2,2020,F1,sib\nX,2020,F2,sib", id => :run(id), is_short: true)
    == "Inbred, 2 generations | all by sibling cross"
  expect text_of("X,2020,F1,sib", id => :lot(id), is_short: true) == "X | sibling cross"
}

test "a lot has its note, and a repeat says where to find the lot" {
  rows = "X,2020,F1,sib,short plants with heavy trusses of fruit"
  expect text_of(rows, id => :lot(id))
    == "X | sibling cross | short plants with heavy | trusses of fruit"
  expect text_of(rows, id => :repeat(id)) == "X | from 2020"
}

test "wide letters get more room" {
  expect width_of("ill", :name) < width_of("one", :name) < width_of("WWW", :name)
  expect width_of("桃太郎", :name) >= 3 * Style.name.font_size
}

fn box_width_of(name: Str) -> Int { 2 * of(:lot(0), helpers.scheme_of(name, name)).half_width }

// The widths in these tests are the pixels that Chromium draws.
test "a name in Cyrillic is inside its box" {
  expect box_width_of("Бычье сердце розовое крупноплодное") > 272
}

test "a name of wide letters is inside its box" {
  (name, width) = each(("ш".repeat(40), 467), ("ω".repeat(40), 474), ("œ".repeat(20), 265))
  expect box_width_of(name) > width
}

test "a generation is under the name, in a style of its own, and not on a repeat" {
  chart = helpers.scheme_of("A\nB\nF,2019,A,B\nX,2020,F,sib,F1", "X")
  (id, added) = (chart.chosen(), makeup.of(chart))
  expect of(:lot(id), chart, added).lines == [
    Line { text: "X", style: :name },
    Line { text: "F2", style: :generation },
    detail("sibling cross"),
    detail("F1"),
  ]

  expect of(:repeat(id), chart, added) == of(:repeat(id), chart)
  expect of(:lot(0), chart, added) == of(:lot(0), chart)
}
