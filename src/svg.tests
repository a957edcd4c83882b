import ./helpers
import ./tracing

fn picture_of_x(rows: Str) -> Text { render(helpers.scheme_of(rows, "X")) }

test "a founder by itself makes a chart" {
  picture = picture_of_x("X")
  expect picture.starts_with("<svg xmlns=") and picture.ends_with("</svg>\n")
  expect picture.contains(">Breeding scheme of X<") and picture.contains(">1 lot<")
}

test "a run is drawn with its count, and its inner lots aren't" {
  picture = picture_of_x("A\nS1,2020,A,self\nS2,2021,S1,self\nX,2022,S2,self")
  expect picture.contains(">Selfed, 3 generations<")
  expect picture.contains(">4 lots, with 2 folded into counted steps<")
  expect not picture.contains(">S1<") and not picture.contains(">S2<")
}

const sibling_line = "A\nS1,2020,A,sib\nS2,2021,S1,self\nX,2022,S2,sib"

test "an inbred step is straight below its start, with no cross, and lists its lots" {
  picture = render(helpers.scheme_of(sibling_line, "X", is_short: true))
  expect picture.contains(`<g class="inbreeding"><title>S1 → S2 → X</title>`)
  expect x_of(picture, "A") == x_of(picture, "Inbred, 3 generations") == x_of(picture, "X")
  expect not picture.contains(`class="cross"`) and not picture.contains(">S1<")
}

test "an inbred step has a color of its own, which other pictures don't mention" {
  picture = render(helpers.scheme_of(sibling_line, "X", is_short: true))
  rule = picture.cut_text(".inbreeding rect \{ fill: ").1 else panic("the step has a style")
  expect picture.count(rule.cut(';').0) == 1
  expect not picture_of_x(sibling_line).contains("inbreeding")
}

test "unknown pollen is drawn as that" {
  picture = picture_of_x("A\nO,2020,A\nX,2021,O,?")
  expect picture.count(">unknown pollen<") == 2 and not picture.contains("Selfed")
}

// The x of the first text that's written with these words.
fn x_of(picture: Str, words: Str) -> Int {
  (before, some(_)) = picture.cut_text(">{words}</text>") else panic("the picture has that text")
  (_, some(tag)) = before.cut_last('<') else panic("a text is inside a tag")
  (_, some(rest)) = tag.cut_text(` x="`) else panic("a text has an x")
  rest.cut('"').0.to_int() else panic("an x is a whole number")
}

test "♀ is beside the seed parent on the left, and ♂ is beside the pollen on the right" {
  (seed, pollen) = each(("A", "B"), ("B", "A"), ("A", "?"))
  picture = picture_of_x("A\nB,2019\nX,2020,{seed},{pollen}")
  expect x_of(picture, seed) < x_of(picture, "♀&#xFE0E;") < x_of(picture, "X")
  expect x_of(picture, "X") < x_of(picture, "♂&#xFE0E;") < x_of(picture, pollen)
}

test "the key gives each parent's sign and side" {
  expect picture_of_x("X").contains(
    "the seed parent ♀\u{fe0e} is on the left and the pollen parent ♂\u{fe0e} is on the right."
  )
}

test "a name or a note can't break the picture" {
  picture = picture_of_x("<b>&,,,,</svg>\u{1}\nX,2020,<b>&,self")
  expect picture.contains(">&lt;b&gt;&amp;<") and picture.contains(">&lt;/svg&gt;\u{fffd}<")
}

test "a run lists its lots in a tooltip" {
  picture = picture_of_x("A\nS1,2020,A,self\nS2,2021,S1,self\nX,2022,S2,self")
  expect picture.contains("<title>S1 → S2 → X</title>")
}

test "a name that looks like a cross gets no brackets in the picture" {
  picture = picture_of_x("A × B\nC\nF1,2019,C,A × B\nB x 1,2020,F1,A × B\nX,2021,B x 1,A × B")
  expect picture.contains(">A × B<") and picture.contains(">to A × B<")
  expect picture.contains("<title>B x 1 → X</title>") and not picture.contains("(A")
}

test "a lot and its repeats share a color that other lots don't have" {
  picture = picture_of_x("A\nB\nF,2020,A,B\nG,2020,B,A\nX,2021,F,G")
  kind = each("lot tint0", "repeat tint0", "lot tint1", "repeat tint1")
  expect picture.count("class=\"{kind}\"") == 1 and picture.count("class=\"lot\"") == 2
}

const every_kind_of_row = helpers.header + """
  A,,,,"a, b"
  B,2019 fall
  C,2020-1,A,B
  D,2020-2,C,B
  E,2021,D,self
  F,2021,E,?
  X,2022,F,sib
  """

test "a damaged notebook is charted or refused, without a panic" (position: u16, new_byte: u8?) {
  var input = copy every_kind_of_row.bytes
  index = Int(position) % input.size
  if new_byte is some(byte) { input[index] = byte } else { input.remove(index) }
  found = tracing.scheme_of(input.utf8_lossy(), "X") catch e {
    expect not e.all.is_empty()
    return
  }

  if found is some(chart) { expect render(chart).ends_with("</svg>\n") }
}

fn picture_with_makeup(rows: Str) -> Text {
  chart = helpers.scheme_of(rows, "X")
  render(chart, makeup.of(chart))
}

test "the panel has each share and the cytoplasm, and a name can't break it" {
  picture = picture_with_makeup("A × B\n<b>&\nF,2020,<b>&,A × B\nG,2021,F,A × B\nX,2022,G,?")
  shares = picture.cut_text(`<g class="makeup">`).1 else panic("the picture has a panel")
  texts = shares.cut_text("</g>").0.split_text("</text>").filter_map(text => text.cut_last('>').1)
  expect texts == [
    "Makeup of X",
    "37.5%",
    "A × B",
    "12.5%",
    "&lt;b&gt;&amp;",
    "50.0%",
    "unknown pollen",
    "Cytoplasm from &lt;b&gt;&amp;",
  ]
}

test "a picture has nothing of the makeup unless it's asked for" {
  rows = "A\nX,2020,A,self"
  part = each(">S1<", "Makeup of", ".panel", "F for filial", "expected ones")
  expect picture_with_makeup(rows).contains(part)
  expect not picture_of_x(rows).contains(part)
}
