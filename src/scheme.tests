import ./helpers
import ./outline

// The outline's lines for the lots that aren't founders.
fn steps_to(name: Str, rows: Str, is_short: Bool = false) -> List<Text> {
  outline.render(helpers.scheme_of("A\nB\nC\n{rows}", name, is_short))
    .lines()
    .filter(line => line.starts_with(" ") and not line.ends_with("founder"))
    .map(line => "{line.trim()}")
}

const selfed_line = """
  F1,2019,A,B
  F2,2020,F1,self
  F3,2021,F2,F2
  F4,2022,F3,self
  F5,2023,F4,self

  """

test "a run of selfing is one step, which counts its generations" {
  expect steps_to("F5", selfed_line)
    == ["F1 = A × B", "F5 = F1 selfed for 4 generations, through F2, F3, F4"]
  expect steps_to("F2", selfed_line) == ["F1 = A × B", "F2 = F1 selfed for 1 generation"]
}

test "a lot that's used elsewhere in the chart splits its run" {
  expect steps_to("X", selfed_line + "Y,2022,C,F3\nX,2024,F5,Y") == [
    "F1 = A × B",
    "F3 = F1 selfed for 2 generations, through F2",
    "Y = C × F3",
    "F5 = F3 selfed for 2 generations, through F4",
    "X = F5 × Y",
  ]
}

test "a use outside the chart doesn't split a run" {
  expect steps_to("F5", selfed_line + "Y,2022,C,F3") == steps_to("F5", selfed_line)
}

test "two selfed sister lines keep the lot where they part" {
  expect steps_to("X", selfed_line + "G4,2023,F3,self\nX,2024,F4,G4") == [
    "F1 = A × B",
    "F3 = F1 selfed for 2 generations, through F2",
    "F4 = F3 selfed for 1 generation",
    "G4 = F3 selfed for 1 generation",
    "X = F4 × G4",
  ]
}

test "unknown pollen and sibling crosses interrupt selfing, and are never folded" {
  (pollen, shown) = each(("", "unknown pollen"), ("?", "unknown pollen"), ("sib", "its sibling"))
  rows = "S1,2020,A,self\nO1,2021,S1,{pollen}\nO2,2022,O1,{pollen}\nS2,2023,O2,self"
  expect steps_to("S2", rows) == [
    "S1 = A selfed for 1 generation",
    "O1 = S1 × {shown}",
    "O2 = O1 × {shown}",
    "S2 = O2 selfed for 1 generation",
  ]
}

const backcrossed_line = """
  F1,2019,A,B
  BC1,2020,F1,B
  BC2,2021,BC1,B
  BC3,2022,BC2,B

  """

test "a run of backcrosses is one step, which doesn't count the first cross" {
  expect steps_to("BC3", backcrossed_line)
    == ["F1 = A × B", "BC3 = F1 × B, backcrossed to B for 3 generations, through BC1, BC2"]
}

test "a run of backcrosses is split where the direction of the cross changes" {
  expect steps_to("BC5", backcrossed_line + "BC4,2023,B,BC3\nBC5,2024,B,BC4") == [
    "F1 = A × B",
    "BC3 = F1 × B, backcrossed to B for 3 generations, through BC1, BC2",
    "BC5 = B × BC3, backcrossed to B for 2 generations, through BC4",
  ]
}

test "a lot that's used elsewhere splits a run of backcrosses" {
  expect steps_to("X", backcrossed_line + "X,2023,BC3,BC1") == [
    "F1 = A × B",
    "BC1 = F1 × B, backcrossed to B for 1 generation",
    "BC3 = BC1 × B, backcrossed to B for 2 generations, through BC2",
    "X = BC3 × BC1",
  ]
}

test "a cross to a new parent isn't a backcross, but the next one to it is" {
  expect steps_to("Y", backcrossed_line + "X,2021,BC1,C\nY,2022,X,C") == [
    "F1 = A × B",
    "BC1 = F1 × B, backcrossed to B for 1 generation",
    "X = BC1 × C",
    "Y = X × C, backcrossed to C for 1 generation",
  ]
}

test "backcrossing is recognized after selfing, and each has its own step" {
  expect steps_to("Y", selfed_line + "X,2022,F3,A\nY,2023,X,A") == [
    "F1 = A × B",
    "F3 = F1 selfed for 2 generations, through F2",
    "Y = F3 × A, backcrossed to A for 2 generations, through X",
  ]
}

fn short_steps_to(name: Str, rows: Str) -> List<Text> { steps_to(name, rows, is_short: true) }

const inbred_line = """
  F1,2019,A,B
  F2,2020,F1,sib
  F3,2021,F2,self
  F4,2022,F3,sib
  F5,2023,F4,sib

  """

test "a short scheme folds selfings and sibling crosses together, and counts both" {
  expect short_steps_to("F5", inbred_line)
    == ["F1 = A × B", "F5 = F1 inbred for 4 generations, 3 by sibling cross, through F2, F3, F4"]
  expect short_steps_to("X", "S,2020,A,sib\nX,2021,S,sib")
    == ["X = A inbred for 2 generations, all by sibling cross, through S"]
}

test "selfing alone, or just one sibling cross, isn't an inbred step" {
  expect short_steps_to("F5", selfed_line) == steps_to("F5", selfed_line)
  expect short_steps_to("F2", inbred_line) == ["F1 = A × B", "F2 = F1 × its sibling"]
}

test "a lot that's used elsewhere splits an inbred line, and each part is its own kind of step" {
  expect short_steps_to("X", inbred_line + "Y,2022,C,F2\nZ,2023,Y,F3\nX,2024,F5,Z") == [
    "F1 = A × B",
    "F2 = F1 × its sibling",
    "F3 = F2 selfed for 1 generation",
    "Y = C × F2",
    "F5 = F3 inbred for 2 generations, all by sibling cross, through F4",
    "Z = Y × F3",
    "X = F5 × Z",
  ]
}

test "unknown pollen breaks an inbred line, so that it can't be taken for a selfing" {
  pollen = each("", "?", "OP", "open", "unknown", "unknown pollen")
  rows = "S1,2020,A,sib\nS2,2021,S1,self\nO,2022,S2,{pollen}\nS3,2023,O,self\nX,2024,S3,sib"
  expect short_steps_to("X", rows) == [
    "S2 = A inbred for 2 generations, 1 by sibling cross, through S1",
    "O = S2 × unknown pollen",
    "X = O inbred for 2 generations, 1 by sibling cross, through S3",
  ]
}

test "a cross of two F1 sisters names another lot, so it isn't part of an inbred line" {
  expect short_steps_to("X", "F,2019,A,B\nG,2019,B,A\nH,2020,F,G\nX,2021,H,sib")
    == ["F = A × B", "G = B × A", "H = F × G", "X = H × its sibling"]
}

test "a short scheme finds backcrosses past selfing, but not past a sibling cross" {
  rows = selfed_line + "X,2022,F3,A\nY,2023,X,A"
  expect short_steps_to("Y", rows) == steps_to("Y", rows)
  expect short_steps_to("Y", inbred_line + "X,2022,F3,A\nY,2023,X,A") == [
    "F1 = A × B",
    "F3 = F1 inbred for 2 generations, 1 by sibling cross, through F2",
    "X = F3 × A",
    "Y = X × A, backcrossed to A for 1 generation",
  ]
}
