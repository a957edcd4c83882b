import ./helpers { Mating, Move }
import ./outline

fn outline_of(rows: Str, name: Str) -> Text {
  chart = helpers.scheme_of(rows, name)
  outline.render(chart, of(chart))
}

// The outline's lines after "Makeup of X".
fn makeup_of_x(rows: Str) -> List<Text> {
  lines = outline_of(rows, "X").cut_text("Makeup of X\n").1 else panic("the outline has a makeup")
  lines.lines().map(line => "{line.trim()}")
}

test "ties go by the notebook's rows, and not by the founders' seasons or names" {
  expect makeup_of_x("X,2021,F,G\nD,2019\nA,2001\nC\nB,2010\nF,2020,A,B\nG,2020,C,D")
    == ["25.0% D", "25.0% A", "25.0% C", "25.0% B", "Cytoplasm from A"]
}

test "shares that print alike are in their exact order" {
  var rows = "B\nA\nD\nL0,2000,D,A\n"
  for n in 1..=80 { rows.add("L{n},2000,L{n - 1},B\n") }
  expect makeup_of_x(rows + "X,2001,L80,A") == ["50.0% A", "50.0% B", "<0.1% D", "Cytoplasm from D"]
}

test "unknown pollen is last however large it is, and is never a founder's" {
  var rows = "Kale\nL0,2000,Kale,?\n"
  for n in 1..=20 { rows.add("L{n},2000,L{n - 1},?\n") }
  expect makeup_of_x(rows + "X,2001,L20,self")
    == ["<0.1% Kale", ">99.9% unknown pollen", "Cytoplasm from Kale"]
}

test "the makeup's names have direction marks, and no codes for the terminal" {
  name = "\u{200e}שני\u{fffd}\u{200e}"
  expect outline_of("שני\u{1b}", "שני\u{1b}")
    .ends_with("Makeup of {name}\n  100.0% {name}\n  Cytoplasm from {name}\n")
}

test "a short scheme has the same labels, shares and cytoplasm, and the same backcrosses" (
  moves: List<Move>,
  matings: List<Mating>,
) {
  for rows in [helpers.breed(moves), helpers.inbreed(matings)] {
    (usual, short) = (helpers.scheme_of_rows(rows), helpers.scheme_of_rows(rows, is_short: true))
    expect of(short) == of(usual)
    expect backcrosses_in(short) == backcrosses_in(usual)
  }
}

fn backcrosses_in(chart: Scheme) -> List<scheme.Step?> {
  chart.steps.filter(step => step is some(:run(run)) and run.method is :backcross(_, _))
}

test "a squash whose recurrent parent was renewed, and which was left open" {
  expect outline_of(helpers.squash, "26-1") == """
    Undated
      Waltham = founder  (butternut; recurrent parent)
      Nigerian Local = founder  (virus resistant)
      Honeynut = founder
    2015 summer
      15-1 [F1] = Waltham × Nigerian Local  (F1)
    2016 summer
      16-3 [BC1F1] = 15-1 × Waltham, backcrossed to Waltham for 1 generation  (BC1)
      Waltham-16 [S1] = Waltham selfed for 1 generation  (seed increase)
    2016 winter
      16-W2 [BC2F1] = Waltham-16 × 16-3  (BC2)
    2017 winter
      17-W1 [BC4F1] = 16-W2 × Waltham-16, backcrossed to Waltham-16 for 2 generations, through 17-5  (BC4)
    2018 summer
      18-2 [BC4F2] = 17-W1 selfed for 1 generation  (screened for virus)
    2019 summer
      19-7 [BC4F3] = 18-2 × its sibling
    2020 summer
      20-4 [BC4F4] = 19-7 × its sibling
    2021 summer
      21-4 [BC4F5] = 20-4 × its sibling
    2022 summer
      22-1 [F1] = 21-4 × Honeynut
      22-2 [F1] = Honeynut × 21-4  (reciprocal)
    2023 summer
      23-9 [F2] = 22-1 × 22-2
    2024 summer
      24-1 = 23-9 × unknown pollen
    2026 summer
      26-1 [S2] = 24-1 selfed for 2 generations, through 25-1  (candidate)
    Makeup of 26-1
      25.0% Honeynut
      24.2% Waltham
      0.8% Nigerian Local
      50.0% unknown pollen
      Cytoplasm from Waltham

    """
}

test "a tomato whose labels count its folded generations" {
  rows = """
    Brandywine,,,,"heirloom, the flavor to keep"
    Sungold
    Wild currant,2016,,,resists late blight
    Dwarf Stone,2018,,,from a seed swap
    17-01,2017 summer,Brandywine,Wild currant,F1
    18-04,2018 summer,17-01,Brandywine
    18-09,2018 summer,Dwarf Stone,Sungold,F1
    19-02,2019 summer,18-04,Brandywine
    19-05,2019 summer,18-09,self
    19-11,2019 summer,Sungold,OP,not kept
    20-03,2020 summer,19-02,Brandywine,"large fruit, clean leaves in a wet year"
    20-06,2020 summer,19-05,self,dwarf and orange
    20-21,2020 winter,20-06,self,greenhouse
    21-01,2021 summer,20-03,self
    21-07,2021 summer,20-21,self
    21-12,2021 summer,20-06,?,bag blew off; very early
    22-02,2022 summer,21-01,self,blight resistance fixed
    22-08,2022 summer,21-07,self
    23-01,2023 summer,22-02,22-08
    23-15,2023 winter,23-01,21-12,greenhouse
    24-03,2024 summer,23-15,self
    24-20,2024 winter,24-03,self
    25-02,2025 summer,24-20,self
    Amber Dwarf,2026 summer,25-02,self,ready for trials
    """
  expect outline_of(rows, "Amber Dwarf") == """
    Undated
      Brandywine = founder  (heirloom, the flavor to keep)
      Sungold = founder
    2016
      Wild currant = founder  (resists late blight)
    2017 summer
      17-01 [F1] = Brandywine × Wild currant  (F1)
    2018
      Dwarf Stone = founder  (from a seed swap)
    2018 summer
      18-09 [F1] = Dwarf Stone × Sungold  (F1)
    2020 summer
      20-03 [BC3F1] = 17-01 × Brandywine, backcrossed to Brandywine for 3 generations, through 18-04, 19-02  (large fruit, clean leaves in a wet year)
      20-06 [F3] = 18-09 selfed for 2 generations, through 19-05  (dwarf and orange)
    2021 summer
      21-12 = 20-06 × unknown pollen  (bag blew off; very early)
    2022 summer
      22-02 [BC3F3] = 20-03 selfed for 2 generations, through 21-01  (blight resistance fixed)
      22-08 [F6] = 20-06 selfed for 3 generations, through 20-21, 21-07
    2023 summer
      23-01 [F1] = 22-02 × 22-08
    2023 winter
      23-15 [F1] = 23-01 × 21-12  (greenhouse)
    2026 summer
      Amber Dwarf [F5] = 23-15 selfed for 4 generations, through 24-03, 24-20, 25-02  (ready for trials)
    Makeup of Amber Dwarf
      25.0% Sungold
      25.0% Dwarf Stone
      23.4% Brandywine
      1.6% Wild currant
      25.0% unknown pollen
      Cytoplasm from Brandywine

    """
}

test "backcrosses are numbered on past selfing, and start again for another parent" {
  rows = """
    Wild
    Roma
    Opalka
    f,2015,Wild,Roma
    b1,2016,f,Roma
    b2,2017,Roma,b1
    s,2018,b2,self
    t,2019,s,sib
    b3,2020,t,Roma
    x,2021,b3,Opalka
    y,2022,x,Opalka
    z,2023,y,x
    """
  expect outline_of(rows, "z") == """
    Undated
      Wild = founder
      Roma = founder
      Opalka = founder
    2015
      f [F1] = Wild × Roma
    2016
      b1 [BC1F1] = f × Roma, backcrossed to Roma for 1 generation
    2017
      b2 [BC2F1] = Roma × b1, backcrossed to Roma for 1 generation
    2018
      s [BC2F2] = b2 selfed for 1 generation
    2019
      t [BC2F3] = s × its sibling
    2020
      b3 [BC3F1] = t × Roma
    2021
      x [F1] = b3 × Opalka
    2022
      y [BC1F1] = x × Opalka, backcrossed to Opalka for 1 generation
    2023
      z [BC1F1] = y × x, backcrossed to x for 1 generation
    Makeup of z
      62.5% Opalka
      35.2% Roma
      2.3% Wild
      Cytoplasm from Roma

    """
}

test "a kale that was left open twice" {
  rows = """
    Lacinato
    k1,2016,Lacinato,sib
    k2,2017,k1,self
    k3,2018,k2,sib
    k4,2019,k3,self
    k5,2020,k4,OP
    k6,2021,k5
    k7,2022,k6,sib
    k8,2023,k7,k7
    """
  expect outline_of(rows, "k8") == """
    Undated
      Lacinato = founder
    2016
      k1 = Lacinato × its sibling
    2017
      k2 [S1] = k1 selfed for 1 generation
    2018
      k3 [S1] = k2 × its sibling
    2019
      k4 [S2] = k3 selfed for 1 generation
    2020
      k5 = k4 × unknown pollen
    2021
      k6 = k5 × unknown pollen
    2022
      k7 = k6 × its sibling
    2023
      k8 [S1] = k7 selfed for 1 generation
    Makeup of k8
      25.0% Lacinato
      75.0% unknown pollen
      Cytoplasm from Lacinato

    """
}

test "a share that's almost none or almost all isn't rounded to that" {
  rows = """
    Donor
    Elite
    g0,2010,Donor,Elite
    g1,2011,g0,Elite
    g2,2012,g1,Elite
    g3,2013,g2,Elite
    g4,2014,g3,Elite
    g5,2015,g4,Elite
    g6,2016,g5,Elite
    g7,2017,g6,Elite
    g8,2018,g7,Elite
    g9,2019,g8,Elite
    g10,2020,g9,Elite
    """
  expect outline_of(rows, "g10") == """
    Undated
      Donor = founder
      Elite = founder
    2010
      g0 [F1] = Donor × Elite
    2020
      g10 [BC10F1] = g0 × Elite, backcrossed to Elite for 10 generations, through g1, g2, g3, g4, g5, g6, g7, g8, g9
    Makeup of g10
      >99.9% Elite
      <0.1% Donor
      Cytoplasm from Donor

    """
}

test "a share that's just short of a half is rounded down, however long its history" {
  var rows = "R\nD\nA\nB\nC\nE\nn0,1940,D,R\n"
  for n in 1..=69 { rows.add("n{n},{1940 + n},n{n - 1},R\n") }
  rows.add("m1,2010,A,n69\nm2,2011,m1,B\nm3,2012,m2,C\nm4,2013,m3,E")
  folded = List.filled_by(68, at => "n{at + 1}").join(", ")
  expect outline_of(rows, "m4") == """
    Undated
      R = founder
      D = founder
      A = founder
      B = founder
      C = founder
      E = founder
    1940
      n0 [F1] = D × R
    2009
      n69 [BC69F1] = n0 × R, backcrossed to R for 69 generations, through {folded}
    2010
      m1 [F1] = A × n69
    2011
      m2 [F1] = m1 × B
    2012
      m3 [F1] = m2 × C
    2013
      m4 [F1] = m3 × E
    Makeup of m4
      50.0% E
      25.0% C
      12.5% B
      6.3% A
      6.2% R
      <0.1% D
      Cytoplasm from A

    """
}

test "equal shares are in the order of the notebook's rows, and their names get no brackets" {
  rows = """
    Stupice
    Unused
    Sungold × Brandywine,,,,bought as F1 seed
    Currant
    Black Krim
    one,2020,Black Krim,Currant
    two,2020,Sungold × Brandywine,Stupice
    Four Way,2021,two,one
    """
  expect outline_of(rows, "four way") == """
    Undated
      Stupice = founder
      Sungold × Brandywine = founder  (bought as F1 seed)
      Currant = founder
      Black Krim = founder
    2020
      one [F1] = Black Krim × Currant
      two [F1] = (Sungold × Brandywine) × Stupice
    2021
      Four Way [F1] = two × one
    Makeup of Four Way
      25.0% Stupice
      25.0% Sungold × Brandywine
      25.0% Currant
      25.0% Black Krim
      Cytoplasm from Sungold × Brandywine

    """
}

test "a founder is all itself" {
  rows = """
    Waltham,,,,butternut
    W-16,2016,Waltham,self
    """
  expect outline_of(rows, "Waltham") == """
    Undated
      Waltham = founder  (butternut)
    Makeup of Waltham
      100.0% Waltham
      Cytoplasm from Waltham

    """
}
