// Whole outlines with --short, as the command prints them. scheme.tests has the rules one by one.
import server/scenarios
import ./helpers
import ./main { expect_outline }

test "--short folds a squash's quiet years, and leaves its backcrosses" with scenarios {
  expect_outline(
    helpers.squash,
    "23-9 --short",
    """
      Undated
        Waltham = founder  (butternut; recurrent parent)
        Nigerian Local = founder  (virus resistant)
        Honeynut = founder
      2015 summer
        15-1 = Waltham × Nigerian Local  (F1)
      2016 summer
        16-3 = 15-1 × Waltham, backcrossed to Waltham for 1 generation  (BC1)
        Waltham-16 = Waltham selfed for 1 generation  (seed increase)
      2016 winter
        16-W2 = Waltham-16 × 16-3  (BC2)
      2017 winter
        17-W1 = 16-W2 × Waltham-16, backcrossed to Waltham-16 for 2 generations, through 17-5  (BC4)
      2021 summer
        21-4 = 17-W1 inbred for 4 generations, 3 by sibling cross, through 18-2, 19-7, 20-4
      2022 summer
        22-1 = 21-4 × Honeynut
        22-2 = Honeynut × 21-4  (reciprocal)
      2023 summer
        23-9 = 22-1 × 22-2

      """,
  )
}

test "a kale's sibling crosses are folded only with --short" with scenarios {
  rows = """
    Lacinato
    k1,2019,Lacinato,sib,hard winter
    k2,2020,k1,sib
    k3,2021,k2,SIB
    k4,2022,k3,sib,darkest leaves
    """
  expect_outline(
    rows,
    "k4 --short",
    """
      Undated
        Lacinato = founder
      2022
        k4 = Lacinato inbred for 4 generations, all by sibling cross, through k1, k2, k3  (darkest leaves)

      """,
  )

  expect_outline(
    rows,
    "k2 --short",
    """
      Undated
        Lacinato = founder
      2020
        k2 = Lacinato inbred for 2 generations, all by sibling cross, through k1

      """,
  )

  expect_outline(
    rows,
    "k4",
    """
      Undated
        Lacinato = founder
      2019
        k1 = Lacinato × its sibling  (hard winter)
      2020
        k2 = k1 × its sibling
      2021
        k3 = k2 × its sibling
      2022
        k4 = k3 × its sibling  (darkest leaves)

      """,
  )
}

test "--short leaves selfing alone, and a single sibling cross" with scenarios {
  rows = """
    Bantam
    Hopi Blue
    Luther Hill
    c1,2016,Bantam,Hopi Blue
    c2,2017,c1,self
    c3,2018,c2,self
    c4,2019,c3,Luther Hill
    c5,2020,c4,sib
    c6,2021,Bantam,c5
    c7,2022,c6,self
    """
  expect_outline(
    rows,
    "c7 --short",
    """
      Undated
        Bantam = founder
        Hopi Blue = founder
        Luther Hill = founder
      2016
        c1 = Bantam × Hopi Blue
      2018
        c3 = c1 selfed for 2 generations, through c2
      2019
        c4 = c3 × Luther Hill
      2020
        c5 = c4 × its sibling
      2021
        c6 = Bantam × c5
      2022
        c7 = c6 selfed for 1 generation

      """,
  )
}

test "an inbred step's lots get brackets, and its note comes last" with scenarios {
  rows = """
    Delicata x Acorn,2018,,,bought as F1
    DA 2,2019 summer,Delicata x Acorn,delicata x acorn
    DA × 3,2019 winter,DA 2,sib
    DA 4,2019 winter,DA × 3,self
    DA x 5,2020 summer,DA 4,DA 4,bush habit
    """
  expect_outline(
    rows,
    "'DA x 5' --short",
    """
      2018
        Delicata x Acorn = founder  (bought as F1)
      2020 summer
        DA x 5 = (Delicata x Acorn) inbred for 4 generations, 1 by sibling cross, through DA 2, (DA × 3), DA 4  (bush habit)

      """,
  )
}

test "--short keeps the labels of backcrosses with inbred years between them" with scenarios {
  rows = """
    Wild
    Roma
    f,2015,Wild,Roma
    b1,2016,f,Roma
    b2,2017,b1,Roma
    s,2018,b2,self
    t,2019,s,sib
    b3,2020,t,Roma
    u,2021,b3,sib
    v,2022,u,self
    """
  expect_outline(
    rows,
    "v --short --makeup",
    """
      Undated
        Wild = founder
        Roma = founder
      2015
        f [F1] = Wild × Roma
      2017
        b2 [BC2F1] = f × Roma, backcrossed to Roma for 2 generations, through b1
      2019
        t [BC2F3] = b2 inbred for 2 generations, 1 by sibling cross, through s
      2020
        b3 [BC3F1] = t × Roma
      2022
        v [BC3F3] = b3 inbred for 2 generations, 1 by sibling cross, through u
      Makeup of v
        93.8% Roma
        6.3% Wild
        Cytoplasm from Wild

      """,
  )
}

test "--short folds both of a hybrid's parent lines, and keeps its makeup" with scenarios {
  rows = """
    Bantam
    Hopi Blue
    a1,2018,Bantam,self
    a2,2019,a1,sib
    a3,2020,a2,self
    h1,2018,Hopi Blue,sib
    h2,2019,h1,sib
    hybrid,2021,h2,a3
    """
  expect_outline(
    rows,
    "hybrid --makeup --short",
    """
      Undated
        Bantam = founder
        Hopi Blue = founder
      2019
        h2 = Hopi Blue inbred for 2 generations, all by sibling cross, through h1
      2020
        a3 [S2] = Bantam inbred for 3 generations, 1 by sibling cross, through a1, a2
      2021
        hybrid [F1] = h2 × a3
      Makeup of hybrid
        50.0% Bantam
        50.0% Hopi Blue
        Cytoplasm from Hopi Blue

      """,
  )
}

test "--short breaks a kale's line where it's used twice, and where it was left open"
    with scenarios {
  rows = """
    Lacinato,,,,
    Red Russian,2015,,,
    k1,2016,Lacinato,sib,
    k2,2017,k1,self,
    k3,2018,k2,sib,
    k4,2019,k3,sib,
    k5,2020,k4,OP,cage torn
    k6,2021,k5,self,
    r1,2021,Red Russian,k2,
    k7,2022,k6,sib,
    k8,2023,k7,r1,
    """
  expect_outline(
    rows,
    "k8 --short",
    """
      Undated
        Lacinato = founder
      2015
        Red Russian = founder
      2017
        k2 = Lacinato inbred for 2 generations, 1 by sibling cross, through k1
      2019
        k4 = k2 inbred for 2 generations, all by sibling cross, through k3
      2020
        k5 = k4 × unknown pollen  (cage torn)
      2021
        r1 = Red Russian × k2
      2022
        k7 = k5 inbred for 2 generations, 1 by sibling cross, through k6
      2023
        k8 = k7 × r1

      """,
  )
}
