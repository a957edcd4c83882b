fn of(numerator: u64, halvings: Size) -> Fraction {
  Fraction { numerator: Nat.from_u64(numerator), halvings }
}

fn percent_of(numerator: u64, halvings: Size) -> Text { of(numerator, halvings).percent() }

test percent_of {
  1, 0     => "100.0%"
  8, 3     => "100.0%"
  1, 1     => "50.0%"
  1, 4     => "6.3%"
  5, 4     => "31.3%"
  1, 5     => "3.1%"
  1, 10    => "0.1%"
  1, 11    => "<0.1%"
  1, 5000  => "<0.1%"
  1023, 10 => "99.9%"
  2047, 11 => ">99.9%"
}

// Returns 1/2 + 1/4 + and so on, with that many terms.
fn nearly_whole(terms: Size) -> Fraction {
  var sum = Fraction.zero()
  for _ in 0..terms { sum = sum.plus(Fraction.whole()).half() }
  sum
}

test "the last of a thousand halvings still counts" {
  nearly = nearly_whole(1000)
  expect nearly.percent() == ">99.9%"
  expect nearly.plus(of(1, 1000)).percent() == "100.0%"
  expect nearly.half().half().half().half().percent() == "6.2%"
  expect nearly.compare(nearly_whole(999)) == 1
}

type Halvings = Int where 0 <= it <= 40

// A fraction of at most one, and how many 2^40ths that is.
fn with_units(number: u64, halvings: Halvings) -> (Fraction, Int) {
  numerator = number % ((u64(1) << halvings) + 1)
  (of(numerator, halvings), Int(numerator) << (40 - halvings))
}

test "fractions add, compare and round as whole numbers of small units do" (
  one: (u64, Halvings),
  other: (u64, Halvings),
) {
  (a, a_units) = with_units(one.0, one.1)
  (b, b_units) = with_units(other.0, other.1)
  expect a.compare(b) == (a_units - b_units).sign()
  expect a.plus(b).half().compare(of(u64(a_units + b_units), 41)) == 0
  expect a.thousandths() == (a_units * 1000 + (1 << 39)) >> 40
}
