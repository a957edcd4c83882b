// Exact parts of a whole, which come from halving it and adding the pieces.
import big { Nat }

// The numerator, divided by 2 that many times. Each fraction has its own denominator, so that a
// founder from a million crosses ago doesn't make every share a million bits long.
pub data Fraction { numerator: Nat, halvings: Size }

// How many units this is, if the whole is 2 to the power `scale` of them.
pub spec fn Fraction.units(self, scale: Int) -> Int {
  claim result >= 0 and (result == 0) == (@numerator.value() == 0)

  @numerator.value() * big.power(2, scale - @halvings)
}

pub fn Fraction.zero() -> Fraction { Fraction { numerator: Nat.zero(), halvings: 0 } }

pub fn Fraction.whole() -> Fraction { Fraction { numerator: Nat.from_u64(1), halvings: 0 } }

pub fn Fraction.is_zero(self) -> Bool { @numerator.is_zero() }

pub fn Fraction.half(take self) -> Fraction {
  claim result.halvings == @halvings + 1
  claim every scale: Int {
    if scale >= result.halvings { 2 * result.units(scale) == @units(scale) }
  }

  Fraction { numerator: take @numerator, halvings: @halvings + 1 }
}

pub fn Fraction.plus(self, other: Fraction) -> Fraction {
  claim result.halvings == max(@halvings, other.halvings)
  claim every scale: Int {
    if scale >= result.halvings { result.units(scale) == @units(scale) + other.units(scale) }
  } by {
    big.exponents_add(2, result.halvings - @halvings, scale - result.halvings)
    big.exponents_add(2, result.halvings - other.halvings, scale - result.halvings)
  }

  halvings = max(@halvings, other.halvings)
  Fraction { numerator: @numerator_at(halvings).add(other.numerator_at(halvings)), halvings }
}

fn Fraction.numerator_at(self, halvings: Size) -> Nat { @numerator.shl(halvings - @halvings) }

// Returns -1, 0 or 1, as this is less than, equal to or more than the other.
pub fn Fraction.compare(self, other: Fraction) -> Int {
  // The highest bits usually decide, and lining up the rest can take a long shift.
  lead = @highest_bit() - other.highest_bit()
  if lead != 0 and not @is_zero() and not other.is_zero() { return lead.sign() }

  halvings = max(@halvings, other.halvings)
  @numerator_at(halvings).compare(other.numerator_at(halvings))
}

fn Fraction.highest_bit(self) -> Int { @numerator.bit_length() - @halvings }

// In tenths of a percent, with halves rounded up.
pub fn Fraction.thousandths(self) -> Int {
  claim (2 * result - 1) * big.power(2, @halvings)
    <= 2000 * @numerator.value()
    < (2 * result + 1) * big.power(2, @halvings)

  doubled = @numerator.mul(Nat.from_u64(2000)).shr(@halvings).to_u64()
    else panic("a share is no more than the whole")
  (Int(doubled) + 1) / 2
}

pub fn Fraction.percent(self) -> Text {
  match @thousandths() {
    0 => "<0.1%"
    1000 if @compare(Fraction.whole()) < 0 => ">99.9%"
    tenths => "{tenths / 10}.{tenths % 10}%"
  }
}
