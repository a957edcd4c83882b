// Works out exactly how much of the chosen lot is from each founder, and from unknown pollen.
import big
import ./fraction { Fraction }
import ./pedigree { Lot, Origin }
import ./scheme { Scheme }

part proofs/shares

pub type Source = founder(Int) | unknown_pollen

// There's a fraction for each lot, and only a founder's is more than zero.
pub data Shares { by_lot: List<Fraction>, unknown_pollen: Fraction }

// How many of a lot's units are from the source, if it has 2 to the power `scale` of them. A scale
// of the number of lots is enough for every half to be a whole number.
pub spec fn units_from(source: Source, lots: [Lot], id: Int, scale: Int) -> Int {
  decreases max(id, 0)

  lot = lots.get(id) else return 0
  if not lot.origin.has_parents_before(id) { return 0 }
  match lot.origin {
    :founder => if source is :founder(own) and own == id { big.power(2, scale) } else { 0 }
    :selfed(parent) | :sibling_cross(parent) => units_from(source, lots, parent, scale)
    :cross(seed, pollen) =>
      units_from(source, lots, seed, scale - 1) + units_from(source, lots, pollen, scale - 1)
    :open(seed) => units_from(source, lots, seed, scale - 1)
      + if source is :unknown_pollen { big.power(2, scale - 1) } else { 0 }
  }
}

// Whether the fraction is just what the last lot has from the source.
pub spec fn is_share_of(source: Source, part: Fraction, lots: [Lot]) -> Bool {
  part.halvings <= lots.size
    and part.units(lots.size) == units_from(source, lots, pedigree.chosen_in(lots), lots.size)
}

pub spec fn Shares.are_exact_for(self, lots: [Lot]) -> Bool {
  @by_lot.size == lots.size
    and @by_lot.sum(part => part.units(lots.size)) + @unknown_pollen.units(lots.size)
      == big.power(2, lots.size)
    and is_share_of(:unknown_pollen, @unknown_pollen, lots)
    and every id, part in @by_lot {
      if lots[id].origin is :founder {
        is_share_of(:founder(id), part, lots) and part.units(lots.size) > 0
      } else {
        part.units(lots.size) == 0
      }
    }
}

// The chosen lot starts with the whole, and each lot in turn hands all that it has to its parents.
pub fn of(scheme: Scheme) -> Shares {
  claim result.are_exact_for(scheme.lots)

  var shares = Shares {
    by_lot: List.filled(scheme.lots.size, Fraction.zero()),
    unknown_pollen: Fraction.zero(),
  }

  shares.by_lot[scheme.chosen()] = Fraction.whole()
  prove every source: Source? { shares.keeps_worth(source, scheme.lots) } by {
    worth_of_one(scheme.lots.size, shares.by_lot, scheme.chosen(), source, scheme.lots)
  }

  for id, lot in reverse scheme.lots {
    invariant has_reached(shares, scheme.lots, id)
      and shares.is_halved_at_most(scheme.lots.size - id)

    // Handing a share back neither gains nor loses anything from any source.
    invariant every source: Source? { shares.keeps_worth(source, scheme.lots) }

    spec before = shares
    shares.hand_back(id, lot.origin)
    prove every source: Source? { shares.keeps_worth(source, scheme.lots) } by {
      worth_is_kept(shares, before, id, source, scheme.lots)
    }
  }

  proof shares_are_exact(shares, scheme.lots)
  shares
}

fn Shares.hand_back(edit self, id: Int, origin: Origin) {
  proved require 0 <= id < @by_lot.size, origin.has_parents_before(id)
  proved require @is_halved_at_most(@by_lot.size - id - 1)
  claim is_handed_back(self, old self, id, origin), @is_halved_at_most(@by_lot.size - id)

  match origin {
    :founder => {}
    :selfed(parent) | :sibling_cross(parent) => @give(parent, @take_from(id))
    :cross(seed, pollen) => {
      half = @take_from(id).half()
      @give(seed, half)
      @give(pollen, half)
    }
    :open(seed) => {
      half = @take_from(id).half()
      @give(seed, half)
      @unknown_pollen = @unknown_pollen.plus(half)
    }
  }
}

fn Shares.take_from(edit self, id: Int) -> Fraction { replace(edit @by_lot[id], Fraction.zero()) }

fn Shares.give(edit self, id: Int, part: Fraction) { @by_lot[id] = @by_lot[id].plus(part) }
