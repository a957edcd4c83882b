// Works out exactly how much of the chosen lot is from each founder, and from unknown pollen.
import ./fraction { Fraction }
import ./pedigree { Origin }
import ./scheme { Scheme }

// There's a fraction for each lot, and only a founder's is more than zero.
pub data Shares { by_lot: List<Fraction>, unknown_pollen: Fraction }

// The chosen lot starts with the whole, and each lot in turn hands all that it has to its parents.
pub fn of(scheme: Scheme) -> Shares {
  var shares = Shares {
    by_lot: List.filled(scheme.lots.size, Fraction.zero()),
    unknown_pollen: Fraction.zero(),
  }

  shares.by_lot[scheme.lots.size - 1] = Fraction.whole()
  for id, lot in reverse scheme.lots { shares.hand_back(id, lot.origin) }
  shares
}

fn Shares.hand_back(edit self, id: Int, origin: Origin) {
  match origin {
    :founder => {}
    :selfed(parent) => @give(parent, @take_from(id))
    :cross(seed, pollen) if seed == pollen => @give(seed, @take_from(id))
    :cross(seed, pollen) => {
      half = @take_from(id).half()
      @give(seed, half)
      @give(pollen, half)
    }
    :open(seed) => {
      half = @take_from(id).half()
      @give(seed, half)
      @unknown_pollen = @unknown_pollen.plus(half)
    }
  }
}

fn Shares.take_from(edit self, id: Int) -> Fraction { replace(edit @by_lot[id], Fraction.zero()) }

fn Shares.give(edit self, id: Int, part: Fraction) { @by_lot[id] = @by_lot[id].plus(part) }
