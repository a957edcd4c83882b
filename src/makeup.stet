// All that --makeup adds to a chart.
import big
import ./fraction { Fraction }
import ./generation { Generation }
import ./pedigree { Lot }
import ./scheme { Scheme }
import ./shares { Shares, Source }
import ./wording

pub data Share { source: Source, part: Fraction }

pub data Makeup {
  generations: List<Generation>,  // There's one for each lot.
  shares: List<Share>,            // These are in the order in which they're shown.
  cytoplasm: Int,                 // The founder that it's from.
}

// Whether each share is its source's exactly, and no founder before `end` lacks one.
spec fn are_exact_before(end: Int, listed: [Share], lots: [Lot]) -> Bool {
  (every share in listed {
    shares.is_share_of(share.source, share.part, lots) and share.part.units(lots.size) > 0
  })
    and every id, lot in lots {
      if id < end and lot.origin is :founder {
        any share in listed { share.source == :founder(id) }
      }
    }
}

spec fn lists_any_unknown_pollen(listed: [Share], lots: [Lot]) -> Bool {
  shares.units_from(:unknown_pollen, lots, pedigree.chosen_in(lots), lots.size) == 0
    or any share in listed { share.source is :unknown_pollen }
}

spec fn total_units(listed: [Share], scale: Int) -> Int {
  listed.sum(share => share.part.units(scale))
}

// Whether the founder is reached from the lot by following seed parents only.
spec fn gave_cytoplasm(founder: Int, id: Int, lots: [Lot]) -> Bool {
  decreases max(id, 0)

  lot = lots.get(id) else return false
  match lot.origin {
    :founder => id == founder
    :selfed(seed) | :sibling_cross(seed) | :open(seed) | :cross(seed, _) =>
      0 <= seed < id and gave_cytoplasm(founder, seed, lots)
  }
}

pub fn of(scheme: Scheme) -> Makeup {
  claim generation.count_every_generation(result.generations, scheme.lots)
  claim are_exact_before(scheme.lots.size, result.shares, scheme.lots)
  claim lists_any_unknown_pollen(result.shares, scheme.lots)
  claim total_units(result.shares, scheme.lots.size) == big.power(2, scheme.lots.size)
  claim gave_cytoplasm(result.cytoplasm, pedigree.chosen_in(scheme.lots), scheme.lots)

  Makeup {
    generations: generation.of_each(scheme),
    shares: listed_shares(scheme),
    cytoplasm: cytoplasm_source(scheme),
  }
}

pub fn Makeup.label_of(self, id: Int) -> Text? { @generations[id].label() }

pub fn Share.name_in(self, lots: [Lot]) -> Text {
  match @source {
    :founder(id) => lots[id].name
    :unknown_pollen => wording.unknown_pollen
  }
}

fn listed_shares(scheme: Scheme) -> List<Share> {
  claim are_exact_before(scheme.lots.size, result, scheme.lots)
  claim lists_any_unknown_pollen(result, scheme.lots)
  claim total_units(result, scheme.lots.size) == big.power(2, scheme.lots.size)

  exact = shares.of(scheme)
  var listed = founders_shares(exact, scheme.lots)
  listed.sort_with((a, b) => {
    order = a.part.compare(b.part)
    order > 0 or (order == 0 and a.line_in(scheme.lots) < b.line_in(scheme.lots))
  })

  if not exact.unknown_pollen.is_zero() {
    listed.push(Share { source: :unknown_pollen, part: exact.unknown_pollen })
  }

  listed
}

fn founders_shares(exact: Shares, lots: [Lot]) -> List<Share> {
  proved require exact.are_exact_for(lots)
  claim are_exact_before(lots.size, result, lots)
  claim total_units(result, lots.size) == exact.by_lot.sum(part => part.units(lots.size))

  var listed = List<Share>()
  for id, lot in lots {
    invariant total_units(listed, lots.size)
      == exact.by_lot[..id].sum(part => part.units(lots.size))

    if lot.origin is :founder {
      listed.push(Share { source: :founder(id), part: exact.by_lot[id] })
    }
  }

  listed
}

fn Share.line_in(self, lots: [Lot]) -> Int {
  :founder(id) = @source else panic("only founders are sorted")
  lots[id].line
}

fn cytoplasm_source(scheme: Scheme) -> Int {
  claim gave_cytoplasm(result, pedigree.chosen_in(scheme.lots), scheme.lots)

  var at = scheme.chosen()
  while scheme.lots[at].origin is :selfed(seed)
      | :sibling_cross(seed)
      | :open(seed)
      | :cross(seed, _) {
    invariant every founder: Int {
      gave_cytoplasm(founder, at, scheme.lots)
        == gave_cytoplasm(founder, pedigree.chosen_in(scheme.lots), scheme.lots)
    }

    at = seed
  }

  at
}
