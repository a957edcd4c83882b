// Terms and lemmas that the proof of `of` uses, and that its claims don't.
//
// The proof gives each lot a value, which is the mean of its parents' values. Handing a share back
// then doesn't change what all the shares are worth together. A value of one for every lot shows
// that they add up to the whole, and the units from one source show what that source ends up with.
part of shares

// How many halves of a lot are from this parent.
spec fn halves_from(origin: Origin, parent: Int) -> Int {
  match origin {
    :founder => 0
    :selfed(seed) | :sibling_cross(seed) => if seed == parent { 2 } else { 0 }
    :open(seed) => if seed == parent { 1 } else { 0 }
    :cross(seed, pollen) =>
      (if seed == parent { 1 } else { 0 }) + (if pollen == parent { 1 } else { 0 })
  }
}

spec fn Shares.is_halved_at_most(self, times: Int) -> Bool {
  @unknown_pollen.halvings <= times and every part in @by_lot { part.halvings <= times }
}

spec fn is_handed_back(after: Shares, before: Shares, id: Int, origin: Origin) -> Bool {
  scale = before.by_lot.size
  0 <= id < scale
    and origin.has_parents_before(id)
    and after.by_lot.size == scale
    and 2 * after.unknown_pollen.units(scale)
      == 2 * before.unknown_pollen.units(scale)
        + (if origin is :open(_) { before.by_lot[id].units(scale) } else { 0 })
    and every at in 0..scale {
      if at == id and origin is not :founder {
        after.by_lot[at].units(scale) == 0
      } else {
        2 * after.by_lot[at].units(scale)
          == 2 * before.by_lot[at].units(scale)
            + halves_from(origin, at) * before.by_lot[id].units(scale)
      }
    }
}

// Whether the lots from `done` on have handed their shares back, and their parents have got some.
spec fn has_reached(shares: Shares, lots: [Lot], done: Int) -> Bool {
  shares.by_lot.size == lots.size and every id, part in shares.by_lot {
    if id >= done and lots[id].origin is not :founder {
      part.units(lots.size) == 0
    } else if id == pedigree.chosen_in(lots)
        or any child in done..lots.size { child >= 0 and lots[child].origin.has_parent(id) } {
      part.units(lots.size) > 0
    }
  }
}

// With no source, every lot's value is the whole.
spec fn value_of(source: Source?, lots: [Lot], id: Int) -> Int {
  if source is some(one) { units_from(one, lots, id, lots.size) } else { big.power(2, lots.size) }
}

spec fn pollen_value(source: Source?, lots: [Lot]) -> Int {
  if source is some(:founder(_)) { 0 } else { big.power(2, lots.size) }
}

spec fn worth_before(end: Int, by_lot: [Fraction], source: Source?, lots: [Lot]) -> Int {
  decreases max(end, 0)

  if end <= 0 or end > by_lot.size { return 0 }
  worth_before(end - 1, by_lot, source, lots)
    + by_lot[end - 1].units(lots.size) * value_of(source, lots, end - 1)
}

spec fn Shares.worth(self, source: Source?, lots: [Lot]) -> Int {
  worth_before(lots.size, @by_lot, source, lots)
    + @unknown_pollen.units(lots.size) * pollen_value(source, lots)
}

spec fn Shares.keeps_worth(self, source: Source?, lots: [Lot]) -> Bool {
  @worth(source, lots) == big.power(2, lots.size) * value_of(source, lots, pedigree.chosen_in(lots))
}

proof fn units_double(source: Source, lots: [Lot], id: Int, scale: Int) {
  require 0 <= id < scale
  claim units_from(source, lots, id, scale) == 2 * units_from(source, lots, id, scale - 1)
  decreases id

  lot = lots.get(id) else return
  if not lot.origin.has_parents_before(id) { return }
  match lot.origin {
    :founder => {}
    :selfed(parent) | :sibling_cross(parent) => units_double(source, lots, parent, scale)
    :open(seed) => units_double(source, lots, seed, scale - 1)
    :cross(seed, pollen) => {
      units_double(source, lots, seed, scale - 1)
      units_double(source, lots, pollen, scale - 1)
    }
  }
}

// Twice what a lot inherits from those of its known parents that are before `end`.
spec fn inherited(end: Int, origin: Origin, source: Source?, lots: [Lot]) -> Int {
  match origin {
    :founder => 0
    :selfed(seed) | :sibling_cross(seed) => if seed < end {
      2 * value_of(source, lots, seed)
    } else {
      0
    }
    :open(seed) => if seed < end { value_of(source, lots, seed) } else { 0 }
    :cross(seed, pollen) => (if seed < end { value_of(source, lots, seed) } else { 0 })
      + (if pollen < end { value_of(source, lots, pollen) } else { 0 })
  }
}

proof fn value_is_inherited(source: Source?, lots: [Lot], id: Int) {
  require 0 <= id < lots.size, lots[id].origin.has_parents_before(id)
  require lots[id].origin is not :founder
  claim 2 * value_of(source, lots, id)
    == inherited(lots.size, lots[id].origin, source, lots)
      + (if lots[id].origin is :open(_) { pollen_value(source, lots) } else { 0 })

  one = source else return
  if lots[id].origin is :open(seed) | :cross(seed, _) { units_double(one, lots, seed, lots.size) }

  // The pollen parent gives half in the same way.
  if lots[id].origin is :cross(_, pollen) { units_double(one, lots, pollen, lots.size) }
}

proof fn worth_moves(
  end: Int,
  after: Shares,
  before: Shares,
  id: Int,
  source: Source?,
  lots: [Lot],
) {
  require 0 <= id < lots.size, before.by_lot.size == lots.size, 0 <= end <= lots.size
  require is_handed_back(after, before, id, lots[id].origin)

  spec held = before.by_lot[id].units(lots.size)
  spec lost = if id < end and lots[id].origin is not :founder {
    value_of(source, lots, id)
  } else {
    0
  }

  claim 2 * worth_before(end, after.by_lot, source, lots)
    == 2 * worth_before(end, before.by_lot, source, lots)
      + held * (inherited(end, lots[id].origin, source, lots) - 2 * lost)

  decreases end

  if end == 0 { return }
  worth_moves(end - 1, after, before, id, source, lots)
  prove inherited(end, lots[id].origin, source, lots)
    == inherited(end - 1, lots[id].origin, source, lots)
      + halves_from(lots[id].origin, end - 1) * value_of(source, lots, end - 1)
}

proof fn worth_is_kept(after: Shares, before: Shares, id: Int, source: Source?, lots: [Lot]) {
  require 0 <= id < lots.size, before.by_lot.size == lots.size
  require is_handed_back(after, before, id, lots[id].origin)
  claim after.worth(source, lots) == before.worth(source, lots)

  worth_moves(lots.size, after, before, id, source, lots)
  if lots[id].origin is not :founder { value_is_inherited(source, lots, id) }
}

// If only one lot's share is worth anything, that's the worth of them all.
proof fn worth_of_one(end: Int, by_lot: [Fraction], only: Int, source: Source?, lots: [Lot]) {
  require 0 <= end <= by_lot.size
  require every id, part in by_lot {
    id == only or part.units(lots.size) == 0 or value_of(source, lots, id) == 0
  }

  claim worth_before(end, by_lot, source, lots)
    == if 0 <= only < end {
      by_lot[only].units(lots.size) * value_of(source, lots, only)
    } else {
      0
    }

  decreases end

  if end > 0 { worth_of_one(end - 1, by_lot, only, source, lots) }
}

proof fn worth_of_all(end: Int, by_lot: [Fraction], lots: [Lot]) {
  require 0 <= end <= by_lot.size
  claim worth_before(end, by_lot, none, lots)
    == by_lot[..end].sum(part => part.units(lots.size)) * big.power(2, lots.size)
  decreases end

  if end > 0 { worth_of_all(end - 1, by_lot, lots) }
}

proof fn shares_are_exact(shares: Shares, lots: [Lot]) {
  require lots.size > 0, has_reached(shares, lots, 0), pedigree.are_ancestors_of_last(lots)
  require every source: Source? { shares.keeps_worth(source, lots) }
  require shares.is_halved_at_most(lots.size)
  claim shares.are_exact_for(lots)

  prove shares.keeps_worth(none, lots)

  worth_of_all(lots.size, shares.by_lot, lots)
  prove shares.keeps_worth(some(:unknown_pollen), lots)
  worth_of_one(lots.size, shares.by_lot, -1, some(:unknown_pollen), lots)
  prove every id, lot in lots {
    if lot.origin is :founder {
      shares.by_lot[id].units(lots.size)
        == units_from(:founder(id), lots, pedigree.chosen_in(lots), lots.size)
    }
  } by {
    prove shares.keeps_worth(some(:founder(id)), lots)
    worth_of_one(lots.size, shares.by_lot, id, some(:founder(id)), lots)
  }
}
