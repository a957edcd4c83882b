// Terms and lemmas that the proofs about a notebook use, and that its claims don't.
part of notebook

spec fn is_index_of(ids: Map<Text, Int>, entries: [Entry]) -> Bool {
  every key, id in ids {
    0 <= id < entries.size and key == unicode.name_key(entries[id].name)
  }
}

spec fn has_every_name(ids: Map<Text, Int>, entries: [Entry]) -> Bool {
  every id, each in entries { ids.get(unicode.name_key(each.name)) == id }
}

spec fn is_linked(lot: Lot, entries: [Entry], id: Int) -> Bool {
  0 <= id < entries.size
    and agrees_with(lot, entries.map(each => each.name), entries[id])
    and every parent, each in entries {
      if lot.origin.has_parent(parent) {
        season.order_of(each.season) <= season.order_of(lot.season)
      }
    }
}

spec fn are_linked(lots: [Lot], entries: [Entry]) -> Bool {
  lots.size == entries.size and every id, lot in lots { is_linked(lot, entries, id) }
}

spec fn has_no_later_parents(lots: [Lot]) -> Bool {
  every lot in lots {
    every id, parent in lots {
      if lot.origin.has_parent(id) {
        season.order_of(parent.season) <= season.order_of(lot.season)
      }
    }
  }
}

// Whether the order has each lot once, after its parents.
spec fn is_parents_first(order: [Int], lots: [Lot]) -> Bool {
  (every id in order { 0 <= id < lots.size })
    and (every id in 0..lots.size { order.has(id) })
    and every late in 0..order.size {
      not lots[order[late]].origin.has_parent(order[late]) and every early in 0..late {
        order[early] != order[late] and not lots[order[early]].origin.has_parent(order[late])
      }
    }
}

spec fn is_by_season(order: [Int], lots: [Lot]) -> Bool {
  (every id in order { 0 <= id < lots.size }) and every late in 0..order.size {
    every early in 0..late {
      season.order_of(lots[order[early]].season) <= season.order_of(lots[order[late]].season)
    }
  }
}
