// Terms and lemmas for the proofs about a notebook. The claims on `Notebook` and on the private
// functions use these terms too, but those on `of` and `history_of` don't.
part of notebook

spec fn is_index_of(ids: Map<Text, Int>, entries: [Entry]) -> Bool {
  every key, id in ids {
    0 <= id < entries.size and key == naming.name_key(entries[id].name)
  }
}

spec fn has_every_name(ids: Map<Text, Int>, entries: [Entry]) -> Bool {
  every id, each in entries { ids.get(naming.name_key(each.name)) == id }
}

spec fn is_linked(lot: Lot, entries: [Entry], id: Int) -> Bool {
  0 <= id < entries.size
    and agrees_with(lot, entries.map(each => each.name), entries[id])
    and every parent, each in entries {
      if lot.origin.has_parent(parent) {
        season.order_of(each.season) <= season.order_of(lot.season)
      }
    }
}

spec fn are_linked(lots: [Lot], entries: [Entry]) -> Bool {
  lots.size == entries.size and every id, lot in lots { is_linked(lot, entries, id) }
}

spec fn has_no_later_parents(lots: [Lot]) -> Bool {
  every lot in lots {
    every id, parent in lots {
      if lot.origin.has_parent(id) {
        season.order_of(parent.season) <= season.order_of(lot.season)
      }
    }
  }
}

// Whether the order has each lot once, after its parents.
spec fn is_parents_first(order: [Int], lots: [Lot]) -> Bool {
  (every id in order { 0 <= id < lots.size })
    and (every id in 0..lots.size { order.has(id) })
    and every late in 0..order.size {
      not lots[order[late]].origin.has_parent(order[late]) and every early in 0..late {
        order[early] != order[late] and not lots[order[early]].origin.has_parent(order[late])
      }
    }
}

spec fn is_by_season(order: [Int], lots: [Lot]) -> Bool {
  (every id in order { 0 <= id < lots.size }) and every late in 0..order.size {
    every early in 0..late {
      season.order_of(lots[order[early]].season) <= season.order_of(lots[order[late]].season)
    }
  }
}

spec fn has_only_ancestors(chosen: Int, is_marked: [Bool], lots: [Lot]) -> Bool {
  is_marked.size == lots.size and every id in 0..lots.size {
    if is_marked[id] and id != chosen {
      any child in 0..lots.size { is_marked[child] and lots[child].origin.has_parent(id) }
    }
  }
}

spec fn marks_parents_of(child: Int, is_marked: [Bool], lots: [Lot]) -> Bool {
  is_marked.size == lots.size and 0 <= child < lots.size and every id in 0..lots.size {
    if is_marked[child] and lots[child].origin.has_parent(id) { is_marked[id] }
  }
}

// Whether the marks are on the chosen lot, on the parents of each marked lot, and on no others.
spec fn is_history_of(chosen: Int, is_marked: [Bool], lots: [Lot]) -> Bool {
  has_only_ancestors(chosen, is_marked, lots)
    and 0 <= chosen < lots.size
    and is_marked[chosen]
    and every child in 0..lots.size { marks_parents_of(child, is_marked, lots) }
}

// Whether `sources` has the marked ones of the `ids`, and `new_ids` has their positions in it.
spec fn are_picked_from(sources: [Int], ids: [Int], is_marked: [Bool], new_ids: [Int]) -> Bool {
  new_ids.size == is_marked.size
    and (every new, id in sources {
      0 <= id < new_ids.size and is_marked[id] and new_ids[id] == new and ids.has(id)
    })
    and every id in ids {
      0 <= id < new_ids.size
        and if is_marked[id] {
          0 <= new_ids[id] < sources.size and sources[new_ids[id]] == id
        }
    }
}

spec fn are_copies(lots: [Lot], sources: [Int], originals: [Lot], new_ids: [Int]) -> Bool {
  lots.size == sources.size and every new, lot in lots {
    0 <= sources[new] < originals.size
      and is_copy(lot, originals[sources[new]], new_ids)
      and lot.origin.has_parents_before(new)
  }
}

spec fn is_copy(lot: Lot, original: Lot, new_ids: [Int]) -> Bool {
  lot.line == original.line
    and lot.name == original.name
    and lot.season == original.season
    and lot.note == original.note
    and original.origin.has_parents_before(new_ids.size)
    and lot.origin == original.origin.renumbered(new_ids)
}

proof fn copies_end_with_chosen(
  book: Notebook,
  chosen: Int,
  is_marked: [Bool],
  lots: [Lot],
  sources: [Int],
  new_ids: [Int],
) {
  require is_history_of(chosen, is_marked, book.lots)
  require are_picked_from(sources, book.oldest_first, is_marked, new_ids)
  require are_copies(lots, sources, book.lots, new_ids)
  claim lots.size > 0
    and sources[pedigree.chosen_in(lots)] == chosen
    and pedigree.are_ancestors_of_last(lots)

  prove every id in 0..book.lots.size {
    if is_marked[id] {
      0 <= new_ids[id] < sources.size and sources[new_ids[id]] == id
    }
  }

  prove sources[pedigree.chosen_in(lots)] == chosen
}

proof fn copies_agree(
  book: Notebook,
  is_marked: [Bool],
  lots: [Lot],
  sources: [Int],
  new_ids: [Int],
) {
  require every child in 0..book.lots.size { marks_parents_of(child, is_marked, book.lots) }
  require are_picked_from(sources, book.oldest_first, is_marked, new_ids)
  require are_copies(lots, sources, book.lots, new_ids)
  claim is_traced_from(lots, book.entries)

  prove every id in 0..book.lots.size {
    if is_marked[id] {
      0 <= new_ids[id] < lots.size and lots[new_ids[id]].name == book.entries[id].name
    }
  }
}
