// Links a notebook's entries to their parents, checks that they agree, and traces a lot's history.
import graph
import ./entry { Entry }
import ./mistake { Mistake, Mistakes }
import ./naming
import ./pedigree { Lot, Origin, Pedigree }
import ./season { Season }

part proofs/notebook

pub type Notebook {
  lots: List<Lot>,          // These are in the file's order.
  ids: Map<Text, Int>,      // The keys come from `naming.name_key`.
  oldest_first: List<Int>,  // By season, and with parents before their offspring.
  pub readonly entries: ProofOnly<List<Entry>>,
}
  claim are_linked(@lots, @entries), is_index_of(@ids, @entries), has_every_name(@ids, @entries)
  claim is_parents_first(@oldest_first, @lots), is_by_season(@oldest_first, @lots)

pub spec fn is_same_name(a: Str, b: Str) -> Bool { naming.name_key(a) == naming.name_key(b) }

pub spec fn is_named(names: [Text], id: Int, name: Str) -> Bool {
  0 <= id < names.size and is_same_name(names[id], name)
}

// Whether a lot says what its entry does. `names` are those of the list that its parents are in.
pub spec fn agrees_with(lot: Lot, names: [Text], entry: Entry) -> Bool {
  if lot.line != entry.line or lot.name != entry.name { return false }
  if lot.season != entry.season or lot.note != entry.note { return false }
  named = entry.parents else return lot.origin is :founder
  match (lot.origin, named.pollen) {
    (:open(seed), :unknown) | (:selfed(seed), :own) | (:sibling_cross(seed), :sib) =>
      is_named(names, seed, named.seed)
    (:selfed(seed), :lot(name)) =>
      is_named(names, seed, named.seed) and is_same_name(named.seed, name)
    (:cross(seed, pollen), :lot(name)) => is_named(names, seed, named.seed)
      and is_named(names, pollen, name)
      and not is_same_name(named.seed, name)
    else => false
  }
}

pub spec fn has_parent_in(entries: [Entry], child: Entry, name: Str) -> Bool {
  any parent in entries {
    is_same_name(parent.name, name)
      and season.order_of(parent.season) <= season.order_of(child.season)
  }
}

pub spec fn has_parents_in(entries: [Entry], child: Entry) -> Bool {
  named = child.parents else return true
  has_parent_in(entries, child, named.seed)
    and if named.pollen is :lot(name) { has_parent_in(entries, child, name) }
}

pub spec fn has_one_style_a_year(entries: [Entry]) -> Bool {
  every first in entries {
    every second in entries {
      if first.season is some(a) and second.season is some(b) and a.year == b.year {
        not (a.style is :named and b.style is :numbered)
      }
    }
  }
}

pub fn of(entries: [Entry]) -> Notebook {
  claim if succeeds { result.entries == entries }

  // A notebook is refused if two rows have the same name.
  claim if succeeds {
    every id, each in entries {
      every other in entries[..id] { not is_same_name(each.name, other.name) }
    }
  }

  // It's also refused if a parent has no row or a later season, or if a year mixes two styles.
  claim if succeeds {
    every each in entries { has_parents_in(entries, each) }
  }

  claim if succeeds { has_one_style_a_year(entries) }

  ids = index_by_name(entries)
  var lots = List<Lot>(), mistakes = seasons_in_two_styles(entries)
  for id in 0..entries.size {
    invariant if mistakes.is_empty() {
      lots.size == id and every at, lot in lots {
        is_linked(lot, entries, at) and ids.get(naming.name_key(entries[at].name)) == at
      }
    }

    lots.push(link(entries, ids, id)) catch mistake { mistakes.push(mistake) }
  }

  if not mistakes.is_empty() {
    fail Mistakes { all: mistakes.sorted_by(mistake => mistake.line) }
  }

  oldest_first = sort_oldest_first(lots) catch cycle {
    fail Mistakes { all: [own_ancestor(entries, cycle)] }
  }

  Notebook { lots, ids, oldest_first, entries: proof_only(entries) }
}

fn sort_oldest_first(lots: [Lot]) -> List<Int> {
  proved require has_no_later_parents(lots)
  claim if succeeds {
    is_parents_first(result, lots) and is_by_season(result, lots)
  }

  parents_first = sort_parents_first(lots)

  // The sort is stable, and no parent is later than its offspring, so parents stay first.
  parents_first.sorted_by(id => season.order_of(lots[id].season))
}

fn sort_parents_first(lots: [Lot]) -> List<Int> {
  claim if succeeds { is_parents_first(result, lots) }

  parents = parent_graph(lots)
  order = parents.reverse_toposort()
  proof pigeonhole(range_list(0, lots.size), id => u32(id), order)
  order.map(id => Int(id))
}

// Whether each lot of the history says what one of the entries does.
pub spec fn is_traced_from(lots: [Lot], entries: [Entry]) -> Bool {
  every lot in lots {
    any each in entries { agrees_with(lot, lots.map(parent => parent.name), each) }
  }
}

// Returns none if there's no such lot.
pub fn Notebook.history_of(self, name: Str) -> Pedigree? {
  claim (result is not none) == @entries.any(each => is_same_name(each.name, naming.tidy(name)))
  claim if result is some(history) {
    is_same_name(history.lots[pedigree.chosen_in(history.lots)].name, naming.tidy(name))
  }

  // Each lot has the parents that its entry names, in the same roles, and no lot is there twice.
  claim if result is some(history) { is_traced_from(history.lots, @entries) }
  claim if result is some(history) {
    every id, lot in history.lots {
      every earlier in 0..id { not is_same_name(lot.name, history.lots[earlier].name) }
    }
  }

  claim if result is some(history) {
    every id, lot in history.lots {
      every earlier in 0..id {
        season.order_of(history.lots[earlier].season) <= season.order_of(lot.season)
      }
    }
  }

  chosen = try @ids.get(naming.name_key(naming.tidy(name)))
  is_in_history = @mark_history(chosen)
  var lots = List<Lot>(), new_ids = List.filled(@lots.size, -1)
  spec var sources = List<Int>()
  for at, id in @oldest_first {
    invariant are_picked_from(sources, @oldest_first[..at], is_in_history, new_ids)
    invariant are_copies(lots, sources, @lots, new_ids)

    if not is_in_history[id] { continue }
    new_ids[id] = lots.size
    lots.push(Lot { ..@lots[id], origin: @lots[id].origin.renumbered(new_ids) })
    spec sources.push(id)
  }

  proof copies_end_with_chosen(self, chosen, is_in_history, lots, sources, new_ids)
  proof copies_agree(self, is_in_history, lots, sources, new_ids)
  Pedigree.new(lots)
}

// Marks the chosen lot and its ancestors.
fn Notebook.mark_history(self, chosen: Int) -> List<Bool> {
  require 0 <= chosen < @lots.size
  claim is_history_of(chosen, result, @lots)

  var is_marked = List.filled(@lots.size, false)
  is_marked[chosen] = true
  for at, id in reverse @oldest_first {
    // Only the chosen lot and its ancestors are ever marked.
    invariant has_only_ancestors(chosen, is_marked, @lots) and is_marked[chosen]
    invariant every done in at..@oldest_first.size {
      marks_parents_of(@oldest_first[done], is_marked, @lots)
    }

    if not is_marked[id] { continue }
    match @lots[id].origin {
      :founder => {}
      :selfed(parent) | :sibling_cross(parent) | :open(parent) => is_marked[parent] = true
      :cross(seed, pollen) => {
        is_marked[seed] = true
        is_marked[pollen] = true
      }
    }
  }

  is_marked
}

fn parent_graph(lots: [Lot]) -> graph.Graph {
  claim result.node_count == lots.size
  claim every id, lot in lots {
    every parent in 0..lots.size {
      if lot.origin.has_parent(parent) { result.has_edge(id, u32.wrap(parent)) }
    }
  }

  var edges = List<(Int, Int)>()
  for id, lot in lots {
    invariant every child in 0..id {
      every parent in 0..lots.size {
        if lots[child].origin.has_parent(parent) { edges.has((child, parent)) }
      }
    }

    for parent in lot.origin.parents() { edges.push((id, parent)) }
  }

  graph.Graph.from_edges(lots.size, edges) else panic("each parent is one of the lots")
}

// If several entries have one name, this finds the first of them.
fn index_by_name(entries: [Entry]) -> Map<Text, Int> {
  claim is_index_of(result, entries)
  claim every each in entries { result.has(naming.name_key(each.name)) }

  var ids = Map<Text, Int>()
  for id, each in entries { _ = ids.get_or_insert(naming.name_key(each.name), id) }

  ids
}

fn link(entries: [Entry], ids: Map<Text, Int>, id: Int) -> Lot {
  proved require is_index_of(ids, entries)
  claim if succeeds { is_linked(result, entries, id) }
  claim if succeeds and ids.get(naming.name_key(entries[id].name)) is some(first) { first == id }

  Entry { line, name, season, parents, note } = entries[id]
  if ids.get(naming.name_key(name)) is some(first) and first != id {
    fail Mistake { line, message: "\"{name}\" is already on line {entries[first].line}" }
  }

  origin: Origin = if parents is some(named) {
    seed = find_parent(entries, ids, entries[id], named.seed)
    match named.pollen {
      :own => :selfed(seed)
      :sib => :sibling_cross(seed)
      :unknown => :open(seed)
      :lot(pollen_name) => {
        // Naming the seed parent again is another way to say "self".
        pollen = find_parent(entries, ids, entries[id], pollen_name)
        if pollen == seed { :selfed(seed) } else { :cross(seed, pollen) }
      }
    }
  } else {
    :founder
  }

  Lot { line, name, season, origin, note }
}

// A parent has to have a row, or a misspelled name would silently cut its history short.
fn find_parent(entries: [Entry], ids: Map<Text, Int>, child: Entry, name: Str) -> Int {
  line = child.line
  id = ids.get(naming.name_key(name))
    else fail Mistake { line, message: "the parent \"{name}\" has no row of its own" }
  if entries[id].season is some(made) and made.order() > season.order_of(child.season) {
    var message = "the parent \"{name}\" is from a later season, {made.label}"
    if child.season is some(own) and own.style is :whole_year and own.year == made.year {
      message.add("; a year by itself comes before its seasons, so give this lot a season")
    }

    fail Mistake { line, message }
  }

  id
}

fn seasons_in_two_styles(entries: [Entry]) -> List<Mistake> {
  claim if result.is_empty() { has_one_style_a_year(entries) }

  var mistakes = List<Mistake>(), first_of_year = Map<Int, Season>()
  for at, each in entries {
    invariant every done in entries[..at] {
      if mistakes.is_empty() and done.season is some(seen) and seen.style is not :whole_year {
        first_of_year.get(seen.year)?.style == seen.style
      }
    }

    dated = each.season else continue
    if dated.style is :whole_year { continue }
    first = first_of_year.get_or_insert(dated.year, dated)
    if first.style != dated.style {
      message =
        "\"{dated.label}\" and \"{first.label}\" can't be put in order, so use names or numbers"
      mistakes.push(Mistake { line: each.line, message })
    }
  }

  mistakes
}

fn own_ancestor(entries: [Entry], cycle: graph.Cycle) -> Mistake {
  first = entries[cycle.nodes[0]]
  names = cycle.nodes.map(id => entries[id].name).join(" from ")
  Mistake { line: first.line, message: "a lot is its own ancestor: {names} from {first.name}" }
}
