// Links a notebook's entries to their parents, checks that they agree, and traces a lot's history.
import graph
import unicode
import ./entry { Entry, Mistake, Mistakes }
import ./pedigree { Lot, Origin, Pedigree }
import ./season { Season }

pub type Notebook {
  lots: List<Lot>,          // These are in the file's order.
  ids: Map<Text, Int>,      // The keys come from `unicode.name_key`.
  oldest_first: List<Int>,  // By season, and with parents before their offspring.
}

pub fn parse(text: Str) -> Notebook {
  entries = entry.read_all(entry.split(text))
  var ids = Map<Text, Int>()
  for id, each in entries { _ = ids.get_or_insert(unicode.name_key(each.name), id) }

  var lots = List<Lot>(), mistakes = seasons_in_two_styles(entries)
  for id in 0..entries.size {
    lots.push(link(entries, ids, id)) catch mistake { mistakes.push(mistake) }
  }

  if not mistakes.is_empty() {
    fail Mistakes { all: mistakes.sorted_by(mistake => mistake.line) }
  }

  parents_first = parent_graph(lots).reverse_toposort() catch cycle {
    fail Mistakes { all: [own_ancestor(entries, cycle)] }
  }

  // The sort is stable, and no parent is later than its offspring, so parents stay first.
  oldest_first = parents_first.map(id => Int(id)).sorted_by(id => season.order_of(lots[id].season))
  Notebook { lots, ids, oldest_first }
}

// Returns none if there's no such lot.
pub fn Notebook.history_of(self, name: Str) -> Pedigree? {
  chosen = try @ids.get(unicode.name_key(unicode.words(name).join(" ")))

  // allow(slow-guard): the loop is over one item.
  is_in_history = parent_graph(@lots).reached([chosen])
  var lots = List<Lot>(), new_ids = List.filled(@lots.size, -1)
  for id in @oldest_first {
    if not is_in_history[id] { continue }
    new_ids[id] = lots.size
    lots.push(Lot { ..@lots[id], origin: @lots[id].origin.renumbered(new_ids) })
  }

  Pedigree { lots }
}

fn parent_graph(lots: [Lot]) -> graph.Graph {
  graph.Graph.of(lots, (edges, lot) => edges.add_all(lot.origin.parents()))
}

fn link(entries: [Entry], ids: Map<Text, Int>, id: Int) -> Lot {
  Entry { line, name, season, parents, note } = entries[id]
  if ids.get(unicode.name_key(name)) is some(first) and first != id {
    fail Mistake { line, message: "\"{name}\" is already on line {entries[first].line}" }
  }

  origin: Origin = if parents is some(named) {
    seed = find_parent(entries, ids, entries[id], named.seed)
    match named.pollen {
      :own => :selfed(seed)
      :sib => :cross(seed, seed)
      :unknown => :open(seed)
      :lot(pollen_name) => {
        pollen = find_parent(entries, ids, entries[id], pollen_name)
        if pollen == seed { :selfed(seed) } else { :cross(seed, pollen) }
      }
    }
  } else {
    :founder
  }

  Lot { name, season, origin, note }
}

// A parent has to have a row, or a misspelled name would silently cut its history short.
fn find_parent(entries: [Entry], ids: Map<Text, Int>, child: Entry, name: Str) -> Int {
  line = child.line
  id = ids.get(unicode.name_key(name))
    else fail Mistake { line, message: "the parent \"{name}\" has no row of its own" }
  if entries[id].season is some(made) and made.order() > season.order_of(child.season) {
    fail Mistake { line, message: "the parent \"{name}\" is from a later season, {made.label}" }
  }

  id
}

fn seasons_in_two_styles(entries: [Entry]) -> List<Mistake> {
  var mistakes = List<Mistake>(), first_of_year = Map<Int, Season>()
  for each in entries {
    dated = each.season else continue
    if dated.style is :whole_year { continue }
    first = first_of_year.get_or_insert(dated.year, dated)
    if first.style != dated.style {
      message =
        "\"{dated.label}\" and \"{first.label}\" can't be put in order, so use names or numbers"
      mistakes.push(Mistake { line: each.line, message })
    }
  }

  mistakes
}

fn own_ancestor(entries: [Entry], cycle: graph.Cycle) -> Mistake {
  first = entries[cycle.nodes[0]]
  names = cycle.nodes.map(id => entries[id].name).join(" from ")
  Mistake { line: first.line, message: "a lot is its own ancestor: {names} from {first.name}" }
}
