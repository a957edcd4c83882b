// All that --makeup adds to a chart.
import ./fraction { Fraction }
import ./generation { Generation }
import ./pedigree { Lot }
import ./scheme { Scheme }
import ./shares { Source }

pub data Share { source: Source, part: Fraction }

pub data Makeup {
  generations: List<Generation>,  // There's one for each lot.
  shares: List<Share>,            // These are in the order in which they're shown.
  cytoplasm: Int,                 // The founder that it's from.
}

pub fn of(scheme: Scheme) -> Makeup {
  Makeup {
    generations: generation.of_each(scheme),
    shares: listed_shares(scheme),
    cytoplasm: first_seed_parent(scheme.lots, scheme.lots.size - 1),
  }
}

pub fn Makeup.label_of(self, id: Int) -> Text? { @generations[id].label() }

pub fn Share.name_in(self, lots: [Lot]) -> Text {
  match @source {
    :founder(id) => lots[id].name
    :unknown_pollen => "unknown pollen"
  }
}

fn listed_shares(scheme: Scheme) -> List<Share> {
  exact = shares.of(scheme)
  var founders = List<Int>()
  for id, lot in scheme.lots {
    if lot.origin is :founder { founders.push(id) }
  }

  founders.sort_with((a, b) => {
    order = exact.by_lot[a].compare(exact.by_lot[b])
    order > 0 or (order == 0 and scheme.lots[a].line < scheme.lots[b].line)
  })

  var listed = founders.map(id => Share { source: :founder(id), part: exact.by_lot[id] })
  if not exact.unknown_pollen.is_zero() {
    listed.push(Share { source: :unknown_pollen, part: exact.unknown_pollen })
  }

  listed
}

// The founder that's reached by following seed parents only.
fn first_seed_parent(lots: [Lot], id: Int) -> Int {
  var at = id
  while lots[at].origin is :selfed(seed) | :open(seed) | :cross(seed, _) { at = seed }
  at
}
