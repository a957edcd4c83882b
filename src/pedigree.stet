// One lot's history: the lot and all of its ancestors.
import ./season { Season }

// Where a lot's seed came from. Parents are given by their positions in a list of lots.
pub type Origin =
  | founder
  | selfed(parent: Int)
  | sibling_cross(parent: Int)     // Two plants of one lot were crossed.
  | open(seed: Int)                // The pollen parent isn't known.
  | cross(seed: Int, pollen: Int)  // These are two different lots.

// `line` is where the lot's row is in the notebook.
pub data Lot { line: Int, name: Text, season: Season?, origin: Origin, note: Text = "" }

// The lots are in order of season, and the chosen one is last.
pub type Pedigree { pub readonly lots: List<Lot> }
  where lots.size > 0, every id, lot in lots { lot.origin.has_parents_before(id) }
  claim are_ancestors_of_last(@lots), crosses_have_two_lots(@lots)

// The position of the lot whose history this is.
pub spec fn chosen_in(lots: [Lot]) -> Int { lots.size - 1 }

// Whether each lot but the last is a parent of a later one.
pub spec fn are_ancestors_of_last(lots: [Lot]) -> Bool {
  every id in 0..lots.size - 1 {
    any child in id + 1..lots.size { lots[child].origin.has_parent(id) }
  }
}

pub spec fn crosses_have_two_lots(lots: [Lot]) -> Bool {
  every lot in lots {
    if lot.origin is :cross(seed, pollen) { seed != pollen }
  }
}

pub fn Pedigree.new(take lots: List<Lot>) -> Pedigree {
  proved require lots.size > 0, every id, lot in lots { lot.origin.has_parents_before(id) }
  proved require are_ancestors_of_last(lots), crosses_have_two_lots(lots)

  Pedigree { lots }
}

pub fn Origin.has_parents_before(self, id: Int) -> Bool {
  match self {
    :founder => true
    :selfed(parent) | :sibling_cross(parent) | :open(parent) => 0 <= parent < id
    :cross(seed, pollen) => 0 <= seed < id and 0 <= pollen < id
  }
}

pub fn Origin.has_parent(self, id: Int) -> Bool {
  claim result == @parents().has(id)

  match self {
    :founder => false
    :selfed(parent) | :sibling_cross(parent) | :open(parent) => parent == id
    :cross(seed, pollen) => seed == id or pollen == id
  }
}

// The known parents, with the one that bore the seed first.
pub fn Origin.parents(self) -> List<Int> {
  match self {
    :founder => []
    :selfed(parent) | :sibling_cross(parent) | :open(parent) => [parent]
    :cross(seed, pollen) => [seed, pollen]
  }
}

pub fn Origin.renumbered(self, new_ids: [Int]) -> Origin {
  match self {
    :founder => :founder
    :selfed(parent) => :selfed(new_ids[parent])
    :sibling_cross(parent) => :sibling_cross(new_ids[parent])
    :open(seed) => :open(new_ids[seed])
    :cross(seed, pollen) => :cross(new_ids[seed], new_ids[pollen])
  }
}
