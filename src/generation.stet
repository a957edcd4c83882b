// Works out each lot's generation, such as S2, F3 or BC2F1, from the whole history.
import ./pedigree { Lot, Origin }
import ./scheme { Scheme }

// `count` is the number after the S or the F. `recurrent` is the lot that the parent counts as.
pub type Generation =
  | unlabeled
  | selfed(count: Int)
  | filial(count: Int)
  | backcrossed(recurrent: Int, times: Int, count: Int)

pub fn Generation.label(self) -> Text? {
  match self {
    :unlabeled => none
    :selfed(count) => "S{count}"
    :filial(count) => "F{count}"
    :backcrossed(_, times, count) => "BC{times}F{count}"
  }
}

// Whether `later` is the same label as `earlier`, but for one more after its S or its F.
spec fn is_one_on(later: Generation, earlier: Generation) -> Bool {
  match earlier {
    :unlabeled => later is :selfed(1)
    :selfed(count) => later is :selfed(next) and next == count + 1
    :filial(count) => later is :filial(next) and next == count + 1
    :backcrossed(parent, times, count) => later is :backcrossed(same, as_many, next)
      and same == parent
      and as_many == times
      and next == count + 1
  }
}

// Whether a label can follow from the labels of the lot's own parents. So it skips no generation,
// and nothing is carried past a lot that has none.
spec fn counts_on(generations: [Generation], id: Int, origin: Origin) -> Bool {
  own = generations[id]
  origin.has_parents_before(id) and match origin {
    :founder | :open(_) => own is :unlabeled
    :selfed(parent) => is_one_on(own, generations[parent])
    :sibling_cross(parent) => if generations[parent] is :unlabeled | :selfed(_) {
      own == generations[parent]
    } else {
      is_one_on(own, generations[parent])
    }
    :cross(seed, pollen) => match own {
      :unlabeled | :selfed(_) => false
      :filial(count) => count == 1
        or (count == 2 and generations[seed] is :filial(1) and generations[pollen] is :filial(1))
      :backcrossed(parent, times, count) => count == 1
        and (times == times_back(generations[seed], parent) + 1
          or times == times_back(generations[pollen], parent) + 1)
    }
  }
}

spec fn times_back(generation: Generation, parent: Int) -> Int {
  if generation is :backcrossed(recurrent, times, _) and recurrent == parent { times } else { 0 }
}

pub spec fn count_every_generation(generations: [Generation], lots: [Lot]) -> Bool {
  generations.size == lots.size and every id, lot in lots { counts_on(generations, id, lot.origin) }
}

// Returns a generation for each of the scheme's lots, folded or not.
pub fn of_each(scheme: Scheme) -> List<Generation> {
  claim count_every_generation(result, scheme.lots)

  lots = scheme.lots
  charted = scheme.recurrent_parents()

  // A lot's head is the one that's reached by following it back past selfing and sibling crosses.
  var generations = List<Generation>(), heads = List<Int>()
  for id, lot in lots {
    (generation, head): (Generation, Int) = match lot.origin {
      :founder | :open(_) => (:unlabeled, id)
      :selfed(parent) => (generations[parent].after_selfing(), heads[parent])
      :sibling_cross(parent) => (generations[parent].after_sibling_cross(), heads[parent])
      :cross(seed, pollen) if are_sister_f1s(seed, pollen, lots, generations) =>
        (generations[seed].after_sibling_cross(), heads[seed])
      :cross(seed, pollen) if charted[id] == pollen or goes_back_to(seed, pollen, lots, heads) =>
        (generations[seed].after_backcross(counts_as(pollen, lots, heads)), id)
      :cross(seed, pollen) if charted[id] == seed or goes_back_to(pollen, seed, lots, heads) =>
        (generations[pollen].after_backcross(counts_as(seed, lots, heads)), id)
      :cross(_, _) => (:filial(1), id)
    }

    generations.push(generation)
    heads.push(head)
  }

  generations
}

fn Generation.after_selfing(self) -> Generation {
  match self {
    :unlabeled => :selfed(1)
    :selfed(count) => :selfed(count + 1)
    :filial(count) => :filial(count + 1)
    :backcrossed(recurrent, times, count) => :backcrossed(recurrent, times, count + 1)
  }
}

fn Generation.after_sibling_cross(self) -> Generation {
  match self {
    :unlabeled | :selfed(_) => self
    :filial(_) | :backcrossed(_, _, _) => @after_selfing()
  }
}

fn Generation.after_backcross(self, parent: Int) -> Generation {
  earlier = if self is :backcrossed(recurrent, times, _) and recurrent == parent {
    times
  } else {
    0
  }

  :backcrossed(parent, earlier + 1, 1)
}

fn are_sister_f1s(one: Int, other: Int, lots: [Lot], generations: [Generation]) -> Bool {
  generations[one] is :filial(1)
    and generations[other] is :filial(1)
    and lots[one].origin is :cross(seed, pollen)
    and lots[other].origin.has_parent(seed)
    and lots[other].origin.has_parent(pollen)
}

fn goes_back_to(line: Int, mate: Int, lots: [Lot], heads: [Int]) -> Bool {
  recurrent = counts_as(mate, lots, heads)
  lots[heads[line]].origin.parents().any(parent => counts_as(parent, lots, heads) == recurrent)
}

// A founder's renewed seed is still that founder.
fn counts_as(id: Int, lots: [Lot], heads: [Int]) -> Int {
  if lots[heads[id]].origin is :founder { heads[id] } else { id }
}
