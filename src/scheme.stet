// Condenses a history, by folding each run of like generations into one counted step.
import ./pedigree { Lot, Origin, Pedigree }

pub type Role = seed | pollen

// What's done to a line in each generation of a run. The recurrent parent's role is part of it,
// because one step can't show the seed parent on the left for crosses made in both directions.
pub type Method = selfing | backcross(recurrent: Int, role: Role)

// `made` has a lot for each generation, newest first. Only that first one is shown.
pub data Run { method: Method, start: Int, made: List<Int> }

// How a lot that's shown was made.
pub type Step = founder | open(seed: Int) | cross(seed: Int, pollen: Int) | run(Run)

// There's a step for each lot, which is none if the lot is folded into a run.
pub data Scheme { lots: List<Lot>, steps: List<Step?> }

// One generation of a run, and the lot that it carried on from.
data Link { method: Method, previous: Int }

pub fn Run.generations(self) -> Int { @made.size }

pub fn condense(history: Pedigree) -> Scheme {
  links = find_links(history.lots)
  is_hidden = find_hidden(history.lots, links)
  var steps = List<Step?>()
  for id, lot in history.lots {
    steps.push(if is_hidden[id] { none } else { step_for(id, lot.origin, links, is_hidden) })
  }

  Scheme { lots: history.lots, steps }
}

fn find_links(lots: [Lot]) -> List<Link?> {
  // For each lot, the nearest one in its line that wasn't selfed, which may be the lot itself.
  var before_selfing = List<Int>(), links = List<Link?>()
  for id, lot in lots {
    links.push(link_of(lot.origin, lots, before_selfing))
    before_selfing.push(if lot.origin is :selfed(parent) { before_selfing[parent] } else { id })
  }

  links
}

fn link_of(origin: Origin, lots: [Lot], before_selfing: [Int]) -> Link? {
  match origin {
    :selfed(parent) => Link { method: :selfing, previous: parent }
    :cross(seed, pollen) if is_backcross(seed, pollen, lots, before_selfing) => Link {
      method: :backcross(pollen, :pollen),
      previous: seed,
    }
    :cross(seed, pollen) if is_backcross(pollen, seed, lots, before_selfing) => Link {
      method: :backcross(seed, :seed),
      previous: pollen,
    }
    :founder | :open(_) | :cross(_, _) => none
  }
}

// Breeders often self a line between backcrosses, to find the plants with a recessive trait. So the
// parents of the cross that it was selfed from count as its parents too.
fn is_backcross(line: Int, mate: Int, lots: [Lot], before_selfing: [Int]) -> Bool {
  lots[line].origin.has_parent(mate) or lots[before_selfing[line]].origin.has_parent(mate)
}

// A lot is hidden if its only use is to carry on the run that made it.
fn find_hidden(lots: [Lot], links: [Link?]) -> List<Bool> {
  var uses = List.filled(lots.size, 0), is_carried_on = List.filled(lots.size, false)
  for id, lot in lots {
    for parent in lot.origin.parents() { uses[parent] += 1 }
    if links[id] is some(link) and links[link.previous]?.method == link.method {
      is_carried_on[link.previous] = true
    }
  }

  List.filled_by(lots.size, id => is_carried_on[id] and uses[id] == 1)
}

fn step_for(id: Int, origin: Origin, links: [Link?], is_hidden: [Bool]) -> Step {
  if links[id] is some(link) { return :run(run_ending_at(id, link, links, is_hidden)) }
  match origin {
    :founder => :founder
    :open(seed) => :open(seed)
    :cross(seed, pollen) => :cross(seed, pollen)
    :selfed(_) => panic("a selfed lot has a link")
  }
}

fn run_ending_at(id: Int, last: Link, links: [Link?], is_hidden: [Bool]) -> Run {
  var made: List<Int> = [id], start = last.previous
  while is_hidden[start] {
    made.push(start)
    start = (links[start] else panic("a hidden lot has a link")).previous
  }

  Run { method: last.method, start, made }
}
