// Condenses a history, by folding each run of like generations into one counted step.
import ./pedigree { Lot, Origin, Pedigree }
import ./season

part proofs/scheme

pub type Role = seed | pollen

// What's done to a line in each generation of a run. The recurrent parent's role is part of it,
// because one step can't show the seed parent on the left for crosses made in both directions.
pub type Method =
  | selfing
  | inbreeding  // Each generation is a selfing or a sibling cross.
  | backcross(recurrent: Int, role: Role)

// `made` has a lot for each generation, newest first. Only that first one is shown.
pub data Run { method: Method, start: Int, made: List<Int>, sibling_crosses: Int }

// How a lot that's shown was made.
pub type Step =
  | founder
  | sibling_cross(parent: Int)
  | open(seed: Int)
  | cross(seed: Int, pollen: Int)
  | run(Run)

// There's a step for each lot, which is none if the lot is folded into a run.
pub type Scheme { pub readonly lots: List<Lot>, pub readonly steps: List<Step?> }
  claim @steps.size == @lots.size, @lots.size > 0, pedigree.are_ancestors_of_last(@lots)
  claim every id, lot in @lots { lot.origin.has_parents_before(id) }
  claim pedigree.crosses_have_two_lots(@lots)

  // Each step has the notebook's parents in the notebook's roles, and a run's counts are exact.
  claim every id, step in @steps {
    if step is some(shown) { tells_the_truth(@lots, id, shown) }
  }

  // The chosen lot is shown, and so is every lot that a step names.
  claim @steps[pedigree.chosen_in(@lots)] is not none
  claim every step in @steps {
    every id in 0..@steps.size {
      if step is some(shown) and shown.origin().has_parent(id) { @steps[id] is not none }
    }
  }

  // Every other lot that's shown is named by a later step.
  claim every id in 0..@steps.size - 1 {
    if @steps[id] is not none { is_named_later(id, @steps) }
  }

  // Each lot is drawn or counted by exactly one step, and no lot inside a run is drawn too.
  claim accounts_for_each_lot_once(@steps)
  claim every step in @steps {
    if step is some(shown) { counts_only_hidden_lots(shown, @steps) }
  }

  // A lot with two offspring in the history is never hidden.
  claim every id in 0..@lots.size {
    if has_two_offspring(@lots, id) { @steps[id] is not none }
  }

  // A lot from unknown pollen is always shown as that.
  claim every id, lot in @lots {
    if lot.origin is :open(seed) { @steps[id] == Step.open(seed) }
  }

// How far down the chart a step is. `generation` counts the steps of its own season that it has to
// be below.
pub data Rank { season: (Int, Int), generation: Int }

pub Rank is Ordered

// One generation of a run, and the lot that it carried on from. A sibling cross has a link only in
// a short scheme, and its method is `:inbreeding`.
data Link { method: Method, previous: Int }

// Generations can be in one run if their methods have the same family.
fn Method.family(self) -> Method {
  if self is :selfing { :inbreeding } else { self }
}

pub fn Run.generations(self) -> Int { @made.size }

// The count of sibling crosses, in the words that both the outline and the picture use.
pub fn Run.sibling_crosses_text(self) -> Text {
  count = if @sibling_crosses == @generations() { "all" } else { @sibling_crosses.with_commas() }
  "{count} by sibling cross"
}

// The position of the lot that the chart is of.
pub fn Scheme.chosen(self) -> Int {
  claim result == pedigree.chosen_in(@lots)

  @lots.size - 1
}

pub fn Scheme.chosen_name(self) -> Str { @lots[@chosen()].name }

pub fn Scheme.step_of(self, id: Int) -> Step { @steps[id] else panic("no step names a hidden lot") }

pub fn Scheme.run_of(self, id: Int) -> Run {
  :run(run) = @step_of(id) else panic("the caller knows that a run made this lot")
  run
}

// The names of the lots that a run made, oldest first.
pub fn Scheme.names_in(self, run: Run) -> List<Text> {
  run.made.reversed().map(id => @lots[id].name)
}

// For each lot that the chart calls a backcross, folded or not, the parent that it was crossed to.
pub fn Scheme.recurrent_parents(self) -> List<Int?> {
  var parents = List<Int?>.filled(@lots.size, none)
  for step in @steps {
    if step is some(:run(run)) and run.method is :backcross(recurrent, _) {
      for id in run.made { parents[id] = recurrent }
    }
  }

  parents
}

pub fn Scheme.ranks(self) -> List<Rank> {
  var ranks = @lots.map(lot => Rank { season: season.order_of(lot.season), generation: 0 })
  for id, step in @steps {
    shown = step else continue
    for parent in shown.origin().parents() {
      if ranks[parent].season == ranks[id].season {
        ranks[id].generation = max(ranks[id].generation, ranks[parent].generation + 1)
      }
    }
  }

  ranks
}

pub fn Step.is_inbred(self) -> Bool { self is :run(run) and run.method is :inbreeding }

// The parents that a step is drawn with. A run's are those of its first generation, but an inbred
// run is drawn from its start alone, even if it begins with a sibling cross.
pub fn Step.origin(self) -> Origin {
  match self {
    :founder => :founder
    :sibling_cross(parent) => :sibling_cross(parent)
    :open(seed) => :open(seed)
    :cross(seed, pollen) => :cross(seed, pollen)
    :run(run) => match run.method {
      :selfing | :inbreeding => :selfed(run.start)
      :backcross(recurrent, :seed) => :cross(recurrent, run.start)
      :backcross(recurrent, :pollen) => :cross(run.start, recurrent)
    }
  }
}

// Whether a lot with this origin was made by applying the method once to `previous`.
spec fn is_generation(origin: Origin, method: Method, previous: Int) -> Bool {
  match method {
    :selfing => origin is :selfed(parent) and parent == previous
    :inbreeding => origin == :selfed(previous) or origin == :sibling_cross(previous)
    :backcross(recurrent, :seed) =>
      origin is :cross(seed, pollen) and seed == recurrent and pollen == previous
    :backcross(recurrent, :pollen) =>
      origin is :cross(seed, pollen) and seed == previous and pollen == recurrent
  }
}

// Whether the run's lots are an unbroken line from its start, each made by the run's method.
spec fn is_unbroken(lots: [Lot], method: Method, start: Int, made: [Int]) -> Bool {
  every at in 0..made.size {
    0 <= made[at] < lots.size
      and is_generation(
        lots[made[at]].origin,
        method,
        if at + 1 < made.size { made[at + 1] } else { start },
      )
  }
}

// Whether an inbred run has as many sibling crosses as it says, and the rest are selfings. With no
// sibling cross, or with just one and nothing else, it would have to be another kind of step.
spec fn counts_both_kinds(run: Run, lots: [Lot]) -> Bool {
  run.sibling_crosses == run.made.count(id => lots[id].origin is :sibling_cross(_))
    and run.made.size - run.sibling_crosses == run.made.count(id => lots[id].origin is :selfed(_))
    and run.sibling_crosses > 0
    and run.made.size > 1
}

spec fn tells_the_truth(lots: [Lot], id: Int, step: Step) -> Bool {
  if step is :run(run) {
    run.generations() == run.made.size
      and run.made.size > 0
      and run.made[0] == id
      and is_unbroken(lots, run.method, run.start, run.made)
      and if run.method is :inbreeding {
        step.origin() == :selfed(run.start) and counts_both_kinds(run, lots)
      } else {
        step.origin() == lots[run.made[run.made.size - 1]].origin
      }
  } else {
    step.origin() == lots[id].origin
  }
}

spec fn has_two_offspring(lots: [Lot], id: Int) -> Bool {
  any first in 0..lots.size {
    lots[first].origin.has_parent(id)
      and any second in 0..first { lots[second].origin.has_parent(id) }
  }
}

spec fn is_named_later(id: Int, steps: [Step?]) -> Bool {
  any user in 0..steps.size {
    user > id and steps[user] is some(step) and step.origin().has_parent(id)
  }
}

// Whether the step of lot `owner` accounts for lot `id`, by drawing it or by counting it in a run.
spec fn accounts_for(steps: [Step?], owner: Int, id: Int) -> Bool {
  some(some(step)) = steps.get(owner) else return false
  if step is :run(run) { run.made.has(id) } else { owner == id }
}

spec fn accounts_for_each_lot_once(steps: [Step?]) -> Bool {
  every id in 0..steps.size {
    (any owner in 0..steps.size { accounts_for(steps, owner, id) })
      and every owner in 0..steps.size {
        every other in 0..owner {
          not (accounts_for(steps, owner, id) and accounts_for(steps, other, id))
        }
      }
  }
}

// Whether each lot inside a run is older than the one before it, and has no step of its own.
spec fn counts_only_hidden_lots(step: Step, steps: [Step?]) -> Bool {
  if step is :run(run) {
    every at in 1..run.made.size {
      0 <= run.made[at] < run.made[at - 1] and steps.get(run.made[at]) is some(none)
    }
  }
}

spec fn has_no_inbred_run(steps: [Step?]) -> Bool {
  every step in steps { not (step is some(shown) and shown.is_inbred()) }
}

// Sibling crosses are folded only if `is_short`.
pub fn condense(history: Pedigree, is_short: Bool) -> Scheme {
  claim result.lots == history.lots
  claim is_short or has_no_inbred_run(result.steps)

  steps = fold(history, is_short)
  proof one_step_accounts_for_each(steps, history.lots)
  proof shown_lots_are_named(steps, history.lots)
  Scheme { lots: history.lots, steps }
}

fn fold(history: Pedigree, is_short: Bool) -> List<Step?> {
  claim is_folding(result, history.lots)
  claim is_short or has_no_inbred_run(result)

  links = find_links(history.lots, is_short)
  is_hidden = find_hidden(history.lots, links)
  var steps = List<Step?>()
  for id in 0..history.lots.size {
    invariant steps.size == id
      and every at, step in steps { is_step_of(at, step, history.lots, is_hidden) }

    steps.push(if is_hidden[id] { none } else { step_for(id, history.lots, links, is_hidden) })
  }

  proof steps_are_a_folding(steps, history.lots, is_hidden)
  steps
}

fn find_links(lots: [Lot], is_short: Bool) -> List<Link?> {
  proved require pedigree.crosses_have_two_lots(lots)
  claim are_links_for(result, lots)
  claim is_short or every link in result { link?.method is not some(:inbreeding) }

  // For each lot, the nearest one in its line that wasn't selfed, which may be the lot itself.
  var before_selfing = List<Int>(), links = List<Link?>()
  for id, lot in lots {
    links.push(link_of(lot.origin, lots, before_selfing, is_short))
    before_selfing.push(if lot.origin is :selfed(parent) { before_selfing[parent] } else { id })
  }

  links
}

fn link_of(origin: Origin, lots: [Lot], before_selfing: [Int], is_short: Bool) -> Link? {
  match origin {
    :selfed(previous) => Link { method: :selfing, previous }
    :sibling_cross(previous) if is_short => Link { method: :inbreeding, previous }
    :cross(seed, pollen) if is_backcross(seed, pollen, lots, before_selfing) => Link {
      method: :backcross(pollen, :pollen),
      previous: seed,
    }
    :cross(seed, pollen) if is_backcross(pollen, seed, lots, before_selfing) => Link {
      method: :backcross(seed, :seed),
      previous: pollen,
    }
    :founder | :sibling_cross(_) | :open(_) | :cross(_, _) => none
  }
}

// Breeders often self a line between backcrosses, to find the plants with a recessive trait. So the
// parents of the cross that it was selfed from count as its parents too.
fn is_backcross(line: Int, mate: Int, lots: [Lot], before_selfing: [Int]) -> Bool {
  lots[line].origin.has_parent(mate) or lots[before_selfing[line]].origin.has_parent(mate)
}

// A lot is hidden if its only use is to carry on the run that made it.
fn find_hidden(lots: [Lot], links: [Link?]) -> List<Bool> {
  proved require are_links_for(links, lots)
  proved require every id, lot in lots { lot.origin.has_parents_before(id) }
  claim result.size == lots.size
  claim every id, is_hidden in result {
    if is_hidden { is_inside_run(lots, links, id) }
  }

  offspring = find_offspring(lots)
  List.filled_by(lots.size, id => {
    offspring[id] is :one(child)
      and links[id] is some(link)
      and links[child] is some(next)
      and next.previous == id
      and next.method.family() == link.method.family()
  })
}

// How many lots have this one as a parent.
type Offspring = zero | one(Int) | several

fn find_offspring(lots: [Lot]) -> List<Offspring> {
  proved require every id, lot in lots { lot.origin.has_parents_before(id) }
  claim result.size == lots.size
  claim every id, offspring in result { describes(offspring, lots, lots.size, id) }

  var found = List.filled(lots.size, Offspring.zero)
  for child, lot in lots {
    invariant every id, offspring in found { describes(offspring, lots, child, id) }

    match lot.origin {
      :founder => {}
      :selfed(parent) | :sibling_cross(parent) | :open(parent) =>
        found[parent] = found[parent].plus(child)
      :cross(seed, pollen) => {
        found[seed] = found[seed].plus(child)
        found[pollen] = found[pollen].plus(child)
      }
    }
  }

  found
}

fn Offspring.plus(self, child: Int) -> Offspring {
  if self is :zero { :one(child) } else { :several }
}

fn step_for(id: Int, lots: [Lot], links: [Link?], is_hidden: [Bool]) -> Step {
  proved require are_links_for(links, lots), hides_only_inside_runs(is_hidden, lots, links)
  claim tells_the_truth(lots, id, result)
  claim names_no_hidden_lot(result, is_hidden)
  claim hides_its_inner_lots(result, is_hidden)
  claim if result.is_inbred() {
    any link in links { link?.method is some(:inbreeding) }
  }

  last = links[id] else return match lots[id].origin {
    :founder => :founder
    :sibling_cross(parent) => :sibling_cross(parent)
    :open(seed) => :open(seed)
    :cross(seed, pollen) => :cross(seed, pollen)
    :selfed(_) => panic("a selfed lot has a link")
  }

  var made: List<Int> = [id], start = last.previous
  while is_hidden[start] {
    // The run grows backward a generation at a time, so its size is its count.
    invariant made.size > 0
      and made[0] == id
      and is_unbroken(lots, last.method.family(), start, made)
    invariant carries_on(links[made[made.size - 1]], start, last.method)

    made.push(start)
    start = (links[start] else panic("a hidden lot has a link")).previous
  }

  sibling_crosses = made.count(each => lots[each].origin is :sibling_cross(_))

  // A sibling cross by itself is drawn as a cross. With other generations it makes an inbred run.
  if sibling_crosses == 1 and made.size == 1 { return :sibling_cross(start) }
  method: Method = if sibling_crosses > 0 { :inbreeding } else { last.method }
  :run(Run { method, start, made, sibling_crosses })
}
