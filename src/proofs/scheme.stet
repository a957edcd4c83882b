// Terms and lemmas that the proof of `condense` uses, and that its claims don't.
part of scheme

spec fn is_link_for(link: Link?, origin: Origin) -> Bool {
  if link is some(found) {
    is_generation(origin, found.method, found.previous)
      and (found.method is :inbreeding) == (origin is :sibling_cross(_))
      and not (found.method is :backcross(recurrent, _) and recurrent == found.previous)
  } else {
    origin is not :selfed(_)
  }
}

spec fn are_links_for(links: [Link?], lots: [Lot]) -> Bool {
  links.size == lots.size and every id, link in links { is_link_for(link, lots[id].origin) }
}

// Whether the link is from `previous`, and can be in one run with a generation of this method.
spec fn carries_on(link: Link?, previous: Int, method: Method) -> Bool {
  link is some(next) and next.previous == previous and next.method.family() == method.family()
}

// Whether the lot's one use is as the previous generation of a run that made it too.
spec fn is_inside_run(lots: [Lot], links: [Link?], id: Int) -> Bool {
  links[id] is some(link)
    and id < pedigree.chosen_in(lots)
    and not has_two_offspring(lots, id)
    and every child, lot in lots {
      if lot.origin.has_parent(id) { carries_on(links[child], id, link.method) }
    }
}

spec fn hides_only_inside_runs(is_hidden: [Bool], lots: [Lot], links: [Link?]) -> Bool {
  is_hidden.size == lots.size and every id in 0..lots.size {
    if is_hidden[id] { is_inside_run(lots, links, id) }
  }
}

spec fn names_no_hidden_lot(step: Step, is_hidden: [Bool]) -> Bool {
  every id in 0..is_hidden.size {
    if step.origin().has_parent(id) { not is_hidden[id] }
  }
}

spec fn describes(offspring: Offspring, lots: [Lot], done: Int, id: Int) -> Bool {
  match offspring {
    :zero => every child in 0..done { not lots[child].origin.has_parent(id) }
    :one(only) => id < only < done
      and every child in 0..done { lots[child].origin.has_parent(id) == (child == only) }
    :several => true
  }
}

spec fn is_folding(steps: [Step?], lots: [Lot]) -> Bool {
  steps.size == lots.size
    and lots.size > 0
    and pedigree.are_ancestors_of_last(lots)
    and (every id, lot in lots { lot.origin.has_parents_before(id) })
    and every id in 0..steps.size {
      if steps[id] is some(step) {
        tells_the_truth(lots, id, step)
          and counts_only_hidden_lots(step, steps)
          and every parent in 0..steps.size {
            if step.origin().has_parent(parent) { steps[parent] is not none }
          }
      } else {
        id < pedigree.chosen_in(lots)
          and not has_two_offspring(lots, id)
          and lots[id].origin is not :open(_)
      }
    }
}

spec fn hides_its_inner_lots(step: Step, is_hidden: [Bool]) -> Bool {
  if step is :run(run) {
    every at in 1..run.made.size { is_hidden.get(run.made[at]) == true }
  }
}

spec fn is_step_of(id: Int, step: Step?, lots: [Lot], is_hidden: [Bool]) -> Bool {
  0 <= id < lots.size
    and is_hidden.size == lots.size
    and if step is some(shown) {
      not is_hidden[id]
        and tells_the_truth(lots, id, shown)
        and names_no_hidden_lot(shown, is_hidden)
        and hides_its_inner_lots(shown, is_hidden)
    } else {
      is_hidden[id]
        and id < pedigree.chosen_in(lots)
        and not has_two_offspring(lots, id)
        and lots[id].origin is not :open(_)
    }
}

proof fn steps_are_a_folding(steps: [Step?], lots: [Lot], is_hidden: [Bool]) {
  require steps.size == lots.size, lots.size > 0, pedigree.are_ancestors_of_last(lots)
  require every id, lot in lots { lot.origin.has_parents_before(id) }
  require every id, step in steps { is_step_of(id, step, lots, is_hidden) }
  claim is_folding(steps, lots)
}

proof fn one_step_accounts_for_each(steps: [Step?], lots: [Lot]) {
  require is_folding(steps, lots)
  claim accounts_for_each_lot_once(steps)

  prove every id in 0..steps.size {
    any owner in 0..steps.size { accounts_for(steps, owner, id) }
  } by {
    some_step_accounts_for(id, steps, lots)
  }

  prove every id in 0..steps.size {
    every owner in 0..steps.size {
      every other in 0..steps.size {
        if accounts_for(steps, owner, id) and accounts_for(steps, other, id) { owner == other }
      }
    }
  } by {
    one_step_accounts_for(id, owner, other, steps, lots)
  }
}

// A hidden lot belongs to the same run as its only offspring.
proof fn some_step_accounts_for(id: Int, steps: [Step?], lots: [Lot]) {
  require is_folding(steps, lots), 0 <= id < steps.size
  claim any owner in 0..steps.size { accounts_for(steps, owner, id) }
  decreases steps.size - id

  if steps[id] is not none { return }

  prove every child in id + 1..lots.size {
    if lots[child].origin.has_parent(id) {
      any owner in 0..steps.size { accounts_for(steps, owner, id) }
    }
  } by {
    some_step_accounts_for(child, steps, lots)
    prove every owner in 0..steps.size {
      if accounts_for(steps, owner, child) { accounts_for(steps, owner, id) }
    } by {
      hidden_parent_is_in_run(id, child, owner, steps, lots)
    }
  }
}

proof fn hidden_parent_is_in_run(id: Int, child: Int, owner: Int, steps: [Step?], lots: [Lot]) {
  require is_folding(steps, lots), 0 <= id < child < steps.size, steps[id] is none
  require lots[child].origin.has_parent(id), accounts_for(steps, owner, child)
  claim accounts_for(steps, owner, id)
}

proof fn one_step_accounts_for(id: Int, owner: Int, other: Int, steps: [Step?], lots: [Lot]) {
  require is_folding(steps, lots), 0 <= id < steps.size
  require accounts_for(steps, owner, id), accounts_for(steps, other, id)
  claim owner == other
  decreases steps.size - id

  if steps[id] is none
      and steps[owner] is some(:run(a))
      and a.made.find(id) is some(in_a)
      and steps[other] is some(:run(b))
      and b.made.find(id) is some(in_b) {
    prove in_a > 0 and in_b > 0
    prove lots[a.made[in_a - 1]].origin.has_parent(id)
      and lots[b.made[in_b - 1]].origin.has_parent(id)
    one_step_accounts_for(a.made[in_a - 1], owner, other, steps, lots)
  }
}

// The step that accounts for a shown lot's offspring has to name that lot.
proof fn shown_lots_are_named(steps: [Step?], lots: [Lot]) {
  require is_folding(steps, lots)
  claim every id in 0..steps.size - 1 {
    if steps[id] is not none { is_named_later(id, steps) }
  }

  prove every id in 0..steps.size {
    every child in 0..steps.size {
      if steps[id] is not none and lots[child].origin.has_parent(id) { is_named_later(id, steps) }
    }
  } by {
    some_step_accounts_for(child, steps, lots)
    prove every owner in 0..steps.size {
      if steps[id] is not none
          and lots[child].origin.has_parent(id)
          and accounts_for(steps, owner, child) {
        owner > id and steps[owner] is some(step) and step.origin().has_parent(id)
      }
    } by {
      shown_parent_is_named(id, child, owner, steps, lots)
    }
  }
}

proof fn shown_parent_is_named(id: Int, child: Int, owner: Int, steps: [Step?], lots: [Lot]) {
  require is_folding(steps, lots),
    0 <= id < steps.size,
    0 <= child < steps.size,
    steps[id] is not none
  require lots[child].origin.has_parent(id), accounts_for(steps, owner, child)
  claim owner > id and steps[owner] is some(step) and step.origin().has_parent(id)

  if steps[owner] is some(:run(run)) and run.made.find(child) is some(at) {
    prove every inner in 0..run.made.size { run.made[inner] <= owner }
  }
}
