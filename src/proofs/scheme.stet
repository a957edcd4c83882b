// Terms that the proof of `condense` uses, and that its claims don't.
part of scheme

spec fn is_link_for(link: Link?, origin: Origin) -> Bool {
  if link is some(found) {
    is_generation(origin, found.method, found.previous)
      and not (found.method is :backcross(recurrent, _) and recurrent == found.previous)
  } else {
    origin is not :selfed(_)
  }
}

spec fn are_links_for(links: [Link?], lots: [Lot]) -> Bool {
  links.size == lots.size and every id, link in links { is_link_for(link, lots[id].origin) }
}

// Whether the lot's one use is as the previous generation of a run that made it too.
spec fn is_inside_run(lots: [Lot], links: [Link?], id: Int) -> Bool {
  links[id] is some(link)
    and id < lots.size - 1
    and not has_two_offspring(lots, id)
    and every child, lot in lots {
      if lot.origin.has_parent(id) {
        links[child] is some(next) and next.method == link.method and next.previous == id
      }
    }
}

spec fn hides_only_inside_runs(is_hidden: [Bool], lots: [Lot], links: [Link?]) -> Bool {
  is_hidden.size == lots.size and every id in 0..lots.size {
    if is_hidden[id] { is_inside_run(lots, links, id) }
  }
}

spec fn names_no_hidden_lot(step: Step, is_hidden: [Bool]) -> Bool {
  every id in 0..is_hidden.size {
    if step.origin().has_parent(id) { not is_hidden[id] }
  }
}

spec fn describes(offspring: Offspring, lots: [Lot], done: Int, id: Int) -> Bool {
  match offspring {
    :zero => every child in 0..done { not lots[child].origin.has_parent(id) }
    :one(only) => id < only < done
      and every child in 0..done { lots[child].origin.has_parent(id) == (child == only) }
    :several => true
  }
}
