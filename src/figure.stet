// Turns a scheme into a tree of the figures to draw, with the chosen lot at its root.
//
// A lot is drawn in full where it's first used, and is repeated by name wherever else it's needed.
// That's what lets every cross have its seed parent on the left, even if the chart has both A × B
// and B × A, and it means that no two lines have to cross.
import ./pedigree { Origin }
import ./scheme { Scheme, Step }

part proofs/figure

// A cross or a run is named by the lot that it made.
pub type Shape = lot(Int) | repeat(Int) | unknown_pollen | cross(Int) | run(Int)

// Where a figure stands in relation to the one that it leads to.
pub type Side = left | above | right

// `leads_to` is the position of an earlier figure. Only the root has none.
pub data Figure { shape: Shape, leads_to: Int?, side: Side }

pub spec fn names(shape: Shape, lot: Int) -> Bool { shape is :lot(id) | :repeat(id) and id == lot }

// Whether a figure that leads to a cross is its seed parent on the left or its pollen on the right.
pub spec fn is_on_its_side(shape: Shape, side: Side, origin: Origin) -> Bool {
  match origin {
    :cross(seed, pollen) =>
      (side is :left and names(shape, seed)) or (side is :right and names(shape, pollen))
    :sibling_cross(parent) => side is :left | :right and names(shape, parent)
    :open(seed) =>
      (side is :left and names(shape, seed)) or (side is :right and shape is :unknown_pollen)
    :founder | :selfed(_) => false
  }
}

pub spec fn has_seed_parents_on_left(figures: [Figure], scheme: Scheme) -> Bool {
  every at, figure in figures {
    if figure.leads_to is some(next) {
      0 <= next < at
        and if figures[next].shape is :cross(id) {
          scheme.steps.get(id) is some(some(step))
            and is_on_its_side(figure.shape, figure.side, step.origin())
        }
    }
  }
}

// Whether `above` is what belongs straight above `shape`. A lot has its run or its cross there, and
// a run has the lot that was selfed or inbred, or the cross that was repeated.
pub spec fn belongs_above(above: Shape, shape: Shape, scheme: Scheme) -> Bool {
  :lot(id) | :run(id) = shape else return false
  some(some(step)) = scheme.steps.get(id) else return false
  if shape is :lot(_) and step is :run(_) { return above == :run(id) }
  match step.origin() {
    :founder => false
    :selfed(parent) => names(above, parent)
    :sibling_cross(_) | :open(_) | :cross(_, _) => above == :cross(id)
  }
}

pub spec fn has_input(figures: [Figure], at: Int, side: Side) -> Bool {
  any figure in figures { figure.leads_to == at and figure.side == side }
}

// Whether no two figures lead to the same one from the same side.
pub spec fn have_own_places(figures: [Figure]) -> Bool {
  every at, figure in figures {
    every earlier in 0..at {
      figures[earlier].leads_to != figure.leads_to or figures[earlier].side != figure.side
    }
  }
}

// Whether every figure has all that should lead to it, which for a cross is both parents.
pub spec fn has_every_input(figures: [Figure], scheme: Scheme) -> Bool {
  every at, figure in figures {
    match figure.shape {
      :cross(_) => has_input(figures, at, :left) and has_input(figures, at, :right)
      :run(_) => has_input(figures, at, :above)
      :lot(id) => scheme.steps.get(id) is some(some(:founder)) or has_input(figures, at, :above)
      :repeat(_) | :unknown_pollen => true
    }
  }
}

// Whether the chosen lot is the root, and what leads to a lot or a run is what made it.
pub spec fn follows_the_steps(figures: [Figure], scheme: Scheme) -> Bool {
  figures.size > 0 and every at, figure in figures {
    if figure.leads_to is some(next) {
      0 <= next < at
        and if figures[next].shape is not :cross(_) {
          figure.side is :above and belongs_above(figure.shape, figures[next].shape, scheme)
        }
    } else {
      at == 0 and figure.shape == :lot(pedigree.chosen_in(scheme.lots))
    }
  }
}

// Whether each lot that has a step is drawn in full just once, and no other lot is even repeated.
pub spec fn draws_each_lot_once(figures: [Figure], scheme: Scheme) -> Bool {
  (every id, step in scheme.steps {
    if step is not none { is_drawn(:lot(id), figures) }
  })
    and every at, figure in figures {
      (if figure.shape is :lot(id) | :repeat(id) { scheme.steps.get(id) is some(some(_)) })
        and if figure.shape is :lot(_) {
          every earlier in 0..at { figures[earlier].shape != figure.shape }
        }
    }
}

pub spec fn is_drawn(shape: Shape, figures: [Figure]) -> Bool {
  any figure in figures { figure.shape == shape }
}

pub spec fn is_chart_of(figures: [Figure], scheme: Scheme) -> Bool {
  has_seed_parents_on_left(figures, scheme)
    and has_every_input(figures, scheme)
    and have_own_places(figures)
    and follows_the_steps(figures, scheme)
    and draws_each_lot_once(figures, scheme)
}

pub fn tree_of(scheme: Scheme) -> List<Figure> {
  claim is_chart_of(result, scheme)

  first_users = find_first_users(scheme)
  root = Figure { shape: :lot(scheme.chosen()), leads_to: none, side: :above }
  var figures: List<Figure> = [root], at = 0
  while at < figures.size {
    // Each figure before `at` has been given its inputs once, and no later one has any yet.
    invariant is_tree_so_far(figures, at, scheme, first_users) and have_own_places(figures)

    spec earlier = figures
    match inputs_of(figures[at].shape, scheme, first_users) {
      :zero => {}
      :one(shape) => figures.push(Figure { shape, leads_to: at, side: :above })
      :two(seed, pollen) => {
        figures.push(Figure { shape: seed, leads_to: at, side: :left })
        figures.push(Figure { shape: pollen, leads_to: at, side: :right })
      }
    }

    proof inputs_extend_tree(earlier, figures, at, scheme, first_users)
    at += 1
  }

  proof whole_tree_is_right(figures, scheme, first_users)
  proof whole_tree_has_each_lot(figures, scheme, first_users)
  figures
}

type Inputs = zero | one(Shape) | two(seed: Shape, pollen: Shape)

fn inputs_of(shape: Shape, scheme: Scheme, first_users: [Int?]) -> Inputs {
  claim result == expected_inputs(shape, scheme, first_users)

  match shape {
    :repeat(_) | :unknown_pollen => :zero
    :lot(id) if scheme.step_of(id) is :run(_) => :one(:run(id))
    :lot(id) | :run(id) => match scheme.step_of(id).origin() {
      :founder => :zero
      :selfed(parent) => :one(shape_of_parent(parent, id, first_users))
      :sibling_cross(_) | :open(_) | :cross(_, _) => :one(:cross(id))
    }
    :cross(id) => match scheme.step_of(id).origin() {
      :sibling_cross(parent) => :two(shape_of_parent(parent, id, first_users), :repeat(parent))
      :open(seed) => :two(shape_of_parent(seed, id, first_users), :unknown_pollen)
      :cross(seed, pollen) =>
        :two(shape_of_parent(seed, id, first_users), shape_of_parent(pollen, id, first_users))
      :founder | :selfed(_) => panic("a cross has two parents")
    }
  }
}

fn shape_of_parent(parent: Int, child: Int, first_users: [Int?]) -> Shape {
  if first_users[parent] == child { :lot(parent) } else { :repeat(parent) }
}

// For each lot, the highest lot in the chart whose step names it. An undated founder is drawn
// beside that step, which puts it above all of its offspring.
fn find_first_users(scheme: Scheme) -> List<Int?> {
  claim are_users(result, scheme, 0)

  ranks = scheme.ranks()
  var first_users = List<Int?>.filled(scheme.lots.size, none)
  for id, step in reverse scheme.steps {
    invariant are_users(first_users, scheme, id + 1)

    shown = step else continue
    parents = shown.origin().parents()
    for at, parent in parents {
      invariant are_users(first_users, scheme, id + 1)
      invariant every done in parents[..at] { first_users.get(done) is some(some(_)) }

      if first_users[parent] is some(user) and ranks[user] < ranks[id] { continue }
      first_users[parent] = id
    }
  }

  first_users
}
