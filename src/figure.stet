// Turns a scheme into a tree of the figures to draw, with the chosen lot at its root.
//
// A lot is drawn in full where it's first used, and is repeated by name wherever else it's needed.
// That's what lets every cross have its seed parent on the left, even if the chart has both A × B
// and B × A, and it means that no two lines have to cross.
import ./pedigree { Origin }
import ./scheme { Scheme, Step }

// A cross or a run is named by the lot that it made.
pub type Shape = lot(Int) | repeat(Int) | unknown_pollen | cross(Int) | run(Int)

// Where a figure stands in relation to the one that it leads to.
pub type Side = left | above | right

// `leads_to` is the position of an earlier figure. Only the root has none.
pub data Figure { shape: Shape, leads_to: Int?, side: Side }

pub spec fn names(shape: Shape, lot: Int) -> Bool { shape is :lot(id) | :repeat(id) and id == lot }

// Whether a figure that leads to a cross is its seed parent on the left or its pollen on the right.
pub spec fn is_on_its_side(shape: Shape, side: Side, origin: Origin) -> Bool {
  match origin {
    :cross(seed, pollen) =>
      (side is :left and names(shape, seed)) or (side is :right and names(shape, pollen))
    :open(seed) =>
      (side is :left and names(shape, seed)) or (side is :right and shape is :unknown_pollen)
    :founder | :selfed(_) => false
  }
}

pub spec fn has_seed_parents_on_left(figures: [Figure], scheme: Scheme) -> Bool {
  every at, figure in figures {
    if figure.leads_to is some(next) {
      0 <= next < at
        and if figures[next].shape is :cross(id) {
          scheme.steps.get(id) is some(some(step))
            and is_on_its_side(figure.shape, figure.side, step.origin())
        }
    }
  }
}

pub fn tree_of(scheme: Scheme) -> List<Figure> {
  claim has_seed_parents_on_left(result, scheme)

  first_users = find_first_users(scheme)
  root = Figure { shape: :lot(scheme.lots.size - 1), leads_to: none, side: :above }
  var figures: List<Figure> = [root], at = 0
  while at < figures.size {
    match inputs_of(figures[at].shape, scheme, first_users) {
      :zero => {}
      :one(shape) => figures.push(Figure { shape, leads_to: at, side: :above })
      :two(seed, pollen) => {
        figures.push(Figure { shape: seed, leads_to: at, side: :left })
        figures.push(Figure { shape: pollen, leads_to: at, side: :right })
      }
    }

    at += 1
  }

  figures
}

type Inputs = zero | one(Shape) | two(seed: Shape, pollen: Shape)

fn inputs_of(shape: Shape, scheme: Scheme, first_users: [Int?]) -> Inputs {
  match shape {
    :repeat(_) | :unknown_pollen => :zero
    :lot(id) if scheme.step_of(id) is :run(_) => :one(:run(id))
    :lot(id) | :run(id) => match scheme.step_of(id).origin() {
      :founder => :zero
      :selfed(parent) => :one(shape_of_parent(parent, id, first_users))
      :open(_) | :cross(_, _) => :one(:cross(id))
    }
    :cross(id) => match scheme.step_of(id).origin() {
      :open(seed) => :two(shape_of_parent(seed, id, first_users), :unknown_pollen)
      :cross(seed, pollen) => :two(
        shape_of_parent(seed, id, first_users),
        if pollen == seed { :repeat(pollen) } else { shape_of_parent(pollen, id, first_users) },
      )
      :founder | :selfed(_) => panic("a cross has two parents")
    }
  }
}

fn shape_of_parent(parent: Int, child: Int, first_users: [Int?]) -> Shape {
  if first_users[parent] == child { :lot(parent) } else { :repeat(parent) }
}

// For each lot, the earliest lot whose step names it.
fn find_first_users(scheme: Scheme) -> List<Int?> {
  var first_users = List<Int?>.filled(scheme.lots.size, none)
  for id, step in reverse scheme.steps {
    shown = step else continue
    for parent in shown.origin().parents() { first_users[parent] = id }
  }

  first_users
}
