// Terms and lemmas that the proof of `tree_of` uses, and that its claims don't.
part of figure

spec fn expected_parent(parent: Int, child: Int, first_users: [Int?]) -> Shape {
  if first_users.get(parent) is some(some(user)) and user == child {
    :lot(parent)
  } else {
    :repeat(parent)
  }
}

// This is `inputs_of`, with an answer for every shape.
spec fn expected_inputs(shape: Shape, scheme: Scheme, first_users: [Int?]) -> Inputs {
  :lot(id) | :run(id) | :cross(id) = shape else return :zero
  some(some(step)) = scheme.steps.get(id) else return :zero
  if shape is :lot(_) and step is :run(_) { return :one(:run(id)) }
  match step.origin() {
    :founder => :zero
    :selfed(parent) => :one(expected_parent(parent, id, first_users))
    _ if shape is not :cross(_) => :one(:cross(id))
    :sibling_cross(parent) => :two(expected_parent(parent, id, first_users), :repeat(parent))
    :open(seed) => :two(expected_parent(seed, id, first_users), :unknown_pollen)
    :cross(seed, pollen) =>
      :two(expected_parent(seed, id, first_users), expected_parent(pollen, id, first_users))
  }
}

spec fn Inputs.on(self, side: Side) -> Shape? {
  match (self, side) {
    (:one(shape), :above) | (:two(shape, _), :left) | (:two(_, shape), :right) => shape
    else => none
  }
}

// Whether the scheme has a step of the kind that the shape stands for.
spec fn is_in_scheme(shape: Shape, scheme: Scheme) -> Bool {
  match shape {
    :lot(id) | :repeat(id) => scheme.steps.get(id) is some(some(_))
    :run(id) => scheme.steps.get(id) is some(some(:run(_)))
    :cross(id) => scheme.steps.get(id) is some(some(step))
      and step.origin() is :sibling_cross(_) | :open(_) | :cross(_, _)
    :unknown_pollen => true
  }
}

// Whether the first `done` figures have their inputs, and no others have any.
spec fn is_tree_so_far(figures: [Figure], done: Int, scheme: Scheme, first_users: [Int?]) -> Bool {
  0 <= done <= figures.size
    and figures.size > 0
    and (every at, figure in figures {
      is_in_scheme(figure.shape, scheme)
        and if figure.leads_to is some(next) {
          0 <= next < min(at, done)
            and expected_inputs(figures[next].shape, scheme, first_users).on(figure.side)
              == figure.shape
        } else {
          at == 0 and figure.shape == :lot(pedigree.chosen_in(scheme.lots))
        }
    })
    and every at in 0..done {
      every side: Side {
        if expected_inputs(figures[at].shape, scheme, first_users).on(side) is not none {
          has_input(figures, at, side)
        }
      }
    }
}

proof fn whole_tree_is_right(figures: [Figure], scheme: Scheme, first_users: [Int?]) {
  require is_tree_so_far(figures, figures.size, scheme, first_users)
  claim has_seed_parents_on_left(figures, scheme)
  claim has_every_input(figures, scheme)
  claim follows_the_steps(figures, scheme)
}

spec fn Inputs.figures(self, at: Size) -> [Figure] {
  match self {
    :zero => []
    :one(shape) => [Figure { shape, leads_to: at, side: :above }]
    :two(seed, pollen) => [
      Figure { shape: seed, leads_to: at, side: :left },
      Figure { shape: pollen, leads_to: at, side: :right },
    ]
  }
}

proof fn inputs_extend_tree(
  earlier: [Figure],
  figures: [Figure],
  at: Size,
  scheme: Scheme,
  first_users: [Int?],
) {
  require is_tree_so_far(earlier, at, scheme, first_users), at < earlier.size
  require figures == earlier + expected_inputs(earlier[at].shape, scheme, first_users).figures(at)
  claim is_tree_so_far(figures, at + 1, scheme, first_users)

  spec inputs = expected_inputs(earlier[at].shape, scheme, first_users)

  prove every side: Side {
    if inputs.on(side) is some(shape) { is_in_scheme(shape, scheme) }
  }
}

spec fn is_used_by(id: Int, user: Int, scheme: Scheme) -> Bool {
  scheme.steps.get(user) is some(some(step)) and step.origin().has_parent(id)
}

// Whether each lot that a step from `from` on names has a user, whose step does name it.
spec fn are_users(users: [Int?], scheme: Scheme, from: Int) -> Bool {
  users.size == scheme.steps.size and every id, found in users {
    if found is some(user) {
      is_used_by(id, user, scheme)
    } else {
      every user in from..users.size { not is_used_by(id, user, scheme) }
    }
  }
}

proof fn users_are_later(id: Int, user: Int, scheme: Scheme) {
  require is_used_by(id, user, scheme)
  claim 0 <= id < user
}

proof fn whole_tree_has_each_lot(figures: [Figure], scheme: Scheme, first_users: [Int?]) {
  require is_tree_so_far(figures, figures.size, scheme, first_users), have_own_places(figures)
  require are_users(first_users, scheme, 0)
  claim draws_each_lot_once(figures, scheme)

  prove every id, step in scheme.steps {
    if step is not none { is_drawn(:lot(id), figures) }
  } by {
    lot_is_drawn(id, figures, scheme, first_users)
  }

  prove every at, figure in figures {
    every earlier in 0..at {
      if figure.shape is :lot(_) { figures[earlier].shape != figure.shape }
    }
  } by {
    shapes_differ(earlier, at, figures, scheme, first_users)
  }
}

proof fn input_is_drawn(
  shape: Shape,
  side: Side,
  figures: [Figure],
  scheme: Scheme,
  first_users: [Int?],
) {
  require is_tree_so_far(figures, figures.size, scheme, first_users)
  claim if is_drawn(shape, figures)
      and expected_inputs(shape, scheme, first_users).on(side) is some(input) {
    is_drawn(input, figures)
  }
}

// A lot is drawn because its first user is.
proof fn lot_is_drawn(id: Size, figures: [Figure], scheme: Scheme, first_users: [Int?]) {
  require is_tree_so_far(figures, figures.size, scheme, first_users),
    are_users(first_users, scheme, 0)
  require id < scheme.steps.size, scheme.steps[id] is not none
  claim is_drawn(:lot(id), figures)
  decreases scheme.steps.size - id

  if id == pedigree.chosen_in(scheme.lots) {
    prove figures[0].shape == :lot(id)
  } else if first_users[id] is some(user) {
    users_are_later(id, user, scheme)
    lot_is_drawn(user, figures, scheme, first_users)
    input_is_drawn(:lot(user), :above, figures, scheme, first_users)
    input_is_drawn(:run(user), :above, figures, scheme, first_users)
    input_is_drawn(:cross(user), :left, figures, scheme, first_users)
    input_is_drawn(:cross(user), :right, figures, scheme, first_users)
  }
}

// Two figures with the same shape would have to lead to another two, and so on down to the root.
proof fn shapes_differ(a: Int, b: Int, figures: [Figure], scheme: Scheme, first_users: [Int?]) {
  require is_tree_so_far(figures, figures.size, scheme, first_users), have_own_places(figures)
  require are_users(first_users, scheme, 0), 0 <= a < b < figures.size
  claim figures[a].shape != figures[b].shape or figures[a].shape is :repeat(_) | :unknown_pollen
  decreases b

  if figures[a].shape != figures[b].shape or figures[a].shape is :repeat(_) | :unknown_pollen {
    return
  }

  if figures[b].shape is :lot(id) and first_users[id] is some(user) {
    users_are_later(id, user, scheme)
  }

  if figures[a].leads_to is some(after_a) and figures[b].leads_to is some(after_b) {
    prove figures[after_a].shape == figures[after_b].shape and figures[a].side == figures[b].side
    shapes_differ(min(after_a, after_b), max(after_a, after_b), figures, scheme, first_users)
  }
}
