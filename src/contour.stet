// One side of a group of figures: how far out from the group's center it reaches on each level.

// This begins at level `top`, and lasts until the next one. So a long line is just one stretch.
data Stretch { top: Int, extent: Int }

// The stretches are from the top down, and `shift` has to be added to each extent.
pub type Contour { stretches: Deque<Stretch>, shift: Int }

pub fn Contour.new() -> Contour { Contour { stretches: Deque(), shift: 0 } }

pub fn Contour.add_below(edit self, top: Int, extent: Int) {
  @stretches.push_back(Stretch { top, extent: extent - @shift })
}

fn Contour.add_above(edit self, top: Int, extent: Int) {
  @stretches.push_front(Stretch { top, extent: extent - @shift })
}

fn Contour.extent(self, at: Int) -> Int { @stretches[at].extent + @shift }

// The extent on the lowest level.
pub fn Contour.lowest(self) -> Int { @extent(@stretches.size - 1) }

// The most that two contours' extents add up to on any one level. They end on the same level.
pub fn widest_pair(a: Contour, b: Contour) -> Int {
  var widest = a.lowest() + b.lowest(), in_a = a.stretches.size - 1, in_b = b.stretches.size - 1
  while in_a >= 0 and in_b >= 0 {
    widest = max(widest, a.extent(in_a) + b.extent(in_b))
    (top_a, top_b) = (a.stretches[in_a].top, b.stretches[in_b].top)
    if top_a >= top_b { in_a -= 1 }
    if top_b >= top_a { in_b -= 1 }
  }

  widest
}

// Joins the same side of two groups, whose centers are each `reach` from the new one. The far group
// only shows where it's the taller.
pub fn in_front(take near: Contour, take far: Contour, reach: Int) -> Contour {
  near.shift += reach
  far.shift -= reach
  near_top = near.stretches[0].top
  while far.stretches.last() is some(hidden) and hidden.top >= near_top { far.stretches.pop_back() }

  // The shorter list is the one to copy, or a long line of crosses would be copied at each one.
  if far.stretches.size <= near.stretches.size {
    for at in reverse 0..far.stretches.size {
      near.add_above(far.stretches[at].top, far.extent(at))
    }

    near
  } else {
    for at, stretch in near.stretches { far.add_below(stretch.top, near.extent(at)) }
    far
  }
}
