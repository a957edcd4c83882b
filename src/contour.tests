// Compares contours with plain lists, which have an extent for each level from the lowest up.
type Extent = Int where 0 <= it <= 99
type Height = Int where 1 <= it <= 4
type Stretches = List<(Height, Extent)> where it.size > 0

fn plain(stretches: Stretches) -> List<Int> {
  stretches.flat_map(((height, extent)) => List<Int>.filled(height, extent)).reversed()
}

// The lowest level is 0.
fn built(stretches: Stretches) -> Contour {
  var contour = Contour.new(), top = 1 - plain(stretches).size
  for (height, extent) in stretches {
    contour.add_below(top, extent)
    top += height
  }

  contour
}

fn Contour.plain(self) -> List<Int> {
  var extents = List<Int>()
  for at in reverse 0..@stretches.size { extents.grow_to(1 - @stretches[at].top, @extent(at)) }
  extents
}

test "the widest pair is the largest sum on a level that both have" (a: Stretches, b: Stretches) {
  (left, right) = (plain(a), plain(b))
  sums = List.filled_by(min(left.size, right.size), up => left[up] + right[up])
  expect widest_pair(built(a), built(b)) == sums.max()
}

test "each near group hides the levels that it has" (first: Stretches, others: List<Stretches>) {
  var contour = built(first), model = plain(first)
  for reach, near in others {
    contour = in_front(built(near), contour, reach)
    shown = model[min(plain(near).size, model.size)..].map(extent => extent - reach)
    model = plain(near).map(extent => extent + reach) + shown
    expect contour.plain() == model
  }
}
