import ./helpers { Move }

data Area { left: Int, right: Int, top: Int, bottom: Int }

fn overlap(a: Area, b: Area) -> Bool {
  a.left <= b.right and b.left <= a.right and a.top <= b.bottom and b.top <= a.bottom
}

fn Layout.area_of(self, at: Int) -> Area {
  Label { half_width, height, .. } = @labels[at]
  (x, y) = (@xs[at], @ys[at])
  Area { left: x - half_width, right: x + half_width, top: y - height / 2, bottom: y + height / 2 }
}

// The line from a figure goes down, and then across to the next one.
fn Layout.line_from(self, at: Int, next: Int) -> List<Area> {
  (x, next_x, y, next_y) = (@xs[at], @xs[next], @ys[at], @ys[next])
  [
    Area { left: x, right: x, top: y, bottom: next_y },
    Area { left: min(x, next_x), right: max(x, next_x), top: next_y, bottom: next_y },
  ]
}

fn with_each_option(moves: [Move]) -> Layout {
  chart = helpers.scheme_of_rows(helpers.breed(moves), is_short: each(false, true))
  of(chart, if each(false, true) { makeup.of(chart) } else { none })
}

test "no figure is covered by another, or by a line that isn't its own" (moves: List<Move>) {
  layout = with_each_option(moves)
  areas = List.filled_by(layout.figures.size, at => layout.area_of(at))
  for at, each in layout.figures {
    expect not areas[..at].any(other => overlap(other, areas[at]))
    next = each.leads_to else continue
    for part in layout.line_from(at, next) {
      for other, area in areas {
        if overlap(part, area) { expect other == at or other == next }
      }
    }
  }
}

test "lines meet only at a figure that they share" (moves: List<Move>) {
  layout = with_each_option(moves)
  var earlier = List<(Int, Int, Area)>()
  for at, each in layout.figures {
    next = each.leads_to else continue
    for part in layout.line_from(at, next) {
      for (from, to, other) in earlier {
        if overlap(part, other) { expect from == at or from == next or to == next }
      }

      earlier.push((at, next, part))
    }
  }
}

test "crosses to new founders on alternate sides make a narrow chart" {
  var text = "L0\n"
  for n in 1..=20 {
    text.add(
      if n % 2 == 0 { "L{n},{2000 + n},L{n - 1},P{n}" } else { "L{n},{2000 + n},P{n},L{n - 1}" }
    )
    text.add("\nP{n}\n")
  }

  expect of(helpers.scheme_of(text, "L20")).xs.all(x => x.abs() < 200)
}

test "a parent with a long name doesn't hang over its cross" {
  name = "Aunt Ruby's German Green"
  parents = each("{name},B", "B,{name}")
  layout = of(helpers.scheme_of("{name},2019\nB\nX,2020,{parents}", "X"))
  expect layout.figures[1].shape is :cross(_)
  expect layout.area_of(2).right < layout.area_of(1).left
  expect layout.area_of(3).left > layout.area_of(1).right
}
