// Arranges the figures from left to right. Each cross is midway between its parents, which are as
// close as their own histories allow, as in Reingold and Tilford's layout for trees.
import ./figure { Figure }
import ./label { Label }

const gap = 20  // The least room between two histories.
const clearance = 4
const shortest_arm = 26  // This leaves room for the ♀ or ♂ beside a cross.

// The distance from a cross to each of its parents.
type Reach = Int where it > 0

data Span { left: Int, right: Int }

// The room that a figure and all that leads to it take up on each level, from the top down to
// `level`. Adding `shift` to a span measures it from the figure's center.
data Outline { spans: List<Span>, level: Int, shift: Int = 0 }

// Whether each figure at a side is wholly clear of the one that it leads to, on that side.
pub spec fn keeps_sides(figures: [Figure], labels: [Label], xs: [Int]) -> Bool {
  every at in 0..xs.size {
    if figures[at].leads_to is some(next) {
      0 <= next < at and match figures[at].side {
        :left => xs[at] + labels[at].half_width < xs[next] - labels[next].half_width
        :above => xs[at] == xs[next]
        :right => xs[at] - labels[at].half_width > xs[next] + labels[next].half_width
      }
    }
  }
}

// Returns each figure's center, measured from the root's.
pub fn arrange(figures: [Figure], labels: [Label], levels: [Int]) -> List<Int> {
  require labels.size == figures.size
  claim result.size == figures.size and keeps_sides(figures, labels, result)

  reaches = find_reaches(figures, labels, levels)
  var xs = List<Int>()
  for figure in figures {
    if figure.leads_to is some(next) {
      xs.push(match figure.side {
        :left => xs[next] - reaches[next]
        :above => xs[next]
        :right => xs[next] + reaches[next]
      })
    } else {
      xs.push(0)
    }
  }

  xs
}

// Whether the figure fits within the reach of the one that it leads to.
spec fn has_room(at: Int, figures: [Figure], labels: [Label], reaches: [Reach]) -> Bool {
  if figures[at].leads_to is some(next) {
    0 <= next < reaches.size and reaches[next] > labels[at].half_width + labels[next].half_width
  }
}

fn find_reaches(figures: [Figure], labels: [Label], levels: [Int]) -> List<Reach> {
  require labels.size == figures.size
  claim result.size == figures.size
  claim every at in 0..figures.size { has_room(at, figures, labels, result) }

  var reaches = List<Reach>.filled(figures.size, shortest_arm)

  // The outlines of what leads to each figure. Going backward finishes these before they're needed.
  var left_or_above = List<Outline?>.filled(figures.size, none)
  var right = List<Outline?>.filled(figures.size, none)
  for at, figure in reverse figures {
    half_width = labels[at].half_width
    var outline = left_or_above[at].take() else Outline { spans: [], level: levels[at] - 1 }
    outline.extend_to(levels[at])
    if right[at].take() is some(found) {
      var pollen = found
      pollen.extend_to(levels[at])
      reaches[at] = max(reaches[at], reach_between(outline, pollen, half_width))
      outline = joined(outline, pollen, reaches[at])
    } else {
      outline.set(0, Span { left: -half_width, right: half_width })
    }

    next = figure.leads_to else continue

    // A parent's whole box stays on its own side of the cross, even if it's on a higher level.
    reaches[next] = max(reaches[next], half_width + labels[next].half_width + clearance)
    if figure.side is :right { right[next] = outline } else { left_or_above[next] = outline }
  }

  reaches
}

// Adds the line that runs down from the figure, so that nothing is put in its way.
fn Outline.extend_to(edit self, level: Int) {
  @spans.grow_by(level - @level, Span { left: -@shift, right: -@shift })
  @level = level
}

// `up` counts levels from the outline's lowest.
fn Outline.get(self, up: Int) -> Span {
  span = @spans[@spans.size - 1 - up]
  Span { left: span.left + @shift, right: span.right + @shift }
}

fn Outline.set(edit self, up: Int, span: Span) {
  @spans[@spans.size - 1 - up] = Span { left: span.left - @shift, right: span.right - @shift }
}

fn reach_between(seed: Outline, pollen: Outline, cross_half_width: Int) -> Reach {
  var reach = max(seed.get(0).right, -pollen.get(0).left) + shortest_arm + cross_half_width
  for up in 1..min(seed.spans.size, pollen.spans.size) {
    reach = max(reach, (seed.get(up).right + gap - pollen.get(up).left).ceil_div(2))
  }

  reach
}

// This reuses the taller outline, so that a long line of crosses isn't copied at each one.
fn joined(take seed: Outline, take pollen: Outline, reach: Reach) -> Outline {
  seed.shift -= reach
  pollen.shift += reach
  if seed.spans.size >= pollen.spans.size { widened(seed, pollen) } else { widened(pollen, seed) }
}

fn widened(take taller: Outline, shorter: Outline) -> Outline {
  for up in 0..shorter.spans.size {
    (a, b) = (taller.get(up), shorter.get(up))
    taller.set(up, Span { left: min(a.left, b.left), right: max(a.right, b.right) })
  }

  taller
}
