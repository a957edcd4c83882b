// Arranges the figures from left to right. Each cross is midway between its parents, which are as
// close as their own histories allow, as in Reingold and Tilford's layout for trees.
import ./contour { Contour }
import ./figure { Figure }
import ./label { Label }

const gap = 20  // The least room between two histories.
const clearance = 4
const shortest_arm = 26  // This leaves room for the ♀ or ♂ beside a cross.

// The distance from a cross to each of its parents.
type Reach = Int where it > 0

// The room that a figure and all that leads to it take up, from their top down to `level`.
data Silhouette { left: Contour = Contour.new(), right: Contour = Contour.new(), level: Int }

// Whether each figure at a side is wholly clear of the one that it leads to, on that side.
pub spec fn keeps_sides(figures: [Figure], labels: [Label], xs: [Int]) -> Bool {
  every at in 0..xs.size {
    if figures[at].leads_to is some(next) {
      0 <= next < at and match figures[at].side {
        :left => xs[at] + labels[at].half_width < xs[next] - labels[next].half_width
        :above => xs[at] == xs[next]
        :right => xs[at] - labels[at].half_width > xs[next] + labels[next].half_width
      }
    }
  }
}

// Returns each figure's center, measured from the root's.
pub fn arrange(figures: [Figure], labels: [Label], levels: [Int]) -> List<Int> {
  require labels.size == figures.size
  claim result.size == figures.size and keeps_sides(figures, labels, result)

  reaches = find_reaches(figures, labels, levels)
  var xs = List<Int>()
  for figure in figures {
    if figure.leads_to is some(next) {
      xs.push(match figure.side {
        :left => xs[next] - reaches[next]
        :above => xs[next]
        :right => xs[next] + reaches[next]
      })
    } else {
      xs.push(0)
    }
  }

  xs
}

// Whether the figure fits within the reach of the one that it leads to.
spec fn has_room(at: Int, figures: [Figure], labels: [Label], reaches: [Reach]) -> Bool {
  if figures[at].leads_to is some(next) {
    0 <= next < reaches.size and reaches[next] > labels[at].half_width + labels[next].half_width
  }
}

fn find_reaches(figures: [Figure], labels: [Label], levels: [Int]) -> List<Reach> {
  require labels.size == figures.size
  claim result.size == figures.size
  claim every at in 0..figures.size { has_room(at, figures, labels, result) }

  var reaches = List<Reach>.filled(figures.size, shortest_arm)

  // The silhouettes of what leads to each figure. Going backward finishes these before they're
  // needed.
  var left_or_above = List<Silhouette?>.filled(figures.size, none)
  var right = List<Silhouette?>.filled(figures.size, none)
  for at, figure in reverse figures {
    half_width = labels[at].half_width
    var silhouette = left_or_above[at].take() else Silhouette { level: levels[at] - 1 }
    if right[at].take() is some(found) {
      var pollen = found
      silhouette.extend_to(levels[at], 0)
      pollen.extend_to(levels[at], 0)
      reaches[at] = max(reaches[at], reach_between(silhouette, pollen, half_width))
      silhouette = joined(silhouette, pollen, reaches[at])
    } else {
      silhouette.extend_to(levels[at] - 1, 0)
      silhouette.extend_to(levels[at], half_width)
    }

    next = figure.leads_to else continue

    // A parent's whole box stays on its own side of the cross, even if it's on a higher level.
    reaches[next] = max(reaches[next], half_width + labels[next].half_width + clearance)
    if figure.side is :right { right[next] = silhouette } else { left_or_above[next] = silhouette }
  }

  reaches
}

// Adds a box, or with no width the line that runs down from one, so that nothing is put in its way.
fn Silhouette.extend_to(edit self, level: Int, half_width: Int) {
  require level >= @level

  if level == @level { return }
  @left.add_below(@level + 1, half_width)
  @right.add_below(@level + 1, half_width)
  @level = level
}

fn reach_between(seed: Silhouette, pollen: Silhouette, cross_half_width: Int) -> Reach {
  beside_cross = max(seed.right.lowest(), pollen.left.lowest()) + shortest_arm + cross_half_width
  max(beside_cross, (contour.widest_pair(seed.right, pollen.left) + gap).ceil_div(2))
}

fn joined(take seed: Silhouette, take pollen: Silhouette, reach: Reach) -> Silhouette {
  Silhouette {
    left: contour.in_front(take seed.left, take pollen.left, reach),
    right: contour.in_front(take pollen.right, take seed.right, reach),
    level: seed.level,
  }
}
