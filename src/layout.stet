// Gives each of a scheme's figures its place on the chart.
import ./columns
import ./figure { Figure }
import ./label { Label }
import ./makeup { Makeup }
import ./rows { Row }
import ./scheme { Scheme }

// `labels`, `xs` and `ys` have an item for each figure. An x and a y are the figure's center.
pub data Layout {
  figures: List<Figure>,
  labels: List<Label>,
  xs: List<Int>,
  ys: List<Int>,
  rows: List<Row>,
}

pub spec fn Layout.keeps_sides(self) -> Bool {
  @xs.size == @figures.size
    and @labels.size == @figures.size
    and columns.keeps_sides(@figures, @labels, @xs)
}

pub fn of(scheme: Scheme, makeup: Makeup? = none) -> Layout {
  // Each cross has its seed parent, further left, and its pollen parent, further right.
  claim figure.is_chart_of(result.figures, scheme)
  claim result.keeps_sides()

  figures = figure.tree_of(scheme)
  labels = figures.map(each => label.of(each.shape, scheme, makeup))
  down = rows.arrange(scheme, figures, labels)
  xs = columns.arrange(figures, labels, down.levels)
  Layout { figures, labels, xs, ys: down.ys, rows: down.rows }
}
