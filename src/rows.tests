import ./helpers { Move }

fn rows_of(chart: Scheme, figures: [Figure]) -> Rows {
  arrange(chart, figures, figures.map(each => label.of(each.shape, chart)))
}

fn headings_to_x(rows: Str) -> List<Text> {
  chart = helpers.scheme_of(rows, "X")
  rows_of(chart, figure.tree_of(chart)).rows.map(row => row.heading)
}

test "there's a row for each season that has a lot to show" {
  expect headings_to_x("X") == ["Undated"]
  expect headings_to_x("A\nB,2018\nF1,2019 fall,A,B\nF2,2020,F1,self\nX,2021,F2,self")
    == ["2018", "2019 fall", "2021"]
  expect headings_to_x("A,2019 autumn\nX,2019 autumn,A,?") == ["2019 autumn"]
}

test "each lot is inside its season's row, and below its parents" (moves: List<Move>) {
  chart = helpers.scheme_of_rows(helpers.breed(moves))
  figures = figure.tree_of(chart)
  Rows { rows, ys, .. } = rows_of(chart, figures)
  expect rows.map(row => row.heading).is_sorted()
  for at, each in figures {
    if each.leads_to is some(next) {
      expect if each.side is :above { ys[at] < ys[next] } else { ys[at] <= ys[next] }
    }

    if each.shape is :lot(id) and chart.lots[id].season is some(made) {
      half = label.of(each.shape, chart).height / 2
      around = rows.filter(row => row.top < ys[at] - half and ys[at] + half < row.bottom)
      expect around.map(row => row.heading) == [made.label]
    }
  }
}
