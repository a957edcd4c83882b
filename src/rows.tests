import ./helpers { Move }

fn rows_of(chart: Scheme, figures: [Figure]) -> Rows {
  arrange(chart, figures, figures.map(each => label.of(each.shape, chart)))
}

fn headings_to_x(rows: Str) -> List<Text> {
  chart = helpers.scheme_of(rows, "X")
  rows_of(chart, figure.tree_of(chart)).rows.map(row => row.heading)
}

test "there's a row for each season that has a lot to show" {
  expect headings_to_x("X") == ["Undated"]
  expect headings_to_x("A\nB,2018\nF1,2019 fall,A,B\nF2,2020,F1,self\nX,2021,F2,self")
    == ["2018", "2019 fall", "2021"]
  expect headings_to_x("A,2019 autumn\nX,2019 autumn,A,?") == ["2019 autumn"]
}

test "each lot is inside its season's row, and below its parents" (moves: List<Move>) {
  chart = helpers.scheme_of_rows(helpers.breed(moves), is_short: each(false, true))
  figures = figure.tree_of(chart)
  Rows { rows, ys, .. } = rows_of(chart, figures)
  expect rows.map(row => row.heading).is_sorted()
  for at, each in figures {
    if each.leads_to is some(next) {
      expect if each.side is :above { ys[at] < ys[next] } else { ys[at] <= ys[next] }
    }

    if each.shape is :lot(id) and chart.lots[id].season is some(made) {
      half = label.of(each.shape, chart).height / 2
      around = rows.filter(row => row.top < ys[at] - half and ys[at] + half < row.bottom)
      expect around.map(row => row.heading) == [made.label]
    }
  }
}

// The height of the box in which each lot is drawn in full, by its name.
fn heights_of(chart: Scheme) -> Map<Text, Int> {
  figures = figure.tree_of(chart)
  var heights = Map<Text, Int>()
  for at, y in rows_of(chart, figures).ys {
    if figures[at].shape is :lot(id) { heights[chart.lots[id].name] = y }
  }

  heights
}

test "an undated founder that's used twice in a season is above both of its offspring" {
  rows = "A\nB\nP,2020,B,?\n{each("Q,2020,P,A\nR,2020,A,?", "R,2020,A,?\nQ,2020,P,A")}\nX,2021,Q,R"
  heights = heights_of(helpers.scheme_of(rows, "X"))
  expect heights["A"] < heights["Q"] and heights["A"] < heights["R"]
}

test "however a season's lots are related, each is below its parents" (pairs: List<(u8, u8)>) {
  var rows = List.filled(4, helpers.Row { year: none, seed: none, pollen: none })
  for (seed, pollen) in pairs {
    rows.push(helpers.Row {
      year: 2020,
      seed: Int(seed) % rows.size,
      pollen: Int(pollen) % rows.size,
    })
  }

  // The next season's crosses bring every lot into the history.
  for id in 0..rows.size {
    rows.push(helpers.Row { year: 2021, seed: rows.size - 1, pollen: id })
  }

  chart = helpers.scheme_of_rows(rows)
  heights = heights_of(chart)
  for id, step in chart.steps {
    shown = step else continue
    for parent in shown.origin().parents() {
      expect heights[chart.lots[parent].name] < heights[chart.lots[id].name]
    }
  }
}
