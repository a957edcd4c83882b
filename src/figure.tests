import ./helpers { Move }

// Writes the tree as an expression, with a * after each repeat.
fn written(chart: Scheme, figures: [Figure], at: Int) -> Text {
  inputs = List
    .filled_by(figures.size, input => input)
    .filter(input => figures[input].leads_to == at)
    .sorted_by(input => Int(figures[input].side))
    .map(input => written(chart, figures, input))
    .join(" × ")
  match figures[at].shape {
    :lot(id) if inputs.is_empty() => chart.lots[id].name
    :lot(id) => "{chart.lots[id].name}({inputs})"
    :repeat(id) => "{chart.lots[id].name}*"
    :unknown_pollen => "?"
    :cross(_) => inputs
    :run(_) => "run of {inputs}"
  }
}

fn tree_to_x(rows: Str) -> Text {
  chart = helpers.scheme_of("A\nB\n{rows}", "X")
  written(chart, tree_of(chart), 0)
}

test tree_to_x {
  "X"                                  => "X"
  "X,2020,B,A"                         => "X(B × A)"
  "X,2020,A,?"                         => "X(A × ?)"
  "X,2020,A,sib"                       => "X(A × A*)"
  "S,2020,A,self\nX,2021,S,self"       => "X(run of A)"
  "F,2020,A,B\nG,2021,B,F\nX,2022,B,G" => "X(run of B* × F(A × B))"
  "F,2020,A,B\nG,2021,B,A\nX,2022,G,F" => "X(G(B* × A*) × F(A × B))"
}

test "each lot that isn't folded is drawn in full once, and each cross has two parents" (
  moves: List<Move>,
) {
  chart = helpers.scheme_of_rows(helpers.breed(moves), is_short: each(false, true))
  figures = tree_of(chart)
  for id, step in chart.steps {
    expect figures.count(figure => figure.shape == :lot(id)) == if step is none { 0 } else { 1 }
    expect figures.any(figure => figure.shape == :run(id)) == (step is some(:run(_)))
  }

  for at, figure in figures {
    if figure.shape is not :cross(_) { continue }
    expect figures.filter(input => input.leads_to == at).map(input => input.side) == [:left, :right]
  }
}
