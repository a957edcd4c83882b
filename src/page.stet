// What's written above and below the picture's chart, and where each part goes on the page.
import ./label { Line }
import ./layout { Layout }
import ./panel { Panel }
import ./scheme { Scheme }
import ./wording

// From the top down, a page has its title and summary, the chart, any panel, and the key.
pub data Page {
  title: Line,
  summary: Line,
  key: List<Line>,
  width: Int,
  height: Int,
  root_x: Int,  // The center of the chosen lot, which the chart's xs are measured from.
  panel_top: Int,
  key_top: Int,
}

// Sizes are in pixels.
pub const margin = 24
pub const header_height = 84
pub const key_spacing = 17

const chart_key: List<Text> = [
  "At each ×, the seed parent ♀\u{fe0e} is on the left and the pollen parent ♂\u{fe0e} is on the right.",
  "A dashed box repeats a lot that's drawn in full in the same color.",
  "A rounded step is in the row of its last season, and counts every generation that it stands for.",
]

const makeup_key: List<Text> = [
  "The bold line under a name is the lot's generation: S for selfed, F for filial and BC for backcrossed.",
  "The shares are expected ones, before selection, and needn't add up to 100% once they're rounded.",
]

pub fn of(scheme: Scheme, chart: Layout, shares: Panel?) -> Page {
  title = Line { text: wording.scheme_of + scheme.chosen_name(), style: :title }
  summary = Line { text: summary_of(scheme), style: :detail }
  key_texts = if shares is none { chart_key } else { chart_key + makeup_key }
  key = key_texts.map(text => Line { text, style: :detail })

  // The tree is right of the seasons' headings, and is centered in any room that's to spare.
  (left, right) = edges_of_tree(chart)
  tree_left = label.widest(chart.rows.map(row => Line { text: row.heading, style: :name })) + margin
  chart_width = tree_left + right - left
  others_width = max(label.widest(key + [title, summary]), shares?.width else 0)
  width = max(chart_width, others_width) + 2 * margin
  root_x = (width - chart_width) / 2 + tree_left - left

  panel_top = header_height + chart.rows[chart.rows.size - 1].bottom + margin
  key_top = if shares is some(shown) { panel_top + shown.height + margin } else { panel_top }
  height = key_top + key.size * key_spacing + margin
  Page { title, summary, key, width, height, root_x, panel_top, key_top }
}

fn summary_of(scheme: Scheme) -> Text {
  lots = scheme.lots.size.with_noun("lot", "lots")
  folded = scheme.steps.count(step => step is none)
  if folded == 0 { lots } else { "{lots}, with {folded} folded into counted steps" }
}

// How far the figures reach to the left and to the right, from the center of the chosen lot.
fn edges_of_tree(chart: Layout) -> (Int, Int) {
  var left = 0, right = 0
  for at, x in chart.xs {
    left = min(left, x - chart.labels[at].half_width)
    right = max(right, x + chart.labels[at].half_width)
  }

  (left, right)
}
