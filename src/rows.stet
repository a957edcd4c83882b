// Arranges the figures from top to bottom, in a row for each season.
import ./figure { Figure }
import ./label { Label }
import ./scheme { Rank, Scheme }
import ./wording

pub data Row { heading: Text, top: Int, bottom: Int }

// A level is a strip across a row, and they're numbered from the top of the chart. `levels` and
// `ys` have each figure's level and the height of its center.
pub data Rows { rows: List<Row>, levels: List<Int>, ys: List<Int> }

const row_padding = 14
const level_gap = 20

// A lot's parents come first, then the count of its run, and then the lot.
type Stage = parents | run | lot

pub fn arrange(scheme: Scheme, figures: [Figure], labels: [Label]) -> Rows {
  ranks = scheme.ranks()
  places = figures.map(figure => place_of(figure, figures, scheme))
  depths: List<(Rank, Int)> = places.map(((id, stage)) => (ranks[id], Int(stage)))
  top_down = List.filled_by(figures.size, at => at).sorted_by(at => depths[at])

  var rows = List<Row>(), levels = List.filled(figures.size, 0), ys = List.filled(figures.size, 0)
  var y = 0, level = 0
  for in_season in top_down.chunks_by(at => depths[at].0.season) {
    top = y
    y += row_padding
    for in_level in in_season.chunks_by(at => depths[at]) {
      height = in_level.map(at => labels[at].height).max() else panic("a chunk isn't empty")
      for at in in_level {
        levels[at] = level
        ys[at] = y + height / 2
      }

      y += height + level_gap
      level += 1
    }

    y += row_padding - level_gap
    heading = wording.heading_for(scheme.lots[places[in_season[0]].0].season)
    rows.push(Row { heading, top, bottom: y })
  }

  Rows { rows, levels, ys }
}

// Returns the lot in whose step the figure is drawn. A figure with no season of its own stands
// beside the cross that uses it.
fn place_of(figure: Figure, figures: [Figure], scheme: Scheme) -> (Int, Stage) {
  match figure.shape {
    :cross(id) => (id, :parents)
    :run(id) => (id, :run)
    :lot(id) if scheme.lots[id].season is not none or figure.leads_to is none => (id, :lot)
    :lot(_) | :repeat(_) | :unknown_pollen => {
      next = figure.leads_to else panic("only the chosen lot leads nowhere")
      :cross(id) | :run(id) = figures[next].shape else panic("a parent leads to a cross or a run")
      (id, :parents)
    }
  }
}
