// What's written in the picture's panel of shares, and how much room that takes.
import ./label { Line }
import ./makeup { Makeup }
import ./scheme { Scheme }
import ./wording

// A row has a percentage, then a bar, and then a name.
pub data ShareRow { percent: Line, bar_width: F64, name: Line, is_unknown: Bool }

// The title is above the rows, and the cytoplasm is below them.
pub data Panel { title: Line, rows: List<ShareRow>, cytoplasm: Line, width: Int, height: Int }

// Sizes are in pixels, and places are measured from the panel's top left corner.
pub const padding = 12
pub const row_height = 22
pub const percent_right = 64
pub const bar_left = percent_right + 8
pub const whole_bar_width = 250
pub const name_left = bar_left + whole_bar_width + 8

pub fn of(makeup: Makeup, scheme: Scheme) -> Panel {
  title = Line { text: wording.makeup_of + scheme.chosen_name(), style: :name }
  cytoplasm = Line {
    text: wording.cytoplasm_from + scheme.lots[makeup.cytoplasm].name,
    style: :share,
  }

  rows = makeup.shares.map(share => ShareRow {
    percent: Line { text: share.part.percent(), style: :share },
    bar_width: F64(share.part.thousandths() * whole_bar_width) / 1000.0,
    name: Line { text: share.name_in(scheme.lots), style: :share },
    is_unknown: share.source is :unknown_pollen,
  })

  // A line begins at its place, so all the padding that a box would give it is needed on its right.
  width = max(
    name_left + 2 * label.half_width_for(rows.map(row => row.name)),
    padding + 2 * label.half_width_for([title, cytoplasm]),
  )

  Panel { title, rows, cytoplasm, width, height: (rows.size + 2) * row_height + 2 * padding }
}
