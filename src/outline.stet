// A lot's history as plain text, with a line for each lot under its season.
import printf
import ./pedigree { Lot, Pedigree }
import ./season

pub fn render(history: Pedigree) -> Text {
  var lines = List<Text>()
  var current: (Int, Int)? = none
  for lot in history.lots {
    if current != season.order_of(lot.season) {
      current = season.order_of(lot.season)
      lines.push(lot.season?.label else "Undated")
    }

    note = if lot.note.is_empty() { "" } else { "  ({lot.note})" }
    lines.push("  {lot.name} = {describe(history.lots, lot)}{note}")
  }

  lines.map(line => printf.replace_control_chars(line) + "\n").join("")
}

fn describe(lots: [Lot], lot: Lot) -> Text {
  match lot.origin {
    :founder => "founder"
    :selfed(parent) => "{lots[parent].name} selfed"
    :open(seed) => "{lots[seed].name} × unknown pollen"
    :cross(seed, pollen) if seed == pollen => "{lots[seed].name} × its sibling"
    :cross(seed, pollen) => "{lots[seed].name} × {lots[pollen].name}"
  }
}
