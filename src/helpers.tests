import ./scheme { Scheme }
import ./tracing

// `rows` are a notebook's, without its header.
pub fn scheme_of(rows: Str, name: Str, is_short: Bool = false) -> Scheme {
  text = "lot,season,seed parent,pollen parent,note\n{rows}"
  tracing.scheme_of(text, name, is_short) else panic("a test names one of its lots")
}

// What a made-up breeder does next, mostly with the newest lot so that runs are common.
pub type Action =
  | self_it
  | leave_open
  | cross_siblings
  | cross_to_mate  // The mate and the direction are those of the last cross.
  | swap_direction
  | cross_to_older(back: u8)
  | cross_to_founder(is_dated: Bool)
  | go_back(back: u8)

pub data Move { action: Action, repeats: u8, is_new_season: Bool }

// A made-up notebook's row. Lot n is named Ln by default, and a pollen parent of none is unknown.
pub data Row { year: Int?, seed: Int?, pollen: Int?, is_sib: Bool = false }

pub fn breed(moves: [Move]) -> List<Row> {
  var rows: List<Row> = List.filled(2, Row { year: none, seed: none, pollen: none })
  var year = 2000, line = 1, mate = 0, is_mate_seed = false
  for move in moves {
    for _ in 0..=move.repeats % 3 {
      if move.is_new_season { year += 1 }
      match move.action {
        :swap_direction => is_mate_seed = not is_mate_seed
        :cross_to_older(back) => mate = rows.size - 1 - Int(back) % rows.size
        :cross_to_founder(is_dated) => {
          mate = rows.size
          rows.push(Row { year: if is_dated { 2000 } else { none }, seed: none, pollen: none })
        }
        :go_back(back) => {
          mate = line
          line = rows.size - 1 - Int(back) % rows.size
        }
        else => {}
      }

      rows.push(match move.action {
        :self_it | :go_back(_) => Row { year, seed: line, pollen: line }
        :leave_open => Row { year, seed: line, pollen: none }
        :cross_siblings => Row { year, seed: line, pollen: line, is_sib: true }
        _ if is_mate_seed => Row { year, seed: mate, pollen: line }
        else => Row { year, seed: line, pollen: mate }
      })

      line = rows.size - 1
    }
  }

  rows
}

// The parents are counted back from the newest lot.
pub data Mating { seed: u8, pollen: u8?, is_sib: Bool, has_sister: Bool }

// Mates near relatives, and ends with crosses that bring every lot into the last one's history.
pub fn inbreed(matings: [Mating]) -> List<Row> {
  var rows = List.filled(3, Row { year: none, seed: none, pollen: none })
  for mating in matings {
    reach = min(rows.size, 6)
    seed = rows.size - 1 - Int(mating.seed) % reach
    pollen = mating.pollen.map(back => rows.size - 1 - Int(back) % reach)
    rows.push(Row { year: 2000, seed, pollen, is_sib: mating.is_sib and pollen == seed })
    if mating.has_sister and pollen is some(other) {
      rows.push(Row { year: 2000, seed: other, pollen: seed })
    }
  }

  for id in 0..rows.size {
    rows.push(Row { year: 2001, seed: rows.size - 1, pollen: id })
  }

  rows
}

// The position of the row for a lot that has its default name.
pub fn number_of(name: Str) -> Int { name[1..].to_int() else panic("lot n is named Ln") }

// Charts the last row's lot.
pub fn scheme_of_rows(rows: [Row], is_short: Bool = false) -> Scheme {
  scheme_of(text_of(rows), "L{rows.size - 1}", is_short)
}

pub fn text_of(rows: [Row]) -> Text {
  text_with_names(rows, List.filled_by(rows.size, id => "L{id}"))
}

// The rows are written newest first, so that the code has to sort them.
pub fn text_with_names(rows: [Row], names: [Text]) -> Text {
  var text = ""
  for id, row in reverse rows {
    year = if row.year is some(number) { "{number}" } else { "" }
    pollen = if row.is_sib { "sib" } else { name_or_blank(row.pollen, names) }
    note = "a note ".repeat(id * 5 % 7)
    text.add("{names[id]},{year},{name_or_blank(row.seed, names)},{pollen},{note}\n")
  }

  text
}

fn name_or_blank(lot: Int?, names: [Text]) -> Text {
  if lot is some(id) { names[id] } else { "" }
}
