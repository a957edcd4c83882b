import ./entry { Entry }
import ./mistake { Mistakes }
import ./notebook { Notebook }
import ./pedigree { Lot }
import ./scheme { Scheme }
import ./spreadsheet
import ./tracing

pub const header = "lot,season,seed parent,pollen parent,note\n"

// The rows of two tomatoes and their F1.
pub const tomatoes = "Roma,,,,\nWild,2019,,,\nF1,2020,Wild,Roma,\n"

// Rows with backcrosses to renewed seed, an inbred line, two F1 sisters and a year of unknown
// pollen.
pub const squash = """
  Waltham,,,,butternut; recurrent parent
  Nigerian Local,,,,virus resistant
  Honeynut
  15-1,2015 summer,Waltham,Nigerian Local,F1
  16-3,2016 summer,15-1,Waltham,BC1
  Waltham-16,2016 summer,Waltham,self,seed increase
  16-W2,2016 winter,Waltham-16,16-3,BC2
  17-5,2017 summer,16-W2,Waltham-16,BC3
  17-W1,2017 winter,17-5,Waltham-16,BC4
  18-2,2018 summer,17-W1,self,screened for virus
  19-7,2019 summer,18-2,sib
  20-4,2020 summer,19-7,sib
  21-4,2021 summer,20-4,sib
  22-1,2022 summer,21-4,Honeynut
  22-2,2022 summer,Honeynut,21-4,reciprocal
  23-9,2023 summer,22-1,22-2
  24-1,2024 summer,23-9,OP
  25-1,2025 summer,24-1,self
  26-1,2026 summer,25-1,self,candidate
  """

// In these helpers, `text` is a whole file, and `rows` are a notebook's without its header.
pub fn entries_in(text: Str) -> List<Entry> { entry.read_all(spreadsheet.split(text)) }

pub fn notebook_of(rows: Str) -> Notebook { notebook.of(entries_in(header + rows)) }

pub fn history(rows: Str, name: Str) -> List<Lot> {
  (notebook_of(rows).history_of(name) else panic("the test names one of its lots")).lots
}

pub fn scheme_of(rows: Str, name: Str, is_short: Bool = false) -> Scheme {
  tracing.scheme_of(header + rows, name, is_short) else panic("a test names one of its lots")
}

// Each mistake that the step fails with, as "line: message".
pub fn mistakes_from<T>(step: fn() -> T fails Mistakes) -> List<Text> {
  _ = step() catch e { return e.all.map(each => "{each.line}: {each.message}") }
  []
}

// The mistakes that are found in reading each row by itself, when parents needn't have rows.
pub fn row_mistakes_in(text: Str) -> List<Text> { mistakes_from(() => entries_in(text)) }

pub fn mistakes_in(rows: Str) -> List<Text> { mistakes_from(() => notebook_of(rows)) }

// What a made-up breeder does next, mostly with the newest lot so that runs are common.
pub type Action =
  | self_it
  | leave_open
  | cross_siblings
  | cross_to_mate  // The mate and the direction are those of the last cross.
  | swap_direction
  | cross_to_older(back: u8)
  | cross_to_founder(is_dated: Bool)
  | go_back(back: u8)

pub data Move { action: Action, repeats: u8, is_new_season: Bool }

// A made-up notebook's row. Lot n is named Ln by default, and a pollen parent of none is unknown.
pub data Row { year: Int?, seed: Int?, pollen: Int?, is_sib: Bool = false }

pub fn breed(moves: [Move]) -> List<Row> {
  var rows: List<Row> = List.filled(2, Row { year: none, seed: none, pollen: none })
  var year = 2000, line = 1, mate = 0, is_mate_seed = false
  for move in moves {
    for _ in 0..=move.repeats % 3 {
      if move.is_new_season { year += 1 }
      match move.action {
        :swap_direction => is_mate_seed = not is_mate_seed
        :cross_to_older(back) => mate = rows.size - 1 - Int(back) % rows.size
        :cross_to_founder(is_dated) => {
          mate = rows.size
          rows.push(Row { year: if is_dated { 2000 } else { none }, seed: none, pollen: none })
        }
        :go_back(back) => {
          mate = line
          line = rows.size - 1 - Int(back) % rows.size
        }
        else => {}
      }

      rows.push(match move.action {
        :self_it | :go_back(_) => Row { year, seed: line, pollen: line }
        :leave_open => Row { year, seed: line, pollen: none }
        :cross_siblings => Row { year, seed: line, pollen: line, is_sib: true }
        _ if is_mate_seed => Row { year, seed: mate, pollen: line }
        else => Row { year, seed: line, pollen: mate }
      })

      line = rows.size - 1
    }
  }

  rows
}

// The parents are counted back from the newest lot.
pub data Mating { seed: u8, pollen: u8?, is_sib: Bool, has_sister: Bool }

// Mates near relatives, and ends with crosses that bring every lot into the last one's history.
pub fn inbreed(matings: [Mating]) -> List<Row> {
  var rows = List.filled(3, Row { year: none, seed: none, pollen: none })
  for mating in matings {
    reach = min(rows.size, 6)
    seed = rows.size - 1 - Int(mating.seed) % reach
    pollen = mating.pollen.map(back => rows.size - 1 - Int(back) % reach)
    rows.push(Row { year: 2000, seed, pollen, is_sib: mating.is_sib and pollen == seed })
    if mating.has_sister and pollen is some(other) {
      rows.push(Row { year: 2000, seed: other, pollen: seed })
    }
  }

  for id in 0..rows.size {
    rows.push(Row { year: 2001, seed: rows.size - 1, pollen: id })
  }

  rows
}

// The position of the row for a lot that has its default name.
pub fn number_of(name: Str) -> Int { name[1..].to_int() else panic("lot n is named Ln") }

// Charts the last row's lot.
pub fn scheme_of_rows(rows: [Row], is_short: Bool = false) -> Scheme {
  scheme_of(text_of(rows), "L{rows.size - 1}", is_short)
}

pub fn text_of(rows: [Row]) -> Text {
  text_with_names(rows, List.filled_by(rows.size, id => "L{id}"))
}

// The rows are written newest first, so that the code has to sort them.
pub fn text_with_names(rows: [Row], names: [Text]) -> Text {
  var text = ""
  for id, row in reverse rows {
    year = if row.year is some(number) { "{number}" } else { "" }
    pollen = if row.is_sib { "sib" } else { name_or_blank(row.pollen, names) }
    note = "a note ".repeat(id * 5 % 7)
    text.add("{names[id]},{year},{name_or_blank(row.seed, names)},{pollen},{note}\n")
  }

  text
}

fn name_or_blank(lot: Int?, names: [Text]) -> Text {
  if lot is some(id) { names[id] } else { "" }
}
