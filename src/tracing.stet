// Takes a notebook from its text to one lot's scheme, and states the rules that span those steps.
import ./entry { Entry }
import ./naming
import ./notebook
import ./pedigree { Lot }
import ./scheme { Scheme }
import ./spreadsheet { Row, Sheet }

part proofs/tracing

// Whether the row is the lot's, and its two parent cells name the lot's parents in their roles.
spec fn is_row_of(lot: Lot, lots: [Lot], row: Row, header: Row) -> Bool {
  names = lots.map(each => each.name)
  seed_cell = row.under("seed parent", header)
  pollen_cell = row.under("pollen parent", header)
  lot.line == row.line
    and lot.name == row.under("lot", header)
    and (lot.season?.label else "") == row.under("season", header)
    and match lot.origin {
      :founder => entry.is_unknown(seed_cell) and entry.is_unknown(pollen_cell)
      :open(seed) => notebook.is_named(names, seed, seed_cell) and entry.is_unknown(pollen_cell)
      :selfed(seed) => notebook.is_named(names, seed, seed_cell)
        and (pollen_cell.lower_ascii() == "self"
          or (entry.is_name(pollen_cell) and notebook.is_same_name(seed_cell, pollen_cell)))
      :sibling_cross(seed) =>
        notebook.is_named(names, seed, seed_cell) and entry.is_sib(pollen_cell)
      :cross(seed, pollen) => notebook.is_named(names, seed, seed_cell)
        and entry.is_name(pollen_cell)
        and notebook.is_named(names, pollen, pollen_cell)
    }
}

spec fn are_rows_of(lots: [Lot], sheet: Sheet) -> Bool {
  sheet.header is some(header) and every lot in lots {
    any row in sheet.rows { is_row_of(lot, lots, row, header) }
  }
}

// Whether no lot that the notebook gives unknown pollen is selfed, or is in a run of any kind.
spec fn keeps_unknown_pollen(chart: Scheme, sheet: Sheet) -> Bool {
  sheet.header is some(header) and every id, lot in chart.lots {
    every row in sheet.rows {
      if row.under("lot", header) == lot.name
          and entry.is_unknown(row.under("pollen parent", header)) {
        chart.steps[id] is some(:open(_) | :founder)
      }
    }
  }
}

// Returns none if the notebook has no such lot.
pub fn scheme_of(text: Str, name: Str, is_short: Bool = false) -> Scheme? {
  // The whole notebook passes its checks, and not just the lot's history.
  claim if succeeds {
    notebook.of(entry.read_all(spreadsheet.split(text))) succeeds
  }

  claim if succeeds and result is some(found) {
    notebook.is_same_name(found.lots[pedigree.chosen_in(found.lots)].name, naming.tidy(name))
  }

  claim if succeeds and result is some(found) { are_rows_of(found.lots, spreadsheet.split(text)) }
  claim if succeeds and result is some(found) {
    keeps_unknown_pollen(found, spreadsheet.split(text))
  }

  sheet = spreadsheet.split(text)
  entries = entry.read_all(sheet)
  book = notebook.of(entries)
  history = try book.history_of(name)
  chart = scheme.condense(history, is_short)
  proof lots_have_rows(chart.lots, entries, sheet)
  proof unknown_pollen_is_kept(chart, entries, sheet)
  chart
}
