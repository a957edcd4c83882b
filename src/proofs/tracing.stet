// Lemmas that the proof of `scheme_of` uses.
part of tracing

proof fn lots_have_rows(lots: [Lot], entries: [Entry], sheet: Sheet) {
  require entry.are_read_from(entries, sheet), notebook.is_traced_from(lots, entries), lots.size > 0
  claim are_rows_of(lots, sheet)
}

proof fn unknown_pollen_is_kept(chart: Scheme, entries: [Entry], sheet: Sheet) {
  require entry.are_read_from(entries, sheet), notebook.is_traced_from(chart.lots, entries)
  require every id, each in entries {
    every earlier in 0..id { not notebook.is_same_name(each.name, entries[earlier].name) }
  }

  claim keeps_unknown_pollen(chart, sheet)

  prove every a in 0..entries.size {
    every b in 0..entries.size {
      if entries[a].name == entries[b].name { a == b }
    }
  }

  prove every lot in chart.lots {
    every each in entries {
      if each.name == lot.name {
        notebook.agrees_with(lot, chart.lots.map(parent => parent.name), each)
      }
    }
  }

  if sheet.header is some(header) {
    prove every lot in chart.lots {
      every at, row in sheet.rows {
        if row.under("lot", header) == lot.name
            and entry.is_unknown(row.under("pollen parent", header)) {
          lot.origin is :open(_) | :founder
        }
      }
    } by {
      prove entry.is_read_from(entries[at], header, row)
      unknown_is_nothing_else(row.under("pollen parent", header))
    }

    prove every id, lot in chart.lots {
      if lot.origin is :founder { chart.steps[id] is some(:founder) }
    }
  }
}

proof fn unknown_is_nothing_else(cell: Str) {
  claim if entry.is_unknown(cell) { not entry.is_sib(cell) and cell.lower_ascii() != "self" }
}
