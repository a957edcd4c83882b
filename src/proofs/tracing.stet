// Lemmas that the proof of `scheme_of` uses.
part of tracing

proof fn lots_have_rows(lots: [Lot], entries: [Entry], sheet: Sheet) {
  require entry.are_read_from(entries, sheet), notebook.is_traced_from(lots, entries), lots.size > 0
  claim are_rows_of(lots, sheet)
}

proof fn unknown_pollen_is_kept(chart: Scheme, entries: [Entry], sheet: Sheet) {
  require entry.are_read_from(entries, sheet), notebook.is_traced_from(chart.lots, entries)
  require every id, each in entries {
    every earlier in 0..id { not notebook.is_same_name(each.name, entries[earlier].name) }
  }

  claim keeps_unknown_pollen(chart, sheet)

  if sheet.header is some(header) {
    prove every id, lot in chart.lots {
      if lot.origin is :founder { chart.steps[id] is some(:founder) }
    }
  }
}
