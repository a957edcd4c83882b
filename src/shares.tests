import big { Nat }
import ./helpers { Move, Row }

// A slow model, which works forward. For each row, it returns how many units of its lot are from
// the source, which is a founder's row, or none for unknown pollen.
fn model_units(rows: [Row], source: Int?, whole: Nat) -> List<Nat> {
  var units = List<Nat>()
  for id, row in rows {
    from = if row.seed is none { id } else { none }
    own = if source == from { whole } else { Nat.zero() }
    from_seed = if row.seed is some(seed) { units[seed] } else { own }
    from_pollen = if row.pollen is some(pollen) { units[pollen] } else { own }
    units.push(from_seed.add(from_pollen).shr(1))
  }

  units
}

fn expect_model_shares(rows: [Row]) {
  chart = helpers.scheme_of_rows(rows)
  found = of(chart)
  whole = Nat.from_u64(1).shl(rows.size)
  sources: List<Int?> = chart.lots.map(lot => helpers.number_of(lot.name))
  var total = Fraction.zero()
  for at, source in sources + [none] {
    share = if source is none { found.unknown_pollen } else { found.by_lot[at] }
    numerator = model_units(rows, source, whole)[rows.size - 1]
    expect share.compare(Fraction { numerator, halvings: rows.size }) == 0
    total = total.plus(share)
  }

  expect total.compare(Fraction.whole()) == 0
  for id, lot in chart.lots {
    expect found.by_lot[id].is_zero() == (lot.origin is not :founder)
  }
}

test "the shares are the model's, and add up to the whole" (moves: List<Move>) {
  expect_model_shares(helpers.breed(moves))
}

test "a closely inbred family's shares are the model's, and add up to the whole" (
  matings: List<helpers.Mating>,
) {
  expect_model_shares(helpers.inbreed(matings))
}

test "a founder keeps its share through hundreds of crosses" {
  action = each(helpers.Action.cross_to_mate, :leave_open, :cross_to_older(1))
  expect_model_shares(helpers.breed(List.filled(70, Move {
    action,
    repeats: 2,
    is_new_season: true,
  })))
}
