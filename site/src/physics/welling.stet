// Water that a cell has no room for wells up into the one above it, and at last into the pool.
// Pressure does this job under a gentle pour, but it's too slow for a channel that floods a cell,
// or for a heap of grounds that lands on a full one.
import ./cone { cell_count, columns }
import ./spots
import ../rules/ledger { Ledger, Spot, only_moves }

// A cell may be an eighth too full, since that's what builds its pressure.
const most_bulk = cone.cell_bulk + cone.cell_bulk / 8

pub fn step(edit ledger: Ledger) {
  claim only_moves(old ledger, ledger)
  claim has_no_crowded_cell(ledger)

  for cell in reverse 0..cell_count {
    invariant every done, spot in ledger.spots {
      if cell <= done < cell_count { not is_crowded(spot) }
    }

    extra = ledger.spots[cell].grounds.bulk + ledger.spots[cell].water.bulk - most_bulk
    if extra > 0 { ledger.flow(cell, spot_above(ledger, cell), extra) }
  }
}

fn spot_above(ledger: Ledger, cell: Int) -> Size {
  is_covered = cell >= columns and ledger.spots[cell - columns].grounds.bulk > 0
  if is_covered { cell - columns } else { spots.pool(cell % columns) }
}

pub spec fn has_no_crowded_cell(ledger: Ledger) -> Bool {
  every cell, spot in ledger.spots { cell >= cell_count or not is_crowded(spot) }
}

spec fn is_crowded(cell: Spot) -> Bool {
  cell.water.bulk > 0 and 8 * (cell.grounds.bulk + cell.water.bulk) > 9 * cone.cell_bulk
}
