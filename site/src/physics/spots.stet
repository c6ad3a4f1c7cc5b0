// Which of the ledger's spots is which. The cone's cells come first, so a cell's number is its
// spot.
import ./cone { cell_count, columns }
import ../rules/ledger { Ledger }

// The water that stands on top of a column.
pub fn pool(column: Int) -> Size { cell_count + column }

// The water that runs down the glass, outside the paper under a column.
pub fn film(column: Int) -> Size { cell_count + columns + column }

// A drip falls one stage in each step. At stage 0 it's still hanging from the cone.
pub const drip_stages = 22

pub fn drip(stage: Int) -> Size { cell_count + 2 * columns + stage }

// The water that has left the kettle, and hasn't landed yet.
pub const stream = cell_count + 2 * columns + drip_stages

pub const count = stream + 1

// How much water is in a spot, in cells.
pub fn water_in(ledger: Ledger, spot: Int) -> F32 { cone.to_cells(ledger.spots[spot].water.bulk) }

// Moves that many cells of water from the first spot to the second, or back if it's negative.
// Returns how many did move, since only whole units can, and no more than there are.
pub fn exchange(edit ledger: Ledger, first: Int, second: Int, cells: F32) -> F32 {
  bulk = cone.to_bulk(cells.abs())
  if bulk == 0 { return 0 }
  before = ledger.spots[first].water.bulk
  if cells > 0 { ledger.flow(first, second, bulk) } else { ledger.flow(second, first, bulk) }
  cone.to_cells(before - ledger.spots[first].water.bulk)
}
