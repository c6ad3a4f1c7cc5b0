// The water that stands on the bed. It's a row of columns, and runs from the high ones to the low
// ones with some momentum, so it makes waves.
import ./bed
import ./cone { columns }
import ./spots
import ../rules/ledger { Ledger, only_moves }

// Speeds here and in the rest of the physics are in cells a step.
const gravity: F32 = 0.016
const top_speed: F32 = 0.35

// No wave climbs above this y, which is between the rim of the glass and the top of the paper.
const highest_crest: F32 = -1

// A speed is to the right, from a column to the next.
pub type Pool { speeds: List<F32> }

pub fn Pool.new() -> Pool { Pool { speeds: List.filled(columns - 1, F32(0)) } }

pub fn depth(ledger: Ledger, column: Int) -> F32 { spots.water_in(ledger, spots.pool(column)) }

// The y of the water's surface. `tops` has the row that each column of water stands on.
pub fn level(ledger: Ledger, tops: [Int], column: Int) -> F32 {
  F32(tops[column]) - depth(ledger, column)
}

// Whether any wave is near the rim. The margin leaves room for the water that's still in the air.
pub fn is_brimming(ledger: Ledger) -> Bool {
  tops = bed.top_rows(ledger)
  for column in 0..columns {
    if depth(ledger, column) > 1 and level(ledger, tops, column) < 3 { return true }
  }

  false
}

// Anything shallower is too thin to see.
pub fn has_puddle(ledger: Ledger, column: Int) -> Bool {
  ledger.spots[spots.pool(column)].water.bulk >= cone.cell_bulk / 10
}

pub fn is_gone(ledger: Ledger) -> Bool {
  for column in 0..columns {
    if has_puddle(ledger, column) { return false }
  }

  true
}

pub fn Pool.step(edit self, edit ledger: Ledger, tops: [Int]) {
  claim only_moves(old ledger, ledger)

  levels = List.filled_by(columns, column => level(ledger, tops, column))
  for left in 0..columns - 1 {
    right = left + 1
    fall = levels[right] - levels[left]

    // Only the water above the higher of the two floors can cross.
    opening = F32(min(tops[left], tops[right])) - min(levels[left], levels[right])

    // The grounds drag on a thin sheet of water, so a puddle spreads slowly.
    slip = 0.985 * opening / (opening + 0.3 / (1 + opening * opening))
    @speeds[left] = ((@speeds[left] + fall * gravity) * slip).clamp(-top_speed, top_speed)
    leveling = fall.clamp(-opening, opening) * 0.12 * slip
    crossing = (@speeds[left] * opening + leveling).clamp(
      -headroom(ledger, tops, left),
      headroom(ledger, tops, right),
    )
    _ = spots.exchange(edit ledger, spots.pool(left), spots.pool(right), crossing)
    mingle(edit ledger, left, right)
  }
}

fn headroom(ledger: Ledger, tops: [Int], column: Int) -> F32 {
  max(level(ledger, tops, column) - highest_crest, 0)
}

// Neighbors trade equal amounts, which spreads their flavors.
fn mingle(edit ledger: Ledger, left: Int, right: Int) {
  traded = min(depth(ledger, left), depth(ledger, right)) * 0.05
  _ = spots.exchange(edit ledger, spots.pool(left), spots.pool(right), traded)
  _ = spots.exchange(edit ledger, spots.pool(right), spots.pool(left), traded)
}
