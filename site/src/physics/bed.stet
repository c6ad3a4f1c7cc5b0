// The bed of grounds: how it's laid, and where its surface is now.
import ./cone { columns }
import ./grind { Grind }
import ./spots
import ../rules/ledger { Ledger }
import ../rules/portion { Flavor, Portion }

// The row that a fresh bed comes up to.
pub const fresh_top = 14

// What a cell of a fresh bed holds.
pub const packed = Portion { bulk: 5500, sour: 25_000, sweet: 45_000, bitter: 50_000 }

// Packed grounds cling to enough water to fill this much of their gaps, and it never drains.
pub const clinging_percent = 45

// A ledger with a level bed in the cone, and that much water in the kettle.
pub fn lay(grind: Grind, kettle: Size) -> Ledger {
  grounds = List.filled_by(spots.count, spot => {
    is_in_bed = fresh_top * columns <= spot < cone.cell_count and cone.is_inside(spot)
    if is_in_bed { packed } else { Portion {} }
  })

  lodged: List<Size> =
    List.filled_by(cone.cell_count, cell => if grounds[cell].bulk > 0 { grind.dust } else { 0 })
  Ledger(grounds, kettle, lodged: lodged, paper_parts: columns)
}

// How tightly a cell is packed, from 0 if it's empty to 1 if it's as it was laid.
pub fn packing(ledger: Ledger, cell: Int) -> F32 {
  F32(ledger.spots[cell].grounds.bulk) / F32(packed.bulk)
}

// How much of a flavor some grounds still have, from 1 when they're fresh down to 0.
pub fn part_left(grounds: Portion, flavor: Flavor) -> F32 {
  F32(grounds.amount(flavor) * packed.bulk) / F32(max(packed.amount(flavor) * grounds.bulk, 1))
}

// The first row of a column that has grounds, or the row of the paper if none has.
pub fn top_row(ledger: Ledger, column: Int) -> Int {
  for row in 0..cone.depths[column] {
    if ledger.spots[cone.cell_at(column, row)].grounds.bulk > 0 { return row }
  }

  cone.depths[column]
}

pub fn top_rows(ledger: Ledger) -> List<Int> {
  List.filled_by(columns, column => top_row(ledger, column))
}

test "a fresh bed is level, and leaves the paper bare at its sides" {
  tops = top_rows(lay(:medium, 0))
  expect tops[15..81].all(top => top == fresh_top)
  expect tops[5] == cone.depths[5] and tops[5] < fresh_top
}
