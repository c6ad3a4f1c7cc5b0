// A hard pour or a fast current shakes dust loose. The water carries it down to the paper, which it
// clogs.
import shading { saturate }
import ./cone { columns }
import ./digging { Blow }
import ./grind { Grind }
import ./seepage { Pore }
import ../rules/dust { Dust }
import ../rules/ledger { Ledger }

// Water that's slower than this leaves the dust where it is.
const stirring_speed: F32 = 0.08

const shaken_width = 18

// This much dust halves what a column's paper lets through.
const halving_dust: F32 = 30_000

pub fn fresh_dust(ledger: Ledger, grind: Grind) -> Dust {
  lodged: List<Size> = List.filled_by(
    cone.cell_count,
    cell => if ledger.spots[cell].grounds.bulk > 0 { grind.dust } else { 0 },
  )

  Dust(lodged, columns)
}

// How much a column's paper still lets through, from 1 when it's clean down toward 0.
pub fn openness(dust: Dust, column: Int) -> F32 {
  1 / (1 + F32(dust.caught[column]) / halving_dust)
}

// A blow shakes the wet grounds for some way around and below it.
pub fn shake(edit dust: Dust, pores: [Pore], blow: Blow) {
  for column in max(blow.column - shaken_width, 0)..min(blow.column + shaken_width, columns) {
    nearness = 1 - F32((column - blow.column).abs()) / shaken_width
    for row in 0..cone.depths[column] {
      cell = cone.cell_at(column, row)
      jolt = blow.strength * nearness * pores[cell].mobility * (1 - F32(row) / cone.rows)
      dust.stir(cell, part_of(dust.lodged[cell], jolt * 0.012))
    }
  }
}

pub fn step(edit dust: Dust, pores: [Pore], tops: [Int]) {
  for column, top in tops {
    for row in reverse top..cone.depths[column] {
      cell = cone.cell_at(column, row)
      haste = pores[cell].flow.length() - stirring_speed
      if haste > 0 { dust.stir(cell, part_of(dust.lodged[cell], haste * 0.25)) }
      if dust.adrift[cell] > 0 { drift(edit dust, pores, cell) }
    }
  }
}

fn drift(edit dust: Dust, pores: [Pore], cell: Int) {
  (adrift, column) = (dust.adrift[cell], cell % columns)
  sinking = part_of(adrift, pores[cell].flow.y * 2)
  if cell == cone.bottom_cell(column) {
    dust.trap(cell, column, sinking)
  } else {
    dust.carry(cell, cell + columns, sinking)
  }

  dust.carry(cell, cell + 1, part_of(adrift, pores[cell].flow.x * 2))
  dust.carry(cell, cell - 1, part_of(adrift, pores[cell - 1].flow.x * -2))
  dust.settle(cell, part_of(adrift, 0.0005))
}

fn part_of(amount: Size, part: F32) -> Size {
  (F32(amount) * saturate(part)).ceil().to_int_clamped(0, amount)
}
