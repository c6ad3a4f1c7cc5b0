// A hard pour or a fast current shakes dust loose. The water carries it down to the paper, which it
// clogs.
import shading { saturate }
import ./cone { columns }
import ./digging { Blow }
import ./drain
import ./seepage { Pore }
import ../rules/dust { Dust }
import ../rules/ledger { Ledger, only_moves }

// Water that's slower than this leaves the dust where it is.
const stirring_speed: F32 = 0.08

const shaken_width = 18

// This much dust halves what a column's paper lets through.
const halving_dust: F32 = 30_000

// How much a column's paper still lets through, from 1 when it's clean down toward 0.
pub fn openness(dust: Dust, column: Int) -> F32 {
  1 / (1 + F32(dust.caught[column]) / halving_dust)
}

// The ease of the filter under each column.
pub fn ease_of_paper(dust: Dust) -> List<F32> {
  List.filled_by(columns, column => drain.paper_ease(column) * openness(dust, column))
}

// How much of the filter's ease has been lost to dust, from 0 to 1.
pub fn clogging(dust: Dust) -> F32 {
  1 - ease_of_paper(dust).sum() / List.filled_by(columns, column => drain.paper_ease(column)).sum()
}

// A blow shakes the wet grounds for some way around and below it.
pub fn shake(edit ledger: Ledger, pores: [Pore], blow: Blow) {
  claim only_moves(old ledger, ledger)

  for column in max(blow.column - shaken_width, 0)..min(blow.column + shaken_width, columns) {
    nearness = 1 - F32((column - blow.column).abs()) / shaken_width
    for row in 0..cone.depths[column] {
      cell = cone.cell_at(column, row)
      jolt = blow.strength * nearness * pores[cell].mobility * (1 - F32(row) / cone.rows)
      ledger.stir_dust(cell, part_of(ledger.dust.lodged[cell], jolt * 0.012))
    }
  }
}

pub fn step(edit ledger: Ledger, pores: [Pore], tops: [Int]) {
  claim only_moves(old ledger, ledger)

  for column, top in tops {
    for row in reverse top..cone.depths[column] {
      cell = cone.cell_at(column, row)
      haste = pores[cell].flow.length() - stirring_speed
      if haste > 0 {
        ledger.stir_dust(cell, part_of(ledger.dust.lodged[cell], haste * 0.25))
      }

      if ledger.dust.adrift[cell] > 0 { drift(edit ledger, pores, cell) }
    }
  }
}

fn drift(edit ledger: Ledger, pores: [Pore], cell: Int) {
  claim only_moves(old ledger, ledger)

  (adrift, column) = (ledger.dust.adrift[cell], cell % columns)
  sinking = part_of(adrift, pores[cell].flow.y * 2)
  if cell == cone.bottom_cell(column) {
    ledger.trap_dust(cell, column, sinking)
  } else {
    ledger.carry_dust(cell, cell + columns, sinking)
  }

  ledger.carry_dust(cell, cell + 1, part_of(adrift, pores[cell].flow.x * 2))
  ledger.carry_dust(cell, cell - 1, part_of(adrift, pores[cell - 1].flow.x * -2))
  ledger.settle_dust(cell, part_of(adrift, 0.0005))
}

fn part_of(amount: Size, part: F32) -> Size {
  (F32(amount) * saturate(part)).ceil().to_int_clamped(0, amount)
}
