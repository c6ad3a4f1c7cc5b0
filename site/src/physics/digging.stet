// A hard pour digs. It scoops a crater where it lands, bores on down by the weakest way, and heaps
// what it has dug out on either side.
import shading { random, saturate, smoothstep }
import ./bed
import ./cone { columns }
import ./kettle
import ./pool
import ./seepage { Pore }
import ./spots
import ./stream { Drop }
import ../rules/ledger { Ledger, only_moves }

// How many cells of packed grounds the hardest pour can loosen at once, and how deep its crater is.
const full_energy: F32 = 17
const crater_depth: F32 = 4

// A channel keeps this much of its grounds, which hold up its walls.
const rubble = bed.packed.bulk / 8

// A heap that has risen to this row takes no more.
const highest_heap = bed.fresh_top - 5

// `strength` goes from 0 to 1. `luck` seeds the choices, so that each blow digs a little
// differently.
pub data Blow { column: Int, strength: F32, luck: Int }

// A gentle drop strikes no blow, and standing water cushions a hard one.
pub fn blow_from(drop: Drop, ledger: Ledger, luck: Int) -> Blow? {
  if not kettle.is_hard(drop.force) { return none }
  column = cone.column_near(drop.at.x)
  strength = smoothstep(0.2, 1, drop.force) * smoothstep(24, 6, pool.depth(ledger, column))
  if strength > 0 { Blow { column, strength, luck } } else { none }
}

pub fn Blow.dig(self, edit ledger: Ledger, pores: [Pore]) {
  claim only_moves(old ledger, ledger)

  @scoop_crater(edit ledger)
  var column = @column, energy = @strength * full_energy
  for row in bed.top_row(ledger, @column)..cone.rows {
    column = @weakest_near(ledger, pores, column, row) else return
    cell = cone.cell_at(column, row)
    if energy <= 0 or pores[cell].wetness < 0.3 { return }
    bite = (saturate(energy / 4) * 45).to_int_clamped(0, 45)
    energy -= 0.2 + bed.packing(ledger, cell)
    @bore(edit ledger, cell, bite)
    @bore(edit ledger, cell - 1, bite / 5)
    @bore(edit ledger, cell + 1, bite / 5)
  }
}

fn Blow.scoop_crater(self, edit ledger: Ledger) {
  for offset in -4..=4 {
    column = (@column + offset).clamp(0, columns - 1)
    top = bed.top_row(ledger, column)
    floor = bed.fresh_top + @strength * crater_depth - F32(offset * offset) * 0.25
    if top >= cone.depths[column] or F32(top + 1) > floor { continue }
    cell = cone.cell_at(column, top)
    @throw_aside(edit ledger, cell, (@strength * 90).to_int_clamped(0, 90))

    // A cell that has lost all of its grounds is now part of the pool.
    if ledger.spots[cell].grounds.bulk == 0 {
      ledger.flow(cell, spots.pool(column), ledger.spots[cell].water.bulk)
    }
  }
}

// Of the three columns around this one, it's the one whose grounds in that row give way soonest.
fn Blow.weakest_near(self, ledger: Ledger, pores: [Pore], column: Int, row: Int) -> Int? {
  choices = [column - 1, column, column + 1].filter(
    choice => 0 < choice < columns - 1 and row < cone.depths[choice]
  )

  choices.min_by(choice => {
    cell = cone.cell_at(choice, row)
    firmness = bed.packing(ledger, cell) * 0.3 + pores[cell].clump + random(cell) * 0.35
    ((firmness + random(@luck * 7919 + cell) * 0.3) * 1000).to_int_clamped()
  })
}

fn Blow.bore(self, edit ledger: Ledger, cell: Int, bite: Int) {
  spare = ledger.spots[cell].grounds.bulk - rubble
  if min(bite, spare) > 0 { @throw_aside(edit ledger, cell, min(bite, spare)) }
}

fn Blow.throw_aside(self, edit ledger: Ledger, from: Int, bulk: Int) {
  seed = @luck * 104_729 + from
  distance = (5 + random(seed) * random(seed + 1) * 20).to_int_clamped()
  column = (@column + (if seed % 2 == 0 { distance } else { -distance })).clamp(1, columns - 2)
  to = resting_cell(ledger, column) else return
  ledger.wash_grounds(from, to, min(bulk, bed.packed.bulk - ledger.spots[to].grounds.bulk))
}

// Grounds that land on a column roll on while there's a steep drop beside them.
fn resting_cell(ledger: Ledger, landing: Int) -> Int? {
  var column = landing, top = bed.top_row(ledger, landing)
  loop {
    (left, right) = (bed.top_row(ledger, column - 1), bed.top_row(ledger, column + 1))
    steepest = if top == cone.depths[column] { top } else { top + 1 }
    if max(left, right) <= steepest { break }
    (column, top) = if left > right { (column - 1, left) } else { (column + 1, right) }
  }

  cell = cone.cell_at(column, top)
  if top < cone.depths[column] and bed.packing(ledger, cell) < 1 { return cell }
  if top > highest_heap { cell - columns } else { none }
}
