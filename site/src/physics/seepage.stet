// Water seeping between the grounds. It sinks under its own weight, wicks from wet cells to drier
// ones, and is pushed out of full ones by pressure.
import shading { Vec2, mix, noise, saturate, smoothstep, vec2 }
import ./bed
import ./cone { columns }
import ./drain
import ./grind { Grind }
import ./pool
import ./spots
import ../rules/ledger { Ledger, only_moves }

// The pressures are improved from the last step's, so a few sweeps are enough.
const pressure_sweeps = 6
const overshoot: F32 = 1.6

// The speed of water through a cell that has no grounds left.
const open_ease: F32 = 0.45

// A puddle that can't seep loses this much in a step, so that it's gone in a few seconds.
const soaking_bulk = 5

// The gaps in one cell. An ease is how much water a unit of pressure moves in a step.
pub data Pore {
  // From 0 to 1, how tightly the grounds here have clumped.
  clump: F32,
  // From 0 to 1, how full the gaps are, and how much of that water is free to sink.
  wetness: F32 = 0,
  mobility: F32 = 0,
  // How much more water there is than the gaps can hold. It's negative while there's room.
  excess: F32 = 0,
  ease: F32 = 0,
  ease_right: F32 = 0,
  ease_down: F32 = 0,
  // How much water would leave by the bottom with no pressure behind it.
  sinking: F32 = 0,
  pressure: F32 = 0,
  // The water that left by the right side and by the bottom in the last step, and in all of them.
  flow: Vec2 = Vec2.zero(),
  total_flow: Vec2 = Vec2.zero(),
}

pub type Seepage { pub readonly pores: List<Pore>, grind: Grind }

// Each seed gives a bed with its clumps in other places.
pub fn Seepage.new(grind: Grind, seed: Int) -> Seepage {
  shift = vec2(F32(seed % 97) * 7.3, F32(seed % 89) * 3.1)
  pores = List.filled_by(cone.cell_count, cell => {
    at = cone.center(cell)
    Pore { clump: 0.7 * noise(at * vec2(0.19, 0.12) + shift) + 0.3 * noise(at * 0.45 - shift) }
  })

  Seepage { pores, grind }
}

// `paper` has the ease of the filter under each column.
pub fn Seepage.step(edit self, edit ledger: Ledger, tops: [Int], paper: [F32]) {
  claim only_moves(old ledger, ledger)

  for column, top in tops { @measure(ledger, column, top) }
  for column, top in tops {
    @connect(column, top, pool.depth(ledger, column), paper[column])
  }

  for _ in 0..pressure_sweeps / 2 {
    for column in 0..columns { @balance(column, tops[column]) }
    for column in reverse 0..columns { @balance(column, tops[column]) }
  }

  for column, top in tops { @sink(edit ledger, column, top) }
  for column, top in tops { @spread(edit ledger, column, top) }
  if ledger.pourable() == 0 {
    for column, top in tops { @soak_in(edit ledger, column, top) }
  }
}

fn Seepage.measure(edit self, ledger: Ledger, column: Int, top: Int) {
  for row in 0..cone.depths[column] {
    cell = cone.cell_at(column, row)
    if row < top { @pores[cell].close() } else { @pores[cell].measure(ledger, cell, @grind) }
  }
}

// A cell above the bed belongs to the pool.
fn Pore.close(edit self) {
  if @ease > 0 or @ease_down > 0 { self = Pore { clump: @clump } }
}

fn Pore.measure(edit self, ledger: Ledger, cell: Int, grind: Grind) {
  room = 1 - cone.to_cells(ledger.spots[cell].grounds.bulk)
  water = spots.water_in(ledger, cell)
  packing = bed.packing(ledger, cell)
  @wetness = saturate(water / room)
  @excess = water - room

  clinging = F32(bed.clinging_percent) / 100 * packing
  free = saturate((@wetness - clinging) / (1 - clinging))
  @mobility = free * (0.3 + 0.7 * free)

  // Dry grounds shed water, and a dry clump hardly lets it in. So water keeps to the paths that it
  // has already wet, and goes down in fingers.
  tightness = smoothstep(0.3, 0.8, @clump)
  welcome = mix(mix(0.4, 0.01, tightness), 1, smoothstep(0.1, 0.5, @wetness))
  looseness = 1 - packing
  @ease = mix(grind.seepage * mix(1.5, 0.35, tightness) * welcome, open_ease, looseness * looseness)
}

fn in_series(a: F32, b: F32) -> F32 { 2 * a * b / (a + b) }

fn Seepage.connect(edit self, column: Int, top: Int, pool_depth: F32, paper: F32) {
  bottom = cone.depths[column] - 1
  if top > bottom { return }
  for row in top..=bottom {
    cell = cone.cell_at(column, row)
    (beside, below) = (@pores[cell + 1].ease, @pores[cell + columns].ease)
    edit pore = @pores[cell]
    pore.ease_right = in_series(pore.ease, beside)
    pore.ease_down = if row == bottom { paper } else { in_series(pore.ease, below) }
    pore.sinking = pore.ease_down * pore.mobility
  }

  // The cell above the bed stands in for the pool, whose weight presses water in.
  ease = @pores[cone.cell_at(column, top)].ease
  edit inlet = @pores[cone.cell_at(column, top - 1)]
  inlet.ease_down = ease
  inlet.sinking = ease * min(pool_depth + 1, pool_depth * 4)
}

// Gives each cell the pressure at which it would pass on what it can't hold. A cell with room to
// spare has none.
fn Seepage.balance(edit self, column: Int, top: Int) {
  for row in top..cone.depths[column] {
    cell = cone.cell_at(column, row)
    pressure = mix(@pores[cell].pressure, @balanced_pressure(cell), overshoot)
    @pores[cell].pressure = max(pressure, 0)
  }
}

fn Seepage.balanced_pressure(self, cell: Int) -> F32 {
  here = @pores[cell]
  left = @pores[cell - 1]
  above = @pores[cell - columns]
  pushed_in = left.ease_right * left.pressure
    + above.ease_down * above.pressure
    + here.ease_right * @pores[cell + 1].pressure
    + here.ease_down * @pores[cell + columns].pressure

  // An excess is worked off over many steps. Doing it at once would make the pressures ring.
  crowding = here.excess * (if here.excess > 0 { 0.03 } else { 0.3 })
  surplus = crowding + above.sinking - here.sinking
  (surplus + pushed_in) / (left.ease_right + above.ease_down + here.ease_right + here.ease_down)
}

// Moves water down a column, from the pool through the bed to the far side of the paper.
fn Seepage.sink(edit self, edit ledger: Ledger, column: Int, top: Int) {
  bottom = cone.depths[column] - 1
  if top > bottom { return }
  for row in reverse top - 1..=bottom {
    cell = cone.cell_at(column, row)
    pressure_below = @pores[cell + columns].pressure
    edit pore = @pores[cell]
    wanted = pore.sinking + pore.ease_down * (pore.pressure - pressure_below)
    upper = if row < top { spots.pool(column) } else { cell }
    lower = if row == bottom { spots.film(column) } else { cell + columns }
    pore.flow.y = spots.exchange(edit ledger, upper, lower, wanted)
  }
}

// `sink` moves whole units, and a tight clump that's dry takes in under half a unit of a shallow
// puddle, which rounds to nothing. A brew can't end with a puddle on its bed, so once the rest has
// drained, that one soaks in anyway. It's too little to record as a flow.
fn Seepage.soak_in(self, edit ledger: Ledger, column: Int, top: Int) {
  claim only_moves(old ledger, ledger)

  if top == cone.depths[column] or not pool.has_puddle(ledger, column) { return }
  is_stuck = @pores[cone.cell_at(column, top - 1)].flow.y == 0
  if is_stuck and drain.is_down_to_dregs(ledger) {
    ledger.flow(spots.pool(column), cone.cell_at(column, top), soaking_bulk)
  }
}

// Moves water between a column and the one on its right.
fn Seepage.spread(edit self, edit ledger: Ledger, column: Int, top: Int) {
  for row in top..cone.depths[column] {
    cell = cone.cell_at(column, row)
    push = @pores[cell].push() - @pores[cell + 1].push()
    edit pore = @pores[cell]
    pore.flow.x = spots.exchange(edit ledger, cell, cell + 1, pore.ease_right * push)
    pore.total_flow += pore.flow
  }
}

// Wicking acts as a little extra pressure in the wetter cell.
fn Pore.push(self) -> F32 { @pressure + @mobility * 0.3 }
