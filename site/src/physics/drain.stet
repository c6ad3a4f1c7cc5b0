// The way out. What gets through the paper runs down the glass in a film, gathers at the cone's tip
// and falls into the cup.
import ./bed
import ./cone { columns }
import ./pool
import ./spots
import ../rules/cup { gram }
import ../rules/ledger { Ledger, Spot, leads_to, only_moves }
import ../rules/portion { Portion }

// A drop hangs from the tip until it has grown to this many cells.
const drop_size: F32 = 1.6

// A bed drips ever more slowly, so a brew doesn't wait for this last bit of its water.
const dregs = 2 * gram

// The ease of clean paper under a column. Higher up it clings to the glass, and lets less through.
pub fn paper_ease(column: Int) -> F32 {
  lowness = F32(cone.depths[column]) / cone.rows
  0.0012 + 0.004 * lowness * lowness
}

// Whether the kettle is empty or shut, and the cone has nothing more to give.
pub fn has_drained(ledger: Ledger) -> Bool {
  ledger.pourable() == 0
    and pool.is_gone(ledger)
    and not is_dripping(ledger)
    and is_down_to_dregs(ledger)
}

pub fn is_down_to_dregs(ledger: Ledger) -> Bool { water_to_come(ledger) < dregs }

// Whether a drop is on its way down from the tip.
fn is_dripping(ledger: Ledger) -> Bool {
  ledger.spots[spots.drip(1)..spots.drip(spots.drip_stages)].any(spot => spot.water.bulk > 0)
}

// All the water between the kettle and the cup, apart from what the grounds cling to.
pub fn water_to_come(ledger: Ledger) -> Int { ledger.spots.sum(loose_water) }

fn loose_water(spot: Spot) -> Int {
  gaps = cone.cell_bulk - spot.grounds.bulk
  clinging = gaps * spot.grounds.bulk * bed.clinging_percent / (bed.packed.bulk * 100)
  max(spot.water.bulk - clinging, 0)
}

pub fn step(edit ledger: Ledger, tops: [Int], paper: [F32]) {
  claim only_moves(old ledger, ledger)

  for out in 0..columns / 2 {
    (left, right) = (columns / 2 - 1 - out, columns / 2 + out)
    run_down(edit ledger, left, if out == 0 { spots.drip(0) } else { spots.film(left + 1) })
    run_down(edit ledger, right, if out == 0 { spots.drip(0) } else { spots.film(right - 1) })
  }

  // Where the pool lies on bare paper, some of it gets past without going through the bed.
  for column, top in tops {
    if top < cone.depths[column] { continue }
    leak = paper[column] * (pool.depth(ledger, column) + 1)
    _ = spots.exchange(edit ledger, spots.pool(column), spots.film(column), leak)
  }
}

fn run_down(edit ledger: Ledger, column: Int, to: Size) {
  from = spots.film(column)
  ledger.flow(from, to, ledger.spots[from].water.bulk.ceil_div(2))
}

// Whether `now` is `was` and the drip that was about to land, with its flavors, and nothing else.
pub spec fn has_caught(before: Ledger, was: Portion, now: Portion) -> Bool {
  lowest = before.spots.get(spots.drip(spots.drip_stages - 1)) else return false
  drip = lowest.water
  now.bulk == was.bulk + drip.bulk
    and now.sour == was.sour + drip.sour
    and now.sweet == was.sweet + drip.sweet
    and now.bitter == was.bitter + drip.bitter
}

// Moves the drips down from the tip, and returns the lowest, which lands in the cup.
pub fn fall(edit ledger: Ledger) -> Portion {
  claim leads_to(old ledger, ledger) and has_caught(old ledger, old ledger.dripped, ledger.dripped)
  claim has_caught(old ledger, Portion {}, result)

  last = spots.drip(spots.drip_stages - 1)
  landed = ledger.drip(last, ledger.spots[last].water.bulk)
  for stage in reverse 0..spots.drip_stages - 1 {
    from = spots.drip(stage)
    is_hanging = stage == 0 and spots.water_in(ledger, from) < drop_size
    if not is_hanging {
      ledger.flow(from, spots.drip(stage + 1), ledger.spots[from].water.bulk)
    }
  }

  landed
}
