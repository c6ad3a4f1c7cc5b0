// Flavors dissolving. Sour comes out first, then sweet, and bitter last of all.
import shading { saturate }
import ./grind { Grind }
import ./seepage { Pore }
import ../rules/ledger { Ledger, Spot }
import ../rules/portion { Flavor, Portion }

// The part of a flavor that dissolves in a step, from a medium grind in slow, clean water.
table rate(flavor: Flavor) -> F32 {
  :sour   => 0.0022
  :sweet  => 0.0006
  :bitter => 0.00013
}

// Water with this many units of flavor in each of its own dissolves more at half the speed.
const rich_water: F32 = 14

pub fn step(edit ledger: Ledger, pores: [Pore], grind: Grind) {
  for cell, pore in pores {
    if pore.wetness == 0 or ledger.spots[cell].water.bulk == 0 { continue }
    ledger.dissolve(cell, dissolving(ledger.spots[cell], pore, grind))
  }
}

fn dissolving(spot: Spot, pore: Pore, grind: Grind) -> Portion {
  richness = F32(spot.water.all_flavor()) / F32(spot.water.bulk) / rich_water
  scouring = 0.55 + 5 * saturate(pore.flow.length() * 5)
  pace = grind.surface * pore.wetness * scouring / (1 + richness)
  Portion {
    sour: part(spot.grounds, :sour, pace),
    sweet: part(spot.grounds, :sweet, pace),
    bitter: part(spot.grounds, :bitter, pace),
  }
}

fn part(grounds: Portion, flavor: Flavor, pace: F32) -> Size {
  (F32(grounds.amount(flavor)) * rate(flavor) * pace + 0.5).to_int_clamped(0, 1_000_000)
}
