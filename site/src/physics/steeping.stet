// Flavors dissolving. Sour comes out first, then sweet, and bitter last of all.
import shading { saturate }
import ./bed
import ./grind { Grind }
import ./seepage { Pore }
import ../rules/ledger { Ledger, Spot, only_moves }
import ../rules/portion { Flavor, Portion }

// The part of a flavor that dissolves in a step, from a medium grind in slow, clean water.
table rate(flavor: Flavor) -> F32 {
  :sour   => 0.0022
  :sweet  => 0.0006
  :bitter => 0.0001
}

// Water with this many units of flavor in each of its own dissolves more at half the speed.
const rich_water: F32 = 12

// This much dust in a cell's water makes it as gritty as it gets.
const gritty_dust: F32 = 5000

pub fn step(edit ledger: Ledger, pores: [Pore], grind: Grind) {
  claim only_moves(old ledger, ledger)

  for cell, pore in pores {
    if pore.wetness == 0 or ledger.spots[cell].water.bulk == 0 { continue }
    ledger.dissolve(cell, dissolving(ledger.spots[cell], pore, ledger.dust.adrift[cell], grind))
  }
}

fn dissolving(spot: Spot, pore: Pore, dust_adrift: Size, grind: Grind) -> Portion {
  richness = F32(spot.water.all_flavor()) / F32(spot.water.bulk) / rich_water
  scouring = 0.35 + 5 * saturate(pore.flow.length() * 8)
  pace = grind.surface * pore.wetness * scouring / (1 + richness)
  Portion {
    sour: part(spot.grounds, :sour, pace),
    sweet: part(spot.grounds, :sweet, pace),
    bitter: part(spot.grounds, :bitter, pace * harshness(spot.grounds, dust_adrift)),
  }
}

// Grounds give up their bitterness much faster once their sweetness has gone, or in gritty water.
fn harshness(grounds: Portion, dust_adrift: Size) -> F32 {
  wear = 1 - bed.part_left(grounds, :sweet)
  1 + 14 * wear.powi(6) + 4.5 * saturate(F32(dust_adrift) / gritty_dust)
}

fn part(grounds: Portion, flavor: Flavor, pace: F32) -> Size {
  (F32(grounds.amount(flavor)) * rate(flavor) * pace + 0.5).to_int_clamped(0, 1_000_000)
}
