// The figures that a brewer pours by.
import ./physics/brew { kettle_grams }
import ./rules/cup { gram }
import ./rules/ledger { Ledger }
import ./rules/verdict { flavor_units }

// What the bed counts as.
const coffee_grams = 16

// `poured` and `left` are in grams. `ratio` is in tenths, and `extracted` in tenths of a percent.
pub data Scale { poured: Int = 0, left: Int = kettle_grams, ratio: Int = 0, extracted: Int = 0 }

// Whether each figure is the ledger's, rounded down. Its numbers are its own: a gram is 120,000
// units of water, or 36 million of flavor.
pub spec fn weighs(scale: Scale, ledger: Ledger) -> Bool {
  flavor = ledger.dripped.sour + ledger.dripped.sweet + ledger.dripped.bitter
  is_rounded_down(scale.poured, ledger.full_kettle - ledger.kettle, 120_000)
    and scale.poured + scale.left == 250
    and is_rounded_down(scale.ratio, 10 * scale.poured, 16)
    and is_rounded_down(scale.extracted, 1000 * flavor, 16 * 36_000_000)
}

spec fn is_rounded_down(shown: Int, part: Int, whole: Int) -> Bool {
  shown * whole <= part < (shown + 1) * whole
}

pub fn Scale.new(ledger: Ledger) -> Scale {
  claim weighs(result, ledger)

  poured = (ledger.full_kettle - ledger.kettle) / gram
  Scale {
    poured,
    left: kettle_grams - poured,
    ratio: poured * 10 / coffee_grams,
    extracted: ledger.dripped.all_flavor() * 1000 / (coffee_grams * gram * flavor_units),
  }
}
