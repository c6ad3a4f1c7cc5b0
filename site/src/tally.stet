// Sums over the ledger, for the page to show.
import ./physics/bed
import ./rules/ledger { Ledger }
import ./rules/portion { Flavor, Portion }

// `dry` and `bare` are percentages of the grounds.
pub data Tally {
  in_grounds: Portion = Portion {},
  in_water: Portion = Portion {},
  in_cup: Portion = Portion {},
  dry: Int = 100,
  bare: Int = 0,
}

pub fn Tally.new(ledger: Ledger) -> Tally {
  var in_grounds = Portion {}, in_water = Portion {}, dry = 0, bare = 0
  for spot in ledger.spots {
    in_grounds = in_grounds.with_added(spot.grounds)
    in_water = in_water.with_added(spot.water)
    if spot.water_seen == 0 { dry += spot.grounds.bulk }
    if is_bare(spot.grounds) { bare += spot.grounds.bulk }
  }

  Tally {
    in_grounds,
    in_water,
    in_cup: ledger.cup.contents,
    dry: percent(dry, in_grounds.bulk),
    bare: percent(bare, in_grounds.bulk),
  }
}

// Grounds are bare once they have less than a fifth of their flavor left.
fn is_bare(grounds: Portion) -> Bool {
  5 * grounds.all_flavor() * bed.packed.bulk < bed.packed.all_flavor() * grounds.bulk
}

fn percent(part: Int, whole: Int) -> Int {
  if whole == 0 { 0 } else { (200 * part + whole) / (2 * whole) }
}

// Where one flavor is, in percentages that are rounded so as to add up.
pub data Split { grounds: Int, water: Int, cup: Int }

pub fn Tally.split(self, flavor: Flavor) -> Split {
  claim result.grounds + result.water + result.cup == 100
  claim result.grounds >= 0 and result.water >= 0 and result.cup >= 0

  dissolved = @in_cup.amount(flavor) + @in_water.amount(flavor)
  whole = dissolved + @in_grounds.amount(flavor)
  (cup, out) = (percent(@in_cup.amount(flavor), whole), percent(dissolved, whole))
  Split { grounds: 100 - out, water: out - cup, cup }
}

test "the tally finds each flavor, and the dry and bare grounds" {
  var ledger = Ledger(List.filled(4, bed.packed), 100)
  ledger.pour(0, 10)
  ledger.pour(1, 10)
  ledger.dissolve(0, bed.packed)
  ledger.dissolve(1, Portion { sour: bed.packed.sour })
  ledger.drip(0, 8)
  tally = Tally(ledger)
  expect (tally.dry, tally.bare) == (50, 25)
  expect tally.split(:sour) == Split { grounds: 50, water: 30, cup: 20 }
  expect tally.split(:bitter) == Split { grounds: 75, water: 5, cup: 20 }
}
