// Sums over the ledger, for the page to show.
import ./physics/bed
import ./rules/ledger { Ledger, Spot }
import ./rules/portion { Flavor, Portion }

// `in_cups` counts all of a brew's cups. `dry` and `bare` are percentages of the grounds.
pub data Tally {
  in_grounds: Portion = Portion {},
  in_water: Portion = Portion {},
  in_cups: Portion = Portion {},
  dry: Int = 100,
  bare: Int = 0,
}

// Whether each of a tally's figures is the ledger's, with no spot left out.
pub spec fn tells_of(tally: Tally, ledger: Ledger) -> Bool {
  adds_up(ledger.spots, tally.in_grounds, tally.in_water)
    and tally.in_cups == ledger.dripped
    and is_nearest_percent(tally.dry, dry_bulk(ledger.spots), tally.in_grounds.bulk)
    and is_nearest_percent(tally.bare, bare_bulk(ledger.spots), tally.in_grounds.bulk)
}

spec fn adds_up(spots: [Spot], grounds: Portion, water: Portion) -> Bool {
  grounds.bulk == spots.sum(spot => spot.grounds.bulk) and every flavor: Flavor {
    grounds.amount(flavor) == spots.sum(spot => spot.grounds.amount(flavor))
      and water.amount(flavor) == spots.sum(spot => spot.water.amount(flavor))
  }
}

spec fn dry_bulk(spots: [Spot]) -> Int {
  spots.sum(spot => if spot.water_seen == 0 { spot.grounds.bulk } else { 0 })
}

spec fn bare_bulk(spots: [Spot]) -> Int {
  spots.sum(spot => if has_little_left(spot.grounds) { spot.grounds.bulk } else { 0 })
}

spec fn total(tally: Tally, flavor: Flavor) -> Int {
  tally.in_grounds.amount(flavor) + tally.in_water.amount(flavor) + tally.in_cups.amount(flavor)
}

// Fresh grounds have 240 units of flavor in 11 of bulk, and a fifth of that is 48.
spec fn has_little_left(grounds: Portion) -> Bool {
  11 * (grounds.sour + grounds.sweet + grounds.bitter) < 48 * grounds.bulk
}

spec fn is_nearest_percent(shown: Int, part: Int, whole: Int) -> Bool {
  -whole <= 2 * (shown * whole - 100 * part) <= whole
}

pub fn Tally.new(ledger: Ledger) -> Tally {
  claim tells_of(result, ledger)

  // So the three places account for all the flavor that the bed began with.
  claim every flavor: Flavor {
    total(result, flavor) == ledger.spots.sum(spot => spot.fresh.amount(flavor))
  }

  var in_grounds = Portion {}, in_water = Portion {}, dry = 0, bare = 0
  for at, spot in ledger.spots {
    invariant adds_up(ledger.spots[..at], in_grounds, in_water)
    invariant dry == dry_bulk(ledger.spots[..at]) and bare == bare_bulk(ledger.spots[..at])

    in_grounds = in_grounds.with_added(spot.grounds)
    in_water = in_water.with_added(spot.water)
    if spot.water_seen == 0 { dry += spot.grounds.bulk }
    if is_bare(spot.grounds) { bare += spot.grounds.bulk }
  }

  Tally {
    in_grounds,
    in_water,
    in_cups: ledger.dripped,
    dry: percent(dry, in_grounds.bulk),
    bare: percent(bare, in_grounds.bulk),
  }
}

// Grounds are bare once they have less than a fifth of their flavor left.
fn is_bare(grounds: Portion) -> Bool {
  5 * grounds.all_flavor() * bed.packed.bulk < bed.packed.all_flavor() * grounds.bulk
}

fn percent(part: Int, whole: Int) -> Int {
  if whole == 0 { 0 } else { (200 * part + whole) / (2 * whole) }
}

// Where one flavor is, in percentages that are rounded so as to add up.
pub data Split { grounds: Int, water: Int, cup: Int }

pub fn Tally.split(self, flavor: Flavor) -> Split {
  claim result.grounds + result.water + result.cup == 100
  claim result.grounds >= 0 and result.water >= 0 and result.cup >= 0

  // Each is true to its own amount. The water's takes up the rounding, so it may be a point off.
  spec all = total(self, flavor)
  claim is_nearest_percent(result.grounds, @in_grounds.amount(flavor), all)
  claim is_nearest_percent(result.cup, @in_cups.amount(flavor), all)
  claim -all <= result.water * all - 100 * @in_water.amount(flavor) <= all

  dissolved = @in_cups.amount(flavor) + @in_water.amount(flavor)
  whole = dissolved + @in_grounds.amount(flavor)
  (cup, out) = (percent(@in_cups.amount(flavor), whole), percent(dissolved, whole))
  Split { grounds: 100 - out, water: out - cup, cup }
}

test "the tally finds each flavor, and the dry and bare grounds" {
  var ledger = Ledger(List.filled(4, bed.packed), 100)
  ledger.pour(0, 10)
  ledger.pour(1, 10)
  ledger.dissolve(0, bed.packed)
  ledger.dissolve(1, Portion { sour: bed.packed.sour })
  _ = ledger.drip(0, 8)
  tally = Tally(ledger)
  expect (tally.dry, tally.bare) == (50, 25)
  expect tally.split(:sour) == Split { grounds: 50, water: 30, cup: 20 }
  expect tally.split(:bitter) == Split { grounds: 75, water: 5, cup: 20 }
}
