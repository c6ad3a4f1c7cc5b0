// The ledger says where all the grounds, water and flavor are. The physics decides what should
// move, but can only move it through these methods, so the rules here hold whatever it asks for.
import ./cup { Cup }
import ./portion { Flavor, Portion }

// A spot is any place between the kettle and the cup. `fresh` is the grounds that it began with,
// and `water_seen` is all the water that has ever come into it.
pub data Spot {
  grounds: Portion,
  fresh: Portion,
  water: Portion = Portion {},
  water_seen: Size = 0,
}

pub type Ledger {
  pub readonly kettle: Size,
  pub readonly spots: List<Spot>,
  pub readonly cup: Cup,
  pub readonly full_kettle: Size,
}
  // Each flavor is always in the grounds, the moving water or the cup, with its total unchanged.
  claim every flavor: Flavor {
    @spots.sum(spot => spot.grounds.amount(flavor) + spot.water.amount(flavor))
        + @cup.contents.amount(flavor)
      == @spots.sum(spot => spot.fresh.amount(flavor))
  }
  // No water and no grounds are made or lost either.
  claim @kettle + @spots.sum(spot => spot.water.bulk) + @cup.contents.bulk == @full_kettle
  claim @spots.sum(spot => spot.grounds.bulk) == @spots.sum(spot => spot.fresh.bulk)
  // Grounds that water has never reached are just as they began.
  claim every spot in @spots { spot.water_seen > 0 or spot.grounds == spot.fresh }
  claim every spot in @spots { spot.water.bulk <= spot.water_seen }
  // Flavor never travels without water to carry it.
  claim every spot in @spots { spot.water.bulk > 0 or spot.water == Portion {} }

// There's a spot for each portion of grounds, and an empty portion makes a spot for water alone.
pub fn Ledger.new(grounds: [Portion], kettle: Size) -> Ledger {
  claim result.kettle == kettle and result.cup.contents == Portion {}
  claim result.spots.map(spot => spot.fresh) == grounds

  var spots = List<Spot>()
  for fresh in grounds { spots.push(Spot { grounds: fresh, fresh }) }
  Ledger { kettle, spots, cup: Cup(), full_kettle: kettle }
}

// Every change has to be fair: dry grounds give up nothing, even if they were wet before, and the
// totals are still measured against the same beginning.
spec fn is_fair(before: Ledger, after: Ledger) -> Bool {
  after.full_kettle == before.full_kettle
    and after.spots.size == before.spots.size
    and every i in 0..before.spots.size { is_fair_to(before.spots[i], after.spots[i]) }
}

spec fn is_fair_to(before: Spot, after: Spot) -> Bool {
  keeps_all = every flavor: Flavor {
    after.grounds.amount(flavor) >= before.grounds.amount(flavor)
  }

  after.fresh == before.fresh and (before.water.bulk > 0 or keeps_all)
}

fn Spot.wet(edit self, water: Portion) {
  @water = @water.with_added(water)
  @water_seen += water.bulk
}

// Pours plain water from the kettle. Here and below, asking for more than there is moves it all.
pub fn Ledger.pour(edit self, to: Size, bulk: Size) {
  claim is_fair(old self, self) and identical(@cup, old @cup)
  claim @spots[to].water.bulk == old @spots[to].water.bulk + min(bulk, old @kettle)

  poured = min(bulk, @kettle)
  @kettle -= poured
  @spots[to].wet(Portion { bulk: poured })
}

// Moves water, and the flavors that it carries.
pub fn Ledger.flow(edit self, from: Size, to: Size, bulk: Size) {
  claim is_fair(old self, self) and identical(@cup, old @cup)
  claim if from != to {
    @spots[to].water.bulk == old @spots[to].water.bulk + min(bulk, old @spots[from].water.bulk)
  }

  moved = @spots[from].water.scoop(bulk)
  @spots[to].wet(moved)
}

// Dissolves flavors from a spot's grounds into its water, if it has any.
pub fn Ledger.dissolve(edit self, at: Size, wanted: Portion) {
  claim is_fair(old self, self) and identical(@cup, old @cup)
  claim if old @spots[at].water.bulk > 0 {
    every flavor: Flavor {
      @spots[at].grounds.amount(flavor)
        == max((old @spots[at]).grounds.amount(flavor) - wanted.amount(flavor), 0)
    }
  }

  edit spot = @spots[at]
  if spot.water.bulk == 0 { return }
  dissolved = spot.grounds.leach(wanted)
  spot.water = spot.water.with_added(dissolved)
}

// Washes grounds to another spot. It takes a unit of water to carry them, so dry ones stay put.
pub fn Ledger.wash_grounds(edit self, from: Size, to: Size, bulk: Size) {
  claim is_fair(old self, self) and identical(@cup, old @cup)
  claim if from != to and old @spots[from].water.bulk > 0 {
    @spots[to].grounds.bulk
      == old @spots[to].grounds.bulk + min(bulk, old @spots[from].grounds.bulk)
  }

  if @spots[from].water.bulk == 0 { return }
  carrier = @spots[from].water.scoop(1)
  moved = @spots[from].grounds.scoop(bulk)
  @spots[to].wet(carrier)
  @spots[to].grounds = @spots[to].grounds.with_added(moved)
}

// This is the only way into the cup, which gains just what the spot's water loses.
pub fn Ledger.drip(edit self, from: Size, bulk: Size) {
  claim is_fair(old self, self)
  claim @cup.contents.bulk == old @cup.contents.bulk + min(bulk, old @spots[from].water.bulk)
  claim every flavor: Flavor {
    @cup.contents.amount(flavor) - (old @cup.contents).amount(flavor)
      == (old @spots[from]).water.amount(flavor) - @spots[from].water.amount(flavor)
  }

  fallen = @spots[from].water.scoop(bulk)
  if fallen.bulk > 0 { @cup.receive(fallen) }
}
