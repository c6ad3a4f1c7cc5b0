// The ledger says where all the grounds, water, flavor and dust are. The physics decides what
// should move, but can only move it through these methods, so the rules here hold whatever it asks
// for.
import ./dust { Dust }
import ./portion { Flavor, Portion }

// A spot is any place between the kettle and the cup. `fresh` is the grounds that it began with,
// and `water_seen` is all the water that has ever come into it.
pub data Spot {
  grounds: Portion,
  fresh: Portion,
  water: Portion = Portion {},
  water_seen: Size = 0,
}

// `dripped` is all that has left the cone. The ledger doesn't know which cup caught it, so nothing
// that's done with a cup can change what happens in the cone.
pub type Ledger {
  pub readonly kettle: Size,
  pub readonly is_kettle_shut: Bool = false,
  pub readonly spots: List<Spot>,
  pub readonly dripped: Portion,
  pub readonly dust: Dust,
  pub readonly full_kettle: Size,
}
  // Each flavor is always in the grounds, the water or what has dripped, with its total unchanged.
  claim every flavor: Flavor {
    @spots.sum(spot => spot.grounds.amount(flavor) + spot.water.amount(flavor))
        + @dripped.amount(flavor)
      == @spots.sum(spot => spot.fresh.amount(flavor))
  }
  // No water and no grounds are made or lost either.
  claim @kettle + @spots.sum(spot => spot.water.bulk) + @dripped.bulk == @full_kettle
  claim @spots.sum(spot => spot.grounds.bulk) == @spots.sum(spot => spot.fresh.bulk)
  // Grounds that water has never reached are just as they began, and so is their dust.
  claim every spot in @spots { spot.water_seen > 0 or spot.grounds == spot.fresh }
  claim @dust.fresh.size <= @spots.size
  claim every cell, fresh in @dust.fresh {
    @spots[cell].water_seen > 0 or (@dust.lodged[cell] == fresh and @dust.adrift[cell] == 0)
  }
  claim every spot in @spots { spot.water.bulk <= spot.water_seen }
  // Flavor never travels without water to carry it.
  claim every spot in @spots { spot.water.bulk > 0 or spot.water == Portion {} }
  // These hold of every change, including any that's added later.
  claim every method { is_fair(old self, self) }
  claim every method { records_arrivals(old @spots, @spots) }
  claim every method { leads_to(old self, self) }
  claim every method except [drip] { @dripped == old @dripped }
  claim every method except [shut_kettle] { @is_kettle_shut == old @is_kettle_shut }

// There's a spot for each portion of grounds, and an empty portion makes a spot for water alone.
// `lodged` has the dust in the first spots, which are the only ones that can hold any.
pub fn Ledger.new(
  grounds: [Portion],
  kettle: Size,
  lodged: [Size] = [],
  paper_parts: Size = 0,
) -> Ledger {
  require lodged.size <= grounds.size

  claim result.kettle == kettle and not result.is_kettle_shut and result.dripped == Portion {}
  claim result.spots.map(spot => spot.fresh) == grounds
  claim every spot in result.spots { spot.water_seen == 0 }

  var spots = List<Spot>()
  for fresh in grounds { spots.push(Spot { grounds: fresh, fresh }) }
  Ledger {
    kettle,
    spots,
    dripped: Portion {},
    dust: Dust(lodged, paper_parts),
    full_kettle: kettle,
  }
}

// Every change has to be fair: dry grounds give up nothing, even if they were wet before, and the
// totals are still measured against the same beginning.
spec fn is_fair(before: Ledger, after: Ledger) -> Bool {
  after.full_kettle == before.full_kettle
    and after.spots.size == before.spots.size
    and every i in 0..before.spots.size { is_fair_to(before.spots[i], after.spots[i]) }
    and after.dust.fresh == before.dust.fresh
    and every cell in 0..before.dust.fresh.size {
      before.spots[cell].water.bulk > 0 or dust.is_same_in(cell, before.dust, after.dust)
    }
}

spec fn is_fair_to(before: Spot, after: Spot) -> Bool {
  keeps_all = every flavor: Flavor {
    after.grounds.amount(flavor) >= before.grounds.amount(flavor)
  }

  after.fresh == before.fresh and (before.water.bulk > 0 or keeps_all)
}

// The other rules go by `water_seen`, so it has to count all the water that comes, and it can't
// grow in a spot that has none.
spec fn records_arrivals(before: [Spot], after: [Spot]) -> Bool {
  after.size == before.size and every i, now in after {
    now.water.bulk - before[i].water.bulk <= now.water_seen - before[i].water_seen <= now.water.bulk
  }
}

// What holds between a ledger and a later one, however many changes apart. It's the same bed, the
// kettle only empties and gives nothing once it's shut, no drip comes back, and a dry spot is
// untouched unless water has come to it.
pub spec fn leads_to(before: Ledger, after: Ledger) -> Bool {
  after.full_kettle == before.full_kettle
    and after.kettle <= before.kettle
    and (not before.is_kettle_shut or (after.is_kettle_shut and after.kettle == before.kettle))
    and portion.has_only_grown(before.dripped, after.dripped)
    and after.dust.fresh == before.dust.fresh
    and after.spots.size == before.spots.size
    and every i in 0..before.spots.size { spot_leads_to(i, before, after) }
}

spec fn spot_leads_to(i: Int, before: Ledger, after: Ledger) -> Bool {
  require 0 <= i < before.spots.size and i < after.spots.size

  (was, now) = (before.spots[i], after.spots[i])
  stayed_dry = was.water.bulk == 0 and now.water_seen == was.water_seen
  is_untouched = now == was and dust.is_same_in(i, before.dust, after.dust)
  now.fresh == was.fresh and now.water_seen >= was.water_seen and (is_untouched or not stayed_dry)
}

// So what's claimed of one step is true of any number of them.
pub proof fn steps_join_up(first: Ledger, second: Ledger, third: Ledger) {
  claim if leads_to(first, second) and leads_to(second, third) { leads_to(first, third) }
}

// It leads to the later one, nothing has dripped, and nobody has shut the kettle.
pub spec fn only_moves(before: Ledger, after: Ledger) -> Bool {
  leads_to(before, after)
    and after.dripped == before.dripped
    and after.is_kettle_shut == before.is_kettle_shut
}

fn Spot.wet(edit self, water: Portion) {
  @water = @water.with_added(water)
  @water_seen += water.bulk
}

// The water that the kettle still has to give.
pub fn Ledger.pourable(self) -> Size {
  if @is_kettle_shut { 0 } else { @kettle }
}

// The kettle keeps what it has, for good.
pub fn Ledger.shut_kettle(edit self) {
  claim has_shut_kettle(old self, self)

  @is_kettle_shut = true
}

pub spec fn has_shut_kettle(before: Ledger, after: Ledger) -> Bool {
  identical(after, Ledger { ..before, is_kettle_shut: true })
}

// Pours plain water from the kettle. Here and below, asking for more than there is moves it all.
pub fn Ledger.pour(edit self, to: Size, bulk: Size) {
  spec given = if old @is_kettle_shut { 0 } else { min(bulk, old @kettle) }
  claim @spots[to].water.bulk == old @spots[to].water.bulk + given

  poured = min(bulk, @pourable())
  @kettle -= poured
  @spots[to].wet(Portion { bulk: poured })
}

// Moves water, and the flavors that it carries.
pub fn Ledger.flow(edit self, from: Size, to: Size, bulk: Size) {
  claim if from != to {
    @spots[to].water.bulk == old @spots[to].water.bulk + min(bulk, old @spots[from].water.bulk)
  }

  // Part of a spot's water takes its fair share of each flavor.
  spec source = old @spots[from].water
  claim if from != to and bulk < source.bulk {
    every flavor: Flavor {
      @spots[to].water.amount(flavor) - (old @spots[to]).water.amount(flavor)
        == source.amount(flavor) * bulk / source.bulk
    }
  }

  moved = @spots[from].water.scoop(bulk)
  @spots[to].wet(moved)
}

// Dissolves flavors from a spot's grounds into its water, if it has any.
pub fn Ledger.dissolve(edit self, at: Size, wanted: Portion) {
  claim if old @spots[at].water.bulk > 0 {
    every flavor: Flavor {
      @spots[at].grounds.amount(flavor)
        == max((old @spots[at]).grounds.amount(flavor) - wanted.amount(flavor), 0)
    }
  }

  // What the grounds lose goes into the water that's around them, and nowhere else.
  claim every other, spot in @spots { other == at or spot == (old @spots)[other] }

  edit spot = @spots[at]
  if spot.water.bulk == 0 { return }
  dissolved = spot.grounds.leach(wanted)
  spot.water = spot.water.with_added(dissolved)
}

// Washes grounds to another spot. It takes a unit of water to carry them, so dry ones stay put.
pub fn Ledger.wash_grounds(edit self, from: Size, to: Size, bulk: Size) {
  claim if from != to and old @spots[from].water.bulk > 0 {
    @spots[to].grounds.bulk
      == old @spots[to].grounds.bulk + min(bulk, old @spots[from].grounds.bulk)
  }

  if @spots[from].water.bulk == 0 { return }
  carrier = @spots[from].water.scoop(1)
  moved = @spots[from].grounds.scoop(bulk)
  @spots[to].wet(carrier)
  @spots[to].grounds = @spots[to].grounds.with_added(moved)
}

// This is the only way out of the cone. It returns the drip, which is just what the spot's water
// loses.
pub fn Ledger.drip(edit self, from: Size, bulk: Size) -> Portion {
  claim @dripped == (old @dripped).with_added(result)
  claim @dripped.bulk == old @dripped.bulk + min(bulk, old @spots[from].water.bulk)
  claim every flavor: Flavor {
    @dripped.amount(flavor) - (old @dripped).amount(flavor)
      == (old @spots[from]).water.amount(flavor) - @spots[from].water.amount(flavor)
  }

  fallen = @spots[from].water.scoop(bulk)
  @dripped = @dripped.with_added(fallen)
  fallen
}

// Shakes dust loose into a cell's water. Here and below, dust doesn't move where there's none.
pub fn Ledger.stir_dust(edit self, cell: Size, wanted: Size) {
  claim if @spots[cell].water.bulk > 0 {
    @dust.adrift[cell] == old @dust.adrift[cell] + min(wanted, old @dust.lodged[cell])
  }

  if @has_water(cell) { @dust.stir(cell, wanted) }
}

pub fn Ledger.settle_dust(edit self, cell: Size, wanted: Size) {
  claim if @spots[cell].water.bulk > 0 {
    @dust.lodged[cell] == old @dust.lodged[cell] + min(wanted, old @dust.adrift[cell])
  }

  if @has_water(cell) { @dust.settle(cell, wanted) }
}

// The water has to have got there first.
pub fn Ledger.carry_dust(edit self, from: Size, to: Size, wanted: Size) {
  claim if from != to and @spots[from].water.bulk > 0 and @spots[to].water.bulk > 0 {
    @dust.adrift[to] == old @dust.adrift[to] + min(wanted, old @dust.adrift[from])
  }

  if @has_water(from) and @has_water(to) { @dust.carry(from, to, wanted) }
}

pub fn Ledger.trap_dust(edit self, cell: Size, paper_part: Size, wanted: Size) {
  claim if @spots[cell].water.bulk > 0 {
    @dust.caught[paper_part] == old @dust.caught[paper_part] + min(wanted, old @dust.adrift[cell])
  }

  if @has_water(cell) { @dust.trap(cell, paper_part, wanted) }
}

fn Ledger.has_water(self, spot: Size) -> Bool { @spots[spot].water.bulk > 0 }
