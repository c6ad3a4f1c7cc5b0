// The last few cups stay on the counter, to be compared with the one that's brewing.
import ./physics/brew { Brew }
import ./physics/grind { Grind }
import ./rules/cup { Cup, gram }

// The x of each place on the counter, beginning with that of the latest cup.
pub const places: [F32; _] = [-31, -47.5, 43]

// Only the cups of a brew with a swap have numbers, which count from 1.
pub data KeptCup { cup: Cup, grind: Grind, number: Int? = none }

pub type Shelf { pub readonly cups: List<KeptCup> }
  claim @cups.size <= places.size

pub fn Shelf.new() -> Shelf { Shelf { cups: [] } }

// Whether a brew's cup has gone first on the shelf if it has 20 grams, and been left off it if not.
// The others move along unchanged, and only a fourth is lost.
pub spec fn has_kept(before: Shelf, after: Shelf, brew: Brew, is_swap: Bool) -> Bool {
  if brew.cups.under_cone.contents.bulk < 20 * gram { return identical(after, before) }
  after.cups.size == min(before.cups.size + 1, 3)
    and is_cup_of(after.cups[0], brew, is_swap)
    and every place in 1..after.cups.size { identical(after.cups[place], before.cups[place - 1]) }
}

spec fn is_cup_of(kept: KeptCup, brew: Brew, is_swap: Bool) -> Bool {
  identical(kept.cup, brew.cups.under_cone) and kept.grind == brew.grind and match kept.number {
    some(number) => (is_swap or brew.cups.swapped_out.size > 0) and number == brew.cups.number
    none => not is_swap and brew.cups.swapped_out.is_empty()
  }
}

// Keeps the cup that's under the cone, which is about to be swapped, or else is the brew's last.
pub fn Shelf.keep(edit self, brew: Brew, is_swap: Bool = false) {
  claim has_kept(old self, self, brew, is_swap)

  if not brew.cups.under_cone.is_worth_keeping() { return }
  number: Int? = if is_swap or brew.cups.has_had_a_swap() { brew.cups.number } else { none }
  @cups.insert(0, KeptCup { cup: brew.cups.under_cone, grind: brew.grind, number })
  @cups.truncate(min(@cups.size, places.size))
}

// Whether a brew's cup has taken the first place on the shelf, and the others have stayed put.
pub spec fn has_traded(before: Shelf, after: Shelf, brew: Brew) -> Bool {
  after.cups.size == before.cups.size > 0
    and is_cup_of(after.cups[0], brew, true)
    and every place in 1..after.cups.size { identical(after.cups[place], before.cups[place]) }
}

// Gives up the first cup, and keeps the one that's under the cone in its place.
pub fn Shelf.trade(edit self, brew: Brew) -> Cup {
  proved require not @cups.is_empty()
  claim has_traded(old self, self, brew) and identical(result, (old @cups)[0].cup)

  replace(edit @cups[0], KeptCup {
    cup: brew.cups.under_cone,
    grind: brew.grind,
    number: brew.cups.number,
  }).cup
}
