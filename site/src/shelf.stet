// The last few cups stay on the counter, to be compared with the one that's brewing.
import ./physics/cups { KeptCup }
import ./rules/cup { Cup, gram }

// The x of each place on the counter, beginning with that of the latest cup.
pub const places: [F32; _] = [-31, -47.5, 43]

pub type Shelf { pub readonly cups: List<KeptCup> }
  claim @cups.size <= places.size

pub fn Shelf.new() -> Shelf { Shelf { cups: [] } }

// Whether a cup has gone first on the shelf if it has 20 grams, and been left off it if not. The
// others move along unchanged, and only a fourth is lost.
pub spec fn has_kept(before: Shelf, after: Shelf, kept: KeptCup) -> Bool {
  if kept.cup.contents.bulk < 20 * gram { return identical(after, before) }
  after.cups.size == min(before.cups.size + 1, 3)
    and identical(after.cups[0], kept)
    and every place in 1..after.cups.size { identical(after.cups[place], before.cups[place - 1]) }
}

pub fn Shelf.keep(edit self, take kept: KeptCup) {
  claim has_kept(old self, self, kept)

  if not kept.cup.is_worth_keeping() { return }
  @cups.insert(0, kept)
  @cups.truncate(min(@cups.size, places.size))
}

// Whether a cup has taken the first place on the shelf, and the others have stayed put.
pub spec fn has_traded(before: Shelf, after: Shelf, kept: KeptCup) -> Bool {
  after.cups.size == before.cups.size > 0
    and identical(after.cups[0], kept)
    and every place in 1..after.cups.size { identical(after.cups[place], before.cups[place]) }
}

// Gives up the first cup, and keeps another in its place.
pub fn Shelf.trade(edit self, take kept: KeptCup) -> Cup {
  proved require not @cups.is_empty()
  claim has_traded(old self, self, kept) and identical(result, (old @cups)[0].cup)

  replace(edit @cups[0], kept).cup
}
