// The last few cups stay on the counter, to be compared with the one that's brewing.
import ./physics/brew { Brew }
import ./physics/grind { Grind }
import ./rules/cup { Cup, gram }

// The x of each place on the counter, beginning with that of the latest cup.
pub const places: [F32; _] = [-31, -47.5, 43]

// A cup with less than this is poured away.
const worth_keeping = 20 * gram

pub data KeptCup { cup: Cup, grind: Grind }

pub type Shelf { pub readonly cups: List<KeptCup> }
  claim @cups.size <= places.size

pub fn Shelf.new() -> Shelf { Shelf { cups: [] } }

// Whether a brew's cup has gone first on the shelf if it has 20 grams, and been left off it if not.
// The others move along unchanged, and only a fourth is lost.
pub spec fn has_kept(before: Shelf, after: Shelf, brew: Brew) -> Bool {
  if brew.cup.contents.bulk < 20 * gram { return identical(after, before) }
  after.cups.size == min(before.cups.size + 1, 3)
    and identical(after.cups[0], KeptCup { cup: brew.cup, grind: brew.grind })
    and every place in 1..after.cups.size { identical(after.cups[place], before.cups[place - 1]) }
}

pub fn Shelf.keep(edit self, brew: Brew) {
  claim has_kept(old self, self, brew)

  if brew.cup.contents.bulk < worth_keeping { return }
  @cups.insert(0, KeptCup { cup: brew.cup, grind: brew.grind })
  @cups.truncate(min(@cups.size, places.size))
}
