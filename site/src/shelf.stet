// The last few cups stay on the counter, to be compared with the one that's brewing.
import ./physics/brew { Brew }
import ./physics/grind { Grind }
import ./rules/cup { Cup, gram }

// The x of each place on the counter, beginning with that of the latest cup.
pub const places: [F32; _] = [-31, -47.5, 43]

// A cup with less than this is poured away.
const worth_keeping = 20 * gram

pub data KeptCup { cup: Cup, grind: Grind }

pub type Shelf { pub readonly cups: List<KeptCup> }
  claim @cups.size <= places.size

pub fn Shelf.new() -> Shelf { Shelf { cups: [] } }

pub fn Shelf.keep(edit self, brew: Brew) {
  if brew.ledger.cup.contents.bulk < worth_keeping { return }
  @cups.insert(0, KeptCup { cup: brew.ledger.cup, grind: brew.grind })
  @cups.truncate(min(@cups.size, places.size))
}
