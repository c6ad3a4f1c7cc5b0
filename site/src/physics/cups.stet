// The books that a brew keeps of its cups: which is under the cone, and which have left it.
import ./grind { Grind }
import ../rules/cup { Cup }
import ../rules/portion { Flavor, Portion }
import ../rules/verdict { Verdict }

// A cup that has left the cone, as the counter holds it and the page is given it.
pub data KeptCup { cup: Cup, grind: Grind, number: Int? = none }

pub fn KeptCup.verdict(self) -> Verdict { verdict.judge(@cup) }

// A line in the books, for a cup that has been swapped out. The proofs that a brew's cups add up,
// and that their numbers differ, need every cup that it has filled. They can't use the KeptCups,
// since the counter loses all but three.
pub data CupEntry { number: Int, contents: Portion }

// `number` is that of the cup under the cone. `swapped_out` has the others, in the order that they
// left.
pub type Cups {
  pub readonly under_cone: Cup = Cup(),
  pub readonly number: Int? = none,
  pub readonly swapped_out: List<CupEntry> = [],
}
  // A brew's cups have numbers just if it has had a swap.
  claim (@number is none) == @swapped_out.is_empty()
  // No two cups have the same number, and no number is skipped.
  claim every at, other in @swapped_out {
    other.number != @number
      and every earlier in 0..at { @swapped_out[earlier].number != other.number }
  }
  claim if @number is some(number) { 1 <= number <= @swapped_out.size + 1 }
  claim every other in @swapped_out { 1 <= other.number <= @swapped_out.size + 1 }

pub fn Cups.new() -> Cups { Cups {} }

// Whether the cups hold just that between them, in water and in each flavor.
pub spec fn add_up_to(cups: Cups, all: Portion) -> Bool {
  cups.swapped_out.sum(other => other.contents.bulk) + cups.under_cone.contents.bulk == all.bulk
    and every flavor: Flavor {
      cups.swapped_out.sum(other => other.contents.amount(flavor))
          + cups.under_cone.contents.amount(flavor)
        == all.amount(flavor)
    }
}

pub fn Cups.receive(edit self, drip: Portion) { @under_cone.receive(drip) }

// Whether they're the same cups in the same places, and the one under the cone has only filled.
pub spec fn have_only_filled(before: Cups, after: Cups) -> Bool {
  cup.has_only_filled(before.under_cone, after.under_cone)
    and after.number == before.number
    and after.swapped_out == before.swapped_out
}

pub fn Cups.has_had_a_swap(self) -> Bool { not @swapped_out.is_empty() }

// The line for the cup that's about to leave the cone. A brew's first cup gets its number here.
fn Cups.entry(self) -> CupEntry {
  CupEntry { number: @number else 1, contents: @under_cone.contents }
}

// Puts an empty cup under the cone, and returns the one that was there.
pub fn Cups.swap(edit self, grind: Grind) -> KeptCup {
  claim has_swapped(old self, self)

  entry = @entry()
  @swapped_out.push(entry)
  @number = @swapped_out.size + 1
  KeptCup { cup: replace(edit @under_cone, Cup()), grind, number: entry.number }
}

pub spec fn has_swapped(before: Cups, after: Cups) -> Bool {
  after.under_cone.contents == Portion {}
    and after.under_cone.layers.is_empty()
    and after.number == before.swapped_out.size + 2
    and after.swapped_out
      == before.swapped_out
        + [CupEntry { number: before.number else 1, contents: before.under_cone.contents }]
}

// `returned` is the last cup to have left the cone, which trades places with the one that's there.
pub fn Cups.bring_back(edit self, take returned: Cup) {
  proved require @has_had_a_swap()
  claim has_brought_back(old self, self, returned)

  (last, leaving) = (@swapped_out.size - 1, @entry())
  @number = replace(edit @swapped_out[last], leaving).number
  @under_cone = returned
}

pub spec fn has_brought_back(before: Cups, after: Cups, returned: Cup) -> Bool {
  last = before.swapped_out.size - 1
  last >= 0
    and identical(after.under_cone, returned)
    and after.number == before.swapped_out[last].number
    and after.swapped_out.size == before.swapped_out.size
    and after.swapped_out[last].number == before.number
    and after.swapped_out[last].contents == before.under_cone.contents
    and every at in 0..last { after.swapped_out[at] == before.swapped_out[at] }
}
