// The books that a brew keeps of its cups: which is under the cone, and which have left it.
import ../rules/cup { Cup }
import ../rules/portion { Flavor, Portion }

// What a brew remembers of a cup that has left the cone, even once it's off the counter.
pub data SwappedCup { number: Int, contents: Portion }

// `number` is that of the cup under the cone. `swapped_out` has the others, in the order that they
// left.
pub type Cups {
  pub readonly under_cone: Cup = Cup(),
  pub readonly number: Int = 1,
  pub readonly swapped_out: List<SwappedCup> = [],
}
  // No two cups have the same number, and no number is skipped.
  claim every at, other in @swapped_out {
    other.number != @number
      and every earlier in 0..at { @swapped_out[earlier].number != other.number }
  }
  claim 1 <= @number <= @swapped_out.size + 1
  claim every other in @swapped_out { 1 <= other.number <= @swapped_out.size + 1 }

pub fn Cups.new() -> Cups { Cups {} }

// Whether the cups hold just that between them, in water and in each flavor.
pub spec fn add_up_to(cups: Cups, all: Portion) -> Bool {
  cups.swapped_out.sum(other => other.contents.bulk) + cups.under_cone.contents.bulk == all.bulk
    and every flavor: Flavor {
      cups.swapped_out.sum(other => other.contents.amount(flavor))
          + cups.under_cone.contents.amount(flavor)
        == all.amount(flavor)
    }
}

pub fn Cups.receive(edit self, drip: Portion) { @under_cone.receive(drip) }

// Whether they're the same cups in the same places, and the one under the cone has only filled.
pub spec fn have_only_filled(before: Cups, after: Cups) -> Bool {
  cup.has_only_filled(before.under_cone, after.under_cone)
    and after.number == before.number
    and after.swapped_out == before.swapped_out
}

pub fn Cups.has_had_a_swap(self) -> Bool { not @swapped_out.is_empty() }

pub fn Cups.swap(edit self) {
  claim has_swapped(old self, self)

  @swapped_out.push(SwappedCup { number: @number, contents: @under_cone.contents })
  @under_cone = Cup()
  @number = @swapped_out.size + 1
}

pub spec fn has_swapped(before: Cups, after: Cups) -> Bool {
  after.under_cone.contents == Portion {}
    and after.under_cone.layers.is_empty()
    and after.number == before.swapped_out.size + 2
    and after.swapped_out
      == before.swapped_out
        + [SwappedCup { number: before.number, contents: before.under_cone.contents }]
}

// `returned` is the last cup to have left the cone, which trades places with the one that's there.
pub fn Cups.bring_back(edit self, take returned: Cup) {
  proved require @has_had_a_swap()
  claim has_brought_back(old self, self, returned)

  last = @swapped_out.size - 1
  leaving = SwappedCup { number: @number, contents: @under_cone.contents }
  @number = replace(edit @swapped_out[last], leaving).number
  @under_cone = returned
}

pub spec fn has_brought_back(before: Cups, after: Cups, returned: Cup) -> Bool {
  last = before.swapped_out.size - 1
  last >= 0
    and identical(after.under_cone, returned)
    and after.number == before.swapped_out[last].number
    and after.swapped_out.size == before.swapped_out.size
    and after.swapped_out[last]
      == SwappedCup { number: before.number, contents: before.under_cone.contents }
    and every at in 0..last { after.swapped_out[at] == before.swapped_out[at] }
}
