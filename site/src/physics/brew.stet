// One brew, from a dry bed to the last drip.
import ./bed
import ./cone_step { step_cone }
import ./cups { Cups, KeptCup }
import ./drain
import ./grind { Grind }
import ./kettle { Hand, Kettle }
import ./pool { Pool }
import ./seepage { Seepage }
import ./spots
import ./stream { Stream }
import ./welling
import ../rules/cup { Cup, gram }
import ../rules/ledger { Ledger, leads_to }
import ../rules/portion { Portion }

pub const steps_per_second = 60
pub const kettle_grams = 250

pub type Brew {
  pub readonly grind: Grind,
  pub readonly ledger: Ledger,
  pub readonly cups: Cups = Cups(),
  pub readonly kettle: Kettle = Kettle(),
  pub readonly stream: Stream = Stream(),
  pub readonly pool: Pool = Pool(),
  pub readonly seepage: Seepage,
  pub readonly is_finished: Bool = false,
  steps: Size = 0,
  // The last step that left water near the rim.
  brimmed_at: Size? = none,
}
  // A brew's cups add up to all that has dripped.
  claim cups.add_up_to(@cups, @ledger.dripped)
  claim @ledger.spots.size == spots.count
  claim welling.has_no_crowded_cell(@ledger)
  claim if @is_finished { @ledger.kettle == 0 or @ledger.is_kettle_shut }
  // No verdict is final while there's coffee on its way, wherever that has got to.
  claim every method {
    if @is_finished and not old @is_finished { drain.water_to_come(@ledger) < 2 * gram }
  }
  claim every method { leads_to(old @ledger, @ledger) }
  claim every pub method except [swap_cup, bring_back] { continues(old self, self) }
  claim every method except [shut_kettle] { @ledger.is_kettle_shut == old @ledger.is_kettle_shut }

// A brew keeps one ledger from beginning to end, so the ledger's rules hold across its steps. Once
// it has finished, only its kettle moves.
pub spec fn continues(before: Brew, after: Brew) -> Bool {
  leads_to(before.ledger, after.ledger)
    and cups.have_only_filled(before.cups, after.cups)
    and after.grind == before.grind
    and (not before.is_finished or identical(after, Brew { ..before, kettle: after.kettle }))
}

pub fn Brew.new(grind: Grind, seed: Int) -> Brew {
  claim result.grind == grind and is_fresh(result)

  Brew { grind, ledger: bed.lay(grind, kettle_grams * gram), seepage: Seepage(grind, seed) }
}

// A full kettle, a dry bed and an empty cup.
pub spec fn is_fresh(brew: Brew) -> Bool {
  not brew.is_finished
    and brew.ledger.kettle == kettle_grams * gram
    and not brew.ledger.is_kettle_shut
    and brew.cups.under_cone.contents == Portion {}
    and brew.cups.swapped_out.is_empty()
    and every spot in brew.ledger.spots { spot.water_seen == 0 }
}

pub fn Brew.has_begun(self) -> Bool { @ledger.kettle < @ledger.full_kettle }

pub fn Brew.can_shut_kettle(self) -> Bool {
  claim result == (0 < @ledger.kettle < @ledger.full_kettle and not @ledger.is_kettle_shut)

  @has_begun() and @ledger.pourable() > 0
}

// The water that has already left the kettle goes on.
pub fn Brew.shut_kettle(edit self) {
  proved require @can_shut_kettle()
  claim has_shut_kettle(old self, self)

  @ledger.shut_kettle()
}

pub spec fn has_shut_kettle(before: Brew, after: Brew) -> Bool {
  identical(after, Brew { ..before, ledger: after.ledger })
    and ledger.has_shut_kettle(before.ledger, after.ledger)
}

// The cup that's under the cone, as the counter would keep it.
pub fn Brew.cup_to_keep(self) -> KeptCup {
  KeptCup { cup: @cups.under_cone, grind: @grind, number: @cups.number }
}

pub fn Brew.can_swap_cup(self) -> Bool {
  claim result == (not @is_finished and @cups.under_cone.contents.bulk >= 20 * gram)

  not @is_finished and @cups.under_cone.is_worth_keeping()
}

// Returns the cup that was under the cone.
pub fn Brew.swap_cup(edit self) -> KeptCup {
  proved require @can_swap_cup()
  claim is_same_but_for_cups(old self, self) and cups.has_swapped(old @cups, @cups)

  @cups.swap(@grind)
}

// An earlier brew's cup can't come back, since this brew's cups would no longer add up to what has
// dripped.
pub fn Brew.can_bring_back(self) -> Bool {
  claim result
    == (not @is_finished
      and @cups.under_cone.contents.bulk >= 20 * gram
      and @cups.swapped_out.size > 0)

  @can_swap_cup() and @cups.has_had_a_swap()
}

// `returned` is the last cup to have left the cone, which trades places with the one that's there.
pub fn Brew.bring_back(edit self, take returned: Cup) {
  proved require @can_bring_back()
  proved require returned.contents == @cups.swapped_out[@cups.swapped_out.size - 1].contents
  claim is_same_but_for_cups(old self, self) and cups.has_brought_back(old @cups, @cups, returned)

  @cups.bring_back(returned)
}

pub spec fn is_same_but_for_cups(first: Brew, second: Brew) -> Bool {
  identical(second, Brew { ..first, cups: second.cups })
}

// The time from the first water to the end of the brew, or to now.
pub fn Brew.seconds(self) -> F32 { F32(@steps) / steps_per_second }

fn Brew.is_brimming(self) -> Bool { @brimmed_at == @steps }

// Whether water is near the rim now, or was at most that many steps ago.
pub fn Brew.has_brimmed_within(self, steps: Int) -> Bool {
  @brimmed_at is some(step) and @steps - step <= steps
}

pub fn Brew.step(edit self, hand: Hand) {
  // The cup gains only the drip that was about to land in it.
  claim old @is_finished
    or drain.has_caught(old @ledger, old @cups.under_cone.contents, @cups.under_cone.contents)
  claim if is_fresh(old self) { @cups.under_cone.contents == Portion {} }

  @pour(hand)

  // A finished brew stays as it is, so that its verdict is final.
  if @is_finished or not @has_begun() { return }
  @steps += 1
  @move_water()
  if pool.is_brimming(@ledger) { @brimmed_at = @steps }
  @is_finished = @stream.drops.is_empty() and drain.has_drained(@ledger)
}

// Two brews that differ only in their cups still do after a step of the same pour. A swap or a
// trade changes only the cups, so however many there are, the cone is just as it would have been,
// and the cups add up to the one that it would have filled.
pub proof fn swaps_never_reach_the_cone(first: Brew, second: Brew, hand: Hand) {
  require is_same_but_for_cups(first, second)
  claim if stepped(first, hand) returns one and stepped(second, hand) returns other {
    is_same_but_for_cups(one, other)
  }
}

fn stepped(take brew: Brew, hand: Hand) -> Brew {
  brew.step(hand)
  brew
}

fn Brew.move_water(edit self) {
  claim drain.has_caught(old @ledger, old @cups.under_cone.contents, @cups.under_cone.contents)

  drip = step_cone(edit @ledger, edit @stream, edit @pool, edit @seepage, @grind, @steps)
  if drip.bulk > 0 { @cups.receive(drip) }
}

fn Brew.pour(edit self, hand: Hand) {
  can_pour = @ledger.pourable() > 0 and not @is_brimming()
  @kettle.follow(Hand { ..hand, is_pouring: hand.is_pouring and can_pour })
  bulk = (@kettle.grams_a_second() * gram / steps_per_second).to_int_clamped(0, gram)
  @stream.add(edit @ledger, @kettle, bulk)
}
