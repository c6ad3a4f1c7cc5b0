// Everything that changes with time: the brew, who is pouring it, and how it's seen.
import shading { vec2 }
import ./lens { Fades, Lens }
import ./physics/brew { Brew, steps_per_second }
import ./physics/cups { KeptCup }
import ./physics/drain
import ./physics/grind { Grind }
import ./physics/kettle { Hand }
import ./physics/recipe { Recipe }
import ./rules/portion { Portion }
import ./shelf { Shelf }

// What a person can ask for, apart from pouring.
pub type Request =
  | fresh_bed
  | grind(Grind)
  | watch(Recipe)
  | look(Lens)
  | enough_water
  | swap_cup
  | bring_back

// On the tour, a finished brew stays up for this many steps.
const admiring_steps = 10 * steps_per_second

// The kettle follows `recipe` if there is one, and otherwise the person's hand. Until they do
// something, it tours the recipes.
pub type World {
  pub readonly brew: Brew,
  pub readonly recipe: Recipe?,
  pub readonly shelf: Shelf = Shelf(),
  pub readonly lens: Lens = :water,
  pub readonly fades: Fades = Fades {},
  is_touring: Bool = true,
  pub readonly beds_laid: Size = 1,
  steps: Size = 0,
  steps_since_finish: Size = 0,
}
  claim @brew.is_finished or @steps_since_finish == 0
  claim every pub method {
    goes_on(old self, self)
      or swaps_cup(old self, self)
      or trades_cups(old self, self)
      or starts_over(old self, self)
  }
  // The tour never takes the kettle back.
  claim every method { old @is_touring or not @is_touring }
  claim if @is_touring { @recipe is not none }
  claim if @brew.ledger.is_kettle_shut { @recipe is none }
  claim if @is_touring { @brew.cups.swapped_out.is_empty() }
  claim has_the_brews_cups_first(@shelf, @brew)

// The first cups on the shelf are the last to have left this brew's cone, with the numbers and the
// contents that the brew counts them as having.
spec fn has_the_brews_cups_first(counter: Shelf, brewing: Brew) -> Bool {
  count = brewing.cups.swapped_out.size
  counter.cups.size >= min(count, 3) and every place in 0..min(count, 3) {
    counter.cups[place].number == brewing.cups.swapped_out[count - 1 - place].number
      and counter.cups[place].cup.contents == brewing.cups.swapped_out[count - 1 - place].contents
      and counter.cups[place].grind == brewing.grind
  }
}

// It's the same brew, with the same cups beside it.
spec fn goes_on(before: World, after: World) -> Bool {
  after.beds_laid == before.beds_laid
    and identical(after.shelf, before.shelf)
    and brew.continues(before.brew, after.brew)
}

// The cup that's under a brew's cone, just as it is, with that number.
spec fn cup_of(brewing: Brew, number: Int?) -> KeptCup {
  KeptCup { cup: brewing.cups.under_cone, grind: brewing.grind, number }
}

// The cup has gone to the shelf as it was, and the tour is over. Nothing else has changed.
spec fn swaps_cup(before: World, after: World) -> Bool {
  number = before.brew.cups.number else 1
  brew.is_same_but_for_cups(before.brew, after.brew)
    and cups.has_swapped(before.brew.cups, after.brew.cups)
    and shelf.has_kept(before.shelf, after.shelf, cup_of(before.brew, number))
    and identical(after, World {
      ..before,
      brew: after.brew,
      shelf: after.shelf,
      is_touring: false,
    })
}

// The first cup on the shelf and the one under the cone have traded places, each just as it was and
// with its own number. Nothing else has changed.
spec fn trades_cups(before: World, after: World) -> Bool {
  shelf.has_traded(before.shelf, after.shelf, cup_of(before.brew, before.brew.cups.number))
    and brew.is_same_but_for_cups(before.brew, after.brew)
    and cups.has_brought_back(before.brew.cups, after.brew.cups, before.shelf.cups[0].cup)
    and before.shelf.cups[0].number == after.brew.cups.number
    and identical(after, World { ..before, brew: after.brew, shelf: after.shelf })
}

// There's a new bed and an empty cup, and the last cup has gone to the shelf as it was.
spec fn starts_over(before: World, after: World) -> Bool {
  after.beds_laid == before.beds_laid + 1
    and shelf.has_kept(before.shelf, after.shelf, cup_of(before.brew, before.brew.cups.number))
    and after.brew.cups.under_cone.contents == Portion {}
}

// Only the tour ever clears a brew away unasked, and not before its kettle is empty.
spec fn tour_moves_on(before: World, after: World) -> Bool {
  before.is_touring and before.brew.ledger.kettle == 0 and starts_over(before, after)
}

// A grind needs a new bed if it's another size, or if it takes the kettle from a recipe.
spec fn asks_for_a_bed(world: World, request: Request) -> Bool {
  match request {
    :fresh_bed | :watch(_) => true
    :grind(size) => size != world.brew.grind or world.recipe is not none
    :look(_) | :enough_water | :swap_cup | :bring_back => false
  }
}

spec fn is_same_brew(before: World, after: World) -> Bool {
  after.beds_laid == before.beds_laid
    and identical(after.brew, before.brew)
    and identical(after.shelf, before.shelf)
}

pub fn World.new() -> World {
  claim brew.is_fresh(result.brew) and result.shelf.cups.is_empty()

  World { brew: Brew(:medium, 1), recipe: :circles }
}

// The seconds that shaders animate by. They start again each hour, to stay precise as an F32.
pub fn World.time(self) -> F32 { F32(@steps % (3600 * steps_per_second)) / steps_per_second }

pub fn World.obey(edit self, request: Request) {
  claim if asks_for_a_bed(old self, request) {
    starts_over(old self, self) and brew.is_fresh(@brew) and not @is_touring
  } else if request is :enough_water and old @brew.can_shut_kettle() {
    brew.has_shut_kettle(old @brew, @brew)
      and identical(self, World { ..old self, brew: @brew, recipe: none, is_touring: false })
  } else if request is :swap_cup and old @brew.can_swap_cup() {
    swaps_cup(old self, self)
  } else if request is :bring_back and old @brew.can_bring_back() {
    trades_cups(old self, self)
  } else if request is :look(chosen) {
    identical(self, World { ..old self, lens: chosen })
  } else {
    identical(self, old self)
  }

  // Asking for a recipe lights it, and a fresh bed or a grind leaves the kettle with the person.
  claim if request is :watch(way) { @recipe == way }
  claim if request is :fresh_bed | :grind(_) { @recipe is none }
  claim @brew.grind == if request is :grind(size) { size } else { old @brew.grind }

  if request is :fresh_bed | :grind(_) | :watch(_) { @is_touring = false }
  match request {
    :fresh_bed => @start_over(@brew.grind, none)
    :grind(size) => if size != @brew.grind or @recipe is not none { @start_over(size, none) }
    :watch(way) => @start_over(@brew.grind, way)
    :look(chosen) => @lens = chosen
    :enough_water => if @brew.can_shut_kettle() {
      (@is_touring, @recipe) = (false, none)
      @brew.shut_kettle()
    }
    :swap_cup => if @brew.can_swap_cup() {
      @is_touring = false
      @shelf.keep(@brew.swap_cup())
    }
    :bring_back => if @brew.can_bring_back() {
      returned = @shelf.trade(@brew.cup_to_keep())
      @brew.bring_back(returned)
    }
  }
}

fn World.start_over(edit self, size: Grind, way: Recipe?) {
  proved require way is not none or not @is_touring
  claim starts_over(old self, self) and brew.is_fresh(@brew)

  @shelf.keep(@brew.cup_to_keep())
  @beds_laid += 1
  @brew = Brew(size, @beds_laid)
  @recipe = way
  @steps_since_finish = 0
  @lens = :water
}

pub fn World.step(edit self, hand: Hand) {
  claim goes_on(old self, self) or tour_moves_on(old self, self)

  // Neither time nor pouring clears away a person's own brew.
  claim if (old @recipe) is none { goes_on(old self, self) }

  // After "Enough water", the kettle gives that brew nothing more, whatever is held.
  claim if old @brew.ledger.is_kettle_shut {
    @beds_laid == old @beds_laid and @brew.ledger.kettle == old @brew.ledger.kettle
  }

  // Neither time nor pouring shuts a kettle.
  claim @brew.ledger.is_kettle_shut == old @brew.ledger.is_kettle_shut

  // Left alone, the tour lets each brew finish.
  claim @beds_laid == old @beds_laid or old @brew.is_finished or hand.is_pouring

  // A person who pours gets the kettle, and no recipe takes it back unasked.
  claim if hand.is_pouring { not @is_touring and @recipe is none }
  claim if not old @is_touring and (old @recipe) is none { @recipe is none }

  claim if @beds_laid == old @beds_laid and not old @brew.is_finished {
    drain.has_caught(
      old @brew.ledger,
      old @brew.cups.under_cone.contents,
      @brew.cups.under_cone.contents,
    )
  }

  @steps += 1
  @fades.approach(@lens)
  if hand.is_pouring { @hand_over() }
  @brew.step(@recipes_hand() else hand)
  if @brew.is_finished { @linger() }
}

// A recipe puts the kettle back over the middle once it's empty.
fn World.recipes_hand(self) -> Hand? {
  way = try @recipe
  if @brew.ledger.kettle == 0 {
    return Hand { at: vec2(-24, kettle.lowest), is_pouring: false }
  }

  way.hand(@brew.seconds())
}

// A newcomer is never handed an empty kettle.
fn World.hand_over(edit self) {
  claim is_same_brew(old self, self) or (tour_moves_on(old self, self) and brew.is_fresh(@brew))

  was_touring = replace(edit @is_touring, false)
  @recipe = none
  if was_touring and @brew.ledger.kettle == 0 { @start_over(@brew.grind, none) }
}

fn World.linger(edit self) {
  proved require @brew.is_finished
  claim is_same_brew(old self, self) or tour_moves_on(old self, self)

  if @steps_since_finish == 0 { @lens = :map }
  @steps_since_finish += 1
  if @is_touring and @steps_since_finish > admiring_steps {
    @start_over(@brew.grind, Recipe.all[@beds_laid % Recipe.all.size])
  }
}
