// The figures that the page shows beside the picture.
import ./lens { Lens }
import ./physics/brew { steps_per_second }
import ./physics/cups { KeptCup }
import ./physics/grind { Grind }
import ./physics/kettle
import ./physics/recipe { Recipe }
import ./physics/silting
import ./rules/portion { Portion }
import ./rules/verdict { Verdict }
import ./scale { Scale }
import ./tally { Tally }
import ./world { Request, World }

// Waves come and go at the rim, so its hint outlasts each by this long, or it would flicker.
const rim_hint_steps = 3 * steps_per_second

pub type Stage = watching | waiting | gentle | hard | brimming | draining | shut | finished

pub data Reading {
  stage: Stage = :watching,
  grind: Grind = :medium,
  recipe: Recipe? = none,
  lens: Lens = :water,
  verdict: Verdict = :empty,
  in_cup: Portion = Portion {},
  cup_number: Int? = none,
  tally: Tally = Tally {},
  scale: Scale = Scale {},
  can_shut_kettle: Bool = false,
  can_swap_cup: Bool = false,
  can_bring_back: Bool = false,
  seconds: Int = 0,
  clogged: Int = 0,
  on_counter: List<KeptCup> = [],
}

// `is_held` is whether the person is holding anything down to pour.
pub fn Reading.new(world: World, is_held: Bool = false) -> Reading {
  claim result.verdict == verdict.judge(world.brew.cups.under_cone)
    and result.grind == world.brew.grind
  claim result.in_cup == world.brew.cups.under_cone.contents
  claim result.cup_number == world.brew.cups.number
  claim tally.tells_of(result.tally, world.brew.ledger)
  claim scale.weighs(result.scale, world.brew.ledger)
  claim result.can_shut_kettle == world.brew.can_shut_kettle()
  claim result.can_swap_cup == world.brew.can_swap_cup()
  claim result.can_bring_back == world.brew.can_bring_back()

  // The verdict is announced as final just when it is.
  claim (result.stage == :finished) == world.brew.is_finished

  // Nobody is told to press and hold while they're doing so.
  claim if is_held { result.stage != :waiting }

  // The page is given each cup on the counter just as it is, and so with its own verdict.
  claim identical(result.on_counter, world.shelf.cups)
  claim every place, kept in world.shelf.cups {
    result.on_counter[place].verdict() == verdict.judge(kept.cup)
  }

  brew = world.brew
  Reading {
    stage: stage_of(world, is_held),
    grind: brew.grind,
    recipe: world.recipe,
    lens: world.lens,
    verdict: verdict.judge(brew.cups.under_cone),
    in_cup: brew.cups.under_cone.contents,
    cup_number: brew.cups.number,
    tally: Tally(brew.ledger),
    scale: Scale(brew.ledger),
    can_shut_kettle: brew.can_shut_kettle(),
    can_swap_cup: brew.can_swap_cup(),
    can_bring_back: brew.can_bring_back(),
    seconds: brew.seconds().to_int_clamped(),
    clogged: (silting.clogging(brew.ledger.dust) * 100).round().to_int_clamped(0, 100),
    on_counter: world.shelf.cups,
  }
}

// Whether the page shows a request as available.
pub fn Reading.offers(self, request: Request) -> Bool {
  match request {
    :enough_water => @can_shut_kettle
    :swap_cup => @can_swap_cup
    :bring_back => @can_bring_back
    :fresh_bed | :grind(_) | :watch(_) | :look(_) => true
  }
}

fn stage_of(world: World, is_held: Bool) -> Stage {
  brew = world.brew
  if brew.is_finished { return :finished }
  if brew.ledger.is_kettle_shut { return :shut }
  if brew.ledger.kettle == 0 { return :draining }
  if brew.has_brimmed_within(rim_hint_steps) { return :brimming }
  if world.recipe is not none { return :watching }
  if brew.kettle.tilt == 0 and not is_held { return :waiting }
  if kettle.is_hard(brew.kettle.force()) { :hard } else { :gentle }
}
