// What each request and each step does to the world, without the page.
import random
import ./physics/cone
import ./physics/spots
import ./rules/cup { gram }
import ./rules/portion { Portion }
import ./rules/verdict
import ./tally { Tally }

const resting = Hand { at: vec2(0, 0), is_pouring: false }
const pouring = Hand { at: vec2(0, 0), is_pouring: true }

type Move = ask(Request) | pours | rests
type Moves = List<Move> where it.size <= 8

fn rest(edit world: World, seconds: Int) {
  for _ in 0..seconds * steps_per_second { world.step(resting) }
}

fn pour(edit world: World, seconds: Int) {
  for _ in 0..seconds * steps_per_second { world.step(pouring) }
}

fn finish(edit world: World) {
  while not world.brew.is_finished { world.step(resting) }
}

fn fill_cup(edit world: World, grams: Int, hand: Hand = resting) {
  while world.brew.cups.under_cone.contents.bulk < grams * gram { world.step(hand) }
}

fn swap_at(edit world: World, grams: Int) {
  fill_cup(edit world, grams)
  world.obey(:swap_cup)
}

fn stopped_at(size: Grind, way: Recipe, grams: Int) -> World {
  var world = World()
  world.obey(:grind(size))
  world.obey(:watch(way))
  while poured(world) < grams * gram { world.step(resting) }
  world.obey(:enough_water)
  world
}

fn poured(world: World) -> Int { world.brew.ledger.full_kettle - world.brew.ledger.kettle }

fn clumps(world: World) -> List<F32> { world.brew.seepage.pores.map(pore => pore.clump) }

fn numbers(world: World) -> List<Int?> { world.shelf.cups.map(kept => kept.number) }

// The tour.

test "left alone, the kettle goes on to the next recipe" {
  var world = World()
  finish(edit world)
  rest(edit world, 11)
  expect world.recipe == :one_spot and world.brew.seconds() < 2
}

test "a brew that a person asked for stays up when it's finished" {
  var world = World()
  world.obey(:watch(:one_spot))
  finish(edit world)
  rest(edit world, 11)
  world.step(pouring)
  expect world.brew.is_finished
}

test "pouring takes the kettle from the tour, and gets a fresh bed only if it was empty" {
  var early = World(), late = World()
  rest(edit early, 2)
  early.step(pouring)
  expect early.recipe is none and early.brew.has_begun()

  finish(edit late)
  late.step(pouring)
  expect late.recipe is none and not late.brew.has_begun()
}

// Choosing a grind.

test "pressing the chosen grind in the middle of a brew makes no difference to its cup" {
  set_time_limit(120s)
  var world = World()
  world.obey(:fresh_bed)
  pour(edit world, 25)
  world.obey(:look(:flavor))
  var unpressed = copy world

  world.obey(:grind(:medium))
  expect world.shelf.cups.is_empty() and world.lens == :flavor
  rest(edit world, 1)
  expect world.brew.seconds() > 25

  rest(edit unpressed, 1)
  while not unpressed.brew.is_finished {
    world.step(pouring)
    unpressed.step(pouring)
  }

  expect world.brew.is_finished and world.brew.cups.under_cone == unpressed.brew.cups.under_cone
}

test "a person's finished brew outlasts a press of its own grind, but not of another" {
  set_time_limit(120s)
  var world = World()
  world.obey(:grind(:coarse))
  while not world.brew.is_finished { world.step(pouring) }
  finished = copy world

  world.obey(:grind(:coarse))
  expect world.brew.is_finished and world.lens == :map
  expect world == finished

  world.obey(:grind(:fine))
  expect world.brew.grind == :fine and not world.brew.has_begun()
  expect world.shelf.cups == [KeptCup { cup: finished.brew.cups.under_cone, grind: :coarse }]
}

test "an untouched bed keeps its clumps when its grind is pressed, and only a fresh one has others" {
  var world = World()
  world.obey(:fresh_bed)
  laid = clumps(world)
  for _ in 0..3 { world.obey(:grind(:medium)) }
  expect clumps(world) == laid

  world.obey(:fresh_bed)
  expect clumps(world) != laid
}

test "while a recipe is lit, the chosen grind lays a fresh bed and hands over the kettle" {
  var world = World()
  if each(false, true) { world.obey(:watch(:one_spot)) }
  rest(edit world, 5)
  world.obey(:grind(:medium))
  rest(edit world, 1)
  expect world.recipe is none and not world.is_touring
  expect world.brew.ledger.kettle == world.brew.ledger.full_kettle
  expect world.brew.ledger.spots.all(spot => spot.water_seen == 0)
}

test "a brew that was taken from the tour outlasts a press of its grind" {
  var world = World()
  rest(edit world, 5)
  world.step(pouring)
  rest(edit world, 1)
  world.obey(:grind(:medium))
  rest(edit world, 1)
  expect world.brew.seconds() > 6
  expect world.brew.ledger.spots[..cone.cell_count].any(spot => spot.water.bulk > 0)
}

test "however a person came by the kettle, pressing what's lit changes nothing" (moves: Moves) {
  set_time_limit(480s)
  var world = World()
  for move in moves {
    match move {
      :ask(request) => world.obey(request)
      :pours => pour(edit world, 1)
      :rests => rest(edit world, 1)
    }

    if world.recipe is not none { continue }
    for lit in [Request.grind(world.brew.grind), :look(world.lens)] {
      var pressed = copy world
      pressed.obey(lit)
      expect pressed == world
    }
  }
}

// "Enough water".

test "a tilted kettle gives not one more drop after enough water, and the brew still finishes" {
  set_time_limit(120s)
  var world = stopped_at(:fine, :circles, 200)
  expect world.recipe is none and world.brew.kettle.tilt == 1
  at_the_press = poured(world)
  while not world.brew.is_finished {
    world.step(pouring)
    expect poured(world) == at_the_press
  }

  expect world.lens == :map and verdict.judge(world.brew.cups.under_cone) == :heavy
}

test "one spot is sweet and balanced if it's stopped at 160 grams" {
  set_time_limit(120s)
  var world = stopped_at(:medium, :one_spot, 160)
  finish(edit world)
  expect verdict.judge(world.brew.cups.under_cone) == :balanced
  expect (world.brew.cups.under_cone.contents.bulk / gram - 138).abs() <= 2
}

test "enough water ends the tour for good" {
  set_time_limit(120s)
  var world = World()
  rest(edit world, 2)
  world.obey(:enough_water)
  finish(edit world)
  rest(edit world, 11)
  world.step(pouring)
  expect world.brew.is_finished and world.beds_laid == 1
}

test "enough water does nothing before the first drop, or once the kettle is empty" {
  set_time_limit(120s)
  var world = World()
  if each(false, true) {
    while world.brew.ledger.kettle > 0 { world.step(resting) }
  }

  before = copy world
  world.obey(:enough_water)
  expect world == before
}

test "however little was poured, and wherever, a brew finishes once it has had enough water" {
  set_time_limit(120s)
  var world = World()
  world.obey(:grind(each(Grind.all)))
  hand = Hand { at: each(vec2(0, 0), vec2(-40, 0), vec2(20, kettle.highest)), is_pouring: true }
  for _ in 0..30 { world.step(Hand { ..hand, is_pouring: false }) }

  wanted = each(1, 2 * gram, 12 * gram)
  while poured(world) < wanted { world.step(hand) }
  world.obey(:enough_water)
  while not world.brew.is_finished {
    expect world.brew.seconds() < 30
    world.step(hand)
  }

  expect world.brew.stream.drops.is_empty() and Tally(world.brew.ledger).dry > 40
}

// The cups on the counter, and "Swap the cup".

test "the three latest cups are kept, but not one that's nearly empty" {
  var world = World()
  for size in [Grind.medium, :fine, :coarse, :medium] {
    world.obey(:grind(size))
    while world.brew.cups.under_cone.layers.size < 12 { world.step(pouring) }
  }

  world.obey(:grind(:fine))
  world.obey(:fresh_bed)
  expect world.shelf.cups.map(kept => kept.grind) == [:medium, :coarse, :fine]
}

test "swapped cups add up to the one cup of the same pour, and the cone is none the wiser" {
  set_time_limit(120s)
  var world = World(), unswapped = World()
  for grams in [60, 80] {
    fill_cup(edit world, grams)
    world.obey(:swap_cup)
  }

  finish(edit world)
  finish(edit unswapped)
  expect world.recipe == :circles
  expect world.brew.ledger == unswapped.brew.ledger and world.brew.seepage == unswapped.brew.seepage
  expect world.brew.seconds() == unswapped.brew.seconds()

  world.obey(:fresh_bed)
  expect numbers(world) == [3, 2, 1]
  expect world.shelf.cups.map(kept => verdict.judge(kept.cup)) == [:hollow, :balanced, :sour]
  var all = Portion {}
  for kept in world.shelf.cups { all = all.with_added(kept.cup.contents) }
  expect all == unswapped.brew.cups.under_cone.contents
}

test "a cup can't be swapped a drip before it holds 20 grams, and then it can" {
  var world = World()
  while world.brew.cups.under_cone.contents.bulk < 20 * gram {
    world.obey(:swap_cup)
    expect world.is_touring and world.shelf.cups.is_empty()
    world.step(resting)
  }

  full = copy world.brew.cups.under_cone
  for _ in 0..2 { world.obey(:swap_cup) }
  expect world.shelf.cups == [KeptCup { cup: full, grind: :medium, number: 1 }]
  expect world.brew.cups.under_cone == cup.Cup() and not world.is_touring
}

test "a finished brew's cup can't be swapped, and the tour goes on" {
  set_time_limit(120s)
  var world = World()
  finish(edit world)
  finished = copy world
  world.obey(:swap_cup)
  expect world == finished
}

test "each brew numbers its own cups, and a last one that's nearly empty is poured away" {
  set_time_limit(120s)
  var world = World()
  for swaps in [true, false, true] {
    world.obey(:fresh_bed)
    fill_cup(edit world, 20, hand: pouring)
    if swaps {
      world.obey(:swap_cup)
      fill_cup(edit world, 19, hand: pouring)
    }
  }

  world.obey(:fresh_bed)
  expect numbers(world) == [1, none, 1]
}

test "a cup can be swapped while the cone drains after enough water" {
  set_time_limit(120s)
  var world = stopped_at(:medium, :one_spot, 100)
  world.obey(:swap_cup)
  finish(edit world)
  expect numbers(world) == [1] and world.brew.cups.under_cone.contents.bulk > 0
  expect poured(world) / gram == 100
}

// "Bring it back".

test "a cup comes back just as it was, and new drips land on top of it" {
  set_time_limit(120s)
  var world = World(), unswapped = World()
  swap_at(edit world, 50)
  fill_cup(edit world, 110)
  (first, second) = (copy world.shelf.cups[0].cup, copy world.brew.cups.under_cone)
  world.obey(:bring_back)
  expect world.brew.cups.under_cone == first and world.brew.cups.number == 1
  expect world.shelf.cups == [KeptCup { cup: second, grind: :medium, number: 2 }]

  finish(edit world)
  finish(edit unswapped)
  covered = first.layers.size - 1
  expect world.brew.cups.under_cone.layers[..covered] == first.layers[..covered]
  expect world.brew.cups.under_cone.contents.with_added(second.contents)
    == unswapped.brew.cups.under_cone.contents
  expect world.recipe == :circles and world.brew.ledger == unswapped.brew.ledger

  finished = copy world
  world.obey(:bring_back)
  expect world == finished
}

test "no cup comes back a drip before the one under the cone holds 20 grams, and then one does" {
  set_time_limit(120s)
  var world = World()
  swap_at(edit world, 30)
  while world.brew.cups.under_cone.contents.bulk < 20 * gram {
    world.obey(:bring_back)
    expect numbers(world) == [1]
    world.step(resting)
  }

  before = copy world
  world.obey(:bring_back)
  expect numbers(world) == [2]
  world.obey(:bring_back)
  expect world == before
}

test "an earlier brew's cup stays on the counter, whether or not it has a number" {
  set_time_limit(120s)
  var world = World()
  fill_cup(edit world, 20)
  if each(false, true) { world.obey(:swap_cup) }
  world.obey(:watch(:circles))
  fill_cup(edit world, 30)
  before = copy world
  world.obey(:bring_back)
  expect world == before and world.shelf.cups.size == 1

  // It stays put, too, while this brew's own cups trade places.
  world.obey(:swap_cup)
  fill_cup(edit world, 20)
  world.obey(:bring_back)
  expect world.brew.cups.number == 1 and world.shelf.cups[0].number == 2
  expect world.shelf.cups[1..] == before.shelf.cups
}

// The model is a row of all the cups by number, and a pile of those that aren't under the cone.
test "cups that are swapped and traded keep their numbers, and hold just what dripped into each" {
  set_time_limit(240s)
  var world = World(), dice = random.new(each(1..=6))
  var drinks: List<Portion> = [Portion {}], under = 1, pile = List<Int>()
  while not world.brew.is_finished {
    is_full = drinks[under - 1].bulk >= 20 * gram
    match dice.below(120) {
      0 => {
        world.obey(:swap_cup)
        if is_full {
          pile.insert(0, under)
          drinks.push(Portion {})
          under = drinks.size
        }
      }
      1 | 2 => {
        world.obey(:bring_back)
        if is_full and not pile.is_empty() { (under, pile[0]) = (pile[0], under) }
      }
      else => {
        drip = world.brew.ledger.spots[spots.drip(spots.drip_stages - 1)].water
        drinks[under - 1] = drinks[under - 1].with_added(drip)
        world.step(resting)
      }
    }

    expect world.brew.cups.under_cone.contents == drinks[under - 1]
    expect world.brew.cups.number == if pile.is_empty() { none } else { some(under) }
    expect world.shelf.cups.size == min(pile.size, 3)
    for place, kept in world.shelf.cups {
      expect kept.number == pile[place] and kept.cup.contents == drinks[pile[place] - 1]
    }
  }

  // Some cups were pushed off the counter, and some came back.
  expect pile.size > 3 and pile != pile.sorted().reversed()
}
