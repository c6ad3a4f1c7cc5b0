const resting = Hand { at: vec2(0, 0), is_pouring: false }
const pouring = Hand { at: vec2(0, 0), is_pouring: true }

fn finish(edit world: World) {
  while not world.brew.is_finished { world.step(resting) }
}

fn rest(edit world: World, seconds: Int) {
  for _ in 0..seconds * steps_per_second { world.step(resting) }
}

test "left alone, the kettle goes on to the next recipe" {
  var world = World()
  finish(edit world)
  rest(edit world, 11)
  expect world.recipe == :one_spot and world.brew.seconds() < 2
}

test "a brew that a person asked for stays up when it's finished" {
  var world = World()
  world.obey(:watch(:one_spot))
  finish(edit world)
  rest(edit world, 11)
  world.step(pouring)
  expect world.brew.is_finished
}

test "pouring takes the kettle from the tour, and gets a fresh bed only if it was empty" {
  var early = World(), late = World()
  rest(edit early, 2)
  early.step(pouring)
  expect early.recipe is none and early.brew.has_begun()

  finish(edit late)
  late.step(pouring)
  expect late.recipe is none and not late.brew.has_begun()
}

test "the three latest cups are kept, but not one that's nearly empty" {
  var world = World()
  for size in [Grind.medium, :fine, :coarse, :medium] {
    world.obey(:grind(size))
    while world.brew.ledger.cup.layers.size < 12 { world.step(pouring) }
  }

  world.obey(:grind(:fine))
  world.obey(:fresh_bed)
  expect world.shelf.cups.map(kept => kept.grind) == [:medium, :coarse, :fine]
}
