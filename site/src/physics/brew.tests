import random
import shading { vec2 }
import ./cone
import ./recipe { Recipe }
import ./silting
import ../rules/verdict { Verdict, judge, share, strength }

fn pour_at(edit brew: Brew, x: F32, seconds: Int, height: F32 = kettle.lowest) {
  for _ in 0..seconds * steps_per_second {
    brew.step(Hand { at: vec2(x, height), is_pouring: true })
  }
}

fn spot_at(brew: Brew, x: F32, y: F32) -> ledger.Spot {
  brew.ledger.spots[cone.cell_near(vec2(x, y))]
}

test "a pour at one side wets the grounds below it, and leaves the far side dry" {
  var brew = Brew(:medium, 1)
  pour_at(edit brew, -18, 6)
  expect spot_at(brew, -18, 20).water.bulk > 3000
  expect spot_at(brew, 28, 18).water_seen == 0
}

test "water gets through a coarser grind sooner" {
  in_cup = Grind.all.map(size => {
    var brew = Brew(size, 1)
    pour_at(edit brew, 0, 15)
    brew.cups.under_cone.contents.bulk
  })

  expect in_cup[0] < in_cup[1] < in_cup[2]
}

test "pressure keeps the cells at the bottom from overfilling" {
  var brew = Brew(:coarse, 1)
  pour_at(edit brew, 0, 15)
  expect brew.seepage.pores[cone.cell_near(vec2(0, 50))].pressure > 5
  expect brew.seepage.pores.all(pore => pore.excess < 0.1)
}

// What the fullest cell holds, grounds and water together, as a part of its room.
fn fullest(brew: Brew) -> F32 {
  cells = brew.ledger.spots[..cone.cell_count]
  cone.to_cells(
    cells.map(cell => cell.grounds.bulk + cell.water.bulk).max() else panic("there are cells")
  )
}

// Its channels flood the cells under them, and its heaps land on cells that are full of water.
test "a hard pour never overfills a cell by more than an eighth" {
  set_time_limit(120s)
  var brew = Brew(each(Grind.all), 2)
  hand = Hand { at: vec2(F32(each(0, -30)), kettle.highest), is_pouring: true }
  for _ in 0..35 * steps_per_second {
    brew.step(hand)
    expect fullest(brew) <= 1.125
  }
}

test "the first drips are strong and sour, and later ones are weaker and more bitter" {
  var brew = Brew(:medium, 1)
  pour_at(edit brew, 0, 40)
  layers = brew.cups.under_cone.layers
  (first, late) = (layers[0], layers[layers.size - 2])
  expect first.sour > first.sweet > first.bitter
  expect late.sweet > late.sour
  expect share(late, :bitter) > 2 * share(first, :bitter)
  expect strength(first) > 2 * strength(late)
}

fn finished_brew(size: Grind, way: Recipe, seed: Int = 1) -> Brew {
  var brew = Brew(size, seed)
  while not brew.is_finished and brew.seconds() < 300 { brew.step(way.hand(brew.seconds())) }
  brew
}

test "every recipe ends, with most of the water in the cup and none standing on the bed" {
  set_time_limit(120s)
  brew = finished_brew(each(Grind.all), each(Recipe.all))
  expect brew.is_finished
  expect brew.cups.under_cone.contents.bulk > 200 * gram
  expect brew.ledger.spots[spots.stream].water.bulk == 0
  for column in 0..cone.columns { expect pool.depth(brew.ledger, column) < 0.1 }
}

// These were recorded before a kettle could be shut or a cup swapped.
table recorded_cup(way: Recipe) -> Portion {
  :circles  => Portion { bulk: 26_534_604, sour: 39_622_110, sweet: 51_727_316, bitter: 23_618_721 }
  :one_spot => Portion { bulk: 27_485_651, sour: 27_261_344, sweet: 40_177_525, bitter: 28_984_243 }
  :high     => Portion { bulk: 26_298_040, sour: 38_696_941, sweet: 48_274_142, bitter: 33_634_097 }
}

test "a whole kettle into one cup makes the cup that it always has" {
  set_time_limit(120s)
  way = each(Recipe.all)
  expect finished_brew(:medium, way).cups.under_cone.contents == recorded_cup(way)
}

test "a kettle that's only carried about pours nothing" {
  var brew = Brew(:medium, 1)
  for step in 0..120 {
    brew.step(Hand { at: vec2(F32(step - 60), -10), is_pouring: false })
  }

  expect not brew.has_begun() and brew.seconds() == 0
}

test "a gentle pour moves no grounds" {
  brew = finished_brew(:medium, :circles)
  expect brew.ledger.spots.all(spot => spot.grounds.bulk == spot.fresh.bulk)
}

test "a hard pour digs a crater with a rim, and a channel that takes more than its share of water" {
  var brew = Brew(:medium, each(1..4))
  pour_at(edit brew, 0, 15, height: kettle.highest)
  tops = bed.top_rows(brew.ledger)
  expect tops[48] > bed.fresh_top + 1 and tops[41] < bed.fresh_top and tops[54] < bed.fresh_top

  across = List.filled_by(40, k => spot_at(brew, F32(k - 20), 28))
  channel = across.min_by(spot => spot.grounds.bulk) else panic("there are 40")
  expect channel.grounds.bulk < bed.packed.bulk / 3
  expect channel.water_seen > 3 * across.sum(spot => spot.water_seen) / 40
}

test "a hard pour clogs the filter, and a gentle one hardly does" {
  set_time_limit(120s)
  expect silting.clogging(finished_brew(:medium, :circles).ledger.dust) < 0.1
  expect silting.clogging(finished_brew(:medium, :high).ledger.dust) > 0.6
}

test "a hard pour's dust stays out of the cells that water has never reached" {
  var brew = Brew(each(Grind.all), 2)
  pour_at(edit brew, 0, 8, height: kettle.highest)
  dust = brew.ledger.dust
  expect dust.adrift.sum() > 0
  for cell, spot in brew.ledger.spots[..cone.cell_count] {
    if spot.water_seen > 0 { continue }
    expect dust.adrift[cell] == 0
    expect dust.lodged[cell] == if spot.grounds.bulk > 0 { brew.grind.dust } else { 0 }
  }
}

test "a clogged filter slows the drips, and the water backs up over the bed" {
  var brew = Brew(:medium, 1), in_cup = List<Int>()
  for _ in 0..6 {
    pour_at(edit brew, 0, 5, height: kettle.highest)
    in_cup.push(brew.cups.under_cone.contents.bulk)
  }

  // The kettle is pouring 40 grams in each five seconds.
  expect in_cup[5] - in_cup[4] < 30 * gram
  expect pool.depth(brew.ledger, 12) > 2
}

fn verdict_on(size: Grind, way: Recipe, seed: Int = 1) -> Verdict {
  judge(finished_brew(size, way, seed).cups.under_cone)
}

test "slow circles over a medium grind make a good cup, wherever the clumps are" {
  expect verdict_on(:medium, :circles, each(1..=4)) == :balanced
}

test "the same pour is bitter from a fine grind, and sour from a coarse one" {
  expect verdict_on(:fine, :circles) == :bitter
  expect verdict_on(:coarse, :circles) == :sour
}

test "a pour from a height is bitter" { expect verdict_on(:medium, :high) == :bitter }

test "a pour in one spot washes that side bare, leaves the other dry, and tastes hollow" {
  brew = finished_brew(:medium, :one_spot)
  expect spot_at(brew, -22, 17).grounds.all_flavor() < bed.packed.all_flavor() / 10
  expect spot_at(brew, 25, 18).grounds == bed.packed
  expect judge(brew.cups.under_cone) == :hollow
}

test "the last of the kettle reaches the cup, even after a long pause" {
  var brew = Brew(:coarse, 1)
  hand = Hand { at: vec2(-22, kettle.lowest), is_pouring: true }
  while brew.ledger.kettle > 5 * gram { brew.step(hand) }
  for _ in 0..30 * steps_per_second { brew.step(Hand { ..hand, is_pouring: false }) }

  at_the_pause = brew.cups.under_cone.contents.bulk
  while not brew.is_finished { brew.step(hand) }
  expect brew.cups.under_cone.contents.bulk - at_the_pause > 2 * gram
}

test "wet grounds go on steeping during a pause" {
  var brew = Brew(:medium, 1)
  pour_at(edit brew, 0, 6)
  left = List.filled_by(2, _ => {
    for _ in 0..15 * steps_per_second { brew.step(Hand { at: vec2(0, 0), is_pouring: false }) }
    spot_at(brew, 0, 20).grounds.all_flavor()
  })

  expect left[1] < left[0]
}

test "a finished brew no longer changes" {
  var brew = finished_brew(:coarse, :circles)
  at_the_end = copy brew.ledger
  pour_at(edit brew, 0, 5)
  expect brew.ledger == at_the_end
}

// A place for the pointer, which may be far outside the cone, and how long it stays there.
data Move { x: i8, y: i8, steps: u8, is_pouring: Bool }

// Repeats the moves until the brew ends. They only pause early on, so that the kettle does empty.
fn expect_a_tidy_end(size: Grind, moves: [Move]) {
  var brew = Brew(size, moves.size)
  while not brew.is_finished {
    expect brew.seconds() < 400
    for move in moves {
      hand = Hand {
        at: vec2(F32(move.x), F32(move.y)),
        is_pouring: move.is_pouring or brew.seconds() > 20 or not brew.has_begun(),
      }

      for _ in 0..=move.steps {
        brew.step(hand)
        tops = bed.top_rows(brew.ledger)
        for column in 0..cone.columns { expect pool.level(brew.ledger, tops, column) > -2 }
      }
    }
  }

  judged = brew.cups.under_cone.contents.bulk
  expect judged > 190 * gram

  // Had it been left to drip, it would have had next to nothing more to give.
  for _ in 0..20 * steps_per_second { brew.move_water() }
  expect brew.cups.under_cone.contents.bulk - judged < 2 * gram
}

test "the cone doesn't overflow, even when a fine grind is clogged from side to side" {
  set_time_limit(120s)
  sweep = List.filled_by(9, k => Move { x: i8(k * 10 - 40), y: -99, steps: 20, is_pouring: true })
  expect_a_tidy_end(:fine, sweep)
}

test "a wild pour never overflows the paper, and its brew ends once it has drained" {
  set_time_limit(240s)
  var dice = random.new(each(1..=12))
  moves = List.filled_by(1 + dice.below(12), _ => Move {
    x: i8(dice.below(110) - 55),
    y: i8(dice.below(45) - 40),
    steps: u8(dice.below(256)),
    is_pouring: dice.below(4) > 0,
  })

  expect_a_tidy_end(Grind.all[dice.below(3)], moves)
}

// Heaps some of the grounds of every few columns on the next, and leaves a puddle in each pit.
fn scatter_puddles(edit ledger: Ledger, edit dice: random.Rng) {
  for column in 16..80 by 2 + dice.below(3) {
    top = cone.cell_at(column, bed.fresh_top)
    ledger.pour(top, 1)
    ledger.wash_grounds(top, top - cone.columns, 1 + dice.below(500))
  }

  for column in 0..cone.columns { ledger.pour(spots.pool(column), dice.below(3000)) }
}

// Wets the bed a little more than it clings to, and puts all of its dust on the paper.
fn dampen_and_clog(edit ledger: Ledger, edit dice: random.Rng) {
  for cell in 0..cone.cell_count {
    if ledger.spots[cell].grounds.bulk == 0 { continue }
    ledger.pour(cell, 2025 + dice.below(400))
    ledger.stir_dust(cell, ledger.dust.lodged[cell])
    ledger.trap_dust(cell, cell % cone.columns, ledger.dust.adrift[cell])
  }
}

// Pours seldom leave water where it's slowest to move, so this puts it there.
test "wherever the last of its water lies, a brew finishes, and not until that has drained" {
  set_time_limit(240s)
  seed = each(1..=4)
  var dice = random.new(seed), brew = Brew(each(Grind.all), seed)
  if each(false, true) {
    dampen_and_clog(edit brew.ledger, edit dice)
  } else {
    scatter_puddles(edit brew.ledger, edit dice)
  }

  brew.shut_kettle()
  while not brew.is_finished {
    expect brew.seconds() < 90
    brew.step(Hand { at: vec2(0, 0), is_pouring: false })
  }

  expect drain.water_to_come(brew.ledger) < 2 * gram
  for column in 0..cone.columns { expect pool.depth(brew.ledger, column) < 0.1 }
}
