// Which hint is up at each stage of a brew.
import random
import shading { vec2 }
import test_tabs { css, wait }
import ../physics/kettle { Hand }
import ../physics/pool
import ../reading { Reading }
import ../testing/opening { open_undrawn }
import ../testing/panels { grams_of }
import ../world { Request, World }

const near_the_rim = "The water is near the rim, so the kettle pours only when there's room."

// Pours on the middle of a fresh bed for five seconds.
fn poured_from(height: F32) -> World {
  var played = World()
  played.obey(:fresh_bed)
  for _ in 0..5 * 60 { played.step(Hand { at: vec2(0, height), is_pouring: true }) }
  played
}

fn has_dug(played: World) -> Bool {
  played.brew.ledger.spots.any(spot => spot.grounds.bulk != spot.fresh.bulk)
}

test "the hints follow a brew from the tour, through a flood, to its last drip" {
  set_time_limit(120s)
  var played = World()
  var hints: List<Text> = [hint(Reading(played).stage)]
  played.obey(:grind(:fine))

  // After a second's wait and a second's gentle pour, it sweeps from side to side from a height.
  for step in 0..400 * 60 {
    at = vec2(F32(step / 20 % 9 * 10 - 40), if step < 120 { kettle.lowest } else { kettle.highest })
    played.step(Hand { at, is_pouring: step >= 60 })
    shown = hint(Reading(played).stage)
    if not hints.has(shown) { hints.push(shown) }
    if played.brew.is_finished { break }
  }

  openings = [
    "The kettle is pouring by itself.",
    "Press and hold to pour.",
    "A gentle pour.",
    "A hard pour!",
    "The water is near the rim",
    "The kettle is empty.",
    "That's the last drip.",
  ]

  expect hints.size == openings.size
  for k, opening in openings { expect hints[k].starts_with(opening) }
}

test "the highest pour that's called gentle digs nothing" {
  played = poured_from(-10.4)
  expect hint(Reading(played).stage).starts_with("A gentle pour.")
  expect not has_dug(played)
}

test "from any height, a pour is called hard just if it digs and shakes dust loose" {
  set_time_limit(120s)
  played = poured_from(kettle.lowest + (kettle.highest - kettle.lowest) * F32(each(0..=32)) / 32)
  stage = Reading(played).stage
  expect stage == if has_dug(played) { :hard } else { :gentle }

  // Any current may stir up a trace.
  dust = played.brew.ledger.dust
  is_shaken = 1000 * dust.lodged.sum() < 999 * dust.fresh.sum()
  expect is_shaken == (stage == :hard)
}

test "the hint is steady and true through a hard pour at the edge of a fine grind" with test_tabs {
  set_time_limit(1920s)
  tab = open_undrawn()
  tab.click("Fine")
  tab.point_at(css("canvas"), 360.0, 50.0)
  tab.pointer_down()

  // Each new hint, with the grams that had been poured when it came up.
  var hints = List<(Text, Int)>()
  while grams_of(tab, "Poured") < 250 {
    wait(100ms)
    shown = tab.texts(css("#hint"))[0]
    if hints.last()?.0 != shown { hints.push((shown, grams_of(tab, "Poured"))) }
  }

  expect hints.size - 1 <= 5
  expect hints[0].0.starts_with("A hard pour!")
  expect hints[1].0 == near_the_rim and 70 <= hints[1].1 <= 80
  expect not hints.any(((shown, _)) => shown.starts_with("Press and hold to pour"))
}

// The model counts the steps since the water was last near the rim.
test "the rim's hint is up just while there's water to pour, until the rim has been clear for three seconds" {
  set_time_limit(240s)
  var dice = random.new(each(1..=4)), played = World()
  ending = each(none, some(Request.enough_water), some(Request.fresh_bed))
  played.obey(:grind(:fine))
  var clear_for = 999, warnings = 0
  while played.brew.ledger.pourable() > 0 and played.beds_laid == 2 {
    at = vec2(F32((dice.below(2) * 2 - 1) * (35 + dice.below(6))), kettle.highest)
    is_held = dice.below(4) > 0
    for _ in 0..dice.below(400) {
      // A frame may be read between a press and the next step.
      shown = hint(Reading(played, is_held: is_held).stage)
      expect (shown == near_the_rim) == (clear_for <= 3 * 60 and played.brew.ledger.pourable() > 0)
      expect not (is_held and shown.starts_with("Press and hold to pour"))

      played.step(Hand { at, is_pouring: is_held })
      clear_for = if pool.is_brimming(played.brew.ledger) { 0 } else { clear_for + 1 }
      if clear_for == 1 { warnings += 1 }
    }

    if warnings > 3 and clear_for < 3 * 60 and ending is some(request) { played.obey(request) }
  }

  expect warnings > 3 and hint(Reading(played).stage) != near_the_rim
}
