import shading { vec2 }
import test_tabs { css, wait }
import ../looking { grams_of, open_undrawn }
import ../physics/kettle { Hand }
import ../reading { Reading }
import ../world { World }

test "the hints follow a brew from the tour, through a flood, to its last drip" {
  set_time_limit(120s)
  var played = World()
  var hints: List<Text> = [hint(Reading(played).stage)]
  played.obey(:grind(:fine))

  // After a second's wait and a second's gentle pour, it sweeps from side to side from a height.
  for step in 0..400 * 60 {
    at = vec2(F32(step / 20 % 9 * 10 - 40), if step < 120 { kettle.lowest } else { kettle.highest })
    played.step(Hand { at, is_pouring: step >= 60 })
    shown = hint(Reading(played).stage)
    if not hints.has(shown) { hints.push(shown) }
    if played.brew.is_finished { break }
  }

  openings = [
    "The kettle is pouring by itself.",
    "Press and hold to pour.",
    "A gentle pour.",
    "A hard pour!",
    "The cone is full to the brim",
    "The kettle is empty.",
    "That's the last drip.",
  ]

  expect hints.size == openings.size
  for k, opening in openings { expect hints[k].starts_with(opening) }
}

// Pours on the middle of a fresh bed for five seconds.
fn poured_from(height: F32) -> World {
  var played = World()
  played.obey(:fresh_bed)
  for _ in 0..5 * 60 { played.step(Hand { at: vec2(0, height), is_pouring: true }) }
  played
}

fn has_dug(played: World) -> Bool {
  played.brew.ledger.spots.any(spot => spot.grounds.bulk != spot.fresh.bulk)
}

test "the highest pour that's called gentle digs nothing" {
  played = poured_from(-10.4)
  expect hint(Reading(played).stage).starts_with("A gentle pour.")
  expect not has_dug(played)
}

test "from any height, a pour is called hard just if it digs and shakes dust loose" {
  set_time_limit(120s)
  played = poured_from(kettle.lowest + (kettle.highest - kettle.lowest) * F32(each(0..=32)) / 32)
  stage = Reading(played).stage
  expect stage == if has_dug(played) { :hard } else { :gentle }

  // Any current may stir up a trace.
  dust = played.brew.ledger.dust
  is_shaken = 1000 * dust.lodged.sum() < 999 * dust.fresh.sum()
  expect is_shaken == (stage == :hard)
}

const near_the_rim = "The water is near the rim, so the kettle pours only when there's room."

test "the hint is steady and true through a hard pour at the edge of a fine grind" with test_tabs {
  set_time_limit(480s)
  tab = open_undrawn()
  tab.click("Fine")
  tab.point_at(css("canvas"), 360.0, 50.0)
  tab.pointer_down()

  // Each new hint, with the grams that had been poured when it came up.
  var hints = List<(Text, Int)>()
  while grams_of(tab, "Poured") < 250 {
    wait(100ms)
    shown = tab.texts(css("#hint"))[0]
    if hints.last()?.0 != shown { hints.push((shown, grams_of(tab, "Poured"))) }
  }

  expect hints.size - 1 <= 5
  expect hints[0].0.starts_with("A hard pour!")
  expect hints[1].0 == near_the_rim and 70 <= hints[1].1 <= 80
  expect not hints.any(((shown, _)) => shown.starts_with("Press and hold to pour"))
}
