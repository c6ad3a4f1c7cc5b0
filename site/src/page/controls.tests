import shading { vec2 }
import ../physics/kettle { Hand }
import ../reading { Reading }
import ../world { World }

test "the hints follow a brew from the tour, through a flood, to its last drip" {
  set_time_limit(120s)
  var played = World()
  var hints: List<Text> = [hint(Reading(played).stage)]
  played.obey(:grind(:fine))

  // After a second's wait and a second's gentle pour, it sweeps from side to side from a height.
  for step in 0..400 * 60 {
    at = vec2(F32(step / 20 % 9 * 10 - 40), if step < 120 { kettle.lowest } else { kettle.highest })
    played.step(Hand { at, is_pouring: step >= 60 })
    shown = hint(Reading(played).stage)
    if not hints.has(shown) { hints.push(shown) }
    if played.brew.is_finished { break }
  }

  openings = [
    "The kettle is pouring by itself.",
    "Press and hold to pour.",
    "A gentle pour.",
    "A hard pour!",
    "The cone is full to the brim",
    "The kettle is empty.",
    "That's the last drip.",
  ]

  expect hints.size == openings.size
  for k, opening in openings { expect hints[k].starts_with(opening) }
}

// Pours on the middle of a fresh bed for five seconds.
fn poured_from(height: F32) -> World {
  var played = World()
  played.obey(:fresh_bed)
  for _ in 0..5 * 60 { played.step(Hand { at: vec2(0, height), is_pouring: true }) }
  played
}

fn has_dug(played: World) -> Bool {
  played.brew.ledger.spots.any(spot => spot.grounds.bulk != spot.fresh.bulk)
}

test "the highest pour that's called gentle digs nothing" {
  played = poured_from(-10.4)
  expect hint(Reading(played).stage).starts_with("A gentle pour.")
  expect not has_dug(played)
}

test "from any height, a pour is called hard just if it digs and shakes dust loose" {
  set_time_limit(120s)
  played = poured_from(kettle.lowest + (kettle.highest - kettle.lowest) * F32(each(0..=32)) / 32)
  stage = Reading(played).stage
  expect stage == if has_dug(played) { :hard } else { :gentle }

  // Any current may stir up a trace.
  dust = played.brew.ledger.dust
  is_shaken = 1000 * dust.lodged.sum() < 999 * dust.fresh.sum()
  expect is_shaken == (stage == :hard)
}
