// How the three buttons by the scale tell a tap from a swipe, and act once for each press.
import random
import test_tabs { BrowserTab, css, wait }
import ../testing/measuring { are_apart }
import ../testing/opening { open_undrawn, wait_for_panels, wait_for_picture }
import ../testing/panels {
  goes_on_pouring, grams_of, is_pouring_gently, is_shut, lit_recipes, on_the_counter,
  under_the_cone, wait_for_grams,
}
import ../testing/pressing { open_slow_circles, open_with_three_cups, press_at }

with test_tabs

const buttons: List<Text> = ["Enough water", "Swap the cup", "Bring it back"]

// Offsets of 5, 15, 15, just over 15, 16 and 35 pixels.
const strays = [(3.0, 4.0), (15.0, 0.0), (9.0, 12.0), (11.0, 11.0), (16.0, 0.0), (35.0, 0.0)]

fn any_stray(edit dice: random.Rng) -> (F64, F64) {
  var stray = strays[dice.below(strays.size)]
  for _ in 0..dice.below(4) { stray = (stray.1, -stray.0) }
  stray
}

// Lands a finger on a button, takes it to each of these offsets from there, and lifts it.
fn touch(tab: BrowserTab, button: Str, at: (F64, F64), path: [(F64, F64)], finger: Int = 1) {
  tab.finger_down(button, at.0, at.1, finger: finger)
  for (right, down) in path {
    tab.finger_move(button, at.0 + right, at.1 + down, finger: finger)
  }

  tab.finger_up(finger: finger)
  wait_for_panels()
}

// Opens the page, and waits until all three buttons are available.
fn open_with_two_cups() -> BrowserTab {
  tab = open_undrawn(on_a_phone: true)
  press_at(tab, 20, :tap("Swap the cup"))
  wait_for_grams(tab, "In the cup", 20)
  tab
}

test "a swipe up Enough water leaves the tour going, and a tap that drifts shuts the kettle" {
  set_time_limit(480s)
  tab = open_undrawn(on_a_phone: true)
  wait(5s)
  low = (25.0, 40.0)
  touch(tab, "Enough water", low, [(0.0, -35.0)])
  expect not is_shut(tab) and lit_recipes(tab) == ["Slow circles"]

  touch(tab, "Enough water", low, [(0.0, -35.0), (0.0, 0.0)])
  expect not is_shut(tab) and lit_recipes(tab) == ["Slow circles"]

  touch(tab, "Enough water", low, [(0.0, -5.0)])
  expect is_shut(tab)
}

test "a finger presses a button once, unless it has ever been over 15 pixels from where it landed" {
  set_time_limit(1920s)
  tab = open_with_two_cups()

  // This leaves room for a finger to stray to the right of the last button.
  tab.resize(600, 900)
  finger = each(1, 2)
  if finger == 2 { tab.finger_down(css("canvas"), 195.0, 250.0, finger: 1) }

  var dice = random.new(finger), taps = 0
  for _ in 0..40 {
    at = (F64(4 + dice.below(42)), F64(4 + dice.below(36)))
    var path = List<(F64, F64)>()
    for _ in 0..dice.below(3) { path.push(any_stray(edit dice)) }
    if dice.below(2) == 0 { path.push((0.0, 0.0)) }

    // Only a trade can be made again and again, so that's the button that gets the taps.
    is_tap = path.all(((right, down)) => right * right + down * down <= 225)
    before = under_the_cone(tab)
    touch(tab, buttons[if is_tap { 2 } else { dice.below(3) }], at, path, finger: finger)
    expect (under_the_cone(tab) != before) == is_tap
    expect buttons.all(button => tab.is_enabled(button))
    if is_tap { taps += 1 }
  }

  expect 10 < taps < 30
  touch(tab, "Swap the cup", (25.0, 4.0), [(0.0, -15.0)], finger: finger)
  touch(tab, "Enough water", (25.0, 4.0), [(0.0, -15.0)], finger: finger)
  expect under_the_cone(tab) == ["cup 3"] and is_shut(tab)
}

test "a finger that's resting on a button doesn't turn another's swipe into a tap" {
  set_time_limit(480s)
  tab = open_undrawn(on_a_phone: true)
  wait(2s)
  tab.finger_down("Enough water", 25.0, 40.0, finger: 1)
  tab.finger_move("Enough water", 25.0, 5.0, finger: 1)
  tab.finger_down("Enough water", 30.0, 8.0, finger: 2)
  tab.finger_up(finger: 1)
  wait_for_panels()
  expect not is_shut(tab)

  tab.finger_up(finger: 2)
  wait_for_panels()
  expect is_shut(tab)
}

test "a mouse may drag any distance within a button, but doesn't press it by letting go outside" {
  set_time_limit(480s)
  tab = open_undrawn()
  wait(2s)
  for (y, is_inside) in [(-10.0, false), (5.0, true)] {
    tab.point_at("Enough water", 25.0, 40.0)
    tab.pointer_down()
    tab.point_at("Enough water", 25.0, y)
    tab.pointer_up()
    wait_for_panels()
    expect is_shut(tab) == is_inside
  }
}

test "on a phone, one finger pours while another swaps the cup, and then says that's enough" {
  set_time_limit(480s)
  tab = open_with_three_cups()
  tab.resize(390, 800)
  wait_for_picture()
  (swap, enough) = (tab.bounding_box("Swap the cup"), tab.bounding_box("Enough water"))
  tab.finger_down(css("canvas"), 195.0, 250.0, finger: 1)
  wait_for_grams(tab, "In the cup", 20)

  // A finger that slides off the button has thought better of it.
  tab.finger_down("Swap the cup", 20.0, 20.0, finger: 2)
  tab.finger_move("Swap the cup", 20.0, 90.0, finger: 2)
  tab.finger_up(finger: 2)
  wait_for_panels()
  expect on_the_counter(tab) == ["cup 3", "cup 2", "cup 1"]

  poured = grams_of(tab, "Poured")
  tab.finger_down("Swap the cup", 20.0, 20.0, finger: 2)
  tab.finger_up(finger: 2)
  wait(2s)
  expect on_the_counter(tab) == ["cup 4", "cup 3", "cup 2"]
  expect is_pouring_gently(tab) and grams_of(tab, "Poured") >= poured + 10
  expect are_apart(tab.bounding_boxes(css(".tags li, .cup-numbers li")))

  tab.finger_down("Enough water", 20.0, 20.0, finger: 2)
  tab.finger_up(finger: 2)
  wait_for_panels()
  expect is_shut(tab)

  // Nothing has scrolled, and the buttons are in their places, though neither is available.
  expect tab.is_disabled("Swap the cup") and tab.bounding_box("Swap the cup") == swap
  expect tab.is_disabled("Enough water") and tab.bounding_box("Enough water") == enough
}

test "the cups trade places once for each press of the button, however it's pressed" {
  set_time_limit(480s)
  tab = open_slow_circles()
  press_at(tab, 30, :click("Swap the cup"))
  tab.resize(390, 800)
  wait_for_grams(tab, "In the cup", 30)
  button = tab.bounding_box("Bring it back")
  tab.tap("Bring it back")
  wait(500ms)
  expect under_the_cone(tab) == ["cup 1"] and on_the_counter(tab) == ["cup 2"]

  poured = grams_of(tab, "Poured")
  tab.finger_down(css("canvas"), 195.0, 250.0, finger: 1)
  wait(500ms)
  tab.finger_down("Bring it back", 20.0, 20.0, finger: 2)
  tab.finger_up(finger: 2)
  wait(2s)
  expect under_the_cone(tab) == ["cup 2"] and on_the_counter(tab) == ["cup 1"]
  expect is_pouring_gently(tab) and grams_of(tab, "Poured") >= poured + 12
  expect tab.bounding_box("Bring it back") == button
  tab.finger_up(finger: 1)

  // That finger made no click, and neither a key's nor the mouse's is mistaken for one.
  tab.focus("Bring it back")
  tab.key_down("enter")
  tab.key_repeat("enter")
  tab.key_up("enter")
  wait_for_panels()
  expect under_the_cone(tab) == ["cup 1"]

  tab.click("Bring it back")
  wait_for_panels()
  expect under_the_cone(tab) == ["cup 2"]
}

test "a touch that's canceled presses nothing, and a finger that rests presses as it lifts" {
  set_time_limit(480s)
  tab = open_undrawn(on_a_phone: true)
  wait(5s)
  tab.finger_down("Enough water", 20.0, 20.0)
  tab.cancel_touch()
  expect goes_on_pouring(tab) and not is_shut(tab) and lit_recipes(tab) == ["Slow circles"]

  tab.finger_down("Enough water", 20.0, 20.0)
  wait(700ms)
  expect goes_on_pouring(tab) and not is_shut(tab)

  tab.finger_up()
  expect not goes_on_pouring(tab) and is_shut(tab)
}
