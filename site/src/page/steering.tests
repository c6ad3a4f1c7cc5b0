// What holds a pour, and what ends one.
import random
import test_tabs { BrowserTab, css, wait }
import ../testing/opening { open_undrawn, open_world, skip_ahead, wait_for_panels }
import ../testing/panels { all_buttons, goes_on_pouring, grams_of, is_pouring_gently }
import ../testing/picture { colors_across, is_clear_water, pour_at, touch_at }
import ../testing/pressing { press_button }

with test_tabs

type Holder = mouse | key | finger | thumb

fn press(tab: BrowserTab, holder: Holder) {
  match holder {
    :mouse => pour_at(tab, 0, 20)
    :key => tab.key_down("space")
    :finger => touch_at(tab, -20, 20, finger: 1)
    :thumb => touch_at(tab, 20, 20, finger: 2)
  }
}

fn release(tab: BrowserTab, holder: Holder) {
  match holder {
    :mouse => tab.pointer_up()
    :key => tab.key_up("space")
    :finger => tab.finger_up(finger: 1)
    :thumb => tab.finger_up(finger: 2)
  }
}

test "the kettle pours just while something is held, in whatever order they come and go" {
  set_time_limit(480s)
  tab = open_undrawn()

  var dice = random.new(1), held = List<Holder>()
  for _ in 0..4 {
    // Each round goes on until nothing is held.
    loop {
      holder = Holder.all[dice.below(Holder.all.size)]
      if held.has(holder) {
        release(tab, holder)
        held.retain(other => other != holder)
      } else {
        press(tab, holder)
        held.push(holder)
      }

      wait(500ms)
      hint = if held.is_empty() { "Press and hold to pour." } else { "A gentle pour." }
      expect tab.has_text(css("#hint"), hint)
      if held.is_empty() { break }
    }
  }
}

test "a second finger neither takes the kettle from the first nor stops its pour" {
  set_time_limit(480s)
  tab = open_world()
  touch_at(tab, -20, 20, finger: 1)
  touch_at(tab, 30, 60, finger: 2)
  tab.finger_up(finger: 2)
  skip_ahead(tab, 1s)
  expect is_pouring_gently(tab)
  expect colors_across(tab, -23, -17, 6).any(is_clear_water)
}

test "a pour stops when its touch is canceled, or the focus leaves before its key is let go" {
  set_time_limit(480s)
  tab = open_undrawn()
  for holder in [Holder.finger, :key] {
    press(tab, holder)
    wait(500ms)
    expect is_pouring_gently(tab)

    if holder == :finger { tab.cancel_touch() } else { tab.press("tab") }
    wait(500ms)
    expect tab.has_text(css("#hint"), "Press and hold to pour.")
  }
}

test "a pour goes on through a press of the chosen grind, and stops when its key is let go" {
  set_time_limit(480s)
  tab = open_undrawn()
  press(tab, :key)
  wait(500ms)
  tab.click("Medium")
  wait(500ms)
  expect is_pouring_gently(tab)

  release(tab, :key)
  wait(500ms)
  expect tab.has_text(css("#hint"), "Press and hold to pour.")
}

test "a held Space pours through a change of view, but not onto a new bed" {
  set_time_limit(480s)
  tab = open_undrawn()
  tab.click("Fine")
  tab.key_down("space")
  wait(2s)
  expect grams_of(tab, "Poured") >= 9

  tab.click("Flavor")
  expect goes_on_pouring(tab) and tab.attribute("Flavor", "aria-selected") == "true"

  tab.click("Fresh bed")
  for _ in 0..10 {
    wait_for_panels()
    tab.key_repeat("space")
  }

  expect grams_of(tab, "Poured") == 0
  tab.key_up("space")
  tab.key_down("space")
  expect goes_on_pouring(tab)
  tab.key_up("space")

  // It comes after the three buttons by the scale and the three grinds.
  for _ in 0..7 { tab.press("tab") }
  tab.press("space")
  wait_for_panels()
  expect grams_of(tab, "Poured") == 0 and tab.is_focused("Fresh bed")
}

test "a new bed ends a pour that's held with a finger, though the finger stays down" {
  set_time_limit(480s)
  tab = open_undrawn()
  touch_at(tab, 0, 20)
  expect goes_on_pouring(tab)

  tab.click("Coarse")
  tab.finger_move(css("canvas"), 500.0, 250.0)
  wait(1s)
  expect grams_of(tab, "Poured") == 0
}

test "a click or a tap on any button ends a held pour just if it lays a bed or shuts the kettle" {
  set_time_limit(1920s)
  tab = open_undrawn()
  tab.resize(1280, 760)
  for label in all_buttons(tab) {
    // A grind is another one the first time, and the same one the second.
    for by_finger in [false, true] {
      tab.click("Fresh bed")
      tab.key_down("space")
      wait(700ms)
      poured = grams_of(tab, "Poured")
      expect poured >= 2

      press_button(tab, label, by_finger: by_finger)
      wait(100ms)
      is_over = grams_of(tab, "Poured") < poured or label == "Enough water"
      tab.key_repeat("space")
      wait(500ms)
      expect is_pouring_gently(tab) == not is_over
      tab.key_up("space")
    }
  }
}
