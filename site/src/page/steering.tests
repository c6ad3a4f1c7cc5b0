import random
import test_tabs { BrowserTab, css, wait }
import ../looking { colors_across, is_clear_water, open_world, pour_at, skip_ahead, touch_at }

with test_tabs

test "a second finger neither takes the kettle from the first nor stops its pour" {
  set_time_limit(480s)
  tab = open_world()
  touch_at(tab, -20, 20, finger: 1)
  touch_at(tab, 30, 60, finger: 2)
  tab.finger_up(finger: 2)
  skip_ahead(tab, 1s)
  expect tab.has_text(css("#hint"), "A gentle pour.")
  expect colors_across(tab, -23, -17, 6).any(is_clear_water)
}

type Holder = mouse | key | finger | thumb

fn press(tab: BrowserTab, holder: Holder) {
  match holder {
    :mouse => pour_at(tab, 0, 20)
    :key => tab.key_down("space")
    :finger => touch_at(tab, -20, 20, finger: 1)
    :thumb => touch_at(tab, 20, 20, finger: 2)
  }
}

fn release(tab: BrowserTab, holder: Holder) {
  match holder {
    :mouse => tab.pointer_up()
    :key => tab.key_up("space")
    :finger => tab.finger_up(finger: 1)
    :thumb => tab.finger_up(finger: 2)
  }
}

test "the kettle pours just while something is held, in whatever order they come and go" {
  set_time_limit(480s)
  tab = open_world()
  tab.set_gpu_drawing(false)
  tab.set_frame_rate(10)

  var dice = random.new(1), held = List<Holder>()
  for _ in 0..4 {
    // Each round goes on until nothing is held.
    loop {
      holder = Holder.all[dice.below(Holder.all.size)]
      if held.has(holder) {
        release(tab, holder)
        held.retain(other => other != holder)
      } else {
        press(tab, holder)
        held.push(holder)
      }

      wait(500ms)
      hint = if held.is_empty() { "Press and hold to pour." } else { "A gentle pour." }
      expect tab.has_text(css("#hint"), hint)
      if held.is_empty() { break }
    }
  }
}

test "a pour stops when its touch is canceled, or the focus leaves before its key is let go" {
  set_time_limit(480s)
  tab = open_world()
  tab.set_gpu_drawing(false)
  tab.set_frame_rate(10)
  for holder in [Holder.finger, :key] {
    press(tab, holder)
    wait(500ms)
    expect tab.has_text(css("#hint"), "A gentle pour.")

    if holder == :finger { tab.cancel_touch() } else { tab.press("tab") }
    wait(500ms)
    expect tab.has_text(css("#hint"), "Press and hold to pour.")
  }
}

test "a pour goes on through a press of the chosen grind, and stops when its key is let go" {
  set_time_limit(480s)
  tab = open_world()
  tab.set_gpu_drawing(false)
  tab.set_frame_rate(10)
  press(tab, :key)
  wait(500ms)
  tab.click("Medium")
  wait(500ms)
  expect tab.has_text(css("#hint"), "A gentle pour.")

  release(tab, :key)
  wait(500ms)
  expect tab.has_text(css("#hint"), "Press and hold to pour.")
}

test "a key with Alt, Ctrl or Meta is left to the browser" {
  set_time_limit(480s)
  tab = open_world()
  modifiers = ["alt", "ctrl", "meta"]
  for modifier in modifiers {
    tab.key_down(modifier)
    tab.key_down("space")
    wait(50ms)
    tab.key_up("space")
    tab.key_up(modifier)
  }

  skip_ahead(tab, 200ms)
  expect tab.has_text(css("#hint"), "The kettle is pouring by itself.")

  // If any one of the modifiers let these through, the pour would be hard, or off the middle.
  tab.key_down("space")
  for modifier in modifiers {
    for arrow in ["up", "up", "right", "right"] { tab.press("{modifier}+{arrow}") }
  }

  skip_ahead(tab, 1s)
  expect tab.has_text(css("#hint"), "A gentle pour.")
  expect colors_across(tab, -2, 2, 6).any(is_clear_water)
}
