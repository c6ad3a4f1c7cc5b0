// Where the focus is after a click, a tap or a key.
import test_tabs { css, wait }
import ../testing/measuring { is_within, windows }
import ../testing/opening { open_undrawn, wait_for_panels }
import ../testing/panels {
  all_buttons, goes_on_pouring, grams_of, is_pouring_gently, keys_note, lit_recipes, under_the_cone,
  wait_for_grams,
}
import ../testing/pressing { open_slow_circles, press_at, press_button, press_unavailable }

with test_tabs

test "someone who tabs to the picture sees that they're there, and which keys to use" {
  set_time_limit(480s)
  tab = open_undrawn()
  for (width, height) in windows {
    tab.resize(width, height)
    tab.focus("Water")
    for _ in 0..11 {
      expect not tab.is_visible(keys_note)
      tab.press("shift+tab")
    }

    expect tab.is_focused(css("canvas")) and tab.is_visible(keys_note)
    expect is_within(tab.bounding_box(css("p", text: keys_note)), tab.bounding_box(css("#stage")))
  }
}

test "someone who uses a button or a view by its keys keeps their place" {
  set_time_limit(480s)
  tab = open_undrawn()
  for label in all_buttons(tab) {
    for key in ["space", "enter"] {
      tab.press_in(label, key)
      wait(100ms)
      expect tab.is_focused(label)
    }
  }

  tab.press("left")
  wait(100ms)
  expect tab.is_focused("Flavor") and tab.attribute("Flavor", "aria-selected") == "true"
}

test "a click or a tap on any button leaves the keys with the picture, wherever they were" {
  set_time_limit(480s)
  tab = open_undrawn()
  tab.resize(1280, 760)
  for label in all_buttons(tab) {
    for by_finger in [false, true] {
      for focused in [label[..], "One spot"] {
        tab.focus(focused)
        press_button(tab, label, by_finger: by_finger)
        wait(100ms)
        expect tab.is_focused(css("canvas"))
      }
    }
  }
}

test "no button takes the focus from a pour that's held with Space, available or not" {
  set_time_limit(480s)
  tab = open_undrawn()
  tab.click("Fresh bed")
  tab.focus(css("canvas"))
  wait_for_panels()
  press_unavailable(tab, "Enough water")
  tab.key_down("space")
  wait(1s)
  press_unavailable(tab, "Swap the cup")
  wait_for_grams(tab, "In the cup", 20)
  expect tab.count(css(".tags li")) == 0

  tab.click("Swap the cup")
  wait(1s)
  expect tab.count(css(".tags li")) == 1 and is_pouring_gently(tab)

  press_unavailable(tab, "Bring it back")
  press_at(tab, 20, :click("Bring it back"))
  wait(1s)
  expect under_the_cone(tab) == ["cup 1"] and is_pouring_gently(tab)

  tab.click("Enough water")
  expect tab.is_focused(css("canvas"))
}

test "after clicks on a recipe and on Swap the cup, B brings the cup back and Space takes the kettle" {
  set_time_limit(480s)
  tab = open_slow_circles()
  press_at(tab, 30, :click("Swap the cup"))
  press_at(tab, 30, :key("b"))
  expect under_the_cone(tab) == ["cup 1"]

  poured = grams_of(tab, "Poured")
  tab.key_down("space")
  expect 120 <= poured <= 130 and goes_on_pouring(tab)
  tab.key_up("space")
  wait_for_panels()
  expect lit_recipes(tab).is_empty() and grams_of(tab, "Poured") >= poured + 5
}

test "after clicks on a recipe and on Enough water, Space leaves the brew to finish" {
  set_time_limit(480s)
  tab = open_slow_circles()
  wait_for_grams(tab, "Poured", 49)
  tab.click("Enough water")
  tab.press("space")
  wait(20s)
  expect grams_of(tab, "Poured") == 49 and tab.is_visible("The verdict")
}

test "on a phone, a tap on a view that's far below the picture doesn't scroll the page" {
  set_time_limit(480s)
  tab = open_undrawn()
  tab.resize(390, 500)
  tab.focus("Water")
  view = tab.bounding_box("Map")
  expect tab.bounding_box(css("canvas")).y < -100

  tab.tap("Map")
  wait_for_panels()
  expect tab.attribute("Map", "aria-selected") == "true" and tab.is_focused(css("canvas"))
  expect tab.bounding_box("Map") == view
}
