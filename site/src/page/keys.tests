// Which presses of a key the picture acts on.
import test_tabs { css, wait }
import ../testing/opening { open_undrawn, open_world, skip_ahead, wait_for_panels }
import ../testing/panels { figure, grams_of, is_pouring_gently, under_the_cone, wait_for_grams }
import ../testing/picture { colors_across, is_clear_water }
import ../testing/pressing { press_at }

with test_tabs

test "C swaps in either case, but not by repeating, with a modifier, or away from the picture" {
  set_time_limit(480s)
  tab = open_undrawn()
  tab.key_down("c")
  wait_for_grams(tab, "In the cup", 20)
  tab.key_repeat("c")
  tab.key_up("c")
  for modifier in ["alt", "ctrl", "meta"] { tab.press("{modifier}+c") }
  tab.press_in("Fresh bed", "c")
  wait_for_panels()
  expect tab.count(css(".tags li")) == 0

  tab.press_in(css("canvas"), "shift+c")
  wait_for_panels()
  expect tab.count(css(".tags li")) == 1 and grams_of(tab, "In the cup") < 2
}

test "B trades once for each press, in either case, and never breaks the stream" {
  set_time_limit(480s)
  tab = open_undrawn()
  tab.click("Fresh bed")
  tab.focus(css("canvas"))
  tab.key_down("space")
  wait(500ms)
  press_at(tab, 30, :key("c"))
  press_at(tab, 20, :key("b"))
  expect under_the_cone(tab) == ["cup 1"] and is_pouring_gently(tab)

  tab.key_down("b")
  for _ in 0..10 {
    wait_for_panels()
    expect under_the_cone(tab) == ["cup 2"] and is_pouring_gently(tab)
    tab.key_repeat("b")
  }

  tab.key_up("b")
  tab.press("shift+b")
  wait_for_panels()
  expect under_the_cone(tab) == ["cup 1"]

  // A gentle pour is 5.5 grams a second, and the clock is rounded down.
  seconds = figure(tab, "Time").replace("0:", "").to_int() else panic("it's under a minute")
  expect grams_of(tab, "Poured") >= seconds * 11 / 2 - 1

  // With a modifier, or away from the picture, it does nothing.
  for modifier in ["alt", "ctrl", "meta"] { tab.press("{modifier}+b") }
  wait_for_panels()
  expect under_the_cone(tab) == ["cup 1"]
  tab.press_in("Fresh bed", "b")
  wait_for_panels()
  expect under_the_cone(tab) == ["cup 1"]
}

test "a key with Alt, Ctrl or Meta is left to the browser" {
  set_time_limit(1920s)
  tab = open_world()
  modifiers = ["alt", "ctrl", "meta"]
  for modifier in modifiers {
    tab.key_down(modifier)
    tab.key_down("space")
    wait(50ms)
    tab.key_up("space")
    tab.key_up(modifier)
  }

  skip_ahead(tab, 200ms)
  expect tab.has_text(css("#hint"), "The kettle is pouring by itself.")

  // If any one of the modifiers let these through, the pour would be hard, or off the middle.
  tab.key_down("space")
  for modifier in modifiers {
    for arrow in ["up", "up", "right", "right"] { tab.press("{modifier}+{arrow}") }
  }

  skip_ahead(tab, 1s)
  expect is_pouring_gently(tab)
  expect colors_across(tab, -2, 2, 6).any(is_clear_water)
}

test "Up goes no higher than the kettle can, so four Downs always make a pour gentle again" {
  set_time_limit(480s)
  tab = open_undrawn()
  tab.click("Fresh bed")
  tab.key_down("space")
  for count, key in List.filled(10, "up") + List.filled(4, "down") {
    tab.press(key)
    wait(500ms)
    expect tab.has_text(
      css("#hint"),
      if count is 0 | 13 { "A gentle pour." } else { "A hard pour!" },
    )
  }
}
