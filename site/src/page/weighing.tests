import test_tabs { BrowserTab, css, wait }
import ../testing/opening { open_undrawn, wait_for_panels }
import ../testing/panels {
  counter_list, figure, grams_of, is_pouring_gently, lit_recipes, on_the_counter, under_the_cone,
  wait_for_grams,
}
import ../testing/picture { pour_at }
import ../testing/pressing { open_slow_circles, press_at, press_unavailable }

with test_tabs

fn scale_of(tab: BrowserTab) -> List<Text> { tab.texts(css(".scale dd")) }

test "the scale follows a whole brew, from a fresh bed to the last drip" {
  set_time_limit(480s)
  tab = open_undrawn()
  tab.click("Fresh bed")
  wait_for_panels()
  expect tab.texts(css(".scale dt")) == ["Poured", "Left", "Ratio", "Extracted"]
  expect scale_of(tab) == ["0 g", "250 g", "1:0.0", "0.0%"]
  expect tab.is_disabled("Enough water") and tab.is_disabled("Swap the cup")

  tab.click("Slow circles")
  wait(70s)
  expect tab.is_visible("The verdict") and tab.texts(css("#verdict")) == ["Sweet and balanced"]

  // 221 grams at 1.44% have about 3.2 grams of flavor, which is 20% of 16.
  expect tab.texts(css(".figures dd"))[1..3] == ["221 g", "1.44%"]
  expect scale_of(tab) == ["250 g", "0 g", "1:15.6", "20.0%"]
  expect tab.is_disabled("Enough water") and tab.is_disabled("Swap the cup")

  // Any key brings up the note about the keys.
  tab.press_in(css("canvas"), "x")
  finished = tab.screen()
  tab.press("c")
  wait_for_panels()
  expect tab.screen() == finished
}

test "enough water takes a brew from its recipe, and the kettle won't pour until there's a fresh bed" {
  set_time_limit(480s)
  tab = open_undrawn()
  tab.click("Fine")
  tab.click("Slow circles")
  wait_for_panels()
  wait_for_grams(tab, "Poured", 200)
  expect lit_recipes(tab) == ["Slow circles"] and tab.is_enabled("Enough water")

  tab.click("Enough water")
  wait_for_panels()
  expect lit_recipes(tab).is_empty() and tab.is_disabled("Enough water")
  expect scale_of(tab)[..3] == ["200 g", "50 g", "1:12.5"]

  pour_at(tab, 0, 20)
  wait(3s)
  expect tab.has_text(css("#hint"), "enough water, so the kettle won't pour any more.")
  wait(27s)
  tab.pointer_up()
  expect scale_of(tab)[..3] == ["200 g", "50 g", "1:12.5"]
  expect tab.is_visible("The verdict") and tab.texts(css("#verdict")) == ["Rich and syrupy"]
  expect tab.texts(css(".figures dd"))[..3] == ["1:06", "170 g", "1.91%"]
  expect tab.attribute("Map", "aria-selected") == "true"

  finished = tab.screen()
  tab.click("Fine")
  wait_for_panels()
  expect tab.screen() == finished

  tab.click("Fresh bed")
  wait_for_panels()
  expect figure(tab, "Left") == "250 g"
  pour_at(tab, 0, 20)
  wait_for_grams(tab, "Poured", 5)
}

test "a brew that ends with nothing in its cup says so, and leaves no cup on the counter" {
  set_time_limit(480s)
  tab = open_undrawn()
  tab.click("Fresh bed")
  tab.focus(css("canvas"))
  tab.key_down("space")
  wait_for_panels()
  wait_for_grams(tab, "Poured", 2)
  expect tab.texts(css("#verdict")) == ["Nothing yet"]

  tab.click("Enough water")
  tab.key_up("space")
  wait(8s)
  expect tab.texts(css(".judgment > *"))
    == ["The verdict", "The cup is empty", "Not a drop has reached the cup."]
  expect (figure(tab, "Still dry").replace("%", "").to_int() else 0) > 80

  tab.click("Fresh bed")
  wait_for_panels()
  expect tab.count(css(".tags li")) == 0
}

test "no button takes the focus from a pour that's held with Space, available or not" {
  set_time_limit(480s)
  tab = open_undrawn()
  tab.click("Fresh bed")
  tab.focus(css("canvas"))
  wait_for_panels()
  press_unavailable(tab, "Enough water")
  tab.key_down("space")
  wait(1s)
  press_unavailable(tab, "Swap the cup")
  wait_for_grams(tab, "In the cup", 20)
  expect tab.count(css(".tags li")) == 0

  tab.click("Swap the cup")
  wait(1s)
  expect tab.count(css(".tags li")) == 1 and is_pouring_gently(tab)

  press_unavailable(tab, "Bring it back")
  press_at(tab, 20, :click("Bring it back"))
  wait(1s)
  expect under_the_cone(tab) == ["cup 1"] and is_pouring_gently(tab)

  tab.click("Enough water")
  expect tab.is_focused(css("canvas"))
}

test "an unavailable button or key leaves the tour going" {
  set_time_limit(480s)
  tab = open_undrawn()
  tab.press("c")
  tab.press("b")
  press_unavailable(tab, "Swap the cup")
  wait(52s)
  press_unavailable(tab, "Enough water")
  press_unavailable(tab, "Bring it back")
  wait(23s)
  expect lit_recipes(tab) == ["One spot"]
}

test "a swap ends the tour, but its recipe pours to the end" {
  set_time_limit(480s)
  tab = open_undrawn()
  press_at(tab, 30, :click("Swap the cup"))
  wait(45s)
  expect tab.is_visible("The verdict") and figure(tab, "Poured") == "250 g"

  finished = tab.screen()
  wait(60s)
  expect tab.screen() == finished and lit_recipes(tab) == ["Slow circles"]
  expect tab.texts(css(".tags strong")) == ["sour"]
}

test "C swaps in either case, but not by repeating, with a modifier, or away from the picture" {
  set_time_limit(480s)
  tab = open_undrawn()
  tab.key_down("c")
  wait_for_grams(tab, "In the cup", 20)
  tab.key_repeat("c")
  tab.key_up("c")
  for modifier in ["alt", "ctrl", "meta"] { tab.press("{modifier}+c") }
  tab.press_in("Fresh bed", "c")
  wait_for_panels()
  expect tab.count(css(".tags li")) == 0

  tab.press_in(css("canvas"), "shift+c")
  wait_for_panels()
  expect tab.count(css(".tags li")) == 1 and grams_of(tab, "In the cup") < 2
}

test "the cup under the cone has a number from a brew's first swap until the next bed" {
  set_time_limit(480s)
  tab = open_undrawn()
  wait_for_grams(tab, "In the cup", 20)
  expect under_the_cone(tab).is_empty()

  tab.click("Swap the cup")
  wait_for_panels()
  expect under_the_cone(tab) == ["cup 2"]

  tab.click("Fresh bed")
  wait_for_panels()
  expect under_the_cone(tab).is_empty() and on_the_counter(tab) == ["cup 1"]
}

fn cup_shares(tab: BrowserTab) -> List<Int> {
  tab.texts(css(".flavor small")).map(line => {
    words = line.words().list()
    words[words.size - 2].replace("%", "").to_int() else panic("it ends with the cup's share")
  })
}

// All that a swap mustn't change.
fn state_of_the_cone(tab: BrowserTab) -> List<Text> {
  names = ["Time", "Extracted", "Still dry", "Washed bare", "Clogged"]
  names.map(name => figure(tab, name)) + tab.texts(css(".flavor small"))
}

test "two swaps part a brew into three cups, each with its own verdict, and leave the cone as it was" {
  set_time_limit(480s)
  tab = open_undrawn()
  tab.click("Slow circles")
  wait(65s)
  expect tab.is_visible("The verdict") and tab.count(css(".counter")) == 0
  unswapped = state_of_the_cone(tab)

  // After a reload, the same presses lay the same bed.
  tab.reload()
  wait_for_panels()
  tab.click("Slow circles")
  wait_for_panels()
  for grams in [60, 80] {
    press_at(tab, grams, :click("Swap the cup"))
    expect lit_recipes(tab) == ["Slow circles"]
  }

  wait(30s)
  expect tab.is_visible("The verdict") and state_of_the_cone(tab) == unswapped
  expect tab.texts(css("#verdict")) == ["Hollow and harsh"]
  expect tab.texts(css(".figures dd"))[1..3] == ["80 g", "0.98%"]
  swapped: List<Text> = [
    "cup 2 · Sweet and balanced", "Medium · 80 g · 1.37%",
    "cup 1 · Sharp and sour", "Medium · 60 g · 2.12%",
  ]

  expect counter_list(tab) == swapped

  tab.click("Fresh bed")
  wait_for_panels()
  expect counter_list(tab)[..2] == ["cup 3 · Hollow and harsh", "Medium · 80 g · 0.98%"]
  expect counter_list(tab)[2..] == swapped
  expect figure(tab, "Extracted") == "0.0%" and cup_shares(tab) == [0, 0, 0]
}

test "five swaps by key never break the stream, and cups that are pushed off still count" {
  set_time_limit(480s)
  tab = open_undrawn()
  tab.click("Fresh bed")
  tab.focus(css("canvas"))
  tab.key_down("space")
  wait(500ms)
  for _ in 0..5 {
    wait_for_grams(tab, "In the cup", 20)
    before = cup_shares(tab)
    tab.press("c")
    wait_for_panels()
    expect is_pouring_gently(tab) and grams_of(tab, "In the cup") < 2
    for flavor, share in cup_shares(tab) { expect share >= before[flavor] > 0 }
  }

  // A gentle pour is 5.5 grams a second, and the clock is rounded down.
  seconds = figure(tab, "Time").replace("0:", "").to_int() else panic("it's under a minute")
  expect grams_of(tab, "Poured") >= seconds * 11 / 2 - 1

  press_at(tab, 19, :key("c"))
  expect grams_of(tab, "In the cup") >= 19
  expect under_the_cone(tab) == ["cup 6"]
  expect on_the_counter(tab) == ["cup 5", "cup 4", "cup 3"]
  expect tab.texts(css(".counter strong")).map(line => line[..5]) == ["cup 5", "cup 4", "cup 3"]
}

test "the first cup comes back for the tail of a brew, and both cups end up balanced" {
  set_time_limit(480s)
  tab = open_slow_circles()
  press_at(tab, 50, :click("Swap the cup"))
  press_at(tab, 110, :click("Bring it back"))
  expect under_the_cone(tab) == ["cup 1"] and 50 <= grams_of(tab, "In the cup") <= 51
  expect tab.texts(css("#verdict")) == ["Sharp and sour"] and lit_recipes(tab) == ["Slow circles"]

  wait(30s)
  expect tab.is_visible("The verdict") and tab.texts(css("#verdict")) == ["Sweet and balanced"]
  expect tab.texts(css(".figures dd"))[1..3] == ["111 g", "1.51%"]
  second: List<Text> = ["cup 2 · Sweet and balanced", "Medium · 110 g · 1.36%"]
  expect counter_list(tab) == second and tab.is_disabled("Bring it back")

  tab.press_in(css("canvas"), "x")
  finished = tab.screen()
  tab.press("b")
  wait_for_panels()
  expect tab.screen() == finished

  tab.click("Fresh bed")
  wait_for_panels()
  expect counter_list(tab)[..2] == ["cup 1 · Sweet and balanced", "Medium · 111 g · 1.51%"]
  expect counter_list(tab)[2..] == second
}

test "a cup keeps its number wherever it stands, and a new one gets the next that's unused" {
  set_time_limit(480s)
  tab = open_slow_circles()
  press_at(tab, 30, :click("Swap the cup"))
  press_at(tab, 40, :click("Swap the cup"))
  press_at(tab, 50, :click("Bring it back"))
  expect on_the_counter(tab) == ["cup 3", "cup 1"] and under_the_cone(tab) == ["cup 2"]

  press_at(tab, 60, :click("Swap the cup"))
  expect on_the_counter(tab) == ["cup 2", "cup 3", "cup 1"] and under_the_cone(tab) == ["cup 4"]

  wait(30s)
  expect figure(tab, "In the cup") == "80 g"
  expect tab.texts(css(".judgment > *")) == [
    "The verdict",
    "Hollow and harsh",
    "Weak, yet bitter. It came through grounds that had little else left to give.",
  ]
}

test "a cup can only be brought back after a swap in this brew, and with 20 grams under the cone" {
  set_time_limit(480s)
  tab = open_slow_circles()
  wait_for_grams(tab, "In the cup", 30)
  expect tab.is_disabled("Bring it back")

  press_at(tab, 30, :click("Swap the cup"))
  wait_for_grams(tab, "In the cup", 19)
  press_unavailable(tab, "Bring it back")
  tab.press_in(css("canvas"), "b")
  wait_for_grams(tab, "In the cup", 20)
  expect under_the_cone(tab) == ["cup 2"] and tab.is_enabled("Bring it back")

  tab.click("Slow circles")
  wait_for_panels()
  wait_for_grams(tab, "In the cup", 20)
  expect on_the_counter(tab) == ["cup 2", "cup 1"] and tab.is_disabled("Bring it back")
}

test "a cup that's brought back after enough water catches the rest" {
  set_time_limit(480s)
  tab = open_slow_circles()
  press_at(tab, 50, :click("Swap the cup"))
  wait_for_grams(tab, "Poured", 160)
  tab.click("Enough water")
  tab.click("Bring it back")
  wait_for_panels()
  second = counter_list(tab)
  wait(30s)
  expect tab.is_visible("The verdict") and tab.attribute("Map", "aria-selected") == "true"
  expect under_the_cone(tab) == ["cup 1"] and figure(tab, "In the cup") == "85 g"
  expect figure(tab, "Poured") == "160 g" and counter_list(tab) == second
}

test "the cups trade places once for each press of the button, however it's pressed" {
  set_time_limit(480s)
  tab = open_slow_circles()
  press_at(tab, 30, :click("Swap the cup"))
  tab.resize(390, 800)
  wait_for_grams(tab, "In the cup", 30)
  button = tab.bounding_box("Bring it back")
  tab.tap("Bring it back")
  wait(500ms)
  expect under_the_cone(tab) == ["cup 1"] and on_the_counter(tab) == ["cup 2"]

  poured = grams_of(tab, "Poured")
  tab.finger_down(css("canvas"), 195.0, 250.0, finger: 1)
  wait(500ms)
  tab.finger_down("Bring it back", 20.0, 20.0, finger: 2)
  tab.finger_up(finger: 2)
  wait(2s)
  expect under_the_cone(tab) == ["cup 2"] and on_the_counter(tab) == ["cup 1"]
  expect is_pouring_gently(tab) and grams_of(tab, "Poured") >= poured + 12
  expect tab.bounding_box("Bring it back") == button
  tab.finger_up(finger: 1)

  // That finger made no click, and neither a key's nor the mouse's is mistaken for one.
  tab.focus("Bring it back")
  tab.key_down("enter")
  tab.key_repeat("enter")
  tab.key_up("enter")
  wait_for_panels()
  expect under_the_cone(tab) == ["cup 1"]

  tab.click("Bring it back")
  wait_for_panels()
  expect under_the_cone(tab) == ["cup 2"]
}

test "B trades once for each press, in either case, and never breaks the stream" {
  set_time_limit(480s)
  tab = open_undrawn()
  tab.click("Fresh bed")
  tab.focus(css("canvas"))
  tab.key_down("space")
  wait(500ms)
  press_at(tab, 30, :key("c"))
  press_at(tab, 20, :key("b"))
  expect under_the_cone(tab) == ["cup 1"] and is_pouring_gently(tab)

  tab.key_down("b")
  for _ in 0..10 {
    wait_for_panels()
    expect under_the_cone(tab) == ["cup 2"] and is_pouring_gently(tab)
    tab.key_repeat("b")
  }

  tab.key_up("b")
  tab.press("shift+b")
  wait_for_panels()
  expect under_the_cone(tab) == ["cup 1"]

  // A gentle pour is 5.5 grams a second, and the clock is rounded down.
  seconds = figure(tab, "Time").replace("0:", "").to_int() else panic("it's under a minute")
  expect grams_of(tab, "Poured") >= seconds * 11 / 2 - 1

  // With a modifier, or away from the picture, it does nothing.
  for modifier in ["alt", "ctrl", "meta"] { tab.press("{modifier}+b") }
  wait_for_panels()
  expect under_the_cone(tab) == ["cup 1"]
  tab.press_in("Fresh bed", "b")
  wait_for_panels()
  expect under_the_cone(tab) == ["cup 1"]
}
