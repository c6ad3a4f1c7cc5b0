// "Swap the cup" and "Bring it back".
import test_tabs { BrowserTab, css, wait }
import ../testing/opening { open_undrawn, wait_for_panels }
import ../testing/panels {
  counter_list, figure, grams_of, is_pouring_gently, lit_recipes, on_the_counter, under_the_cone,
  wait_for_grams,
}
import ../testing/pressing { open_slow_circles, press_at, press_unavailable }

with test_tabs

fn cup_shares(tab: BrowserTab) -> List<Int> {
  tab.texts(css(".flavor small")).map(line => {
    words = line.words().list()
    words[words.size - 2].replace("%", "").to_int() else panic("it ends with the cup's share")
  })
}

// All that a swap mustn't change.
fn state_of_the_cone(tab: BrowserTab) -> List<Text> {
  names = ["Time", "Extracted", "Still dry", "Washed bare", "Clogged"]
  names.map(name => figure(tab, name)) + tab.texts(css(".flavor small"))
}

test "two swaps part a brew into three cups, each with its own verdict, and leave the cone as it was" {
  set_time_limit(1920s)
  tab = open_undrawn()
  tab.click("Slow circles")
  wait(65s)
  expect tab.is_visible("The verdict") and tab.count(css(".counter")) == 0
  unswapped = state_of_the_cone(tab)

  // After a reload, the same presses lay the same bed.
  tab.reload()
  wait_for_panels()
  tab.click("Slow circles")
  wait_for_panels()
  for grams in [60, 80] {
    press_at(tab, grams, :click("Swap the cup"))
    expect lit_recipes(tab) == ["Slow circles"]
  }

  wait(30s)
  expect tab.is_visible("The verdict") and state_of_the_cone(tab) == unswapped
  expect tab.texts(css("#verdict")) == ["Hollow and harsh"]
  expect tab.texts(css(".figures dd"))[1..3] == ["80 g", "0.98%"]
  swapped: List<Text> = [
    "cup 2 · Sweet and balanced", "Medium · 80 g · 1.37%",
    "cup 1 · Sharp and sour", "Medium · 60 g · 2.12%",
  ]

  expect counter_list(tab) == swapped

  tab.click("Fresh bed")
  wait_for_panels()
  expect counter_list(tab)[..2] == ["cup 3 · Hollow and harsh", "Medium · 80 g · 0.98%"]
  expect counter_list(tab)[2..] == swapped
  expect figure(tab, "Extracted") == "0.0%" and cup_shares(tab) == [0, 0, 0]
}

test "five swaps by key never break the stream, and cups that are pushed off still count" {
  set_time_limit(480s)
  tab = open_undrawn()
  tab.click("Fresh bed")
  tab.focus(css("canvas"))
  tab.key_down("space")
  wait(500ms)
  for _ in 0..5 {
    wait_for_grams(tab, "In the cup", 20)
    before = cup_shares(tab)
    tab.press("c")
    wait_for_panels()
    expect is_pouring_gently(tab) and grams_of(tab, "In the cup") < 2
    for flavor, share in cup_shares(tab) { expect share >= before[flavor] > 0 }
  }

  // A gentle pour is 5.5 grams a second, and the clock is rounded down.
  seconds = figure(tab, "Time").replace("0:", "").to_int() else panic("it's under a minute")
  expect grams_of(tab, "Poured") >= seconds * 11 / 2 - 1

  press_at(tab, 19, :key("c"))
  expect grams_of(tab, "In the cup") >= 19
  expect under_the_cone(tab) == ["cup 6"]
  expect on_the_counter(tab) == ["cup 5", "cup 4", "cup 3"]
  expect tab.texts(css(".counter strong")).map(line => line[..5]) == ["cup 5", "cup 4", "cup 3"]
}

test "the first cup comes back for the tail of a brew, and both cups end up balanced" {
  set_time_limit(480s)
  tab = open_slow_circles()
  press_at(tab, 50, :click("Swap the cup"))
  press_at(tab, 110, :click("Bring it back"))
  expect under_the_cone(tab) == ["cup 1"] and 50 <= grams_of(tab, "In the cup") <= 51
  expect tab.texts(css("#verdict")) == ["Sharp and sour"] and lit_recipes(tab) == ["Slow circles"]

  wait(30s)
  expect tab.is_visible("The verdict") and tab.texts(css("#verdict")) == ["Sweet and balanced"]
  expect tab.texts(css(".figures dd"))[1..3] == ["111 g", "1.51%"]
  second: List<Text> = ["cup 2 · Sweet and balanced", "Medium · 110 g · 1.36%"]
  expect counter_list(tab) == second and tab.is_disabled("Bring it back")

  tab.press_in(css("canvas"), "x")
  finished = tab.screen()
  tab.press("b")
  wait_for_panels()
  expect tab.screen() == finished

  tab.click("Fresh bed")
  wait_for_panels()
  expect counter_list(tab)[..2] == ["cup 1 · Sweet and balanced", "Medium · 111 g · 1.51%"]
  expect counter_list(tab)[2..] == second
}

test "a cup keeps its number wherever it stands, and a new one gets the next that's unused" {
  set_time_limit(480s)
  tab = open_slow_circles()
  press_at(tab, 30, :click("Swap the cup"))
  press_at(tab, 40, :click("Swap the cup"))
  press_at(tab, 50, :click("Bring it back"))
  expect on_the_counter(tab) == ["cup 3", "cup 1"] and under_the_cone(tab) == ["cup 2"]

  press_at(tab, 60, :click("Swap the cup"))
  expect on_the_counter(tab) == ["cup 2", "cup 3", "cup 1"] and under_the_cone(tab) == ["cup 4"]

  wait(30s)
  expect figure(tab, "In the cup") == "80 g"
  expect tab.texts(css(".judgment > *")) == [
    "The verdict",
    "Hollow and harsh",
    "Weak, yet bitter. It came through grounds that had little else left to give.",
  ]
}

test "a cup can only be brought back after a swap in this brew, and with 20 grams under the cone" {
  set_time_limit(480s)
  tab = open_slow_circles()
  wait_for_grams(tab, "In the cup", 30)
  expect tab.is_disabled("Bring it back")

  press_at(tab, 30, :click("Swap the cup"))
  wait_for_grams(tab, "In the cup", 19)
  press_unavailable(tab, "Bring it back")
  tab.press_in(css("canvas"), "b")
  wait_for_grams(tab, "In the cup", 20)
  expect under_the_cone(tab) == ["cup 2"] and tab.is_enabled("Bring it back")

  tab.click("Slow circles")
  wait_for_panels()
  wait_for_grams(tab, "In the cup", 20)
  expect on_the_counter(tab) == ["cup 2", "cup 1"] and tab.is_disabled("Bring it back")
}

test "a cup that's brought back after enough water catches the rest" {
  set_time_limit(480s)
  tab = open_slow_circles()
  press_at(tab, 50, :click("Swap the cup"))
  wait_for_grams(tab, "Poured", 160)
  tab.click("Enough water")
  tab.click("Bring it back")
  wait_for_panels()
  second = counter_list(tab)
  wait(30s)
  expect tab.is_visible("The verdict") and tab.attribute("Map", "aria-selected") == "true"
  expect under_the_cone(tab) == ["cup 1"] and figure(tab, "In the cup") == "85 g"
  expect figure(tab, "Poured") == "160 g" and counter_list(tab) == second
}
