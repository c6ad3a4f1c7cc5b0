// What the tour plays, what ends it, and what leaves it going.
import test_tabs { css, wait }
import ../testing/opening { open_undrawn }
import ../testing/panels {
  counter_list, figure, goes_on_pouring, grams_of, lit_recipes, on_the_counter, wait_for_grams,
}
import ../testing/pressing { press_at, press_unavailable }

with test_tabs

test "an unavailable button or key leaves the tour going" {
  set_time_limit(480s)
  tab = open_undrawn()
  tab.press("c")
  tab.press("b")
  press_unavailable(tab, "Swap the cup")
  wait(52s)
  press_unavailable(tab, "Enough water")
  press_unavailable(tab, "Bring it back")
  wait(23s)
  expect lit_recipes(tab) == ["One spot"]
}

test "a swap ends the tour, but its recipe pours to the end" {
  set_time_limit(480s)
  tab = open_undrawn()
  press_at(tab, 30, :click("Swap the cup"))
  wait(45s)
  expect tab.is_visible("The verdict") and figure(tab, "Poured") == "250 g"

  finished = tab.screen()
  wait(60s)
  expect tab.screen() == finished and lit_recipes(tab) == ["Slow circles"]
  expect tab.texts(css(".tags strong")) == ["sour"]
}

test "left alone, the tour plays each recipe, and begins again with their cups on the counter" {
  set_time_limit(1920s)
  tab = open_undrawn()
  var played = lit_recipes(tab), seconds = 0
  while played.size < 4 and seconds < 270 {
    wait(1s)
    seconds += 1
    if lit_recipes(tab) != played[played.size - 1..] { played.extend(lit_recipes(tab)) }
  }

  expect played == ["Slow circles", "One spot", "From a height", "Slow circles"] and seconds > 240
  expect counter_list(tab) == [
    "Bitter", "Medium · 219 g · 1.53%",
    "Hollow and harsh", "Medium · 229 g · 1.17%",
    "Sweet and balanced", "Medium · 221 g · 1.44%",
  ]

  expect on_the_counter(tab).is_empty()
}

test "a pour while the tour's brew is draining gets a fresh bed, and the tour's cup is kept" {
  set_time_limit(480s)
  tab = open_undrawn()
  wait_for_grams(tab, "Poured", 250)
  wait(1s)
  expect figure(tab, "Left") == "0 g" and tab.has_text(css("#hint"), "is draining")

  tab.key_down("space")
  expect goes_on_pouring(tab) and grams_of(tab, "Poured") < 10 and lit_recipes(tab).is_empty()
  expect tab.texts(css(".counter strong")) == ["Sweet and balanced"]
  grams = counter_list(tab)[1].words().list()[2].to_int() else panic("the grams follow the grind")
  expect (grams - 190).abs() <= 3
}
