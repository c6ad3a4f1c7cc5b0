// The scale, and "Enough water".
import test_tabs { BrowserTab, css, wait }
import ../testing/opening { open_undrawn, wait_for_panels }
import ../testing/panels { figure, lit_recipes, wait_for_grams }
import ../testing/picture { pour_at }

with test_tabs

fn scale_of(tab: BrowserTab) -> List<Text> { tab.texts(css(".scale dd")) }

test "the scale follows a whole brew, from a fresh bed to the last drip" {
  set_time_limit(480s)
  tab = open_undrawn()
  tab.click("Fresh bed")
  wait_for_panels()
  expect tab.texts(css(".scale dt")) == ["Poured", "Left", "Ratio", "Extracted"]
  expect scale_of(tab) == ["0 g", "250 g", "1:0.0", "0.0%"]
  expect tab.is_disabled("Enough water") and tab.is_disabled("Swap the cup")

  tab.click("Slow circles")
  wait(70s)
  expect tab.is_visible("The verdict") and tab.texts(css("#verdict")) == ["Sweet and balanced"]

  // 221 grams at 1.44% have about 3.2 grams of flavor, which is 20% of 16.
  expect tab.texts(css(".figures dd"))[1..3] == ["221 g", "1.44%"]
  expect scale_of(tab) == ["250 g", "0 g", "1:15.6", "20.0%"]
  expect tab.is_disabled("Enough water") and tab.is_disabled("Swap the cup")

  // Any key brings up the note about the keys.
  tab.press_in(css("canvas"), "x")
  finished = tab.screen()
  tab.press("c")
  wait_for_panels()
  expect tab.screen() == finished
}

test "enough water takes a brew from its recipe, and the kettle won't pour until there's a fresh bed" {
  set_time_limit(480s)
  tab = open_undrawn()
  tab.click("Fine")
  tab.click("Slow circles")
  wait_for_panels()
  wait_for_grams(tab, "Poured", 200)
  expect lit_recipes(tab) == ["Slow circles"] and tab.is_enabled("Enough water")

  tab.click("Enough water")
  wait_for_panels()
  expect lit_recipes(tab).is_empty() and tab.is_disabled("Enough water")
  expect scale_of(tab)[..3] == ["200 g", "50 g", "1:12.5"]

  pour_at(tab, 0, 20)
  wait(3s)
  expect tab.has_text(css("#hint"), "enough water, so the kettle won't pour any more.")
  wait(27s)
  tab.pointer_up()
  expect scale_of(tab)[..3] == ["200 g", "50 g", "1:12.5"]
  expect tab.is_visible("The verdict") and tab.texts(css("#verdict")) == ["Rich and syrupy"]
  expect tab.texts(css(".figures dd"))[..3] == ["1:06", "170 g", "1.91%"]
  expect tab.attribute("Map", "aria-selected") == "true"

  finished = tab.screen()
  tab.click("Fine")
  wait_for_panels()
  expect tab.screen() == finished

  tab.click("Fresh bed")
  wait_for_panels()
  expect figure(tab, "Left") == "250 g"
  pour_at(tab, 0, 20)
  wait_for_grams(tab, "Poured", 5)
}

test "a brew that ends with nothing in its cup says so, and leaves no cup on the counter" {
  set_time_limit(480s)
  tab = open_undrawn()
  tab.click("Fresh bed")
  tab.focus(css("canvas"))
  tab.key_down("space")
  wait_for_panels()
  wait_for_grams(tab, "Poured", 2)
  expect tab.texts(css("#verdict")) == ["Nothing yet"]

  tab.click("Enough water")
  tab.key_up("space")
  wait(8s)
  expect tab.texts(css(".judgment > *"))
    == ["The verdict", "The cup is empty", "Not a drop has reached the cup."]
  expect (figure(tab, "Still dry").replace("%", "").to_int() else 0) > 80

  tab.click("Fresh bed")
  wait_for_panels()
  expect tab.count(css(".tags li")) == 0
}
