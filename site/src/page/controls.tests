// Choosing a grind.
import test_tabs { css, wait }
import ../testing/opening { open_undrawn, open_world, skip_ahead }
import ../testing/panels { figure, is_pouring_gently, lit_recipes }
import ../testing/picture { color_around, colors_across, is_clear_water, pour_at }

with test_tabs

test "choosing a grind lays a dry bed, and the keys can pour on it" {
  set_time_limit(480s)
  tab = open_world()
  skip_ahead(tab, 2s)
  tab.click("Coarse")
  skip_ahead(tab, 200ms)
  expect tab.attribute("Coarse", "aria-pressed") == "true"
  expect tab.has_text(css("#hint"), "Press and hold to pour.")
  expect color_around(tab, 22, 18).r > 100

  tab.focus(css("canvas"))
  for _ in 0..5 { tab.press("left") }
  tab.key_down("space")
  skip_ahead(tab, 1s)
  expect colors_across(tab, -17, -13, 6).any(is_clear_water)
  expect is_pouring_gently(tab)

  for _ in 0..5 { tab.press("up") }
  skip_ahead(tab, 500ms)
  expect tab.has_text(css("#hint"), "A hard pour!")
}

test "the lit grind takes the kettle from the tour, and then leaves a person's brew alone" {
  set_time_limit(480s)
  tab = open_undrawn()
  wait(5s)
  tab.click("Medium")
  wait(500ms)
  expect lit_recipes(tab).is_empty()
  expect figure(tab, "Time") == "0:00" and figure(tab, "Still dry") == "100%"

  pour_at(tab, 0, 20)
  wait(25.5s)
  tab.pointer_up()
  tab.click("Flavor")
  tab.click("Medium")
  wait(2s)
  expect figure(tab, "Time") == "0:27"
  expect tab.count(css(".tags li")) == 0
  expect tab.attribute("Flavor", "aria-selected") == "true"
}
