// What ends the tour, and what leaves it going.
import test_tabs { css, wait }
import ../testing/opening { open_undrawn }
import ../testing/panels { figure, lit_recipes }
import ../testing/pressing { press_at, press_unavailable }

with test_tabs

test "an unavailable button or key leaves the tour going" {
  set_time_limit(480s)
  tab = open_undrawn()
  tab.press("c")
  tab.press("b")
  press_unavailable(tab, "Swap the cup")
  wait(52s)
  press_unavailable(tab, "Enough water")
  press_unavailable(tab, "Bring it back")
  wait(23s)
  expect lit_recipes(tab) == ["One spot"]
}

test "a swap ends the tour, but its recipe pours to the end" {
  set_time_limit(480s)
  tab = open_undrawn()
  press_at(tab, 30, :click("Swap the cup"))
  wait(45s)
  expect tab.is_visible("The verdict") and figure(tab, "Poured") == "250 g"

  finished = tab.screen()
  wait(60s)
  expect tab.screen() == finished and lit_recipes(tab) == ["Slow circles"]
  expect tab.texts(css(".tags strong")) == ["sour"]
}
