// Brews whose last water falls hard on dry grounds. Their timing is exact, since most such splashes
// soak in easily.
import test_tabs { BrowserTab, becomes_true, css, wait }
import ../testing/opening { open_undrawn, wait_for_panels }
import ../testing/panels { figure }

with test_tabs

fn hold_for(tab: BrowserTab, time: Duration) {
  tab.pointer_down()
  wait(time)
  tab.pointer_up()
}

fn expect_an_end_within_a_minute(tab: BrowserTab) {
  expect tab.is_visible("The cup so far")
  expect becomes_true(60s, () => tab.is_visible("The verdict"))
  expect tab.attribute("Map", "aria-selected") == "true"
}

test "a brew finishes after one hard splash on dry grounds and enough water" {
  set_time_limit(480s)
  tab = open_undrawn()
  tab.click("Fine")
  wait_for_panels()
  tab.point_at(css("canvas"), 400.0, 50.0)
  wait(1s)
  hold_for(tab, 400ms)
  tab.point_at(css("canvas"), 520.0, 50.0)
  wait(1s)
  tab.click("Enough water")
  expect figure(tab, "Poured") == "1 g"
  expect_an_end_within_a_minute(tab)
}

test "a brew finishes when the last of its kettle falls hard on dry grounds" {
  set_time_limit(1920s)
  tab = open_undrawn()
  tab.click("Fine")
  tab.point_at(css("canvas"), 384.0, 200.0)
  wait(1s)
  for _ in 0..55 {
    hold_for(tab, 1s)
    wait(2s)
  }

  hold_for(tab, 800ms)
  wait(15s)
  tab.point_at(css("canvas"), 548.0, 116.0)
  wait(1s)
  hold_for(tab, 2s)
  expect figure(tab, "Left") == "0 g"
  expect_an_end_within_a_minute(tab)
}
