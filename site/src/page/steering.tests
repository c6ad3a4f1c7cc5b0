import test_tabs { BrowserTab, css, wait }
import ../looking { colors_across, is_clear_water, open_world, skip_ahead, touch_at }

with test_tabs

test "a second finger neither takes the kettle from the first nor stops its pour" {
  set_time_limit(480s)
  tab = open_world()
  touch_at(tab, -20, 20, finger: 1)
  touch_at(tab, 30, 60, finger: 2)
  tab.finger_up(finger: 2)
  skip_ahead(tab, 1s)
  expect tab.has_text(css("#hint"), "A gentle pour.")
  expect colors_across(tab, -23, -17, 6).any(is_clear_water)
}
