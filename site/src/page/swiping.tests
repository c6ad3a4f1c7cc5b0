// How the three buttons by the scale tell a tap from a swipe.
import test_tabs { BrowserTab, css, wait }
import ../looking { lit_recipes, open_undrawn }

with test_tabs

// Lands a finger on a button, takes it to each of these offsets from there, and lifts it.
fn touch(tab: BrowserTab, button: Str, at: (F64, F64), path: [(F64, F64)], finger: Int = 1) {
  tab.finger_down(button, at.0, at.1, finger: finger)
  for (right, down) in path {
    tab.finger_move(button, at.0 + right, at.1 + down, finger: finger)
  }

  tab.finger_up(finger: finger)
  wait(200ms)
}

fn is_shut(tab: BrowserTab) -> Bool { tab.has_text(css("#hint"), "enough water") }

test "a swipe up Enough water leaves the tour going, and a tap that drifts shuts the kettle" {
  set_time_limit(480s)
  tab = open_undrawn(on_a_phone: true)
  wait(5s)
  low = (25.0, 40.0)
  touch(tab, "Enough water", low, [(0.0, -35.0)])
  expect not is_shut(tab) and lit_recipes(tab) == ["Slow circles"]

  touch(tab, "Enough water", low, [(0.0, -35.0), (0.0, 0.0)])
  expect not is_shut(tab) and lit_recipes(tab) == ["Slow circles"]

  touch(tab, "Enough water", low, [(0.0, -5.0)])
  expect is_shut(tab)
}
