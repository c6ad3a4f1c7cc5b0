// Helpers that press the page's buttons and keys.
import test_tabs { BrowserTab }
import ./opening { open_undrawn, wait_for_panels }
import ./panels { wait_for_grams }

// A click or a tap on the button with that label, or a press of that key.
pub type Press = click(Text) | tap(Text) | key(Text)

// Presses once the cup holds that many grams, and waits for the panels to show what came of it.
pub fn press_at(tab: BrowserTab, grams: Int, press: Press) {
  wait_for_grams(tab, "In the cup", grams)
  match press {
    :click(label) => tab.click(label)
    :tap(label) => tab.tap(label)
    :key(name) => tab.press(name)
  }

  wait_for_panels()
}

// A test's `click` and `tap` refuse a button that's unavailable, but a person can still press one.
pub fn press_button(tab: BrowserTab, label: Str, by_finger: Bool = false) {
  if by_finger {
    tab.finger_down(label, 10.0, 10.0)
    tab.finger_up()
  } else {
    tab.point_at(label, 10.0, 10.0)
    tab.pointer_down()
    tab.pointer_up()
  }
}

pub fn press_unavailable(tab: BrowserTab, label: Str) {
  expect tab.is_disabled(label)
  press_button(tab, label)
}

// Opens the page, and starts "Slow circles" on Medium, which isn't the tour.
pub fn open_slow_circles() -> BrowserTab {
  tab = open_undrawn()
  tab.click("Slow circles")
  wait_for_panels()
  tab
}

// Opens the page, and swaps the tour's cup three times.
pub fn open_with_three_cups() -> BrowserTab {
  tab = open_undrawn()
  for _ in 0..3 { press_at(tab, 20, :key("c")) }
  tab
}
