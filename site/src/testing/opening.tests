// Helpers that open the page, and let time pass on it.
import test_tabs { BrowserTab, open_blank_tab, wait }

// Frames are slow in a test, so most tests get by with ten a second.
const frame_rate = 10
const two_frames = 200ms

// For a test that looks at the picture.
pub fn open_world() -> BrowserTab {
  tab = open_blank_tab()
  tab.add_gpu()
  tab.resize(1040, 552)
  tab.visit("/")
  wait(50ms)
  tab
}

// For a test that only reads the panels, and so needn't wait for the picture.
pub fn open_undrawn(on_a_phone: Bool = false) -> BrowserTab {
  tab = open_blank_tab()
  tab.add_gpu()
  if on_a_phone {
    tab.add_touch_screen()
    tab.resize(390, 800)
  } else {
    tab.resize(1040, 552)
  }

  tab.visit("/")
  stop_drawing(tab)
  wait_for_panels()
  tab
}

// The world obeys a press on the next frame, and the panels have shown that by the one after.
pub fn wait_for_panels() { wait(two_frames) }

// The picture, and the labels over it, take two frames to follow a change.
pub fn wait_for_picture() { wait(two_frames) }

// Drawing is slow in software. The brew and the panels go on without it.
pub fn stop_drawing(tab: BrowserTab) {
  tab.set_gpu_drawing(false)
  tab.set_frame_rate(frame_rate)
}

pub fn draw_again(tab: BrowserTab) {
  tab.set_gpu_drawing(true)
  wait_for_picture()
}

// Lets the brew run without drawing it, and then draws it again.
pub fn skip_ahead(tab: BrowserTab, time: Duration) {
  stop_drawing(tab)
  wait(time)
  draw_again(tab)
}
