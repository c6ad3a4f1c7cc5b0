// Helpers for the tests that look at the picture.
import test_tabs { BrowserTab, css, open_blank_tab, wait }

pub data Color { r: Int, g: Int, b: Int }

// The window has four pixels to each of the world's units, and the middle of the cone's rim is
// here.
const rim_x = 520.0
const rim_y = 176.0

pub fn open_world() -> BrowserTab {
  tab = open_blank_tab()
  tab.add_gpu()
  tab.resize(1040, 552)
  tab.visit("/")
  wait(50ms)
  tab
}

// For a test that only reads the panels, and so needn't wait for the picture.
pub fn open_undrawn(on_a_phone: Bool = false) -> BrowserTab {
  tab = open_blank_tab()
  tab.add_gpu()
  if on_a_phone {
    tab.add_touch_screen()
    tab.resize(390, 800)
  } else {
    tab.resize(1040, 552)
  }

  tab.visit("/")
  tab.set_gpu_drawing(false)
  tab.set_frame_rate(10)
  wait(200ms)
  tab
}

pub fn figure(tab: BrowserTab, name: Str) -> Text {
  place = tab.texts(css(".figure dt")).find(name) else panic("there's no figure named {name}")
  tab.texts(css(".figure dd"))[place]
}

// It's rounded down.
pub fn grams_of(tab: BrowserTab, name: Str) -> Int {
  figure(tab, name).replace("<1", "0").replace(" g", "").to_int()
    else panic("it's a number of grams")
}

// Waits for a figure to read that many grams, which it mustn't skip.
pub fn wait_for_grams(tab: BrowserTab, name: Str, grams: Int) {
  loop {
    short = grams - grams_of(tab, name)
    if short <= 0 { break }
    wait(100ms * short)
  }

  expect figure(tab, name) == "{grams} g"
}

pub fn lit_recipes(tab: BrowserTab) -> List<Text> { tab.texts(css(".recipes [aria-pressed=true]")) }

pub fn world_x(pixels: F64) -> F64 { (pixels - rim_x) / 4 }

// The color at a place in the world.
pub fn color_at(tab: BrowserTab, x: F64, y: F64) -> Color {
  color = tab.color_at(css("canvas"), rim_x + x * 4, rim_y + y * 4)
  Color { r: color.r, g: color.g, b: color.b }
}

// Lets the brew run without drawing it, which is slow in software, and then draws it again.
pub fn skip_ahead(tab: BrowserTab, time: Duration) {
  tab.set_gpu_drawing(false)
  tab.set_frame_rate(10)
  wait(time)
  tab.set_gpu_drawing(true)
  wait(200ms)
}

// The average color around a place, which evens out the grains and the gaps between them.
pub fn color_around(tab: BrowserTab, x: F64, y: F64) -> Color {
  colors = List.filled_by(9, k => color_at(tab, x + F64(k % 3 - 1) * 0.8, y + F64(k / 3 - 1) * 0.8))
  Color {
    r: colors.sum(it => it.r) / 9,
    g: colors.sum(it => it.g) / 9,
    b: colors.sum(it => it.b) / 9,
  }
}

pub fn pour_at(tab: BrowserTab, x: F64, y: F64) {
  tab.point_at(css("canvas"), rim_x + x * 4, rim_y + y * 4)
  tab.pointer_down()
}

pub fn touch_at(tab: BrowserTab, x: F64, y: F64, finger: Int = 1) {
  tab.finger_down(css("canvas"), rim_x + x * 4, rim_y + y * 4, finger: finger)
}

// The color of every other pixel along a level line.
pub fn colors_across(tab: BrowserTab, from: Int, to: Int, y: F64) -> List<Color> {
  List.filled_by((to - from) * 2, k => color_at(tab, F64(from) + F64(k) / 2, y))
}

pub fn is_clear_water(color: Color) -> Bool { color.b > 150 and color.b > color.r + 20 }
