// Helpers that look at the picture, or press on it, at a place in the world.
import test_tabs { BrowserTab, css }

pub data Color { r: Int, g: Int, b: Int }

// The usual window has four pixels to each of the world's units, and the middle of the cone's rim
// is here.
const rim_x = 520.0
const rim_y = 176.0

fn world_x(pixels: F64) -> F64 { (pixels - rim_x) / 4 }

pub fn color_at(tab: BrowserTab, x: F64, y: F64) -> Color {
  color = tab.color_at(css("canvas"), rim_x + x * 4, rim_y + y * 4)
  Color { r: color.r, g: color.g, b: color.b }
}

// The average color around a place, which evens out the grains and the gaps between them.
pub fn color_around(tab: BrowserTab, x: F64, y: F64) -> Color {
  colors = List.filled_by(9, k => color_at(tab, x + F64(k % 3 - 1) * 0.8, y + F64(k / 3 - 1) * 0.8))
  Color {
    r: colors.sum(it => it.r) / 9,
    g: colors.sum(it => it.g) / 9,
    b: colors.sum(it => it.b) / 9,
  }
}

// The color of every other pixel along a level line.
pub fn colors_across(tab: BrowserTab, from: Int, to: Int, y: F64) -> List<Color> {
  List.filled_by((to - from) * 2, k => color_at(tab, F64(from) + F64(k) / 2, y))
}

pub fn is_clear_water(color: Color) -> Bool { color.b > 150 and color.b > color.r + 20 }

// Whether there's coffee at that height, in the cup that stands above a tag.
pub fn is_filled_to(tab: BrowserTab, tag: Str, grams: F64) -> Bool {
  label = tab.bounding_box(css(".tags strong", text: tag))
  color = color_at(tab, world_x(label.x + label.width / 2), 87.4 - grams * 0.0313)
  max(color.r, color.b) > 170
}

pub fn pour_at(tab: BrowserTab, x: F64, y: F64) {
  tab.point_at(css("canvas"), rim_x + x * 4, rim_y + y * 4)
  tab.pointer_down()
}

pub fn touch_at(tab: BrowserTab, x: F64, y: F64, finger: Int = 1) {
  tab.finger_down(css("canvas"), rim_x + x * 4, rim_y + y * 4, finger: finger)
}
