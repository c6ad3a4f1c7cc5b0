// What the picture shows.
import test_tabs { BrowserTab, css }
import ../testing/opening {
  draw_again, open_undrawn, open_world, skip_ahead, stop_drawing, wait_for_picture,
}
import ../testing/panels { wait_for_grams }
import ../testing/picture {
  color_around, color_at, colors_across, is_clear_water, is_filled_to, pour_at,
}
import ../testing/pressing { press_at }

with test_tabs

// Whether there's copper or wood on a line across the picture. The wall behind is green.
fn meets_kettle(tab: BrowserTab, from: (F64, F64), to: (F64, F64)) -> Bool {
  List.filled_by(50, k => F64(k) / 50).any(part => {
    (x, y) = (from.0 + (to.0 - from.0) * part, from.1 + (to.1 - from.1) * part)
    color = tab.color_at(css("canvas"), x, y)
    color.r > color.g + 10
  })
}

test "the first screen has a paper cone in front of green tiles, over a wooden counter" {
  set_time_limit(480s)
  tab = open_world()
  (wall, counter, paper) = (color_at(tab, -45, 40), color_at(tab, 40, 91), color_at(tab, 25, 5))
  expect wall.g > wall.r + 10 and wall.g < 110
  expect counter.r > counter.b + 30
  expect paper.r > 190 and paper.r > paper.b
}

test "dry grounds are light brown, and the first water between them is a sour yellow" {
  set_time_limit(480s)
  tab = open_world()
  dry = color_around(tab, 20, 22)
  expect dry.r > 100 and dry.r > dry.g + 35 and dry.g > dry.b + 20

  skip_ahead(tab, 3s)
  gaps = List.filled_by(30, k => color_at(tab, 19 + F64(k) * 0.25, 23))
  expect gaps.any(gap => gap.g > 130 and gap.g > gap.b + 60 and gap.r < gap.g + 25)
}

test "the kettle follows the pointer, and its stream wets the grounds below it alone" {
  set_time_limit(480s)
  tab = open_world()
  pour_at(tab, -20, 20)
  skip_ahead(tab, 3s)
  body = color_at(tab, 4, -11)
  expect body.r > 150 and body.r > body.b + 50
  expect colors_across(tab, -23, -17, 6).any(is_clear_water)
  expect colors_across(tab, -23, -17, 20).any(grain => grain.r < 90)
  expect color_around(tab, 25, 20).r > 100

  tab.pointer_up()
  skip_ahead(tab, 1s)
  expect not colors_across(tab, -23, -17, 6).any(is_clear_water)
}

test "at its highest, upright or pouring, the kettle is below the top of the picture" {
  set_time_limit(480s)
  tab = open_world()
  tab.click("Fresh bed")
  for (width, height) in [(1280, 760), (390, 800), (800, 390)] {
    stop_drawing(tab)
    tab.resize(width, height)
    wait_for_picture()
    picture = tab.bounding_box(css("canvas"))
    (middle, tall) = (picture.width / 2, picture.height)
    tab.point_at(css("canvas"), middle, 2.0)
    for is_pouring in [false, true] {
      if is_pouring { tab.pointer_down() }
      skip_ahead(tab, 1s)
      expect meets_kettle(tab, (middle + tall * 0.2, 0.0), (middle + tall * 0.2, tall * 0.2))
      expect not meets_kettle(tab, (middle, 0.0), (middle + tall * 0.38, 0.0))
    }

    tab.pointer_up()
  }
}

test "wet grounds foam and steam" {
  set_time_limit(480s)
  tab = open_world()
  still_air = colors_across(tab, -30, 0, -6).sum(air => air.b)
  skip_ahead(tab, 6s)
  expect colors_across(tab, -30, 0, -6).sum(air => air.b) > still_air + 120
  expect colors_across(tab, -35, -10, 12.6).any(foam => foam.r > 170 and foam.r > foam.b + 80)
}

test "a hard pour leaves a crater full of water, glints in the current, and black dust on the paper" {
  set_time_limit(480s)
  tab = open_world()
  expect color_around(tab, 0, 53).r > 90

  pour_at(tab, 0, -30)
  skip_ahead(tab, 18s)
  expect colors_across(tab, -2, 2, 16).count(is_clear_water) >= 4
  expect colors_across(tab, -10, -5, 12).any(heap => heap.b < 90)
  expect color_around(tab, 0, 53).r < 55
  expect (tab.texts(css(".figures dd"))[5].replace("%", "").to_int() else 0) > 40

  // This lens dims the water, so that only the glints are pale.
  tab.pointer_up()
  tab.click("Flavor")
  pour_at(tab, 0, -30)
  skip_ahead(tab, 1s)
  expect [24.0, 27.0].any(
    y => colors_across(tab, -6, 6, y).any(glint => glint.g > 150 and glint.b > 170)
  )
}

test "drips fill the cup, with sour yellow at the bottom and sweeter colors above it" {
  set_time_limit(480s)
  tab = open_world()
  expect color_at(tab, -6, 80).r < 90

  skip_ahead(tab, 32s)
  (first, later, unfilled) = (color_at(tab, -6, 85), color_at(tab, -6, 77), color_at(tab, -6, 64))
  expect first.g > 180 and first.g > first.b + 70
  expect later.r > 200 and later.g < first.g - 30
  expect unfilled.r < 90
  expect List.filled_by(16, k => color_at(tab, 0, 61 + F64(k) / 2)).any(drip => drip.r > 180)
}

test "a swapped cup stands on the counter with its coffee, and an empty one is under the cone" {
  set_time_limit(480s)
  tab = open_undrawn()
  wait_for_grams(tab, "In the cup", 80)
  draw_again(tab)
  expect color_at(tab, -6, 82).r > 180

  tab.click("Swap the cup")
  wait_for_picture()
  expect color_at(tab, -6, 82).r < 110
  expect is_filled_to(tab, "sour", 55) and not is_filled_to(tab, "sour", 110)
}

test "a cup that's brought back has its yellow layers, and then violet ones on top of them" {
  set_time_limit(480s)
  tab = open_undrawn()
  press_at(tab, 50, :click("Swap the cup"))
  press_at(tab, 110, :click("Bring it back"))

  // This is about 80 grams up.
  draw_again(tab)
  expect color_at(tab, -6, 77).r < 110 and color_at(tab, -6, 77).b < 110
  expect is_filled_to(tab, "balanced", 80)

  skip_ahead(tab, 25s)
  (first, last) = (color_at(tab, -6, 84), color_at(tab, -6, 75))
  expect first.g > 180 and first.g > first.b + 70
  expect last.b > 180 and last.b > last.g + 70
}
