import test_tabs { BoundingBox, BrowserTab, css, in_row, open_tab, wait }
import ./shelf
import ./testing/measuring { are_apart, cup_labels, is_within, on_screen, pixels_per_unit, windows }
import ./testing/opening {
  draw_again, open_undrawn, open_world, skip_ahead, stop_drawing, wait_for_panels, wait_for_picture,
}
import ./testing/panels {
  figure, grams_of, is_pouring_gently, is_shut, keys_note, lit_recipes, on_the_counter,
  wait_for_grams,
}
import ./testing/picture {
  color_around, color_at, colors_across, is_clear_water, is_filled_to, pour_at,
}
import ./testing/pressing { open_with_three_cups, press_at }

with test_tabs

test "a browser with no GPU is told why there's nothing to see" {
  tab = open_tab("/")
  wait(100ms)
  expect tab.is_visible("This page needs WebGPU.")
  expect tab.count(css(".marks li")) == 0
}

test "the first screen has a paper cone in front of green tiles, over a wooden counter" {
  set_time_limit(480s)
  tab = open_world()
  (wall, counter, paper) = (color_at(tab, -45, 40), color_at(tab, 40, 91), color_at(tab, 25, 5))
  expect wall.g > wall.r + 10 and wall.g < 110
  expect counter.r > counter.b + 30
  expect paper.r > 190 and paper.r > paper.b
}

test "dry grounds are light brown, and the first water between them is a sour yellow" {
  set_time_limit(480s)
  tab = open_world()
  dry = color_around(tab, 20, 22)
  expect dry.r > 100 and dry.r > dry.g + 35 and dry.g > dry.b + 20

  skip_ahead(tab, 3s)
  gaps = List.filled_by(30, k => color_at(tab, 19 + F64(k) * 0.25, 23))
  expect gaps.any(gap => gap.g > 130 and gap.g > gap.b + 60 and gap.r < gap.g + 25)
}

test "the kettle follows the pointer, and its stream wets the grounds below it alone" {
  set_time_limit(480s)
  tab = open_world()
  pour_at(tab, -20, 20)
  skip_ahead(tab, 3s)
  body = color_at(tab, 4, -11)
  expect body.r > 150 and body.r > body.b + 50
  expect colors_across(tab, -23, -17, 6).any(is_clear_water)
  expect colors_across(tab, -23, -17, 20).any(grain => grain.r < 90)
  expect color_around(tab, 25, 20).r > 100

  tab.pointer_up()
  skip_ahead(tab, 1s)
  expect not colors_across(tab, -23, -17, 6).any(is_clear_water)
}

test "drips fill the cup, with sour yellow at the bottom and sweeter colors above it" {
  set_time_limit(480s)
  tab = open_world()
  expect color_at(tab, -6, 80).r < 90

  skip_ahead(tab, 32s)
  (first, later, unfilled) = (color_at(tab, -6, 85), color_at(tab, -6, 77), color_at(tab, -6, 64))
  expect first.g > 180 and first.g > first.b + 70
  expect later.r > 200 and later.g < first.g - 30
  expect unfilled.r < 90
  expect List.filled_by(16, k => color_at(tab, 0, 61 + F64(k) / 2)).any(drip => drip.r > 180)
}

test "choosing a grind lays a dry bed, and the keys can pour on it" {
  set_time_limit(480s)
  tab = open_world()
  skip_ahead(tab, 2s)
  tab.click("Coarse")
  skip_ahead(tab, 200ms)
  expect tab.attribute("Coarse", "aria-pressed") == "true"
  expect tab.has_text(css("#hint"), "Press and hold to pour.")
  expect color_around(tab, 22, 18).r > 100

  tab.focus(css("canvas"))
  for _ in 0..5 { tab.press("left") }
  tab.key_down("space")
  skip_ahead(tab, 1s)
  expect colors_across(tab, -17, -13, 6).any(is_clear_water)
  expect is_pouring_gently(tab)

  for _ in 0..5 { tab.press("up") }
  skip_ahead(tab, 500ms)
  expect tab.has_text(css("#hint"), "A hard pour!")
}

test "the lit grind takes the kettle from the tour, and then leaves a person's brew alone" {
  set_time_limit(480s)
  tab = open_undrawn()
  wait(5s)
  tab.click("Medium")
  wait(500ms)
  expect lit_recipes(tab).is_empty()
  expect figure(tab, "Time") == "0:00" and figure(tab, "Still dry") == "100%"

  pour_at(tab, 0, 20)
  wait(25.5s)
  tab.pointer_up()
  tab.click("Flavor")
  tab.click("Medium")
  wait(2s)
  expect figure(tab, "Time") == "0:27"
  expect tab.count(css(".tags li")) == 0
  expect tab.attribute("Flavor", "aria-selected") == "true"
}

test "a brew outlasts the loss of the GPU" {
  set_time_limit(480s)
  tab = open_world()
  skip_ahead(tab, 16s)
  tab.lose_gpu(missing_for: 1s)
  skip_ahead(tab, 3s)
  expect color_at(tab, -6, 85).g > 180
}

test "the panel tells of an untouched bed, and then of the cup and the bed that a brew leaves" {
  set_time_limit(1920s)
  tab = open_world()
  tab.click("Fresh bed")
  skip_ahead(tab, 200ms)
  expect tab.texts(css("#verdict")) == ["Nothing yet"]
  expect tab.texts(css(".figures dd")) == ["0:00", "0 g", "0.00%", "100%", "0%", "0%"]
  expect tab.texts(css(".flavor small")) == List.filled(3, "100% grounds · 0% water · 0% cup")

  tab.click("One spot")
  skip_ahead(tab, 63s)
  expect tab.is_visible("The verdict")
  expect tab.texts(css("#verdict")) == ["Hollow and harsh"]

  // The bed has 1.13, 2.03 and 2.26 grams of the three flavors. So these shares of them come to 2.8
  // grams, which is 1.23% of the cup.
  expect tab.texts(css(".figures dd")) == ["0:59", "226 g", "1.23%", "19%", "21%", "0%"]
  expect tab.texts(css(".flavor small")) == [
    "24% grounds · 2% water · 74% cup",
    "38% grounds · 3% water · 59% cup",
    "61% grounds · 5% water · 34% cup",
  ]

  // Each figure is under its own name, and a bar is as long as its figure.
  expect tab.texts(css(".figures dt"))
    == ["Time", "In the cup", "Strength", "Still dry", "Washed bare", "Clogged"]
  expect tab.texts(css(".flavor strong")) == ["Sour", "Sweet", "Bitter"]
  whole = tab.bounding_box(css(".flavor-bitter .flavor-bar")).width
  for (place, percent) in [("grounds", 61.0), ("water", 5.0), ("cup", 34.0)] {
    expect (tab.bounding_box(css(".flavor-bitter .in-{place}")).width / whole * 100).round()
      == percent
  }

  // The spent bed has become a map, with rivers over deep blue on the left and dry land on the
  // right.
  expect tab.texts(css(".legend small")) == ["Stayed dry", "Fair share", "Flooded"]
  (flooded, dry) = (colors_across(tab, -22, -14, 20), color_around(tab, 27, 18))
  expect flooded.any(deep => deep.b > deep.r + 60) and flooded.any(river => river.r > 150)
  expect dry.r > 180 and dry.g > 130 and dry.b < 110

  // The dry side has even its sourness left, and the flooded side has nothing.
  tab.click("Flavor")
  skip_ahead(tab, 1s)
  (full, bare) = (color_around(tab, 27, 18), colors_across(tab, -27, -21, 24))
  expect full.g > full.r and full.g > full.b + 80
  expect bare.any(grain => min(grain.r, min(grain.g, grain.b)) > 170)

  // Bare grounds are pale to the naked eye too.
  tab.click("Water")
  skip_ahead(tab, 1s)
  expect colors_across(tab, -27, -21, 24).any(grain => min(grain.g, grain.b) > 170)
  expect color_around(tab, 27, 18).g < 110

  // The next brew begins with an empty mug, and this cup stands beside it.
  expect color_at(tab, -31, 81.5).b < 90
  tab.click("Fine")
  skip_ahead(tab, 200ms)
  expect tab.texts(css(".tags li > *")) == ["hollow", "Medium"]
  expect color_at(tab, -31, 81.5).b > 180 and color_at(tab, -6, 80).r < 110
}

test "three cups each get their own verdict, and keep it on the counter" {
  set_time_limit(1920s)
  tab = open_world()
  tab.click("One spot")
  skip_ahead(tab, 35s)
  expect tab.texts(css(".judgment > *")) == [
    "The cup so far",
    "Sweet and balanced",
    "Sweetness leads, with a bright edge and a clean finish.",
  ]

  tab.click("Fine")
  tab.click("From a height")
  skip_ahead(tab, 28s)
  expect tab.texts(css("#verdict")) == ["Bitter"]
  expect tab.texts(css(".tags li > *")) == ["balanced", "Medium"]

  tab.click("Coarse")
  tab.click("One spot")
  skip_ahead(tab, 13s)
  expect tab.texts(css("#verdict")) == ["Sharp and sour"]

  tab.click("Fresh bed")
  skip_ahead(tab, 200ms)
  expect tab.texts(css("#verdict")) == ["Nothing yet"]
  expect tab.texts(css(".tags li > *"))
    == ["sour", "Coarse", "bitter", "Fine", "balanced", "Medium"]

  expect tab.texts(css(".counter strong")) == ["Sharp and sour", "Bitter", "Sweet and balanced"]
  expect tab.count(css(".cup-numbers li")) == 0

  // They hold about 30, 80 and 135 grams, which shows that each stands over its own tag.
  expect is_filled_to(tab, "sour", 15) and not is_filled_to(tab, "sour", 55)
  expect is_filled_to(tab, "bitter", 55) and not is_filled_to(tab, "bitter", 110)
  expect is_filled_to(tab, "balanced", 110) and not is_filled_to(tab, "balanced", 160)
}

test "a swapped cup stands on the counter with its coffee, and an empty one is under the cone" {
  set_time_limit(480s)
  tab = open_undrawn()
  wait_for_grams(tab, "In the cup", 80)
  draw_again(tab)
  expect color_at(tab, -6, 82).r > 180

  tab.click("Swap the cup")
  wait_for_picture()
  expect color_at(tab, -6, 82).r < 110
  expect is_filled_to(tab, "sour", 55) and not is_filled_to(tab, "sour", 110)
}

test "a cup that's brought back has its yellow layers, and then violet ones on top of them" {
  set_time_limit(480s)
  tab = open_undrawn()
  press_at(tab, 50, :click("Swap the cup"))
  press_at(tab, 110, :click("Bring it back"))

  // This is about 80 grams up.
  draw_again(tab)
  expect color_at(tab, -6, 77).r < 110 and color_at(tab, -6, 77).b < 110
  expect is_filled_to(tab, "balanced", 80)

  skip_ahead(tab, 25s)
  (first, last) = (color_at(tab, -6, 84), color_at(tab, -6, 75))
  expect first.g > 180 and first.g > first.b + 70
  expect last.b > 180 and last.b > last.g + 70
}

test "a hard pour leaves a crater full of water, glints in the current, and black dust on the paper" {
  set_time_limit(480s)
  tab = open_world()
  expect color_around(tab, 0, 53).r > 90

  pour_at(tab, 0, -30)
  skip_ahead(tab, 18s)
  expect colors_across(tab, -2, 2, 16).count(is_clear_water) >= 4
  expect colors_across(tab, -10, -5, 12).any(heap => heap.b < 90)
  expect color_around(tab, 0, 53).r < 55
  expect (tab.texts(css(".figures dd"))[5].replace("%", "").to_int() else 0) > 40

  // This lens dims the water, so that only the glints are pale.
  tab.pointer_up()
  tab.click("Flavor")
  pour_at(tab, 0, -30)
  skip_ahead(tab, 1s)
  expect [24.0, 27.0].any(
    y => colors_across(tab, -6, 6, y).any(glint => glint.g > 150 and glint.b > 170)
  )
}

test "wet grounds foam and steam" {
  set_time_limit(480s)
  tab = open_world()
  still_air = colors_across(tab, -30, 0, -6).sum(air => air.b)
  skip_ahead(tab, 6s)
  expect colors_across(tab, -30, 0, -6).sum(air => air.b) > still_air + 120
  expect colors_across(tab, -35, -10, 12.6).any(foam => foam.r > 170 and foam.r > foam.b + 80)
}

test "a phone shows the whole cone, the verdict and the grinds, without scrolling" {
  set_time_limit(480s)
  tab = open_world()
  tab.resize(390, 800)
  skip_ahead(tab, 100ms)
  expect not tab.overflows_horizontally(css("html"))
  expect tab.bounding_box("Coarse").y < 770
  for x in [35.0, 355.0] { expect tab.color_at(css("canvas"), x, 150.0).r > 160 }
  for x in [3.0, 387.0] { expect tab.color_at(css("canvas"), x, 150.0).r < 90 }
}

// Whether there's copper or wood on a line across the picture. The wall behind is green.
fn meets_kettle(tab: BrowserTab, from: (F64, F64), to: (F64, F64)) -> Bool {
  List.filled_by(50, k => F64(k) / 50).any(part => {
    (x, y) = (from.0 + (to.0 - from.0) * part, from.1 + (to.1 - from.1) * part)
    color = tab.color_at(css("canvas"), x, y)
    color.r > color.g + 10
  })
}

test "at its highest, upright or pouring, the kettle is below the top of the picture" {
  set_time_limit(480s)
  tab = open_world()
  tab.click("Fresh bed")
  for (width, height) in [(1280, 760), (390, 800), (800, 390)] {
    stop_drawing(tab)
    tab.resize(width, height)
    wait_for_picture()
    picture = tab.bounding_box(css("canvas"))
    (middle, tall) = (picture.width / 2, picture.height)
    tab.point_at(css("canvas"), middle, 2.0)
    for is_pouring in [false, true] {
      if is_pouring { tab.pointer_down() }
      skip_ahead(tab, 1s)
      expect meets_kettle(tab, (middle + tall * 0.2, 0.0), (middle + tall * 0.2, tall * 0.2))
      expect not meets_kettle(tab, (middle, 0.0), (middle + tall * 0.38, 0.0))
    }

    tab.pointer_up()
  }
}

test "someone who tabs to the picture sees that they're there, and which keys to use" {
  set_time_limit(480s)
  tab = open_undrawn()
  for (width, height) in windows {
    tab.resize(width, height)
    tab.focus("Water")
    for _ in 0..11 {
      expect not tab.is_visible(keys_note)
      tab.press("shift+tab")
    }

    expect tab.is_focused(css("canvas")) and tab.is_visible(keys_note)
    expect is_within(tab.bounding_box(css("p", text: keys_note)), tab.bounding_box(css("#stage")))
  }
}

test "in any window, each tag is whole, clear of the others and under its cup" {
  set_time_limit(480s)
  tab = open_undrawn()
  for _ in 0..3 {
    tab.click("One spot")
    wait(35s)
  }

  // No verdict has a longer name.
  tab.click("Fresh bed")
  wait_for_panels()
  expect tab.texts(css(".tags strong")) == List.filled(3, "balanced")
  for (width, height) in windows {
    tab.resize(width, height)
    wait_for_picture()
    (tags, stage) = (tab.bounding_boxes(css(".tags li")), tab.bounding_box(css("#stage")))
    unit = pixels_per_unit(stage)
    expect are_apart(tags)
    for place, tag in tags {
      expect is_within(tag, tab.bounding_box(css("main")))
      cup_x = F64(width) / 2 + F64(shelf.places[place]) * unit
      expect (tag.x + tag.width / 2 - cup_x).abs() < tag.width / 4
    }
  }
}

test "the scale, all three buttons and the whole picture fit together, with the cone and the cups clear" {
  set_time_limit(480s)
  tab = open_with_three_cups()
  for (width, height) in [(1280, 760), (390, 800)] {
    tab.resize(width, height)
    wait_for_picture()
    window = BoundingBox { x: 0, y: 0, width: F64(width), height: F64(height) }
    expect is_within(tab.bounding_box(css("canvas")), window)
    panel = tab.bounding_boxes(css(".scale .figure, .mid-pour button"))
    expect panel.size == 7 and panel.all(box => is_within(box, window))

    // The cone is in four bands, and then come its collar, its cup and the three on the counter.
    stage = tab.bounding_box(css("#stage"))
    var kept_clear = [0.0, 15.0, 30.0, 45.0].map(
      y => on_screen(stage, y * 0.82 - 52, y - 2, 52 - y * 0.82, y + 13)
    )
    kept_clear.extend([on_screen(stage, -29, 47, 29, 54), on_screen(stage, -21, 54, 33, 88)])
    for x in shelf.places {
      kept_clear.push(on_screen(stage, F64(x) - 6, 78.2, F64(x) + 9.5, 88))
    }

    expect tab.is_visible(keys_note)
    panels = "hgroup, .weighing, .controls, .judgment, .tasting"
    for cover in tab.bounding_boxes(css("{panels}, #keys, {cup_labels}")) {
      expect not kept_clear.any(part => part.overlaps(cover))
    }
  }
}

test "in any window, each cup's number is by it and clear of the others, and the scale is whole" {
  set_time_limit(480s)
  tab = open_with_three_cups()
  for (width, height) in windows {
    tab.resize(width, height)
    wait_for_picture()
    (numbers, stage) = (tab.bounding_boxes(css(".cup-numbers li")), tab.bounding_box(css("#stage")))
    expect numbers.size == 3 and tab.is_visible(keys_note)
    expect are_apart(tab.bounding_boxes(css("#keys, {cup_labels}")))
    for place, number in numbers {
      x = F64(shelf.places[place])
      expect is_within(number, on_screen(stage, x - 8.25, 70, x + 8.25, 78.2))
    }

    expect is_within(tab.bounding_box(css(".under-cone strong")), on_screen(stage, -12, 88, 12, 95))
    expect not tab.overflows_horizontally(css(".weighing"))
  }
}

test "on a phone, one finger pours while another swaps the cup, and then says that's enough" {
  set_time_limit(480s)
  tab = open_with_three_cups()
  tab.resize(390, 800)
  wait_for_picture()
  (swap, enough) = (tab.bounding_box("Swap the cup"), tab.bounding_box("Enough water"))
  tab.finger_down(css("canvas"), 195.0, 250.0, finger: 1)
  wait_for_grams(tab, "In the cup", 20)

  // A finger that slides off the button has thought better of it.
  tab.finger_down("Swap the cup", 20.0, 20.0, finger: 2)
  tab.finger_move("Swap the cup", 20.0, 90.0, finger: 2)
  tab.finger_up(finger: 2)
  wait_for_panels()
  expect on_the_counter(tab) == ["cup 3", "cup 2", "cup 1"]

  poured = grams_of(tab, "Poured")
  tab.finger_down("Swap the cup", 20.0, 20.0, finger: 2)
  tab.finger_up(finger: 2)
  wait(2s)
  expect on_the_counter(tab) == ["cup 4", "cup 3", "cup 2"]
  expect is_pouring_gently(tab) and grams_of(tab, "Poured") >= poured + 10
  expect are_apart(tab.bounding_boxes(css(".tags li, .cup-numbers li")))

  tab.finger_down("Enough water", 20.0, 20.0, finger: 2)
  tab.finger_up(finger: 2)
  wait_for_panels()
  expect is_shut(tab)

  // Nothing has scrolled, and the buttons are in their places, though neither is available.
  expect tab.is_disabled("Swap the cup") and tab.bounding_box("Swap the cup") == swap
  expect tab.is_disabled("Enough water") and tab.bounding_box("Enough water") == enough
}

const cup_numbers: List<Text> = ["50 g", "100", "150", "200", "250"]

fn level_of(number: BoundingBox) -> F64 { number.y + number.height / 2 }

test "coffee that stands at a number weighs what that number says" {
  set_time_limit(480s)
  tab = open_world()
  tab.click("Slow circles")
  for place, grams in [50, 100, 150, 200] {
    stop_drawing(tab)
    while grams_of(tab, "In the cup") < grams - 1 {
      wait(if grams_of(tab, "In the cup") < grams - 12 { 1s } else { 100ms })
    }

    draw_again(tab)
    expect (grams_of(tab, "In the cup") - grams).abs() <= 1

    // A pixel is a little over two grams deep. This is left of the drips and their ripples.
    level = level_of(tab.bounding_box(css(".marks li", text: cup_numbers[place])))
    expect tab.color_at(css("canvas"), 480.0, level + 1).r > 130
    expect tab.color_at(css("canvas"), 480.0, level - 2).r < 110
  }
}

test "in any window, each number on the cup is beside its mark, and clear of the others and the drips" {
  set_time_limit(480s)
  tab = open_world()
  tab.click("Fresh bed")
  tab.set_frame_rate(10)
  for (width, height) in windows {
    tab.resize(width, height)
    wait_for_picture()
    expect tab.texts(css(".marks li")) == cup_numbers
    (numbers, picture) = (tab.bounding_boxes(css(".marks li")), tab.bounding_box(css("canvas")))
    stage = tab.bounding_box(css("#stage"))
    unit = pixels_per_unit(stage)
    expect are_apart(numbers)
    for number in numbers {
      expect is_within(number, stage)

      // An upright phone has type of 11 pixels, and even the smallest on its side has nearly 9.
      expect number.height / 0.9 > if height < 480 { 8.7 } else { 11.0 }

      // The cup is 40 units wide, and five sixths of every layer is left of the numbers.
      expect number.x - F64(width) / 2 > 13.4 * unit

      // The mark is the palest thing in a strip that reaches halfway to the next.
      (x, level) = (number.x - picture.x - 2.5 * unit, level_of(number) - picture.y)
      strip = List.filled_by(21, k => level + F64(k - 10) * unit / 4)
      palest = strip.max_by(y => tab.color_at(css("canvas"), x, y).r) else panic("it isn't empty")
      expect (palest - level).abs() <= max(1.0, unit / 4)
    }
  }
}

test "the Water view has a key to its water as well as its grounds, and the others keep their legends" {
  set_time_limit(480s)
  tab = open_undrawn()
  expect tab.texts(css(".legend small")) == ["Dry grounds", "Soaked", "Washed bare"]
  expect tab.texts(css(".key li")) == ["Plain", "Sour", "Sweet", "Bitter"]

  // They're blue, yellow, orange and violet.
  for (word, color) in [
    ("Plain", "143, 214, 234"), ("Sour", "232, 238, 60"), ("Sweet", "255, 116, 56"),
    ("Bitter", "124, 68, 232"),
  ] {
    expect tab.attribute(in_row(word, css("span")), "style") == "background-color: rgb({color});"
  }

  for (width, height) in windows {
    tab.resize(width, height)
    expect not tab.overflows_horizontally(css(".controls"))
    expect tab.bounding_boxes(css(".key span")).count(swatch => swatch.width > 10) == 4
  }

  tab.click("Flavor")
  wait_for_panels()
  expect tab.texts(css(".legend small")) == ["All left", "Only bitter left", "None"]
  expect tab.count(css(".key")) == 0

  tab.click("Map")
  wait_for_panels()
  expect tab.texts(css(".legend small")) == ["Stayed dry", "Fair share", "Flooded"]
  expect tab.count(css(".key")) == 0
}
