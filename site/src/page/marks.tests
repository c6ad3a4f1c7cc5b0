// The numbers beside the marks on the cup.
import test_tabs { BoundingBox, css, wait }
import ../testing/measuring { are_apart, is_within, pixels_per_unit, windows }
import ../testing/opening { draw_again, open_world, stop_drawing, wait_for_picture }
import ../testing/panels { grams_of }

with test_tabs

const cup_numbers: List<Text> = ["50 g", "100", "150", "200", "250"]

fn level_of(number: BoundingBox) -> F64 { number.y + number.height / 2 }

test "coffee that stands at a number weighs what that number says" {
  set_time_limit(1920s)
  tab = open_world()
  tab.click("Slow circles")
  for place, grams in [50, 100, 150, 200] {
    stop_drawing(tab)
    while grams_of(tab, "In the cup") < grams - 1 {
      wait(if grams_of(tab, "In the cup") < grams - 12 { 1s } else { 100ms })
    }

    draw_again(tab)
    expect (grams_of(tab, "In the cup") - grams).abs() <= 1

    // A pixel is a little over two grams deep. This is left of the drips and their ripples.
    level = level_of(tab.bounding_box(css(".marks li", text: cup_numbers[place])))
    expect tab.color_at(css("canvas"), 480.0, level + 1).r > 130
    expect tab.color_at(css("canvas"), 480.0, level - 2).r < 110
  }
}

test "in any window, each number on the cup is beside its mark, and clear of the others and the drips" {
  set_time_limit(480s)
  tab = open_world()
  tab.click("Fresh bed")
  tab.set_frame_rate(10)
  for (width, height) in windows {
    tab.resize(width, height)
    wait_for_picture()
    expect tab.texts(css(".marks li")) == cup_numbers
    (numbers, picture) = (tab.bounding_boxes(css(".marks li")), tab.bounding_box(css("canvas")))
    stage = tab.bounding_box(css("#stage"))
    unit = pixels_per_unit(stage)
    expect are_apart(numbers)
    for number in numbers {
      expect is_within(number, stage)

      // An upright phone has type of 11 pixels, and even the smallest on its side has nearly 9.
      expect number.height / 0.9 > if height < 480 { 8.7 } else { 11.0 }

      // The cup is 40 units wide, and five sixths of every layer is left of the numbers.
      expect number.x - F64(width) / 2 > 13.4 * unit

      // The mark is the palest thing in a strip that reaches halfway to the next.
      (x, level) = (number.x - picture.x - 2.5 * unit, level_of(number) - picture.y)
      strip = List.filled_by(21, k => level + F64(k - 10) * unit / 4)
      palest = strip.max_by(y => tab.color_at(css("canvas"), x, y).r) else panic("it isn't empty")
      expect (palest - level).abs() <= max(1.0, unit / 4)
    }
  }
}
