// The cups' tags and numbers, which lie over the picture.
import test_tabs { css, wait }
import ../testing/measuring {
  are_apart, cup_labels, is_within, on_screen, pixels_per_unit, windows,
}
import ../testing/opening { open_undrawn, wait_for_panels, wait_for_picture }
import ../testing/panels { keys_note, on_the_counter, under_the_cone, wait_for_grams }
import ../testing/pressing { open_with_three_cups }

with test_tabs

test "the cup under the cone has a number from a brew's first swap until the next bed" {
  set_time_limit(480s)
  tab = open_undrawn()
  wait_for_grams(tab, "In the cup", 20)
  expect under_the_cone(tab).is_empty()

  tab.click("Swap the cup")
  wait_for_panels()
  expect under_the_cone(tab) == ["cup 2"]

  tab.click("Fresh bed")
  wait_for_panels()
  expect under_the_cone(tab).is_empty() and on_the_counter(tab) == ["cup 1"]
}

test "in any window, each tag is whole, clear of the others and under its cup" {
  set_time_limit(1920s)
  tab = open_undrawn()
  for _ in 0..3 {
    tab.click("One spot")
    wait(35s)
  }

  // No verdict has a longer name.
  tab.click("Fresh bed")
  wait_for_panels()
  expect tab.texts(css(".tags strong")) == List.filled(3, "balanced")
  for (width, height) in windows {
    tab.resize(width, height)
    wait_for_picture()
    (tags, stage) = (tab.bounding_boxes(css(".tags li")), tab.bounding_box(css("#stage")))
    unit = pixels_per_unit(stage)
    expect are_apart(tags)
    for place, tag in tags {
      expect is_within(tag, tab.bounding_box(css("main")))
      cup_x = F64(width) / 2 + F64(shelf.places[place]) * unit
      expect (tag.x + tag.width / 2 - cup_x).abs() < tag.width / 4
    }
  }
}

test "in any window, each cup's number is by it and clear of the others, and the scale is whole" {
  set_time_limit(480s)
  tab = open_with_three_cups()
  for (width, height) in windows {
    tab.resize(width, height)
    wait_for_picture()
    (numbers, stage) = (tab.bounding_boxes(css(".cup-numbers li")), tab.bounding_box(css("#stage")))
    expect numbers.size == 3 and tab.is_visible(keys_note)
    expect are_apart(tab.bounding_boxes(css("#keys, {cup_labels}")))
    for place, number in numbers {
      x = F64(shelf.places[place])
      expect is_within(number, on_screen(stage, x - 8.25, 70, x + 8.25, 78.2))
    }

    expect is_within(tab.bounding_box(css(".under-cone strong")), on_screen(stage, -12, 88, 12, 95))
    expect not tab.overflows_horizontally(css(".weighing"))
  }
}
