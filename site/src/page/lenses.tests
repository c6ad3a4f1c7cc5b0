// The three views, and their legends.
import test_tabs { css, in_row }
import ../testing/measuring { windows }
import ../testing/opening { open_undrawn, wait_for_panels }

with test_tabs

test "the Water view has a key to its water as well as its grounds, and the others keep their legends" {
  set_time_limit(480s)
  tab = open_undrawn()
  expect tab.texts(css(".legend small")) == ["Dry grounds", "Soaked", "Washed bare"]
  expect tab.texts(css(".key li")) == ["Plain", "Sour", "Sweet", "Bitter"]

  // They're blue, yellow, orange and violet.
  for (word, color) in [
    ("Plain", "143, 214, 234"), ("Sour", "232, 238, 60"), ("Sweet", "255, 116, 56"),
    ("Bitter", "124, 68, 232"),
  ] {
    expect tab.attribute(in_row(word, css("span")), "style") == "background-color: rgb({color});"
  }

  for (width, height) in windows {
    tab.resize(width, height)
    expect not tab.overflows_horizontally(css(".controls"))
    expect tab.bounding_boxes(css(".key span")).count(swatch => swatch.width > 10) == 4
  }

  tab.click("Flavor")
  wait_for_panels()
  expect tab.texts(css(".legend small")) == ["All left", "Only bitter left", "None"]
  expect tab.count(css(".key")) == 0

  tab.click("Map")
  wait_for_panels()
  expect tab.texts(css(".legend small")) == ["Stayed dry", "Fair share", "Flooded"]
  expect tab.count(css(".key")) == 0
}
