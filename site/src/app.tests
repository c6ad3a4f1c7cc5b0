// Whole brews, as the picture and the panels show them together.
import test_tabs { css, wait }
import ./testing/opening { open_undrawn, open_world, skip_ahead, wait_for_panels }
import ./testing/panels { figure }
import ./testing/picture { color_around, color_at, colors_across, is_filled_to }

with test_tabs

test "the README's first cup comes out as shown, early or late in the first minute" {
  set_time_limit(1920s)
  tab = open_undrawn()
  wait(each(1s, 60s))
  tab.click("Slow circles")
  wait(64s)
  expect tab.is_visible("The verdict") and tab.texts(css("#verdict")) == ["Sweet and balanced"]
  names = ["Time", "Poured", "Ratio", "Extracted", "In the cup", "Strength"]
  expect names.map(name => figure(tab, name))
    == ["1:02", "250 g", "1:15.6", "19.8%", "221 g", "1.43%"]
}

test "the panel tells of an untouched bed, and then of the cup and the bed that a brew leaves" {
  set_time_limit(1920s)
  tab = open_world()
  tab.click("Fresh bed")
  skip_ahead(tab, 200ms)
  expect tab.texts(css("#verdict")) == ["Nothing yet"]
  expect tab.texts(css(".figures dd")) == ["0:00", "0 g", "0.00%", "100%", "0%", "0%"]
  expect tab.texts(css(".flavor small")) == List.filled(3, "100% grounds · 0% water · 0% cup")

  tab.click("One spot")
  skip_ahead(tab, 63s)
  expect tab.is_visible("The verdict")
  expect tab.texts(css("#verdict")) == ["Hollow and harsh"]

  // The bed has 1.13, 2.03 and 2.26 grams of the three flavors. So these shares of them come to 2.8
  // grams, which is 1.23% of the cup.
  expect tab.texts(css(".figures dd")) == ["0:59", "226 g", "1.23%", "19%", "21%", "0%"]
  expect tab.texts(css(".flavor small")) == [
    "24% grounds · 2% water · 74% cup",
    "38% grounds · 3% water · 59% cup",
    "61% grounds · 5% water · 34% cup",
  ]

  // Each figure is under its own name, and a bar is as long as its figure.
  expect tab.texts(css(".figures dt"))
    == ["Time", "In the cup", "Strength", "Still dry", "Washed bare", "Clogged"]
  expect tab.texts(css(".flavor strong")) == ["Sour", "Sweet", "Bitter"]
  whole = tab.bounding_box(css(".flavor-bitter .flavor-bar")).width
  for (place, percent) in [("grounds", 61.0), ("water", 5.0), ("cup", 34.0)] {
    expect (tab.bounding_box(css(".flavor-bitter .in-{place}")).width / whole * 100).round()
      == percent
  }

  // The spent bed has become a map, with rivers over deep blue on the left and dry land on the
  // right.
  expect tab.texts(css(".legend small")) == ["Stayed dry", "Fair share", "Flooded"]
  (flooded, dry) = (colors_across(tab, -22, -14, 20), color_around(tab, 27, 18))
  expect flooded.any(deep => deep.b > deep.r + 60) and flooded.any(river => river.r > 150)
  expect dry.r > 180 and dry.g > 130 and dry.b < 110

  // The dry side has even its sourness left, and the flooded side has nothing.
  tab.click("Flavor")
  skip_ahead(tab, 1s)
  (full, bare) = (color_around(tab, 27, 18), colors_across(tab, -27, -21, 24))
  expect full.g > full.r and full.g > full.b + 80
  expect bare.any(grain => min(grain.r, min(grain.g, grain.b)) > 170)

  // Bare grounds are pale to the naked eye too.
  tab.click("Water")
  skip_ahead(tab, 1s)
  expect colors_across(tab, -27, -21, 24).any(grain => min(grain.g, grain.b) > 170)
  expect color_around(tab, 27, 18).g < 110

  // The next brew begins with an empty mug, and this cup stands beside it.
  expect color_at(tab, -31, 81.5).b < 90
  tab.click("Fine")
  skip_ahead(tab, 200ms)
  expect tab.texts(css(".tags li > *")) == ["hollow", "Medium"]
  expect color_at(tab, -31, 81.5).b > 180 and color_at(tab, -6, 80).r < 110
}

test "three cups each get their own verdict, and keep it on the counter" {
  set_time_limit(1920s)
  tab = open_world()
  tab.click("One spot")
  skip_ahead(tab, 35s)
  expect tab.texts(css(".judgment > *")) == [
    "The cup so far",
    "Sweet and balanced",
    "Sweetness leads, with a bright edge and a clean finish.",
  ]

  tab.click("Fine")
  tab.click("From a height")
  skip_ahead(tab, 28s)
  expect tab.texts(css("#verdict")) == ["Bitter"]
  expect tab.texts(css(".tags li > *")) == ["balanced", "Medium"]

  tab.click("Coarse")
  tab.click("One spot")
  skip_ahead(tab, 13s)
  expect tab.texts(css("#verdict")) == ["Sharp and sour"]

  tab.click("Fresh bed")
  skip_ahead(tab, 200ms)
  expect tab.texts(css("#verdict")) == ["Nothing yet"]
  expect tab.texts(css(".tags li > *"))
    == ["sour", "Coarse", "bitter", "Fine", "balanced", "Medium"]

  expect tab.texts(css(".counter strong")) == ["Sharp and sour", "Bitter", "Sweet and balanced"]
  expect tab.count(css(".cup-numbers li")) == 0

  // They hold about 30, 80 and 135 grams, which shows that each stands over its own tag.
  expect is_filled_to(tab, "sour", 15) and not is_filled_to(tab, "sour", 55)
  expect is_filled_to(tab, "bitter", 55) and not is_filled_to(tab, "bitter", 110)
  expect is_filled_to(tab, "balanced", 110) and not is_filled_to(tab, "balanced", 160)
}

test "a fine brew ends bitter and a coarse one thin, and the view that's then chosen stays" {
  set_time_limit(1920s)
  tab = open_undrawn()
  tab.click("Fine")
  tab.click("Slow circles")
  wait(78s)
  expect tab.is_visible("The verdict") and tab.texts(css("#verdict")) == ["Bitter"]
  expect tab.texts(css(".figures dd"))[..3] == ["1:16", "220 g", "1.74%"]
  expect figure(tab, "Extracted") == "24.0%"

  tab.click("Coarse")
  tab.click("One spot")
  wait(55s)
  expect tab.is_visible("The verdict") and tab.texts(css("#verdict")) == ["Thin"]
  expect tab.texts(css(".figures dd"))[..4] == ["0:53", "234 g", "0.64%", "47%"]
  expect tab.attribute("Map", "aria-selected") == "true"

  tab.click("Flavor")
  wait(15s)
  expect tab.attribute("Flavor", "aria-selected") == "true"

  tab.click("Fresh bed")
  wait_for_panels()
  expect tab.attribute("Water", "aria-selected") == "true"
}
