// What fits on the screen, and that the three buttons by the scale keep still.
import test_tabs { BoundingBox, BrowserTab, css, wait }
import ../reading { Stage }
import ../rules/verdict { Verdict }
import ../shelf
import ../testing/measuring { cup_labels, is_within, on_screen, windows }
import ../testing/opening { open_undrawn, open_world, skip_ahead, wait_for_picture }
import ../testing/panels { figure, keys_note, under_the_cone }
import ../testing/pressing { open_with_three_cups }

with test_tabs

// Those at the start of the wide layout have the least room, and a zoomed phone wraps the most.
const all_windows = windows + [(800, 600), (1040, 552), (240, 520)]

fn buttons(tab: BrowserTab) -> List<BoundingBox> { tab.bounding_boxes(css(".mid-pour button")) }

fn buttons_in_every_window(tab: BrowserTab) -> List<List<BoundingBox>> {
  var places = List<List<BoundingBox>>()
  for (width, height) in all_windows {
    tab.resize(width, height)
    places.push(buttons(tab))
  }

  tab.resize(1040, 552)
  places
}

data Watch {
  places: List<List<BoundingBox>>,
  hints: Set<Text> = Set(),
  verdicts: Set<Text> = Set(),
}

// Lets time pass, and measures the buttons whenever there's a hint or a verdict that's new.
fn Watch.keep(edit self, tab: BrowserTab, seconds: Int) {
  for _ in 0..seconds * 2 {
    wait(500ms)
    (hint, headline) = (tab.texts(css("#hint"))[0], tab.texts(css("#verdict"))[0])
    if @hints.has(hint) and @verdicts.has(headline) { continue }
    @hints.add(hint)
    @verdicts.add(headline)
    for k, places in buttons_in_every_window(tab) {
      expect (all_windows[k], places) == (all_windows[k], @places[k])
    }
  }
}

test "a phone shows the whole cone, the verdict and the grinds, without scrolling" {
  set_time_limit(480s)
  tab = open_world()
  tab.resize(390, 800)
  skip_ahead(tab, 100ms)
  expect not tab.overflows_horizontally(css("html"))
  expect tab.bounding_box("Coarse").y < 770
  for x in [35.0, 355.0] { expect tab.color_at(css("canvas"), x, 150.0).r > 160 }
  for x in [3.0, 387.0] { expect tab.color_at(css("canvas"), x, 150.0).r < 90 }
}

test "the scale, all three buttons and the whole picture fit together, with the cone and the cups clear" {
  set_time_limit(480s)
  tab = open_with_three_cups()
  for (width, height) in [(1280, 760), (390, 800)] {
    tab.resize(width, height)
    wait_for_picture()
    window = BoundingBox { x: 0, y: 0, width: F64(width), height: F64(height) }
    expect is_within(tab.bounding_box(css("canvas")), window)
    panel = tab.bounding_boxes(css(".scale .figure, .mid-pour button"))
    expect panel.size == 7 and panel.all(box => is_within(box, window))

    // The cone is in four bands, and then come its collar, its cup and the three on the counter.
    stage = tab.bounding_box(css("#stage"))
    var kept_clear = [0.0, 15.0, 30.0, 45.0].map(
      y => on_screen(stage, y * 0.82 - 52, y - 2, 52 - y * 0.82, y + 13)
    )
    kept_clear.extend([on_screen(stage, -29, 47, 29, 54), on_screen(stage, -21, 54, 33, 88)])
    for x in shelf.places {
      kept_clear.push(on_screen(stage, F64(x) - 6, 78.2, F64(x) + 9.5, 88))
    }

    expect tab.is_visible(keys_note)
    panels = "hgroup, .weighing, .controls, .judgment, .tasting"
    for cover in tab.bounding_boxes(css("{panels}, #keys, {cup_labels}")) {
      expect not kept_clear.any(part => part.overlaps(cover))
    }
  }
}

test "in a low window, Bring it back stays under the pointer through three trades, and to the end" {
  set_time_limit(960s)
  tab = open_undrawn()
  tab.resize(800, 480)
  tab.click("Slow circles")
  wait(500ms)
  at_first = buttons(tab)
  var cups = List<Text>()
  while not tab.is_visible("The verdict") {
    time = figure(tab, "Time")
    if time == "0:26" {
      tab.click("Swap the cup")
      tab.hover("Bring it back")
    }

    is_trading = time is "0:41" | "0:43" | "0:45"
    if is_trading {
      tab.pointer_down()
      tab.pointer_up()
    }

    wait(1s)
    expect buttons(tab) == at_first
    if is_trading { cups.extend(under_the_cone(tab)) }
  }

  expect cups == ["cup 1", "cup 2", "cup 1"]
}

test "in any window, no hint and no verdict moves the buttons" {
  set_time_limit(1920s)
  tab = open_undrawn()
  var watch = Watch { places: buttons_in_every_window(tab) }

  // The tour, in small cups.
  for _ in 0..13 {
    watch.keep(tab, 5)
    tab.press("c")
  }

  // A gentle pour and then a hard one, at the edge of a fine grind.
  tab.click("Fine")
  watch.keep(tab, 1)
  for _ in 0..13 { tab.press("left") }
  tab.key_down("space")
  watch.keep(tab, 1)
  for _ in 0..5 { tab.press("up") }
  watch.keep(tab, 25)
  tab.click("Enough water")
  watch.keep(tab, 10)

  tab.click("From a height")
  watch.keep(tab, 28)
  expect watch.hints.size == Stage.all.size and watch.verdicts.size == Verdict.all.size
}
