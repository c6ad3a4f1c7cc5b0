// The three buttons by the scale keep still, whatever the words around them say.
import test_tabs { BoundingBox, BrowserTab, css, wait }
import ../looking { figure, open_undrawn }

with test_tabs

fn buttons(tab: BrowserTab) -> List<BoundingBox> { tab.bounding_boxes(css(".mid-pour button")) }

test "in a low window, Bring it back stays under the pointer through three trades, and to the end" {
  set_time_limit(960s)
  tab = open_undrawn()
  tab.resize(800, 480)
  tab.click("Slow circles")
  wait(500ms)
  at_first = buttons(tab)
  var cups = List<Text>()
  while not tab.is_visible("The verdict") {
    time = figure(tab, "Time")
    if time == "0:26" {
      tab.click("Swap the cup")
      tab.hover("Bring it back")
    }

    is_trading = time is "0:41" | "0:43" | "0:45"
    if is_trading {
      tab.pointer_down()
      tab.pointer_up()
    }

    wait(1s)
    expect buttons(tab) == at_first
    if is_trading { cups.extend(tab.texts(css(".under-cone"))) }
  }

  expect cups == ["cup 1", "cup 2", "cup 1"]
}
