import test_tabs { BrowserTab, css, wait }
import ../looking { open_undrawn }

with test_tabs

fn scale_of(tab: BrowserTab) -> List<Text> { tab.texts(css(".scale dd")) }

test "the scale follows a whole brew, from a fresh bed to the last drip" {
  set_time_limit(480s)
  tab = open_undrawn()
  tab.click("Fresh bed")
  wait(200ms)
  expect tab.texts(css(".scale dt")) == ["Poured", "Left", "Ratio", "Extracted"]
  expect scale_of(tab) == ["0 g", "250 g", "1:0.0", "0.0%"]

  tab.click("Slow circles")
  wait(70s)
  expect tab.is_visible("The verdict") and tab.texts(css("#verdict")) == ["Sweet and balanced"]

  // 221 grams at 1.44% have about 3.2 grams of flavor, which is 20% of 16.
  expect tab.texts(css(".figures dd"))[1..3] == ["221 g", "1.44%"]
  expect scale_of(tab) == ["250 g", "0 g", "1:15.6", "20.0%"]
}
