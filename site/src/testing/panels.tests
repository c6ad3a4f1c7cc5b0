// Helpers that read the page's words and figures.
import test_tabs { BrowserTab, css, wait }

pub const keys_note = "Arrow keys steer. Hold Space to pour. C swaps cups. B brings one back."

pub fn figure(tab: BrowserTab, name: Str) -> Text {
  place = tab.texts(css(".figure dt")).find(name) else panic("there's no figure named {name}")
  tab.texts(css(".figure dd"))[place]
}

// It's rounded down.
pub fn grams_of(tab: BrowserTab, name: Str) -> Int {
  figure(tab, name).replace("<1", "0").replace(" g", "").to_int()
    else panic("it's a number of grams")
}

// Waits for a figure to read that many grams, which it mustn't skip.
pub fn wait_for_grams(tab: BrowserTab, name: Str, grams: Int) {
  loop {
    short = grams - grams_of(tab, name)
    if short <= 0 { break }
    wait(100ms * short)
  }

  expect figure(tab, name) == "{grams} g"
}

pub fn lit_recipes(tab: BrowserTab) -> List<Text> { tab.texts(css(".recipes [aria-pressed=true]")) }

pub fn is_pouring_gently(tab: BrowserTab) -> Bool { tab.has_text(css("#hint"), "A gentle pour.") }

pub fn is_shut(tab: BrowserTab) -> Bool { tab.has_text(css("#hint"), "enough water") }

// Whether more water leaves the kettle in the next second. A kettle takes a moment to tip back.
pub fn goes_on_pouring(tab: BrowserTab) -> Bool {
  wait(300ms)
  before = grams_of(tab, "Poured")
  wait(1s)
  grams_of(tab, "Poured") > before
}

// The number of the cup under the cone, as in "cup 2", if it has one.
pub fn under_the_cone(tab: BrowserTab) -> List<Text> { tab.texts(css(".under-cone")) }

// The numbers of the cups on the counter, latest first.
pub fn on_the_counter(tab: BrowserTab) -> List<Text> { tab.texts(css(".cup-numbers li")) }

// The panel's list of the cups on the counter, with two lines for each.
pub fn counter_list(tab: BrowserTab) -> List<Text> { tab.texts(css(".counter li > *")) }

// These are taken from the page, so a test of them all covers any that's added later.
pub fn all_buttons(tab: BrowserTab) -> List<Text> {
  labels = tab.texts(css("button, [role=tab]"))
  expect labels.size >= 13
  labels
}
