// What the page tests do and read most often.
import test_tabs { BrowserTab, css, wait }

pub fn spot(number: Int) -> Text { css("#spot-{number}") }

// What the tag at a spot says, such as "Green T Y S".
pub fn tag(tab: BrowserTab, number: Int) -> Text {
  tab.texts(css("#spot-{number} .tag > *")).join(" ")
}

pub fn move(tab: BrowserTab, from: Int, to: Int) {
  tab.click(spot(from))
  tab.click(spot(to))
}

pub fn toggle_covers(tab: BrowserTab, spots: [Int]) {
  tab.click(css(".covers"))
  for number in spots { tab.click(spot(number)) }
  tab.click(css(".covers"))
}

pub fn was_told(tab: BrowserTab, sentence: Str) -> Bool { tab.has_text(css(".toasts"), sentence) }

// `id` counts the week's bunches, of which the first four are on the shelves from the start.
pub fn offer(id: Int) -> Text { css("#offer-{id}") }

pub fn buy(tab: BrowserTab, id: Int, to: Int) {
  tab.click(offer(id))
  tab.click(spot(to))
}

pub fn cash(tab: BrowserTab) -> Text { tab.texts(css("#cash")).join("") }

pub fn advice(tab: BrowserTab) -> Text { tab.texts(css("#advice")).join("") }

pub fn today(tab: BrowserTab) -> Text { tab.texts(css(".days [aria-current]")).join("") }

// Closes up, whoever is waiting, and waits for the morning.
pub fn pass_night(tab: BrowserTab) {
  tab.click(css(".toolbar .primary"))
  if tab.count(css("dialog")) > 0 { tab.click("Close anyway") }
  wait(3s)
}

pub fn end_the_week(tab: BrowserTab) {
  while tab.count(css("#earnings")) == 0 { pass_night(tab) }
}
