// What the page tests do and read most often.
import json
import test_tabs { BrowserTab, css, wait }
import ./rules/diary { Diary }

pub fn spot(number: Int) -> Text { css("#spot-{number}") }

// What the tag at a spot says, such as "Green T Y S".
pub fn tag(tab: BrowserTab, number: Int) -> Text {
  tab.texts(css("#spot-{number} .tag > *")).join(" ")
}

// What the bunch at a spot is marked with, such as "Market Tue".
pub fn mark(tab: BrowserTab, number: Int) -> Text {
  tab.texts(css("#spot-{number} .mark")).join("")
}

// A pointer on a bunch may begin a drag, which needs Chromium. The keys keep a long test quick.
pub fn lift(tab: BrowserTab, target: Str) { tab.press_in(target, "enter") }

pub fn move(tab: BrowserTab, from: Int, to: Int) {
  lift(tab, spot(from))
  tab.press_in(spot(to), "enter")
}

pub fn toggle_covers(tab: BrowserTab, spots: [Int]) {
  tab.click(css(".covers"))
  for number in spots { tab.click(spot(number)) }
  tab.click(css(".covers"))
}

// `order` is a position in the week's orders.
pub fn set_aside(tab: BrowserTab, number: Int, order: Int) {
  lift(tab, spot(number))
  tab.press_in(css("#order-{order} .set-aside"), "enter")
}

pub fn was_told(tab: BrowserTab, sentence: Str) -> Bool { tab.has_text(css(".toasts"), sentence) }

// `id` counts the week's bunches, of which the first four are on the shelves from the start.
pub fn offer(id: Int) -> Text { css("#offer-{id}") }

pub fn buy(tab: BrowserTab, id: Int, to: Int) { buy_from(tab, offer(id), to) }

pub fn buy_from(tab: BrowserTab, target: Str, to: Int) {
  lift(tab, target)
  tab.press_in(spot(to), "enter")
}

pub fn cash(tab: BrowserTab) -> Text { tab.texts(css("#cash")).join("") }

// The masthead's figures, such as "cash 21,800, stock 3,200, earned 0".
pub fn money(tab: BrowserTab) -> Text {
  figures = ["cash", "stock", "earned"].map(name => "{name} {tab.texts(css("#{name}")).join("")}")
  figures.join(", ").replace(" RWF", "")
}

pub fn advice(tab: BrowserTab) -> Text { tab.texts(css("#advice")).join("") }

pub fn today(tab: BrowserTab) -> Text { tab.texts(css(".days [aria-current]")).join("") }

// Where a point of the window is, from the page's own corner.
pub fn on_page(tab: BrowserTab, x: F64, y: F64) -> (F64, F64) {
  page = tab.bounding_box(css("html"))
  (x - page.x, y - page.y)
}

pub fn saved_diary(tab: BrowserTab) -> Diary {
  json.decode<Diary>(tab.stored(:local, "diary") else panic("no game is saved"))
}

// Closes up, whoever is waiting, and waits for the morning.
pub fn pass_night(tab: BrowserTab) {
  tab.click(css(".toolbar .primary"))
  if tab.count(css("dialog")) > 0 { tab.click("Close anyway") }
  wait(3s)
}

pub fn end_the_week(tab: BrowserTab) {
  while tab.count(css("#earnings")) == 0 { pass_night(tab) }
}
