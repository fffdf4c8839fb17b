// What the page tests do and read most often. An `order` is a position in the week's orders.
import json
import test_tabs { BrowserTab, css, open_blank_tab, wait }
import ./rules/diary { Diary }
import ./setup { mugishas_first }

pub fn open_on_a_phone(width: Int = 390, height: Int = 844) -> BrowserTab {
  tab = open_blank_tab()
  tab.add_touch_screen()
  tab.visit("/")
  tab.resize(width, height)
  tab
}

pub fn spot(number: Int) -> Text { css("#spot-{number}") }

// A bunch on a bicycle. Ids count the bunches that the week opened with, and then its cyclists'.
pub fn offer(id: Int) -> Text { css("#offer-{id}") }

pub fn slip(order: Int) -> Text { css("#order-{order}") }

// The button on the first Monday's slip.
pub const sell_to_kitchen = "Sell to Mama Keza's Kitchen"

// A pointer on a bunch may begin a drag, which needs Chromium. The keys keep a long test quick.
pub fn lift(tab: BrowserTab, target: Str) { tab.press_in(target, "enter") }

// Picks up the bunch at `target`, on a bicycle or a shelf, and puts it down at a spot.
pub fn shelve(tab: BrowserTab, target: Str, to: Int) {
  lift(tab, target)
  tab.press_in(spot(to), "enter")
}

pub fn buy(tab: BrowserTab, id: Int, to: Int) { shelve(tab, offer(id), to) }

pub fn move(tab: BrowserTab, from: Int, to: Int) { shelve(tab, spot(from), to) }

pub fn set_aside(tab: BrowserTab, number: Int, order: Int) {
  lift(tab, spot(number))
  tab.press_in(css("#order-{order} .set-aside"), "enter")
}

pub fn toggle_covers(tab: BrowserTab, spots: [Int]) {
  tab.click(css(".covers"))
  for number in spots { tab.click(spot(number)) }
  tab.click(css(".covers"))
}

// Closes up, whoever is waiting, and waits for the morning.
pub fn pass_night(tab: BrowserTab) {
  tab.click(css(".toolbar .primary"))
  if tab.count(css("dialog")) > 0 { tab.click("Close anyway") }
  wait(3s)
}

pub fn pass_nights(tab: BrowserTab, nights: Int) {
  for _ in 0..nights { pass_night(tab) }
}

pub fn end_the_week(tab: BrowserTab) {
  while tab.count(css("#earnings")) == 0 { pass_night(tab) }
}

// Up to the first Tuesday, it buys two bunches at 3,200, and sells one at 5,500 and three at 6,000.
pub fn trade_a_little(tab: BrowserTab) {
  buy(tab, mugishas_first, 6)
  buy(tab, 10, 16)
  lift(tab, spot(17))
  tab.click(sell_to_kitchen)
  pass_night(tab)
  for _ in 0..3 { tab.click("Sell to Kimironko Market") }
}

// What the tag at a spot says, such as "Green T Y S".
pub fn tag(tab: BrowserTab, number: Int) -> Text {
  tab.texts(css("#spot-{number} .tag > *")).join(" ")
}

// What the bunch at a spot is marked with, such as "Market Tue".
pub fn mark(tab: BrowserTab, number: Int) -> Text {
  tab.texts(css("#spot-{number} .mark")).join("")
}

// The last line of an order's slip, such as "2 on course to be ready".
pub fn progress_of(tab: BrowserTab, order: Int) -> Text {
  tab.texts(css("#order-{order} .progress")).join("")
}

pub fn is_green(tab: BrowserTab, order: Int) -> Bool {
  tab.count(css("#order-{order} .progress.enough")) == 1
}

pub fn holds_no_bunch(tab: BrowserTab) -> Bool {
  tab.count(css(".carried, .lifted, .load [aria-pressed=true]")) == 0
}

pub fn cash(tab: BrowserTab) -> Text { tab.texts(css("#cash")).join("") }

// The masthead's figures, such as "cash 21,800, stock 3,200, earned 0".
pub fn money(tab: BrowserTab) -> Text {
  figures = ["cash", "stock", "earned"].map(name => "{name} {tab.texts(css("#{name}")).join("")}")
  figures.join(", ").replace(" RWF", "")
}

pub fn advice(tab: BrowserTab) -> Text { tab.texts(css("#advice")).join("") }

pub fn today(tab: BrowserTab) -> Text { tab.texts(css(".days [aria-current]")).join("") }

pub fn was_told(tab: BrowserTab, sentence: Str) -> Bool { tab.has_text(css(".toasts"), sentence) }

pub fn saved_diary(tab: BrowserTab) -> Diary {
  json.decode<Diary>(tab.stored(:local, "diary") else panic("no game is saved"))
}
