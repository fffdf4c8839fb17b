import test_tabs { BrowserTab, css, open_tab, wait }
import ./setup { game_at, juice_bar, kiosk, kitchen, load, mugishas_first }
import ./steps {
  cash, holds_no_bunch, offer, progress_of, sell_to_kitchen, slip, spot, tag, was_told,
}

with test_tabs

// The cyclists have to pull up before a pointer can find their bunches.
fn open_and_wait() -> BrowserTab {
  tab = open_tab("/")
  wait(2s)
  tab
}

test "a bunch is dragged from its bicycle to a shelf, along the shelves, and to a buyer" {
  set_time_limit(2m)
  tab = open_and_wait()
  tab.drag(offer(mugishas_first), spot(12))
  expect cash(tab) == "21,800 RWF" and holds_no_bunch(tab)
  tab.drag(spot(12), spot(0))
  expect tab.texts(css("#spot-0 b")) == ["Green"] and holds_no_bunch(tab)
  tab.drag(spot(0), slip(kitchen))
  expect cash(tab) == "27,300 RWF" and tab.count(css("#spot-0 b")) == 0
}

test "a drag that's refused, or that ends nowhere, changes nothing" {
  set_time_limit(2m)
  tab = open_and_wait()
  tab.drag(spot(7), css("h1"))
  expect holds_no_bunch(tab)
  tab.drag(spot(7), slip(kitchen))
  expect was_told(tab, "takes only green fruit, and that bunch is yellow.") and holds_no_bunch(tab)
  tab.drag(offer(mugishas_first), slip(kiosk))
  expect was_told(tab, "Put the bunch on a shelf first.") and holds_no_bunch(tab)
  expect tab.is_disabled("Undo")
}

test "a bunch that's dragged to a later order is set aside, once" {
  set_time_limit(2m)
  tab = open_and_wait()
  for _ in 0..2 { tab.drag(spot(8), slip(juice_bar)) }
  expect progress_of(tab, juice_bar) == "1 set aside, 1 on course to be ready"
  expect tab.count(css(".toast")) == 0 and holds_no_bunch(tab) and cash(tab) == "25,000 RWF"
  tab.drag(spot(17), slip(juice_bar))
  expect was_told(tab, "Kiyovu Juice Bar wants only 1 bunch") and holds_no_bunch(tab)
  tab.click("Undo")
  expect tab.is_disabled("Undo")
}

test "a finger can tap a bunch and then Set aside, on a phone" {
  set_time_limit(2m)
  tab = open_and_wait()
  tab.resize(360, 740)
  tab.tap(spot(8))
  tab.tap("Set aside for Kiyovu Juice Bar on Thursday")
  expect progress_of(tab, juice_bar) == "1 set aside, 1 on course to be ready"
  expect not tab.is_focused(spot(8))
  tab.tap(spot(8))
  tab.tap("Release from Kiyovu Juice Bar on Thursday")
  expect progress_of(tab, juice_bar) == "1 on course to be ready" and holds_no_bunch(tab)
}

test "a drag is dropped by Escape, or by an interrupted touch" {
  set_time_limit(2m)
  tab = open_and_wait()
  tab.point_at(spot(7), 40.0, 40.0)
  tab.pointer_down()
  tab.point_at(spot(0), 40.0, 40.0)
  expect tab.count(css(".carried")) == 1
  tab.press("escape")
  tab.pointer_up()
  expect holds_no_bunch(tab) and tab.is_disabled("Undo")

  tab.finger_down(spot(7), 40.0, 40.0)
  tab.finger_move(spot(0), 40.0, 40.0)
  expect tab.count(css(".carried")) == 1
  tab.cancel_touch()
  expect holds_no_bunch(tab) and tab.is_disabled("Undo")
}

test "a finger can drag a bunch, or tap it and then its new spot" {
  set_time_limit(2m)
  tab = open_and_wait()
  tab.finger_down(spot(7), 40.0, 40.0)
  tab.finger_move(spot(0), 40.0, 40.0)
  tab.finger_up()
  tab.tap(spot(0))
  tab.tap(spot(8))
  expect tab.texts(css("#spot-0 b, #spot-8 b")) == ["Green", "Yellow"] and holds_no_bunch(tab)
}

test "a bunch that's dropped on next week's orders stays on its shelf" {
  set_time_limit(2m)
  tab = open_tab("/")
  tab.resize(1280, 1400)
  load(tab, game_at(:sunday))
  tab.drag(spot(17), css("#next-week"))
  expect was_told(tab, "That order is collected next week.")
  expect tab.texts(css("#spot-17 b")) == ["Yellow"]
}

test "a bicycle's bunch that's dragged to today's order is refused, and no other is sold" {
  set_time_limit(2m)
  tab = open_and_wait()
  tab.drag(offer(mugishas_first), slip(kitchen))
  expect was_told(tab, "Put the bunch on a shelf first.") and holds_no_bunch(tab)
  expect cash(tab) == "25,000 RWF" and tab.is_disabled("Undo")
}

test "a bunch that's dragged to a filled order is refused, and stays on its shelf" {
  set_time_limit(2m)
  tab = open_and_wait()
  tab.click(sell_to_kitchen)
  tab.drag(spot(17), slip(kitchen))
  expect was_told(tab, "That order is already filled.") and holds_no_bunch(tab)
  expect tag(tab, 17).starts_with("Green") and cash(tab) == "30,500 RWF"
}
