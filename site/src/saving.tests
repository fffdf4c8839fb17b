// What happens when another tab saves is in tabs.tests.
import test_tabs { css, open_tab }
import ./setup { game_at, gasanas_first, load }
import ./steps { buy, cash, move, pass_night, today }

with test_tabs

test "a move outlasts a reload, and can still be undone" {
  tab = open_tab("/")
  move(tab, 7, 0)
  tab.reload()
  expect tab.texts(css("#spot-0 b")) == ["Yellow"]
  tab.click("Undo")
  expect tab.texts(css("#spot-7 b")) == ["Yellow"] and tab.is_disabled("Undo")
}

test "a saved game that can't be read gives way to a new one, and the page says so" {
  notice = "Your saved game couldn't be read, so this is a new one, from week 1."
  tab = open_tab("/")
  expect not tab.is_visible(notice)
  tab.store(:local, "diary", `{"number":1,"moves":[{"toggle_cover":99}]}`)
  tab.reload()
  expect tab.is_visible(notice)
  move(tab, 7, 0)
  expect tab.texts(css("#spot-0 b")) == ["Yellow"] and not tab.is_visible(notice)
}

test "the game goes on while the storage is full, and is saved once there's room" {
  set_time_limit(2m)
  tab = open_tab("/")
  load(tab, game_at(:week_end))
  tab.set_storage_full(true)
  tab.click("Try this week again")
  tab.click("Try again")
  buy(tab, gasanas_first, 0)
  pass_night(tab)
  expect tab.is_visible("Your changes couldn't be saved on this device.")

  tab.set_storage_full(false)
  move(tab, 0, 1)
  tab.reload()
  expect today(tab) == "Tue" and cash(tab) == "20,800 RWF" and tab.count(css("#spot-1 b")) == 1
}
