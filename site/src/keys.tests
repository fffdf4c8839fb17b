import test_tabs { BrowserTab, css, open_tab, wait }
import ./setup {
  bottom_green, brewer, game_at, juice_bar, kitchen, load, market, middle_green, turning_bunch,
  yellow_bunch,
}
import ./steps { advice, end_the_week, pass_night, progress_of, spot, today }

with test_tabs

test "a morning can be played with the keys alone" {
  tab = open_tab("/")
  tab.press_in(spot(7), "enter")
  for key in ["up", "up", "left", "enter"] { tab.press(key) }
  expect tab.texts(css("#spot-0 b")) == ["Yellow"]

  for key in ["c", "down", "right", "enter", "escape"] { tab.press(key) }
  expect tab.name_of(spot(7)) == "Middle shelf, spot 2: empty. Covered, 26 degrees."
  expect tab.attribute(css(".covers"), "aria-pressed") == "false"
  tab.press("ctrl+z")
  expect tab.is_visible("Covers (4)")

  tab.press("n")
  tab.click("Close anyway")
  wait(3s)
  expect today(tab) == "Tue"
}

test "a bunch in hand is described, until Escape puts it back" {
  tab = open_tab("/")
  tab.press_in(spot(7), "enter")
  expect advice(tab).starts_with("This bunch is at 24°, with thick gas tonight.")
  tab.press("escape")
  expect advice(tab).starts_with("Ripe bananas give off a gas")
}

test "a bunch is set aside and released with the keys, which then go on from its spot" {
  tab = open_tab("/")
  expect tab.is_disabled("Set aside for Kiyovu Juice Bar on Thursday")
  tab.press_in(spot(8), "enter")
  expect advice(tab).ends_with("or an order to sell it or set it aside.")
  tab.press_in("Set aside for Kiyovu Juice Bar on Thursday", "enter")
  expect tab.is_focused(spot(8))

  tab.press("enter")
  expect advice(tab).contains("It's set aside for Kiyovu Juice Bar on Thursday.")
  expect tab.texts(css(".set-aside")) == ["Set aside", "Set aside", "Release"]
  tab.press_in("Release from Kiyovu Juice Bar on Thursday", "space")
  expect tab.is_focused(spot(8)) and progress_of(tab, juice_bar) == "1 on course to be ready"
}

test "the keys do nothing once the week is over" {
  tab = open_tab("/")
  end_the_week(tab)
  for key in ["ctrl+z", "n", "c"] { tab.press(key) }
  expect tab.count(css("#earnings")) == 1 and tab.count(css(".toast, dialog")) == 0
}

// It's Wednesday and the shelves are bare, so closing up asks no question.
fn open_sold_out(browser: Str = "tab") -> BrowserTab {
  tab = open_tab("/", browser: browser)
  load(tab, game_at(:wednesday, after: [
    :sell(bottom_green, kitchen),
    :close_up,
    :sell(middle_green, market),
    :sell(turning_bunch, market),
    :close_up,
    :sell(yellow_bunch, brewer),
  ]))
  tab
}

// The key repeats once a second.
fn hold(tab: BrowserTab, key: Str, repeats: Int) {
  tab.key_down(key)
  for _ in 0..repeats {
    wait(1s)
    tab.key_repeat(key)
  }

  tab.key_up(key)
  wait(3s)
}

test "N that's held through the night doesn't close up the next morning too" {
  tab = open_sold_out()
  hold(tab, "n", 3)
  expect today(tab) == "Thu"
}

test "holding a key does what one press does, unless it's Undo" {
  set_time_limit(2m)
  shortcuts = commands().filter(command => command.id != :undo).map(command => Text(command.keys))
  (key, repeats) = (each(shortcuts + ["enter", "space"]), each(1, 7))
  (pressed, held) = (open_sold_out(), open_sold_out(browser: "another"))
  for tab in [pressed, held] { tab.focus("Close up") }
  hold(pressed, key, 0)
  hold(held, key, repeats)
  expect held.screen() == pressed.screen()
}

test "Undo that's held takes back a move at each repeat, as far as the morning's first" {
  tab = open_tab("/")
  pass_night(tab)
  for shelf in ["Top", "Middle", "Bottom"] { tab.click("{shelf} left shutter") }
  open_shutters = css(".flap.open")
  for key in ["ctrl", "z"] { tab.key_down(key) }
  expect tab.count(open_shutters) == 2
  tab.key_repeat("z")
  expect tab.count(open_shutters) == 1
  for _ in 0..5 { tab.key_repeat("z") }
  expect tab.count(open_shutters) == 0 and today(tab) == "Tue"
}
