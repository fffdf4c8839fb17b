import test_tabs { BrowserTab, css, open_tab }
import ../rules/diary { Diary }
import ../setup { bottom_green, game_at, load, market, turning_bunch }
import ../steps { advice, open_on_a_phone, spot }

with test_tabs

const tools = "#advice, .toolbar button"

fn scroll_to(tab: BrowserTab, distance: F64) {
  tab.scroll_by(css("html"), 0.0, distance + tab.bounding_box(css("html")).y)
}

// It allows for the rounding of a scroll to whole pixels.
fn is_in_sight(tab: BrowserTab, parts: Str, window_height: Int) -> Bool {
  tab.bounding_boxes(css(parts))
    .all(box => box.y > -1.0 and box.y + box.height < F64(window_height + 1))
}

test "in a wide, short window, a short scroll brings the buttons and the advice into sight" {
  set_time_limit(2m)
  tab = open_tab("/")
  load(tab, game_at(:friday))
  for (width, height, distance) in [(915, 350, 300.0), (1280, 560, 100.0)] {
    tab.resize(width, height)
    scroll_to(tab, distance)
    expect is_in_sight(tab, tools, height)
  }

  tab.resize(1280, 650)
  scroll_to(tab, 600.0)
  expect tab.bounding_box(css("html")).y == -600.0 and is_in_sight(tab, ".shelves, {tools}", 650)
}

// Monday has the fewest orders, and Friday the most. This Tuesday has long news.
fn mornings() -> List<Diary> {
  [
    game_at(:monday),
    game_at(:friday),
    game_at(:tuesday, after: [:set_aside(turning_bunch, market), :set_aside(bottom_green, market)]),
  ]
}

fn foot(tab: BrowserTab, part: Str) -> F64 {
  box = tab.bounding_box(css(part))
  box.y + box.height
}

// The scroll that it takes to reach the buttons owes nothing to the orders. From there on they stay
// in sight, and so do the shelves if there's room.
fn keeps_the_tools_in_sight(tab: BrowserTab, height: Int) -> Bool {
  scroll_to(tab, 0.0)
  has_room = tab.bounding_box(css(".yard")).height <= F64(height)
  parts = if has_room { ".spot, {tools}" } else { tools }
  for distance in [max(0.0, foot(tab, ".toolbar") - F64(height)), 600.0, 5000.0] {
    scroll_to(tab, distance)
    if not is_in_sight(tab, parts, height) { return false }
  }

  is_in_sight(tab, "[aria-label=Key], [aria-label='Starting over']", height)
}

test "the buttons and the advice stay in sight beside the orders, in a window of any height" {
  set_time_limit(3m)
  tab = open_tab("/")
  load(tab, each(mornings()))
  var wrong = List<(Int, Int)>()
  for width in [900, 1100, 1280, 1600] {
    for height in [320, 400, 440, 500, 560, 580, 650, 900] {
      tab.resize(width, height)
      if not keeps_the_tools_in_sight(tab, height) { wrong.push((width, height)) }
    }
  }

  expect wrong == []
}

test "on a phone that's held sideways, the shelves stay put as a bunch is picked up" {
  set_time_limit(2m)
  tab = open_on_a_phone(width: 915, height: 350)
  load(tab, game_at(:friday))
  scroll_to(tab, 300.0)
  before = tab.bounding_box(spot(17))
  expect is_in_sight(tab, tools, 350)
  tab.tap(spot(17))
  expect advice(tab).starts_with("This bunch is at") and tab.bounding_box(spot(17)) == before
}
