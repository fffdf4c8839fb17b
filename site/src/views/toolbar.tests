import test_tabs { BrowserTab, css, open_tab }
import ../steps { skip_to }

with test_tabs

const tools = "#advice, .toolbar button"

fn scroll_to(tab: BrowserTab, distance: F64) {
  tab.scroll_by(css("html"), 0.0, distance + tab.bounding_box(css("html")).y)
}

// It allows for the rounding of a scroll to whole pixels.
fn is_in_sight(tab: BrowserTab, parts: Str, window_height: Int) -> Bool {
  tab.bounding_boxes(css(parts))
    .all(box => box.y > -1.0 and box.y + box.height < F64(window_height + 1))
}

test "in a wide, short window, a short scroll brings the buttons and the advice into sight" {
  set_time_limit(2m)
  tab = open_tab("/")
  skip_to(tab, 4)
  for (width, height, distance) in [(915, 350, 300.0), (1280, 560, 100.0)] {
    tab.resize(width, height)
    scroll_to(tab, distance)
    expect is_in_sight(tab, tools, height)
  }

  tab.resize(1280, 650)
  scroll_to(tab, 600.0)
  expect tab.bounding_box(css("html")).y == -600.0 and is_in_sight(tab, ".shelves, {tools}", 650)
}
