import test_tabs { BrowserTab, css, open_tab }
import ./setup { game_at, kitchen, load, middle_green }
import ./steps { end_the_week, shelve }

with test_tabs

fn best(tab: BrowserTab) -> Text { tab.texts(css("#best-season")).join("") }

test "the best season may be a loss, gives way to a better one, and outlasts a worse" {
  set_time_limit(3m)
  tab = open_tab("/")
  load(tab, game_at(:sunday, week: 3))
  end_the_week(tab)
  tab.click("Start week 4")
  for (is_wasteful, record) in [(true, "−3,100"), (false, "0"), (true, "0")] {
    load(tab, game_at(:friday, week: 4))
    if is_wasteful { shelve(tab, "Uwase's green bunch 1, 3,100 RWF", 12) }
    end_the_week(tab)
    tab.reload()
    expect best(tab) == "Your best season earned {record} RWF."
  }
}

test "the best scores are saved as they always have been" {
  tab = open_tab("/")
  tab.store(:local, "scores", `{"best":[[7,50000]],"best_season":100}`)
  load(tab, game_at(:sunday, week: 4, after: [:sell(middle_green, kitchen)]))
  end_the_week(tab)
  expect tab.stored(:local, "scores") == `{"best":[[7,50000],[4,0]],"best_season":5500}`
}
