import test_tabs { BrowserTab, css, open_tab, wait }
import ./rules/diary { Diary }
import ./rules/week { Move }
import ./setup {
  bottom_green, game_at, gasanas_first, juice_bar, kiosk, load, market, middle_green,
  mugishas_first, turning_bunch, yellow_bunch,
}
import ./steps { buy, cash, end_the_week, pass_night, toggle_covers }

with test_tabs

// The bunches to buy from Monday to Thursday, and the spots to put them at.
const purchases: List<List<(Int, Int)>> = [
  [(9, 6), (10, 9), (11, 3), (6, 5), (8, 2), (5, 1)],
  [(15, 12), (16, 13), (17, 14), (14, 0), (12, 10)],
  [(20, 15), (21, 11), (22, 16), (23, 8), (24, 7)],
  [(29, 4), (30, 5)],
]

// It goes down the order book, and sells each shop all that it will take.
fn serve_everyone(tab: BrowserTab) {
  for order in 0..13 {
    sell = css("#order-{order} .sell:enabled")
    while tab.count(sell) > 0 { tab.click(sell) }
  }
}

fn last_figure(row: Str) -> Int {
  (_, figure) = row.cut_last(' ')
  (figure else row).replace(",", "").to_int() else panic("the row doesn't end in a figure")
}

test "a busy week wins a star, and its cash agrees with its table of orders" {
  set_time_limit(3m)
  tab = open_tab("/")
  toggle_covers(tab, [6, 7, 8, 9])
  tab.click("Bottom left shutter")
  for day in 0..7 {
    serve_everyone(tab)
    for (id, spot) in purchases.get(day) else [] { buy(tab, id, spot) }
    pass_night(tab)
  }

  // The cyclists were paid 22,000, 17,800, 16,200 and 6,400. Two bunches at 3,100 are still in
  // stock.
  earnings = tab.texts(css("tbody tr")).sum(row => last_figure(row)) - 62_400 + 6200
  expect tab.texts(css("#earnings b")) == ["{earnings.with_commas()} RWF"]
  expect cash(tab) == "{(25_000 + earnings - 6200).with_commas()} RWF"
  expect 41_000 <= earnings < 78_000 and tab.count(css(".won")) == 1
  expect tab.is_visible("The depot pays its way") and tab.texts(css("#next-star")) == ["78,000 RWF"]

  // The week keeps its earnings and its star, though its stock goes on to spoil.
  for next in 2..=4 {
    tab.click("Start week {next}")
    end_the_week(tab)
    if next == 2 {
      expect tab.texts(css(".stars li")) == ["49,000", "92,000", "110,000"]
    }
  }

  expect tab.texts(css("#season tbody tr:first-child, #season tbody tr:last-child"))
    == ["Week 1 72,300 RWF 1", "Total 66,100 RWF 1"]
  expect cash(tab) == "91,100 RWF"
}

// On Tuesday, a shop pays five figures.
const a_good_sale: List<Move> = [
  :buy(mugishas_first, 6),
  :close_up,
  :sell(middle_green, market),
  :sell(turning_bunch, market),
  :sell(mugishas_first, market),
]

// Tuesday will have news of a bunch that was collected and one that was left. Two will still be
// marked, and one of those won't be on course.
const arrangements: List<Move> = [
  :set_aside(turning_bunch, market),
  :set_aside(bottom_green, market),
  :set_aside(middle_green, juice_bar),
  :set_aside(yellow_bunch, kiosk),
]

const parts_with_words = "html, header, hgroup, dl, main, .road, .bicycle p, .toolbar, article,"
  + " .earnings, .outcomes, .controls, dialog, .stages, #next-week, .weeks, .unreadable, .set-aside, .mark"

// Under the notice of an unreadable save is a new game's Monday.
type Screen =
  | purchase
  | sale
  | set_aside
  | help
  | friday
  | week_end
  | idle_week_end
  | season_end
  | question
  | unreadable

fn game_behind(screen: Screen) -> Diary {
  match screen {
    :purchase => game_at(:monday, after: [:buy(gasanas_first, 0)])
    :sale | :help | :question | :unreadable => game_at(:tuesday, after: a_good_sale)
    :set_aside => game_at(:tuesday, after: arrangements)
    :friday => game_at(:friday, after: a_good_sale)
    :week_end => game_at(:week_end, after: a_good_sale)
    :idle_week_end => game_at(:week_end)
    :season_end => game_at(:week_end, week: 4, after: a_good_sale)
  }
}

// A phone, a narrow window and a tablet, and then every twentieth width from 320 to 1300.
const windows: List<(Int, Int)> =
  [(360, 740), (900, 700), (1024, 768)] + List.filled_by(50, step => (320 + 20 * step, 800))

test "no words are cut off or run into others, on any screen at any width" {
  set_time_limit(5m)
  screen = each(Screen.all)
  tab = open_tab("/")
  load(tab, game_behind(screen))
  if screen == :unreadable { tab.store(:local, "diary", "?") }
  wait(2s)
  if screen == :help { tab.click("How to play") }
  if screen == :question { tab.click("Start this season over") }
  var cramped = List<(Int, Int)>()
  for (width, height) in windows {
    tab.resize(width, height)
    if tab.overflows_horizontally(css(parts_with_words)) { cramped.push((width, height)) }
  }

  expect cramped == []
}

test "pressing things at random breaks nothing" {
  set_time_limit(3m)
  open_tab("/").run_random_steps(60)
}
