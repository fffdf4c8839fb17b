// Plays from one week into the next.
import test_tabs { BrowserTab, css, open_tab }
import ./setup { game_at, load, mugishas_first }
import ./steps {
  advice, buy, end_the_week, lift, money, move, pass_night, pass_nights, shelve, spot, tag, today,
  toggle_covers,
}

with test_tabs

// It's the first Friday, and two bunches have been bought for next week.
fn open_stocked_up() -> BrowserTab {
  tab = open_tab("/")
  load(tab, game_at(:friday))
  shelve(tab, "Eric's green bunch 1, 3,100 RWF", 12)
  shelve(tab, "Mugisha's green bunch 3, 4,000 RWF", 5)
  toggle_covers(tab, [5])
  for side in ["left", "right"] { tab.click("Bottom {side} shutter") }
  tab
}

fn expect_second_monday(tab: BrowserTab) {
  expect tab.is_visible("Week 2 at a depot outside Kigali") and today(tab) == "Mon"
  expect money(tab) == "cash 17,900, stock 7,100, earned 0" and tab.is_disabled("Undo")
  expect tab.count(css(".shelved")) == 3 and tab.count(css(".bicycle")) == 3
  expect tab.texts(css("#spot-5 b, #spot-12 b, #spot-17 b")) == ["Spotted", "Green", "Turning"]
  expect tab.name_of(spot(5)).contains("Covered") and tab.is_visible("Covers (3)")
  expect tab.name_of(spot(12)).contains("Through draft") and tab.count(css(".flap.open")) == 2
}

test "the depot carries on through a season, and the next season starts afresh" {
  set_time_limit(5m)
  tab = open_stocked_up()
  expect tag(tab, 5) == "Green G T S"
  expect tab.texts(css("#next-week .progress"))[0] == "1 on course to be ready"
  end_the_week(tab)
  expect money(tab) == "cash 17,900, stock 7,100, earned 0"
  tab.click("Start week 2")
  expect_second_monday(tab)
  expect advice(tab) == "Mwaramutse! Overnight, 1 bunch got spots."
  tab.press_in(spot(0), "ctrl+z")
  expect_second_monday(tab)

  pass_night(tab)
  expect tag(tab, 5) == "" and money(tab) == "cash 17,900, stock 3,100, earned −4,000"
  shown = tab.screen()
  tab.reload()
  expect tab.screen() == shown

  tab.click("Start this week over")
  tab.click("Start over")
  expect_second_monday(tab)
  end_the_week(tab)
  tab.click("Try this week again")
  tab.click("Try again")
  expect_second_monday(tab)

  for next in [3, 4] {
    end_the_week(tab)
    expect tab.count(css("#season")) == 0
    tab.click("Start week {next}")
  }

  end_the_week(tab)
  expect money(tab) == "cash 17,900, stock 0, earned −3,100"
  expect tab.texts(css("#season tbody tr, #best-season")) == [
    "Week 1 0 RWF 0",
    "Week 2 −4,000 RWF 0",
    "Week 3 0 RWF 0",
    "Week 4 −3,100 RWF 0",
    "Total −7,100 RWF 0",
    "Your best season earned −7,100 RWF.",
  ]
  tab.click("Start a new season")
  tab.click("New season")
  expect tab.is_visible("Week 5 at a depot outside Kigali")
  expect money(tab) == "cash 25,000, stock 0, earned 0" and tab.count(css(".shelved")) == 4
  expect tab.count(css(".tent, .flap.open")) == 0
}

test "a bunch that spoils on Sunday night is charged to the new week" {
  set_time_limit(2m)
  tab = open_tab("/")
  buy(tab, mugishas_first, 12)
  end_the_week(tab)
  expect money(tab) == "cash 21,800, stock 3,200, earned 0"
  tab.click("Start week 2")
  expect money(tab) == "cash 21,800, stock 0, earned −3,200"
  expect advice(tab).contains("1 bunch spoiled")
  end_the_week(tab)
  expect tab.texts(css("#money dd, #fates"))
    == ["0 RWF", "0 RWF", "−3,200 RWF", "Of 2 bunches: 0 sold, 2 spoiled, 0 still shelved."]
}

test "what's shelved when the season ends is charged to its last week" {
  tab = open_tab("/")
  load(tab, game_at(:friday, week: 4))
  shelve(tab, "Uwase's green bunch 1, 3,100 RWF", 12)
  pass_nights(tab, 2)
  expect money(tab) == "cash 21,900, stock 3,100, earned 0" and tag(tab, 12) == "Green"
  end_the_week(tab)
  expect money(tab) == "cash 21,900, stock 0, earned −3,100"
  expect tab.texts(css("#earnings, #money > :last-child, #fates")) == [
    "−3,100 RWF earned",
    "Stock left at the season's end −3,100 RWF",
    "Of 1 bunch: 0 sold, 0 spoiled, 1 still shelved.",
  ]
}

test "Sunday's advice speaks of tonight, unless the season ends first" {
  tab = open_tab("/")
  load(tab, game_at(:sunday))
  move(tab, 17, 0)
  lift(tab, spot(0))
  expect advice(tab).starts_with("This bunch is at 28°, with thick gas tonight.")
  load(tab, game_at(:sunday, week: 3))
  tab.click("Top left shutter")
  expect advice(tab).ends_with("Arrange the room for tonight, and then end the week.")

  load(tab, game_at(:friday, week: 4))
  shelve(tab, "Uwase's green bunch 1, 3,100 RWF", 12)
  pass_nights(tab, 2)
  lift(tab, spot(12))
  expect advice(tab).ends_with("°. Choose a spot to move it, or an order to sell it.")
  tab.click("Sell to Lake Kivu Lodge")
  expect advice(tab) == "There's nothing more to sell. End the week, and see how it went."
}

test "a game from before there were seasons is the first week of one, and best scores stay" {
  set_time_limit(3m)
  tab = open_tab("/")
  tab.store(:local, "scores", `{"best":[[7,50000]]}`)
  tab.store(
    :local,
    "diary",
    `{"number":7,"moves":[{"buy":[4,12]},{"sell":[1,0]},"close_up","close_up"]}`,
  )
  tab.reload()
  expect today(tab) == "Wed" and money(tab) == "cash 26,000, stock 4,000, earned 5,000"
  expect tab.texts(css(".tag b")) == ["Spotted", "Spotted", "Green", "Green"]
  expect wedding_slip(tab).contains("4 yellow")
  end_the_week(tab)
  expect tab.is_visible("Your best at this week is 50,000 RWF.")

  tab.click("Start week 8")
  pass_nights(tab, 2)
  expect wedding_slip(tab).contains("5 yellow")
  for next in [9, 10] {
    end_the_week(tab)
    tab.click("Start week {next}")
  }

  end_the_week(tab)
  expect tab.texts(css("#season tbody tr > :first-child"))
    == ["Week 7", "Week 8", "Week 9", "Week 10", "Total"]
  tab.click("Start a new season")
  tab.click("New season")
  expect tab.is_visible("Week 11 at a depot outside Kigali")
}

fn wedding_slip(tab: BrowserTab) -> Text {
  tab.texts(css("article")).filter(text => text.contains("Wedding")).join("")
}
