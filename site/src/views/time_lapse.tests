import test_tabs { BrowserTab, css, open_tab, wait }
import ../steps { end_the_week, move, pass_night }

with test_tabs

fn caption(tab: BrowserTab) -> Text { tab.texts(css("#caption")).join("") }

test "the time-lapse plays to Sunday, stops, and can be played again" {
  tab = open_tab("/")
  end_the_week(tab)
  wait(15s)
  expect caption(tab) == "Sunday 08:00"
  tab.click("Play")
  wait(1050ms)
  tab.click("Pause")
  wait(5s)
  expect caption(tab) == "Monday 18:00"
}

test "the slider stops the film, and shows the shelves as they were" {
  tab = open_tab("/")
  end_the_week(tab)
  tab.type("Hour of the week", "24")
  wait(1s)
  expect caption(tab) == "Tuesday 08:00"
  for stage in ["green", "turning", "yellow", "spotted"] {
    expect tab.count(css(".shelved[data-stage={stage}]")) == 1
  }

  expect tab.attribute(css(".haze:nth-of-type(8)"), "opacity") == "1"
  tab.type("Hour of the week", "0")
  expect tab.attribute(css(".haze:nth-of-type(8)"), "opacity") == "0"
  tab.type("Hour of the week", "16")
  expect caption(tab) == "Tuesday 00:00"
}

test "a ribbon has the colors of whatever lay at its spot" {
  tab = open_tab("/")
  pass_night(tab)
  move(tab, 17, 12)
  end_the_week(tab)

  // There are eight patches to a day.
  expect tab.count(css(".ribbon[data-spot='17'] rect")) == 8
  expect tab.count(css(".ribbon[data-spot='17'] [data-stage=green]")) == 8
  expect tab.count(css(".ribbon[data-spot='12'] rect")) == 40
  expect tab.count(css(".ribbon[data-spot='0'] rect")) == 0
  expect tab.attribute(css(".ribbon[data-spot='7'] rect:first-child"), "fill") == "hsl(52 96% 60%)"
}

test "the marker on the ribbons follows the slider, and meets Tuesday's patches on Tuesday" {
  tab = open_tab("/")
  end_the_week(tab)
  tab.type("Hour of the week", "24")
  expect tab.attribute(css(".now"), "d") == "M 208 4 V 168"
  expect tab.attribute(css(".ribbon[data-spot='17'] rect:nth-child(9)"), "x") == "208"
}
