// Every Monday is sunny. A season's first has bunches at spot 4 (turning), 7 (yellow), 8 and 17
// (green).
import test_tabs { css, open_tab, wait }
import ../setup {
  game_at, juice_bar, load, market, middle_green, mugishas_first, turning_bunch, yellow_bunch,
}
import ../steps {
  holds_no_bunch, mark, move, set_aside, shelve, spot, tag, toggle_covers, was_told,
}

with test_tabs

test "a season opens with four bunches on the shelves" {
  tab = open_tab("/")
  expect tab.count(css(".shelved")) == 4
  expect tab.count(css(".shelved[data-stage=green]")) == 2
  expect tab.texts(css(".tag b")) == ["Turning", "Yellow", "Green", "Green"]
}

test "a tag forecasts the next mornings, and follows the room" {
  tab = open_tab("/")
  expect tag(tab, 8) == "Green T T Y"

  // In a cold draft, with nothing upwind, it gains under 200 points a day from its 600.
  move(tab, 8, 12)
  tab.click("Bottom left shutter")
  expect tag(tab, 8) == "" and tag(tab, 12) == "Green G G T"
  expect tab.name_of(spot(12))
    == "Bottom shelf, spot 1: green, then green, then green, then turning. Draft to the right, 18 degrees."
}

test "a tag forecasts across Sunday night" {
  tab = open_tab("/")
  load(tab, game_at(:friday))
  expect tag(tab, 17) == "Turning T Y Y"
  load(tab, game_at(:saturday))
  expect tag(tab, 17) == "Turning Y Y S"
  load(tab, game_at(:sunday))
  expect tag(tab, 17) == "Yellow Y S ×"
  load(tab, game_at(:monday, week: 2))
  expect tag(tab, 17) == "Yellow S ×"
}

test "a tag forecasts as far as the season's last Sunday, and no further" {
  tab = open_tab("/")
  load(tab, game_at(:friday, week: 4))
  shelve(tab, "Uwase's green bunch 1, 3,100 RWF", 12)
  expect tag(tab, 12) == "Green G G"
}

test "the warmth that's shown follows the day's weather" {
  tab = open_tab("/")
  first_column = css("#spot-0 .warmth, #spot-6 .warmth, #spot-12 .warmth")
  expect tab.texts(first_column) == ["28°", "24°", "20°"]
  load(tab, game_at(:tuesday))
  expect tab.texts(first_column) == ["21°", "19°", "17°"]
}

test "two bunches change places, and a bunch can be put back where it was" {
  tab = open_tab("/")
  move(tab, 7, 7)
  expect tab.is_disabled("Undo") and holds_no_bunch(tab)
  move(tab, 7, 17)
  expect tab.texts(css(".tag b")) == ["Turning", "Green", "Green", "Yellow"]
}

test "a shutter lets in a draft, which cools its shelf as far as a cover" {
  tab = open_tab("/")
  toggle_covers(tab, [2])
  tab.click("Top right shutter")
  expect tab.texts(css(".warmth"))[..7] == ["28°", "28°", "30°", "26°", "26°", "26°", "24°"]
  expect tab.count(css(".gust.leftward")) == 3 and tab.count(css(".flap.open")) == 1
  tab.click("Top right shutter")
  expect tab.count(css(".gust")) == 0 and tab.count(css(".flap.open")) == 0
}

test "covers that touch along a shelf are one tent, and there's no fifth" {
  tab = open_tab("/")
  toggle_covers(tab, [5, 6, 7, 8, 9])
  expect tab.count(css(".tent")) == 2 and tab.count(css(".tent[data-spots='3']")) == 1
  expect was_told(tab, "All 4 covers are in use.") and tab.is_visible("Covers (0)")
  toggle_covers(tab, [7])
  expect tab.count(css(".tent")) == 3 and tab.is_visible("Covers (1)")
}

test "the haze is thickest at the yellow bunch, and a cover keeps it from the next spot" {
  tab = open_tab("/")
  expect tab.attribute(css(".haze:nth-of-type(8)"), "opacity") == "1"
  expect tab.attribute(css(".haze:nth-of-type(7)"), "opacity") != "0"
  toggle_covers(tab, [6])
  expect tab.attribute(css(".haze:nth-of-type(7)"), "opacity") == "0"
}

test "a bunch and its cover are drawn at their own spot" {
  set_time_limit(2m)
  tab = open_tab("/")
  move(tab, 7, 15)
  toggle_covers(tab, [15])
  wait(1s)
  for drawing in [css(".shelved[data-stage=yellow]"), css(".tent")] {
    for number in [9, 14, 15, 16] {
      expect tab.bounding_box(drawing).overlaps(tab.bounding_box(spot(number))) == (number == 15)
    }
  }
}

test "a tag ends on the morning that its bunch is collected, and the others allow for its going" {
  tab = open_tab("/")
  load(tab, game_at(:monday, after: [:move(turning_bunch, 9)]))
  expect tag(tab, 9) == "Turning T Y S" and tag(tab, 8) == "Green T Y S"

  // The market will leave the bunch at spot 7, which will have spots.
  load(tab, game_at(:monday, after: [
    :move(turning_bunch, 9),
    :set_aside(turning_bunch, market),
    :set_aside(yellow_bunch, market),
  ]))
  expect tag(tab, 9) == "Turning T"
    and tag(tab, 8) == "Green T T Y"
    and tag(tab, 7) == "Yellow S S ×"
}

test "a mark names the shop and the day, and warns while its bunch isn't on course" {
  tab = open_tab("/")
  set_aside(tab, 8, market)
  expect mark(tab, 8) == "Market Tue" and tab.count(css(".mark")) == 1
  expect tab.name_of(spot(8))
    == "Middle shelf, spot 3: green, then turning. Set aside for Kimironko Market on Tuesday."
      + " Still air, 24 degrees."
  expect tab.count(css(".astray")) == 0

  // Away from the yellow bunch, it will still be green.
  move(tab, 8, 16)
  expect mark(tab, 16) == "Market Tue !" and tab.count(css(".astray")) == 1
  expect tab.name_of(spot(16)).contains("Kimironko Market on Tuesday, but not on course.")
}

test "on a phone, neighboring tags have a clear gap, and a mark keeps to its spot" {
  set_time_limit(2m)
  tab = open_tab("/")
  load(tab, game_at(:monday, after: [:buy(mugishas_first, 9), :set_aside(middle_green, juice_bar)]))
  for width in [320, 360, 430, 600] {
    tab.resize(width, 800)
    last = tab.bounding_box(css("#spot-7 .tag > :nth-child(4)"))
    next = tab.bounding_box(css("#spot-8 .tag > :first-child"))
    expect next.x - (last.x + last.width) >= 8.0
    for number in [7, 9] {
      expect not tab.bounding_box(css(".mark")).overlaps(tab.bounding_box(spot(number)))
    }
  }
}
