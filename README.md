# Bananas by Bicycle

A game about a season of four weeks at a banana depot outside Kigali. Cyclists bring green bunches,
shops order fruit at a given stage for a given morning, and ripe bunches give off a gas that hurries
their neighbors along. It's a page of HTML and SVG, written in Stet. Stet's pages are experimental,
and this one has been tried only in Chromium.

    stet run --watch    # serves it at http://127.0.0.1:8080 (needs Node 22.15 or later)
    stet test           # runs the tests, some of them in Chromium (--scripts adds test/drops.py)
    stet prove          # proves the claims
    stet release        # writes the site to site/dist

## How to play

- **Buy** a bunch by dragging it from a bicycle to a shelf, or by choosing it and then a spot.
- **Arrange** the room. The top shelf is the warmest. Your four covers hold gas in and keep it out,
  and side by side they make one tent. An open shutter blows gas along its shelf, and two sweep it
  outdoors. The tag under each bunch forecasts its next three mornings, and answers every move.
- **Set a bunch aside** for an order that's due later this week, and the shop will collect it.
- **Sell** to today's shops. "Sell one" takes the ripest bunch that fits from the shelves, and a
  bicycle's bunch that you're holding stays in your hand, unbought.
- **Close up** when you're done. Time passes only then.

Sunday ends with your earnings, up to three stars, and a time-lapse of the shelves. Each week's
number gives it its own weather, cyclists and orders. The game is saved in the browser after every
move, and "How to play" lists the keys.

### Setting aside

- **Drag a shelved bunch to a later order,** or pick it up and choose "Set aside" on the slip. It
  stays shelved, ripens as usual, and wears a mark with the shop and the day wherever it's moved.
  More than the order's quantity is refused, and so are next week's orders.
- **As the order's morning opens,** the shop collects its bunches and pays its price. The news says
  so, and Undo doesn't take that back. The rest of the order can be sold by hand. Forecasts allow
  for collections, so a tag ends on the morning that its bunch leaves.
- **A shop still takes only the stages that it asked for.** The ticket says that it collects what's
  set aside, but SPEC.md's rule comes first. A bunch at any other stage that morning stays on its
  shelf, unpaid for and no longer set aside, and the news says why.
- **A slip says how many of its own bunches aren't on course,** as in "1 set aside (1 not on
  course), 2 on course to be ready". That line is then in the warning color, however many other
  bunches are on course.
- **Other orders' counts, "Sell one" and the reminders** pass over a bunch that's set aside. Selling
  it by hand, setting it aside for another order, or "Release" on its slip ends the arrangement.
  Setting aside and releasing are saved and undone like other moves.

### Seasons

- **Carrying on.** A season opens with 25,000 RWF and four free bunches, one of them yellow.
  Starting its next week passes Sunday night, in Sunday's weather. Cash, shelved bunches, gas,
  covers and shutters carry on, and nothing more is given.
- **Orders.** The wedding and the lodge each want one more bunch for each week of the season that
  has passed. From Friday, "Next week" shows that week's weather, and the orders that its Monday
  would bring. Tags and orders' counts look across Sunday night, but never past the season's end.
- **Earnings** are a week's sales, less the cost of the bunches that were sold or spoiled in it.
  Sunday night belongs to the new week. Shelved fruit is stock, valued at what it cost, and what's
  left when the fourth Sunday closes is charged to that week.
- **The fourth Sunday** also shows each week's earnings and stars, their totals, and the best total
  in this browser. A new season begins with the next week's number. There's no choosing of weeks.
- **Starting a week over,** or trying it again, returns to its Monday and leaves earlier weeks alone.
  Starting the season over returns to its first Monday. These all ask first, and so does starting
  a new season. Starting a season's next week loses nothing, and doesn't ask.
- **Saves.** A game that was saved before there were seasons is the first week of one. If a save
  can't be read, the page says so and opens week 1.

### Decisions

Where SPEC.md and the tickets are silent, these were decided:

- A shop calls on one morning, and pays for each bunch that it takes. A missed order costs nothing.
- A bunch at any stage can be set aside, since the room can still be rearranged. Its mark warns if
  it isn't on course, and even then no other order counts it. If it spoils, its place in the order
  is free again, and the news says so.
- An order's count of what's on course includes its own bunches that it's going to collect.
- Next week's slips have no "Set aside". A line above them says why, as does a drop on them.
- Dropping a bunch on the order that it's already set aside for does nothing.
- A lodge collects green fruit on Sunday, for next week. No cyclists come at the weekend, so that
  fruit has to be kept green.
- A bunch that spoils leaves its shelf at once. If that's on Sunday night, it's among the bunches
  that the new week opened with, and counts as spoiled there.
- Sunday night passes at once, and Monday's news says what it did. A time-lapse runs from Monday
  morning to Sunday morning.
- A week's best score goes by its number, wherever it fell in a season. The best season is the one
  that earned most. Starting over takes neither back.
- The highest week that can be numbered ends its season, however early.
- Undo takes back this morning's moves, purchases and sales too, as if they hadn't been made. It
  never takes back a night, even Sunday's.
- Tabs share one game. A move or an answer counts only for the game that was in sight. If another
  tab has changed that since, this one says so and catches up.
- A bunch that's let go outside the window is put back, without a word. On a page that a pinch has
  zoomed, the window is the part that's in sight.
- From 900 pixels wide, the orders scroll beside the shelves. If the window is too short for the
  shelves and the buttons together, it's the buttons and the advice that stay in sight.
- A shortcut that's held down acts once, apart from Undo.

## The rules that it keeps

### Proved

These hold for any week's weather, cyclists and orders, and any moves. Undo and starting over do
take things back, and their rules are under "Undo and saved games".

#### Ripening

- **Ripeness never goes backward,** and only the passing of time changes it.
- **Its speed depends on the gas and the warmth at that bunch's own spot,** and on nothing else.
  More gas or more warmth never slows it, and two more degrees always speed it up.
- **A night passes an hour at a time.** Each hour, the gas drifts, and each turning, yellow or
  spotted bunch adds more at its own spot.
- **Drifting never makes gas, and never carries it upwind.** In still air or a tent, gas does
  spread to a clean spot beside it, unless there's only a trace.
- **Covers are airtight.** While they stay put, the gas and the fruit under them make no difference
  to the gas and the fruit outside, nor the other way round. No more are in use than the depot has.
- A draft runs from an open shutter along its shelf, as far as the first cover.

#### Buying and selling

- **Each bunch is bought once, and then is shelved, sold or spoiled.** A spoiled bunch stays spoiled,
  and a sold one stays sold, unless Undo takes back a sale made by hand that morning. No two bunches
  share a spot.
- **Buyers accept only the stages that they asked for,** which are in the table below. They pay the
  order's price, take no more than they ordered, and never take spoiled fruit. That goes for
  collections too.
- **The money adds up.** Cash changes only by sales and purchases. A week's earnings are its sales,
  less the cost of what was sold or spoiled, and of the stock too once the season has closed. Cash
  plus stock is always 25,000 RWF plus the season's earnings so far.
- **Within a season, each Monday is exactly Sunday, one night later,** with the same cash, covers
  and shutters. No bunch appears, vanishes unspoiled, gets greener or is paid for again. No night
  follows the season's last Sunday.

| Stage | Who takes it |
|-|-|
| Green | the kitchen, the school and the lodge |
| Turning | the night bus and the market |
| Yellow | the market, the kiosk, the hotel, the wedding and the juice bar |
| Spotted | the juice bar, the bakery and the brewer |

#### Bunches that are set aside

- **A bunch is set aside for one order at most, and no order has more set aside than its quantity.**
- **Setting aside and releasing change only whom that bunch is for,** and no cash, stock or earnings.
- **As an order's morning opens, its shop collects each bunch that's set aside for it and is at a
  stage that it takes.** The others stay shelved, and are no longer set aside.
- Only you set a bunch aside. It stays so until its order's morning, unless it spoils, or you sell
  it, release it or set it aside for another order.
- A night never sells a bunch, except to the order that it's set aside for.
- The bunches found for "Sell one" and the reminders are just the shelved ones that the shop would
  take and that aren't set aside. Which of them "Sell one" picks is only tested.

#### Moves

- **A move goes through exactly when it should.** Until the week is over, you can:
  - buy one of today's bunches, if you can afford it and the spot is free
  - move a shelved bunch to any spot, changing places with a bunch that's there
  - sell a shelved bunch at a wanted stage, if the order is due today and has room
  - set a shelved bunch aside, if the order has come in, is due later this week and has room
  - release a bunch that's set aside
  - lay a spare cover, lift a cover, open or close a shutter, and close up.
- **A move changes nothing else.** Only closing up passes time, and a move that's refused changes
  nothing at all.

#### Undo and saved games

A saved game is the list of your moves, which the code calls the diary.

- **A move is added to the list exactly when it goes through,** and the list reads back as it was
  written, so it gives the same game. One that's edited by hand still keeps the rules above.
- **Undo takes back this morning's last move, and no more.** It never takes back a night, a
  collection, or an earlier day's purchase or sale.
- **A day that has closed is never changed or reopened,** even Sunday, short of starting over.
- **Starting a week over drops just that week's moves,** and returns to its Monday as it opened.
- **Once the next week has begun, a week's earnings and stars never change.** They last until the
  season is started over or a new one begins.
- Only starting a season makes a new game, apart from the one that opens when no save can be read.
  The page saves in just two places, one for the game and one for the best scores.
- **The page never starts a week over, or replaces a season, until you've said yes** to a question
  that's marked as destructive. What the question says, and that the answer counts only for the game
  that it was about, are only tested.

#### Forecasts and the time-lapse

- The mornings that are worked out for the tags and the orders' counts are the ones that will come
  if nothing is touched, across Sunday night too.
- The time-lapse has a frame for each hour, never runs a bunch's life backward, and ends as the week
  did. It isn't proved that its earlier frames are the hours that were really played.

### Where the proofs stop

- **They cover the rules, and little of the page that uses them.** It's only tested that a click or
  a drag makes the right move, that the right game is saved and drawn, and that the tags and the
  counts show the right mornings, with the right weather for next week. The proof that the page asks
  first relies on Stet's experimental model of a page.
- **They don't rule out every crash.** No move can crash the rules, nor any night but Sunday's,
  unless a sale or a collection overflows the cash. It's only tested that the game's prices can't do
  that, and that each week opens, and leads into the next, without a crash.
- **They take the browser's storage and its JSON parser on trust.** If two tabs save within a few
  milliseconds, one's move may be lost, and a browser that's killed may lose its last minute. A save
  that's edited by hand can be any legal game, and one that can't be read gives way to week 1.
- **They're about one version of the game.** A version that plans weeks or ripens fruit differently
  would change saved games, even their closed weeks and stars.

### Only tested

- The amounts: how much gas a stage gives off, how much drifts each way, how warm each spot is, and
  just how fast that ripens fruit. A plain model checks these on generated rooms.
- That there are four covers, and 24 hours to a night.
- The planning of weeks, with their growing orders, and that weeks 1 to 20 keep the plans that saved
  games rely on. Playing weeks 1 and 2 as first weeks, a simple automatic player wins three stars,
  and one that ignores the room wins one at most. Nothing shows that every week has three stars to
  win, or that any of a season's later weeks has.
- The stars' targets, the best scores, the morning's news, and each figure in the accounts but the
  earnings and the stock.
- That a save from before there were seasons opens as it did, and that five seasons of random moves,
  with nothing set aside, play just as they did before anything could be.
- What the orders' counts pass over, where a tag ends, and a mark's warning.
- That a slip is never green while a bunch that's set aside for it is off course. Eight weeks of
  random moves compare the slips and the marks with what the shops go on to collect.
- That a tab changes only the game that it shows.
- That a drag changes the game only if it ends inside the window. A page test's pointer can't leave
  the window, so test/drops.py drives Chromium itself. It needs Python 3.
- All that the page draws, including the slips, the tags and the time-lapse, and all that it does
  with a pointer or the keys. Its words are checked to fit windows from 320 to 1300 pixels wide,
  and its buttons to stay in sight in wide ones from 320 to 900 pixels high.

## The code

| In site/src | |
|-|-|
| rules/ | The rules and their claims, with no page in them. Start at depot.stet. |
| rules/laws.stet, rules/diary_laws.stet | What each move and each hour may do, for the claims. |
| rules/season.stet | The weeks behind this one. They're replayed once, and not at each move. |
| game.stet | The game in progress, and what the player's gestures do to it. |
| carrying.stet, keys.stet | Dragging, and the shortcuts. |
| advice.stet, words.stet | What the page says. |
| art/ | The drawings. |
| views/ | The parts of the page. |

A saved game is a week's number and a list of moves for each week of its season. So a change to the
planner or to the speed of ripening also changes the games that people have saved, closed weeks
included. planner.tests and night.tests fail if one is made by accident.

It uses Stet's look, icons, dialogs, toasts, shortcuts and data table, and the drag of
extra/sortable. It leaves these:

- extra/sortable's lists, because a shelf has fixed spots with gaps, and isn't a list to reorder.
- extra/undo, because dropping the last saved move does the job, and still works after a reload.
- Tooltips, because the tags and the line of advice say the same without a pointer to hover.
