# Bananas by Bicycle

This is a game about running a banana depot outside Kigali for a season of four weeks. Cyclists
bring green bunches, and shops order fruit at a given stage of ripeness for a given morning. Ripe
bunches give off a gas that hurries their neighbors along. You arrange the shelves, the covers and
the shutters so that each order's fruit is ready on its day, and try to earn as much as you can.

It's a web page of HTML and SVG, written in Stet, and it has no server. Stet's pages are
experimental, and this one has been tried only in Chromium.

## Running it

You need Stet, and Node 22.15 or later. Run this in the project's folder, and then open
http://127.0.0.1:8080.

    stet run --watch

A new game opens on week 1's Monday, with 25,000 RWF in cash. Try this first day:

1. Press "Sell one" on the slip from Mama Keza's Kitchen. She takes a green bunch from the shelves,
   and your cash is **30,500 RWF**.
2. Drag one of Mugisha's bunches from the bicycle to the left end of the middle shelf, beside the
   yellow bunch. You've bought it, and your cash is **27,300 RWF**.
3. Drag the turning bunch from the top shelf to Kimironko Market's slip. It stays on its shelf, and
   is marked "Market Tue".
4. Press "Close up", and watch the night pass. On Tuesday the news ends "Kimironko Market collected
   1 bunch for 6,000 RWF.", and your cash is **33,300 RWF**.
5. The gas has turned Mugisha's bunch overnight, so press "Sell one" on the market's slip. Your cash
   is **39,300 RWF**.

The page's "How to play" button has more advice, and lists the keys. A programmer will also want
these commands:

    stet test           # Runs the tests, some of them in Chromium.
    stet test --scripts # Also runs test/drops.py, which needs Python 3.
    stet prove          # Proves the claims.
    stet release        # Writes the site to site/dist.

## The rules

Each rule is listed as proved or as only tested. Stet's prover has shown that a proved rule holds
for any week's weather, cyclists and orders, and for any moves. A tested rule has held in the cases
that the tests try. Undo and starting over do take things back, so they have rules of their own.

### Ripening

These are proved:

- **Ripeness never goes backward,** and only the passing of time changes it.
- **Its speed depends on the gas and the warmth at that bunch's own spot,** and on nothing else.
  More gas or more warmth never slows it, and two more degrees always speed it up.
- **A night passes an hour at a time.** Each hour, the gas drifts, and each turning, yellow or
  spotted bunch adds more at its own spot. A bunch that spoils leaves its shelf at once.
- **Drifting never makes gas, and never carries it upwind.** In still air or a tent, gas does
  spread to a clean spot beside it, unless there's only a trace.
- **Covers are airtight.** While they stay put, the gas and the fruit under them make no difference
  to the gas and the fruit outside, nor the other way round. No more are in use than the depot has.
- A draft runs from an open shutter along its shelf, as far as the first cover.

These are only tested:

- The depot has four covers, and those that are side by side make one tent. A night has 24 hours.
- The top shelf is the warmest. One open shutter blows gas along its shelf, and two sweep it
  outdoors.
- A plain model checks the amounts on generated rooms: how much gas a stage gives off, how much
  drifts each way, how warm each spot is, and just how fast that ripens fruit.

### Buying, selling and other moves

These are proved:

- **Each bunch is bought once, and then is shelved, sold or spoiled.** A spoiled bunch stays
  spoiled, and a sold one stays sold. No two bunches share a spot.
- **A move goes through exactly when it should.** Until the week is over, you can:
  - buy one of today's bunches, if you can afford it and the spot is free
  - move a shelved bunch to any spot, changing places with a bunch that's there
  - sell a shelved bunch at a wanted stage, if the order is due today and has room
  - set a bunch aside or release it, as the next section says
  - lay a spare cover, lift a cover, open or close a shutter, and close up.
- **A move changes nothing else.** Only closing up passes time, and a move that's refused changes
  nothing at all.
- **Buyers accept only the stages that they asked for,** which are in the table below. A shop calls
  on one morning, pays the order's price for each bunch that it takes, and takes no more than it
  ordered. Nobody takes spoiled fruit.

| Stage | Who takes it |
|-|-|
| Green | the kitchen, the school and the lodge |
| Turning | the night bus and the market |
| Yellow | the market, the kiosk, the hotel, the wedding and the juice bar |
| Spotted | the juice bar, the bakery and the brewer |

These are only tested:

- You buy or move a bunch by dragging it to a spot, or by choosing it and then the spot. You sell
  one by dragging it to today's slip, or by choosing it and then "Sell this".
- "Sell one" sells the ripest bunch on the shelves that fits. A bicycle's bunch that you're holding
  stays in your hand, unbought, but the covers are put down.
- Closing up asks first if a shop is waiting and you have fruit that it would take.

### Setting bunches aside

A bunch that's set aside for a later order stays shelved and ripens as usual, until that shop comes
to collect it. These are proved:

- **You can set aside a shelved bunch** if the order has come in, is due later this week and has
  room. Any stage will do, since the room can still be rearranged. A bunch is set aside for one
  order at most, and no order has more set aside than its quantity. You can release any that's set
  aside.
- **Only you set a bunch aside.** It stays so until its order's morning, wherever it's moved, unless
  it spoils, or you sell it, release it or set it aside for another order. Any of those frees its
  place in the order.
- **Setting aside and releasing change only whom that bunch is for,** and no cash, stock or earnings.
- **As the order's morning opens, its shop collects and pays for each of its bunches that's at a
  stage that it takes.** The others stay shelved, unpaid for, and are no longer set aside. The rest
  of the order can be sold by hand. A night sells nothing else.
- The bunches that are found for "Sell one" and the reminders are just the shelved ones that the
  shop would take and that aren't set aside.

These are only tested:

- You drag the bunch to the order's slip, or pick it up and choose "Set aside" there. On the slip
  that it's already set aside for, that button says "Release", and a drop does nothing.
- Next week's slips have no such button. A line above them says why, and so does a drop on them.
- The bunch wears a mark with the shop and the day. It's *on course* if the shop will take it when
  the room is left as it is, and the mark warns if it isn't.
- A slip says how many of its own bunches aren't on course, as in "1 set aside (1 not on course), 2
  on course to be ready". That line is then in the warning color and never green, however many other
  bunches are on course. Eight weeks of random moves compare the slips and the marks with what the
  shops go on to collect.
- The morning's news says what was collected, what spoiled, and what was left and why.

### Forecasts and the time-lapse

These are proved:

- The mornings that are worked out for the tags and the orders' counts are the ones that will come
  if nothing is touched. That allows for collections, and holds across Sunday night too.
- The time-lapse has a frame for each hour, never runs a bunch's life backward, and ends as the week
  did. It isn't proved that its earlier frames are the hours that were really played.

These are only tested:

- The tag under each bunch forecasts its next three mornings, and answers every move. It ends on the
  morning that its bunch is collected.
- An order's count of what's on course includes its own bunches that it's going to collect. It
  passes over any bunch that's set aside for another order, even one that isn't on course.
- From Friday, "Next week" shows that week's weather, and the orders that its Monday would bring.
  Tags and counts look into that week, but never past the season's end.
- The time-lapse runs from Monday morning to Sunday morning.

### Weeks, seasons and money

These are proved:

- **Cash changes only by sales and purchases,** so a missed order costs nothing.
- **A week's earnings are its sales, less the cost of the bunches that were sold or spoiled in it.**
  Shelved fruit is stock, valued at what it cost, and what's left when the season's last Sunday
  closes is charged to that week. Cash plus stock is always 25,000 RWF plus the season's earnings
  so far.
- **Within a season, each Monday is exactly Sunday, one night later,** in Sunday's weather. The
  cash, the shelved bunches, the gas, the covers and the shutters carry on, and nothing more is
  given. No bunch appears, vanishes unspoiled, gets greener or is paid for again. No night follows
  the season's last Sunday.
- **Sunday night belongs to the new week.** A bunch that spoils then is among those that the new
  week opened with, and counts as spoiled in that week's earnings.
- **Once the next week has begun, a week's earnings and stars never change.** They last until the
  season is started over or a new one begins.

These are only tested:

- A season opens with its 25,000 RWF and four free bunches, one of them yellow.
- Each week's number gives it its own weather, cyclists and orders. The wedding and the lodge each
  want one more bunch for each week of the season that has passed.
- The lodge collects green fruit on Sunday, for next week. No cyclists come at the weekend, so that
  fruit has to be kept green.
- Sunday ends with your earnings, up to three stars, and the time-lapse. The stars' targets are only
  tested, and so is each figure in the accounts but the earnings and the stock.
- Starting the season's next week loses nothing, and doesn't ask. Sunday night then passes at once,
  and Monday's news says what it did.
- The fourth Sunday also shows each week's earnings and stars, their totals, and the best total in
  this browser. A new season begins with the next week's number, and there's no choosing of weeks.
  The highest week that can be numbered ends its season, however early.
- A week's best score goes by its number, wherever it fell in a season. The best season is the one
  that earned most.
- Playing weeks 1 and 2 as first weeks, a simple automatic player wins three stars, and one that
  ignores the room wins one at most. No test shows that every week has three stars to win, or that
  any of a season's later weeks has.

### Undo and starting over

These are proved:

- **Undo takes back this morning's last move, and no more,** as if it hadn't been made. That goes
  for buying, selling, setting aside and releasing too. It never takes back a night, even Sunday's,
  nor a collection, nor an earlier day's purchase or sale.
- **A day that has closed is never changed or reopened,** even Sunday, short of starting over.
- **Starting a week over, or trying it again, drops just that week's moves.** It returns to its
  Monday as that opened, and leaves earlier weeks alone.
- Only starting a season makes a new game, apart from the one that opens when no save can be read.
- **The page never starts a week over, or replaces a season, until you've said yes** to a question
  that's marked as destructive. That covers starting the season over, and starting a new one.

These are only tested:

- Each question says what will happen, and a yes does that.
- Starting the season over returns to its first Monday.
- Starting over takes back no best score.

### Saved games and tabs

A saved game is a week's number, and the list of your moves in each week of its season. The code
calls it the diary. These are proved:

- **A move is added to the list exactly when it goes through,** and the list reads back as it was
  written, so it gives the same game. One that's edited by hand still keeps the proved rules.
- The page saves in just two places, one for the game and one for the best scores.

These are only tested:

- The game is saved in the browser after every move. If a save can't be read, the page says so and
  opens week 1.
- A game that was saved before there were seasons opens as it did, as the first week of one.
- Tabs share one game. A move, or an answer to a question, counts only for the game that was in
  sight. If another tab has changed that since, this one says so and catches up.

### The pointer, the keys and the window

These are only tested:

- A bunch that's let go outside the window is put back, without a word. On a page that a pinch has
  zoomed, the window is the part that's in sight. A page test's pointer can't leave the window, so
  test/drops.py drives Chromium itself.
- A shortcut that's held down acts once, apart from Undo.
- The page's words fit windows from 320 to 1300 pixels wide.
- From 900 pixels wide, the orders scroll beside the shelves. If the window is too short for the
  shelves and the buttons together, it's the buttons and the advice that stay in sight. That's
  checked from 320 to 900 pixels high.

## Where the proofs stop

- **They cover the rules, and little of the page that uses them.** It's only tested that a click, a
  key or a drag makes the right move, that the right game is saved and drawn, and that the tags and
  the counts show the right mornings, with the right weather for next week. The proof that the page
  asks first relies on Stet's experimental model of a page.
- **They don't rule out every crash.** No move can crash the rules, nor any night but Sunday's,
  unless a sale or a collection overflows the cash. It's only tested that the game's prices can't do
  that, and that each week opens, and leads into the next, without a crash.
- **They take the browser's storage and its JSON parser on trust.** A save that's edited by hand can
  be any legal game.
- **They're about one version of the game.** A version that plans weeks or ripens fruit differently
  would change saved games, even their closed weeks and stars. Tests catch such a change if it's
  made by accident. They check the speed of ripening, that weeks 1 to 20 keep their plans, and that
  five seasons of random moves, with nothing set aside, play just as they always have.

## Limits that a player may meet

- On a touch screen, a swipe that starts on a bunch moves that bunch, and doesn't scroll the page.
- The page doesn't scroll during a drag, so on a phone a later order may be out of reach. Tap the
  bunch and then the slip's button instead.
- A click that slips by about 6 pixels is a drag. So with one bunch in hand, such a click on another
  doesn't swap them. It puts the first back, and picks up the second.
- A browser that's killed may lose its last minute of play. If two tabs save within a few
  milliseconds, one's move may be lost. The page gives no warning of either.
- A damaged save can't be brought back from the page, and your next move replaces it. Its text stays
  in the browser's storage, under "diary.unread". Damaged best scores are lost without a warning.

## The code

The code is in site/src, and a file's tests lie beside it.

| File | What it has |
|-|-|
| rules/ | The rules and their claims, with no page in them. Start at depot.stet. |
| rules/week.stet, rules/news.stet | The week that's being played, its moves, and what last night changed. |
| rules/diary.stet | The saved list of moves. |
| rules/season.stet | The weeks behind this one. They're replayed once, and not at each move. |
| rules/outlook.stet, rules/tallies.stet | The forecasts, and the counts on each order's slip. |
| rules/film.stet | The frames of a night, and of the time-lapse. |
| rules/laws.stet, rules/diary_laws.stet | What each move and each hour may do, for the claims. |
| rules/for_laws.stet | The real code, in a form that those laws can call. |
| app.stet | The whole page, and the claims about what it may save or throw away. |
| saving.stet, best_scores.stet | What's kept in the browser, and catching up with other tabs. |
| game.stet | The game that's in sight, and the making and undoing of moves. |
| hand.stet | What the player is holding, and what choosing a spot or an order does. |
| night.stet | Closing up, and the showing of the night. |
| starting_over.stet | The four ways of starting again, and their questions. |
| carrying.stet, keys.stet | Dragging, and the shortcuts. |
| advice.stet, words.stet | What the page says. |
| art/ | The drawings. |
| views/ | The parts of the page. |
| setup.tests, steps.tests | The games that page tests begin from, and the steps that they share. |
| tabs.tests, seasons.tests, setting_aside.tests | Tests of things that cross many files. |

It uses Stet's look, icons, dialogs, toasts, shortcuts and data table, and the drag of
extra/sortable. Three other parts might have fitted:

- It leaves extra/sortable's lists, because a shelf has fixed spots with gaps, and isn't a list to
  reorder.
- It leaves extra/undo, because dropping the last saved move does the job, and still works after a
  reload.
- It leaves tooltips, because the tags and the line of advice say the same without a pointer to
  hover.
