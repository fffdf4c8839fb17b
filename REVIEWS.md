# Reviews

## 2027-01-09, second review, of 575cd11

**One small bug found.** This review looked where the one below didn't.

### Bug: a bunch that's let go outside the window goes to an order that's out of sight

- **Input.** In a 1280 × 650 window, start a new game and close up until Friday. Scroll down 300
  pixels, so that today's two slips are off the top. With the mouse, drag the turning bunch at the
  bottom shelf's spot 6 out of the page, and let go at (1100, −60), where a browser has its toolbar.
- **Right answer.** Nothing changes. The bunch wasn't dropped on any order that the player could
  see. carrying.tests says that a drag that ends nowhere changes nothing, and letting go at
  (500, −60) does change nothing.
- **What it did.** It sold the bunch to the night bus, with no message. Cash went from 25,000 to
  33,500. Undo takes that back, but only if the player notices before closing up.
- **It also ends an arrangement.** At 1280 × 620, on the same Friday and unscrolled, set that bunch
  aside for Saturday's bus. Drag it below the window, and let go at (1100, 660). It's now set aside
  for Sunday's juice bar, which pays 5,500 where the bus pays 7,500.

The mouse was driven through DevTools in headless Chromium, as there's no real window here.

### Tried

All of this was on the built page, and found nothing else.

- **Three stars can be won in each of weeks 1 to 24,** played as six seasons. That answers point 6
  below for those weeks. A search that knew the orders to come found the moves, using its own copy
  of the rules. Loaded as saves, they gave 12 stars a season, and its earnings to the franc.
- The time-lapse's earlier frames, which aren't proved. All 28 mornings of a busy season had the
  bunches, colors, tents and drafts that the player had left.
- Shortcuts with nothing focused, with a capital letter and behind the help. Enter held on the
  buttons that ask first. A drag with the right button, and the wheel during a drag.
- Back to a cached page, in the night and after the save had changed. Storage that's denied, or
  cleared by another tab. Another tab starting over during the time-lapse.
- Dark mode, forced colors, sorting the week's orders, and a season of weeks 9 to 12. With the
  processor slowed six times, a move on a busy Friday took about 120 ms.

### For the owner to decide

These may be deliberate, but each could trip a player. Worst first.

1. **On a large phone held sideways, "Close up" is off the screen for nearly all of the page.** At
   915 × 350, on week 1's Friday, the shelves stay put while the orders scroll. "Covers", "Undo" and
   "Close up" come into sight only after about 1,000 of the 1,130 pixels of scrolling.
2. **On a phone, a swipe that starts on a bunch moves it, and doesn't scroll.** In week 1, a swipe of
   50 pixels up from the middle shelf's spot 3 put that bunch on the top shelf, the warmest.
3. **"Sell one" refuses while a bicycle's bunch is in hand.** In a new game, choose Mugisha's first
   bunch, and press the kitchen's "Sell one". The slip has 2 ready, but the page says "Put the bunch
   on a shelf first." A test expects this.
4. **A click that slips 6 pixels doesn't swap two bunches.** With one in hand, such a click on
   another puts the first back and picks up the second.

## 2027-01-09, of 036d3c2

**No bug found.**

### Tried

All of this was on the built page, in Chromium.

- 15 seasons of random moves, with refusals, Undo and reloads, beside a separate model of the rules.
  At each of some 3,600 steps they agreed on the money, tags, marks, warmth and orders' counts, and
  each day on the reminder and the news of collections. Weeks' and seasons' earnings agreed too. The
  model took its plans and its amounts of gas and warmth from the code, so it doesn't judge those.
- Double clicks and taps, two fingers, drags on a scrolled page, keys during a drag or a question, a
  press held through the night, Undo held after a collection, and two tabs filling one order.
- Saves that were cut short, had impossible moves, or had the highest week number. A season of
  28,000 moves still loads at once, and its next move takes about 40 ms.

### For the owner to decide

These look deliberate, or README.md names them, but each could hurt a player. Worst first.

1. **"Try this week again" and "Start a new season" wipe the week or the season without asking,** and
   there's no way back. Only the best scores stay. On a phone, each appears under the finger that
   ended the week. At 390 × 844, tap the middle of Sunday's "Close anyway", and tap there again 0.7 s
   later: the week is back at Monday. Do that on the fourth Sunday's "End the week": week 5 opens,
   and the season's results and time-lapse are gone. A quick double tap is safely ignored.
2. **A slip can look covered when its shop will collect nothing.** In week 1, buy Mugisha's first
   bunch for the middle shelf's spot 1, and set the bottom shelf's green bunch aside for Thursday's
   juice bar. The slip says, in green, "1 set aside, 2 on course to be ready". Those two are other
   bunches, and on Thursday the shop leaves the green one. Only its red mark warns of that.
3. **A browser that's killed loses its latest play, without a word.** A night and a sale from the
   last six seconds were gone at the next start, so the game was back on Monday.
4. **On a phone, a bunch can't be dragged to a later order.** At 390 × 844, Tuesday's slip is off
   the screen as the page opens, and the page doesn't scroll during a drag, though the help begins
   with dragging. Tapping the bunch and then "Set aside" works.
5. **A damaged save can't be brought back from the page.** It warns and opens week 1, and the next
   move replaces the save. The old text stays in storage, under "diary.unread". Damaged best scores
   get no warning.
6. **Nothing shows that a season's later weeks have three stars to win.** In weeks 1 to 24, the
   prices and the supply leave room for them, but I didn't search for a way to ripen the fruit.
7. **Two tabs that save in the same millisecond lose one move, without a word,** as they did in 20
   tries of 20. It took a script to do that.
