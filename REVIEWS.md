# Reviews

## 2027-01-09, of 036d3c2

**No bug found.**

### Tried

All of this was on the built page, in Chromium.

- 15 seasons of random moves, with refusals, Undo and reloads, beside a separate model of the rules.
  At each of some 3,600 steps they agreed on the money, tags, marks, warmth and orders' counts, and
  each day on the reminder and the news of collections. Weeks' and seasons' earnings agreed too. The
  model took its plans and its amounts of gas and warmth from the code, so it doesn't judge those.
- Double clicks and taps, two fingers, drags on a scrolled page, keys during a drag or a question, a
  press held through the night, Undo held after a collection, and two tabs filling one order.
- Saves that were cut short, had impossible moves, or had the highest week number. A season of
  28,000 moves still loads at once, and its next move takes about 40 ms.

### For the owner to decide

These look deliberate, or README.md names them, but each could hurt a player. Worst first.

1. **"Try this week again" and "Start a new season" wipe the week or the season without asking,** and
   there's no way back. Only the best scores stay. On a phone, each appears under the finger that
   ended the week. At 390 × 844, tap the middle of Sunday's "Close anyway", and tap there again 0.7 s
   later: the week is back at Monday. Do that on the fourth Sunday's "End the week": week 5 opens,
   and the season's results and time-lapse are gone. A quick double tap is safely ignored.
2. **A slip can look covered when its shop will collect nothing.** In week 1, buy Mugisha's first
   bunch for the middle shelf's spot 1, and set the bottom shelf's green bunch aside for Thursday's
   juice bar. The slip says, in green, "1 set aside, 2 on course to be ready". Those two are other
   bunches, and on Thursday the shop leaves the green one. Only its red mark warns of that.
3. **A browser that's killed loses its latest play, without a word.** A night and a sale from the
   last six seconds were gone at the next start, so the game was back on Monday.
4. **On a phone, a bunch can't be dragged to a later order.** At 390 × 844, Tuesday's slip is off
   the screen as the page opens, and the page doesn't scroll during a drag, though the help begins
   with dragging. Tapping the bunch and then "Set aside" works.
5. **A damaged save can't be brought back from the page.** It warns and opens week 1, and the next
   move replaces the save. The old text stays in storage, under "diary.unread". Damaged best scores
   get no warning.
6. **Nothing shows that a season's later weeks have three stars to win.** In weeks 1 to 24, the
   prices and the supply leave room for them, but I didn't search for a way to ripen the fruit.
7. **Two tabs that save in the same millisecond lose one move, without a word,** as they did in 20
   tries of 20. It took a script to do that.
