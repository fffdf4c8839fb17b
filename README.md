# Bananas by Bicycle

A game about one week at a banana depot outside Kigali. Cyclists bring green bunches, shops order
fruit at a given stage for a given morning, and ripe bunches give off a gas that hurries their
neighbors along. It's a page of HTML and SVG, written in Stet. Stet's pages are experimental, and
this one has been tried only in Chromium.

    stet run --watch    # serves it at http://127.0.0.1:8080 (needs Node 22.15 or later)
    stet test           # runs the tests, some of them in Chromium
    stet prove          # proves the claims
    stet release        # writes the site to site/dist

## How to play

- **Buy** a bunch by dragging it from a bicycle to a shelf, or by choosing it and then a spot.
- **Arrange** the room. The top shelf is the warmest. Your four covers hold gas in and keep it out,
  and side by side they make one tent. An open shutter blows gas along its shelf, and two sweep it
  outdoors. The tag under each bunch forecasts its next three mornings, and answers every move.
- **Sell** to today's shops, and then **close up**. Time passes only then.

Sunday ends with your earnings, up to three stars, and a time-lapse of the shelves. Each week's
number gives it its own weather, cyclists and orders. The game is saved in the browser after every
move, and "How to play" lists the keys.

Where SPEC.md is silent, these were decided:

- A shop calls on one morning, and pays for each bunch that it takes. A missed order costs nothing.
- "Next week" is a lodge that collects green fruit on Sunday. No cyclists come at the weekend, so
  that fruit has to be kept green.
- Every week opens with 25,000 RWF and four free bunches, one of them yellow. Nothing carries over.
- A bunch that spoils leaves its shelf at once. One that's left on Sunday earns nothing.
- Undo takes back this morning's moves, purchases and sales too, as if they hadn't been made. It
  never takes back a night.

## The rules that it keeps

These are **proved** of the depot, for any week and any moves:

- **Ripeness never goes backward,** and only the passing of time changes it.
- **Its speed depends on the gas and the warmth at that bunch's own spot,** and on nothing else.
  More gas or more warmth never slows it, and two more degrees always speed it up.
- **Buyers accept only the stages that they asked for.** They pay their own price, take no more
  than they ordered, and never take spoiled fruit. A sale goes through exactly when the bunch is
  shelved, at a wanted stage, and the order is due today and has room.
- **Each bunch is bought once, and then is shelved, sold or spoiled.** Sold and spoiled are final,
  and no two bunches share a spot.
- **The money adds up.** Cash is the opening cash, plus sales, less purchases, and the week's
  earnings are its change. A purchase that you can't afford is refused.
- No more than four covers are in use, and as gas drifts, none passes between a covered spot and a
  bare one.

These are **only tested**:

- How much gas and warmth each spot has: what bunches give off, how it drifts, and where drafts go.
- Where each stage begins, and that the stages on an order's slip are the ones that its shop takes.
- The planning of weeks. A simple automatic player wins three stars in weeks 1 and 2, and one that
  ignores the room wins one at most. Nothing shows that every week has three stars to win.
- Saving and replaying a game. It's proved that Undo removes no night from the list of moves.
- The forecasts, the stars, the time-lapse, and all that the page draws or does with a pointer or
  the keys.

## The code

| In site/src | |
|-|-|
| rules/ | The rules and their claims, with no page in them. Start at depot.stet. |
| game.stet | The game in progress, and what the player's gestures do to it. |
| carrying.stet, keys.stet | Dragging, and the shortcuts. |
| advice.stet, words.stet | What the page says. |
| art/ | The drawings. |
| views/ | The parts of the page. |

A saved game is a week's number and a list of moves. So a change to the planner or to the speed of
ripening also changes the games that people have saved.

It uses Stet's look, icons, dialogs, toasts, shortcuts and data table, and the drag of
extra/sortable. It leaves these:

- extra/sortable's lists, because a shelf has fixed spots with gaps, and isn't a list to reorder.
- extra/undo, because dropping the last saved move does the job, and still works after a reload.
- Tooltips, because the tags and the line of advice say the same without a pointer to hover.
