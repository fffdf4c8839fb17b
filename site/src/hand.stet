// What the player has picked up, and what choosing a spot or an order then does.
import ./game
import ./night
import ./rules/outlook
import ./rules/room { Spot }
import ./rules/tallies
import ./rules/week { Move }

pub type Contents = empty | bunch(id: Int) | covers

pub var contents = Contents.empty

pub live bunch_id: Int? = if @contents is :bunch(id) { id } else { none }
pub live bunch = @bunch_id.map(id => game.depot.bunches[id])

// The same bunch, unless it's still on its bicycle.
pub live shelved_bunch = if @bunch?.fate == :unbought { none } else { @bunch }

pub fn let_go() { @contents = :empty }

pub fn pick_up(id: Int) {
  if not night.is_showing { @contents = :bunch(id) }
}

// Picks a thing up, or puts it back if it's already in hand.
pub fn toggle(thing: Contents) {
  @contents = if @contents == thing or night.is_showing { :empty } else { thing }
}

pub fn choose_spot(spot: Spot) {
  match @contents {
    :empty => if game.depot.id_at(spot) is some(id) { pick_up(id) }
    :bunch(id) => put_down(id, spot)
    :covers => game.play(:toggle_cover(spot))
  }
}

// A bunch from a bicycle is paid for as it's put on the shelf.
fn put_down(id: Int, spot: Spot) {
  held = game.depot.bunches[id]
  move: Move = if held.fate == :unbought { :buy(id, spot) } else { :move(id, spot) }
  if held.spot() == spot or game.play(move) { let_go() }
}

// Sells the bunch in hand to an order that's due today, or sets it aside for a later one.
pub fn give_to(order: Int) {
  id = @bunch_id else return
  is_done = match tallies.standing(game.depot, order) {
    :open | :filled => game.play(:sell(id, order))
    :later => game.depot.bunches[id].set_aside_for == order or game.play(:set_aside(id, order))
  }

  if is_done { let_go() }
}

pub fn release() {
  if @bunch_id is some(id) and game.play(:release(id)) { let_go() }
}

// Sells the ripest bunch on the shelves that the shop would take, and not the one in hand.
pub fn sell_one_to(order: Int) {
  id = outlook.fitting(game.depot, game.depot.orders[order].shop).first() else return
  if not game.play(:sell(id, order)) { return }

  // The player has moved on from the covers, so the next spot that's chosen shouldn't get one. A
  // bicycle's bunch stays in hand, since it has yet to be bought.
  if @contents == :covers { let_go() }
}
