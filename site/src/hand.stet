// What the player has picked up, and what choosing a spot or an order then does.
import ./game
import ./night
import ./rules/outlook
import ./rules/room { Spot }
import ./rules/week { Move }

pub type Contents = empty | bunch(id: Int) | covers

pub var contents = Contents.empty

pub live bunch_id: Int? = if @contents is :bunch(id) { id } else { none }

pub fn let_go() { @contents = :empty }

pub fn pick_up(id: Int) {
  if not night.is_showing { @contents = :bunch(id) }
}

// Picks a thing up, or puts it back if it's already in hand.
pub fn toggle(thing: Contents) {
  @contents = if @contents == thing or night.is_showing { :empty } else { thing }
}

pub fn choose_spot(spot: Spot) {
  match @contents {
    :empty => if game.depot.id_at(spot) is some(id) { pick_up(id) }
    :bunch(id) => put_down(id, spot)
    :covers => game.play(:toggle_cover(spot))
  }
}

// A bunch from a bicycle is paid for as it's put on the shelf.
fn put_down(id: Int, spot: Spot) {
  bunch = game.depot.bunches[id]
  move: Move = if bunch.fate == :unbought { :buy(id, spot) } else { :move(id, spot) }
  if bunch.spot() == spot or game.play(move) { let_go() }
}

pub fn sell_to(order: Int) {
  if @bunch_id is some(id) and game.play(:sell(id, order)) { let_go() }
}

// If the bunch is already set aside for this order, it's just put back.
pub fn set_aside_for(order: Int) {
  id = @bunch_id else return
  if game.depot.bunches[id].set_aside_for == order or game.play(:set_aside(id, order)) { let_go() }
}

pub fn release() {
  if @bunch_id is some(id) and game.play(:release(id)) { let_go() }
}

// Sells the ripest bunch on the shelves that the shop would take, and not the one in hand.
pub fn sell_one_to(order: Int) {
  id = outlook.fitting(game.depot, game.depot.orders[order].shop).first() else return
  if not game.play(:sell(id, order)) { return }

  // The player has moved on from the covers, so the next spot that's chosen shouldn't get one. A
  // bicycle's bunch stays in hand, since it has yet to be bought.
  if @contents == :covers { let_go() }
}
