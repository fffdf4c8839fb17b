// The game in progress, which is saved in the browser after every move.
import storage
import widgets/toasts
import ./rules/diary { Diary, Move }
import ./rules/outlook
import ./rules/room { Shutter, Spot }
import ./words

// What the player has picked up. It decides what choosing a spot does.
pub type Hand = empty | bunch(id: Int) | covers

pub var hand = Hand.empty

// Another tab may have sold the bunch that this one holds.
live saved = storage.slot("diary", Diary {}, on.outside_change: let_go())

pub live week_number = @saved.value.number
pub live week = @saved.value.replay()
pub live depot = @week.depot
pub live mornings = outlook.mornings(@depot)
pub live tonight = outlook.tonight(@depot)
pub live can_undo = @saved.value.can_undo()
pub live held: Int? = if @hand is :bunch(id) { id } else { none }

// Returns false if the depot refuses the move, and tells the player why.
fn play(move: Move) -> ignorable Bool {
  @saved.change(it => it.record(move)) catch refusal {
    toasts.show(words.refusal(refusal), kind: :warning)
    return false
  }

  true
}

pub fn let_go() { @hand = :empty }

// Picks a thing up, or puts it back if it's already in hand.
pub fn toggle_hand(hand: Hand) {
  @hand = if @hand == hand { :empty } else { hand }
}

pub fn choose_spot(spot: Spot) {
  match @hand {
    :empty => if @depot.id_at(spot) is some(id) { @hand = :bunch(id) }
    :bunch(id) => put_down(id, spot)
    :covers => play(:toggle_cover(spot))
  }
}

// A bunch from a bicycle is paid for as it's put on the shelf.
fn put_down(id: Int, spot: Spot) {
  bunch = @depot.bunches[id]
  move: Move = if bunch.fate == :unbought { :buy(id, spot) } else { :move(id, spot) }
  if bunch.spot() == spot or play(move) { let_go() }
}

pub fn toggle_shutter(shutter: Shutter) { play(:toggle_shutter(shutter)) }

pub fn undo() {
  let_go()
  @saved.change(it => it.undo())
}

// Sells the bunch that's in hand, or else the ripest that the shop would take.
pub fn sell_to(order: Int) {
  id = @held else (outlook.fitting(@depot, @depot.orders[order].shop).first() else return)
  if play(:sell(id, order)) { let_go() }
}
