// Dragging a bunch. A drag does just what picking the bunch up and choosing its target would.
import page
import extra/sortable/dragging
import widgets/toasts
import ./art/fruit { BunchIcon }
import ./game
import ./rules/depot { Depot }
import ./rules/room { spot_count }
import ./words

// A bunch's id means something only in the depot where it was pressed.
data Press { id: Int, depot: Depot }

live drag = dragging.drag<Press>(on.lift: lift(value), on.drop: drop(), on.cancel: game.let_go())

// Call this when the pointer goes down on a bunch.
pub fn press(id: Int, event: PointerEvent) {
  if game.hand != :covers {
    @drag.begin(Press { id, depot: game.depot }, event.handle, on_handle: true)
  }
}

fn lift(pressed: Press) {
  if pressed.depot == game.depot { game.pick_up(pressed.id) }
}

fn drop() {
  if game.held is none { return }
  for spot in 0..spot_count {
    if is_under_pointer("#spot-{spot}") { game.choose_spot(spot) }
  }

  for index, order in game.depot.orders {
    if not is_under_pointer("#order-{index}") { continue }
    if order.due > game.depot.day() { game.set_aside_for(index) } else { game.sell_to(index) }
  }

  if is_under_pointer("#next-week") {
    toasts.show("That order is collected next week. {words.this_week_only}", kind: :warning)
  }

  game.let_go()
}

fn is_under_pointer(selector: Str) -> Bool {
  box = page.rect(selector) else return false
  box.x <= @drag.pointer.x < box.x + box.width and box.y <= @drag.pointer.y < box.y + box.height
}

pub view CarriedBunch() {
  if @drag.is_lifted and game.held is some(id) {
    <div class="carried" style.translate="{@drag.pointer.x}px {@drag.pointer.y}px">
      <BunchIcon ripeness={game.depot.bunches[id].ripeness}/>
    </div>
  }
}
