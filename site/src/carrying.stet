// Dragging a bunch to a spot or a slip. A drop acts only on the bunch that was dragged. So unlike a
// slip's button, it never sells another in place of a bicycle's. Nor does it release a bunch.
import browser
import page
import extra/sortable/dragging
import widgets/toasts
import ./art/fruit { BunchIcon }
import ./game
import ./hand
import ./rules/depot { Depot }
import ./rules/room { spot_count }
import ./words

// A bunch's id means something only in the depot where it was pressed.
data Press { id: Int, depot: Depot }

live drag = dragging.drag<Press>(on.lift: lift(value), on.drop: drop(), on.cancel: hand.let_go())

// Call this when the pointer goes down on a bunch.
pub fn press(id: Int, event: PointerEvent) {
  if hand.contents != :covers {
    @drag.begin(Press { id, depot: game.depot }, event.handle, on_handle: true)
  }
}

fn lift(pressed: Press) {
  if pressed.depot == game.depot { hand.pick_up(pressed.id) }
}

fn drop() {
  if hand.bunch_id is none { return }
  if not is_pointer_in_sight() { return hand.let_go() }
  for spot in 0..spot_count {
    if is_under_pointer("#spot-{spot}") { hand.choose_spot(spot) }
  }

  for order in 0..game.depot.orders.size {
    if is_under_pointer("#order-{order}") { hand.give_to(order) }
  }

  if is_under_pointer("#next-week") {
    toasts.show("That order is collected next week. {words.this_week_only}", kind: :warning)
  }

  hand.let_go()
}

// A drag follows the pointer out of the window, over parts of the page that have scrolled away. If
// a pinch has zoomed the page, less of it is in sight than `Window.size` would say.
fn is_pointer_in_sight() -> Bool {
  sight = window.visual_viewport else return false
  whole = page.rect("html") else return false
  has_pointer(page.Rect {
    x: whole.x + sight.page_left,
    y: whole.y + sight.page_top,
    width: sight.width,
    height: sight.height,
  })
}

fn is_under_pointer(selector: Str) -> Bool { page.rect(selector) is some(box) and has_pointer(box) }

fn has_pointer(box: page.Rect) -> Bool {
  box.x <= @drag.pointer.x < box.x + box.width and box.y <= @drag.pointer.y < box.y + box.height
}

pub view CarriedBunch() {
  if @drag.is_lifted and hand.bunch_id is some(id) {
    <div class="carried" style.translate="{@drag.pointer.x}px {@drag.pointer.y}px">
      <BunchIcon ripeness={game.depot.bunches[id].ripeness}/>
    </div>
  }
}
