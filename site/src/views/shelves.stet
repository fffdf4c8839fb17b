// The picture of the depot, with a button laid over each spot and each shutter.
import ../art/layout { Area }
import ../art/scene { Scene }
import ../carrying
import ../game
import ../hand
import ../night
import ../rules/market { Order }
import ../rules/outlook
import ../rules/ripening { Stage }
import ../rules/room { Shutter, Spot, column_count, spot_count }
import ../words

const mornings_on_a_tag = 3

pub view Shelves() {
  <section
    class="shelves"
    class.placing={hand.contents != :empty}
    class.night={night.is_showing}
    aria-label="Shelves"
  >
    // By day, the haze shows where the gas is going to gather, so that it answers each move.
    <Scene
      depot={night.now else game.depot}
      air={night.now?.air else game.tonight.air}
      lifted={hand.bunch_id}
    />
    for spot in 0..spot_count { <SpotButton spot={spot}/> }
    for shutter in layout.shutters key (shutter.shelf, shutter.side) {
      <ShutterButton shutter={shutter}/>
    }
  </section>
}

view Overlay(area: Area, children: view(), ...button) {
  <button
    class="plain overlay"
    style.left="{F64(100 * area.x) / F64(layout.width)}%"
    style.top="{F64(100 * area.y) / F64(layout.height)}%"
    style.width="{F64(100 * area.width) / F64(layout.width)}%"
    style.height="{F64(100 * area.height) / F64(layout.height)}%"
    ...
  >
    children()
  </button>
}

view ShutterButton(shutter: Shutter) {
  <Overlay
    area={layout.of_shutter(shutter)}
    class="shutter"
    aria-label={words.shutter(shutter)}
    aria-pressed={game.depot.room.is_open(shutter)}
    on.click={game.play(:toggle_shutter(shutter))}
  >
    <span class="verb">
      if game.depot.room.is_open(shutter) { "Close" } else { "Open" }
    </span>
  </Overlay>
}

view SpotButton(spot: Spot) {
  live id = game.depot.id_at(spot)

  <Overlay
    area={layout.of_spot(spot)}
    id="spot-{spot}"
    class="spot"
    class.filled={@id is not none}
    aria-label={describe(spot)}
    aria-pressed={@id is not none and @id == hand.bunch_id}
    on.keydown={step_with_arrows(spot, event)}
    on.pointerdown={if @id is some(id) { carrying.press(id, event) }}
    on.click={hand.choose_spot(spot)}
  >
    <span class="warmth">"{game.depot.warmth_at(spot)}°"</span>
    if arrangement_at(spot) is some(arrangement) { <Mark arrangement={arrangement}/> }
    if @id is not none { <Tag stages={stages_ahead(spot)}/> }
  </Overlay>
}

fn step_with_arrows(from: Spot, event: KeyEvent) {
  step = match event.key {
    "ArrowLeft" => -1
    "ArrowRight" => 1
    "ArrowUp" => -column_count
    "ArrowDown" => column_count
    else => return
  }

  event.prevent_default()
  if Spot.of(from + step) is some(to) { Window.focus("spot-{to}") }
}

// The stage of a spot's bunch now and on the next few mornings, or until it spoils, it's
// collected or the season ends.
fn stages_ahead(spot: Spot) -> List<Stage> {
  id = game.depot.id_at(spot) else return []
  leaving = outlook.days_until_collected(game.mornings, id)
  var stages = List<Stage>()
  for days, morning in game.mornings {
    if stages.size > mornings_on_a_tag or stages.last() == :spoiled { break }
    if days == leaving { return stages + [morning.bunches[id].stage()] }
    stages.push(
      if morning.id_at(spot) is some(later) { morning.bunches[later].stage() } else { :spoiled }
    )
  }

  stages
}

view Tag(stages: [Stage]) {
  <span class="tag">
    for day, stage in stages key day {
      if day == 0 {
        <b class="stage {stage.name}" data-letter={stage.letter}>{stage.label}</b>
      } else {
        <i class="stage {stage.name}">{stage.letter}</i>
      }
    }
  </span>
}

// The order that a bunch is set aside for, and whether its shop is going to take it.
data Arrangement { order: Order, is_on_course: Bool }

fn arrangement_at(spot: Spot) -> Arrangement? {
  id = try game.depot.id_at(spot)
  Arrangement {
    order: game.depot.orders[try game.depot.bunches[id].set_aside_for],
    is_on_course: outlook.is_on_course(game.mornings, id),
  }
}

view Mark(arrangement: Arrangement) {
  <span class="mark" class.astray={not arrangement.is_on_course}>
    <span>"{words.short_shop(arrangement.order.shop)} "</span>
    <span>
      {words.short_day(arrangement.order.due)}
      if not arrangement.is_on_course { " !" }
    </span>
  </span>
}

fn describe(spot: Spot) -> Text {
  contents = if game.depot.id_at(spot) is not none {
    stages_ahead(spot).map(stage => stage.name).join(", then ")
  } else {
    "empty"
  }

  shelter = if game.depot.room.is_covered(spot) {
    "Covered"
  } else {
    game.depot.room.draft_at(spot).label
  }

  mark = match arrangement_at(spot) {
    some(Arrangement { order, is_on_course: true }) => " Set aside for {words.visit(order)}."
    some(Arrangement { order, .. }) => " Set aside for {words.visit(order)}, but not on course."
    none => ""
  }

  "{words.spot(spot)}: {contents}.{mark} {shelter}, {game.depot.warmth_at(spot)} degrees."
}
