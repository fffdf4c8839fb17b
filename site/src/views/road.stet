// The road in front of the depot, where the morning's cyclists wait with their bunches.
import ../art/cyclist { Cyclist }
import ../art/fruit { BunchIcon }
import ../carrying
import ../game
import ../hand
import ../night
import ../rules/depot { Depot }
import ../rules/market { Francs, Rider, last_day }
import ../words

data Load { key rider: Rider, cost: Francs, ids: List<Int> }

// Each of today's bicycles, with the bunches that it came with.
fn loads_at(depot: Depot) -> List<Load> {
  var loads = Map<Rider, Load>()
  for id, bunch in depot.bunches {
    if bunch.offer.day == depot.day() and bunch.offer.source is :bicycle(rider) {
      loads.get_or_insert(rider, Load { rider, cost: bunch.offer.cost, ids: [] }).ids.push(id)
    }
  }

  loads.values()
}

pub view Road() {
  live loads = loads_at(game.depot)

  <section class="road" class.night={night.is_showing} aria-label="Cyclists">
    for load in @loads key (game.depot.day(), load.rider) { <Bicycle load={load}/> }
    if @loads.is_empty() {
      <p class="quiet">
        if game.depot.day() == last_day {
          "Nobody rides on Sunday. Sell what you can, and close the week."
        } else {
          "Nobody rides today. It's umuganda, and the whole hill is out mending the road."
        }
      </p>
    }
  </section>
}

view Bicycle(load: Load) {
  <div class="bicycle" role="group" aria-label="{load.rider.label} from {load.rider.village}">
    <Cyclist rider={load.rider}/>
    <div class="load">
      for hook, id in load.ids key id {
        bunch = game.depot.bunches[id]
        if bunch.fate != :unbought { continue }
        <button
          id="offer-{id}"
          class="plain"
          style.grid-column="{3 - hook}"
          aria-label="{load.rider.label}'s green bunch {hook + 1}, {words.francs(load.cost)}"
          aria-pressed={hand.bunch_id == id}
          on.pointerdown={carrying.press(id, event)}
          on.click={hand.toggle(:bunch(id))}
        >
          <BunchIcon ripeness={bunch.ripeness}/>
        </button>
      }
    </div>
    <p class.dear={load.cost > game.depot.cash}>
      <span>"{load.rider.label} "</span>
      <b>{words.francs(load.cost)}</b>
      <span class="each">" each"</span>
    </p>
  </div>
}
