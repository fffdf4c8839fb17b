// The whole picture of the depot at one hour.
import ../rules/air { Air }
import ../rules/depot { Depot }
import ./atmosphere
import ./building
import ./fruit
import ./landscape { Landscape }
import ./layout

// `air` is the gas to draw, which may be a forecast. `lifted` is a bunch that the player holds.
pub view Scene(depot: Depot, air: Air, lifted: Int? = none) {
  live weather = depot.weather[depot.day()]

  <svg class="scene" viewBox="0 0 {layout.width} {layout.height}" aria-hidden="true">
    <Landscape weather={@weather} hour={depot.hour}/>
    <building.Shell weather={@weather}/>
    for shutter in layout.shutters key (shutter.shelf, shutter.side) {
      <building.ShutterFlap shutter={shutter} is_open={depot.room.is_open(shutter)}/>
    }
    <atmosphere.Haze air={air}/>
    <atmosphere.Drafts room={depot.room}/>
    // The covers go behind the fruit, so that they don't tint it.
    <atmosphere.Tents room={depot.room}/>
    for id, bunch in depot.bunches key id {
      area = layout.of_spot(bunch.spot() else continue)
      <g
        class="shelved"
        class.lifted={lifted == id}
        data-stage={bunch.stage()}
        style.translate="{area.x + area.width / 2}px {area.y + 64}px"
      >
        <fruit.Bunch ripeness={bunch.ripeness}/>
      </g>
    }
  </svg>
}
