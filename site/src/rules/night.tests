// Checks a night against a slow, plain model. The proofs leave the amounts of gas and warmth open,
// so the model has its own copy of every number, and shares no code with the rules.
import ./depot { Depot }
import ./market { Offer, Order, Plan, Shop }
import ./room { Shutter, Spot, Weather }

// A shop that a bunch is set aside for. It calls after the first night, or after the second.
data Visit { caller: Caller, night: Night }
type Night = Int where 0 <= it < 2

table Caller | shop: Shop | greenest: Int | ripest: Int | price: Size {
  school     | :school    | 0             | 999         | 1
  stall      | :stall     | 1000          | 2999        | 20
  bakery     | :bakery    | 3000          | 3999        | 400
}

data Cell { is_covered: Bool = false, gas: Int = 0, ripeness: Int? = none, visit: Visit? = none }

data Rack {
  cells: [Cell; 6] = [Cell {}; 6],
  is_left_open: Bool = false,
  is_right_open: Bool = false,
}

// Whether the wind gets to a column from the left, and whether it does from the right.
fn wind(rack: Rack, column: Int) -> (Bool, Bool) {
  var from_left = rack.is_left_open, from_right = rack.is_right_open
  for other, cell in rack.cells {
    if cell.is_covered and other <= column { from_left = false }
    if cell.is_covered and other >= column { from_right = false }
  }

  (from_left, from_right)
}

// The first five are percentages of the gas, and `degrees` is added to the shelf's warmth.
table Shelter     | left: Int | right: Int | up: Int | down: Int | lost: Int | degrees: Int {
  tent            | 40        | 40         | 0       | 0         | 6         | 2
  calm            | 14        | 14         | 12      | 5         | 12        | 0
  wind_from_left  | 0         | 45         | 2       | 0         | 16        | -2
  wind_from_right | 45        | 0          | 2       | 0         | 16        | -2
  gale            | 0         | 0          | 0       | 0         | 80        | -3
}

fn shelter(rack: Rack, column: Int) -> Shelter {
  if rack.cells[column].is_covered { return :tent }
  match wind(rack, column) {
    (false, false) => :calm
    (true, false) => :wind_from_left
    (false, true) => :wind_from_right
    (true, true) => :gale
  }
}

table shelf_warmths(weather: Weather) -> [Int; 3] {
  :sunny  => [28, 24, 20]
  :cloudy => [25, 22, 19]
  :rainy  => [21, 19, 17]
}

// Each pair of neighbors trades gas once, which is taken from one and given to the other.
fn drift(edit racks: [Rack; 3]) {
  before = copy racks
  for shelf, rack in before {
    for column, cell in rack.cells {
      here = shelter(rack, column)
      racks[shelf].cells[column].gas -= cell.gas * here.lost / 100 + 1
      if rack.cells.get(column + 1) is some(next) and next.is_covered == cell.is_covered {
        moved = (cell.gas * here.right - next.gas * shelter(rack, column + 1).left) / 100
        racks[shelf].cells[column].gas -= moved
        racks[shelf].cells[column + 1].gas += moved
      }

      if before.get(shelf + 1) is some(below)
          and not cell.is_covered
          and not below.cells[column].is_covered {
        moved = (cell.gas * here.down - below.cells[column].gas * shelter(below, column).up) / 100
        racks[shelf].cells[column].gas -= moved
        racks[shelf + 1].cells[column].gas += moved
      }
    }
  }
}

fn pass_hour(edit racks: [Rack; 3], weather: Weather) {
  drift(edit racks)
  for shelf in 0..3 {
    for column in 0..6 {
      warmth = shelf_warmths(weather)[shelf] + shelter(racks[shelf], column).degrees
      edit cell = racks[shelf].cells[column]
      cell.gas = max(cell.gas, 0)
      ripeness = cell.ripeness else continue
      cell.gas += [0, 140, 450, 350, 0][ripeness / 1000]
      cell.ripeness = min(ripeness + (240 + min(cell.gas, 800)) * (warmth - 6) / 400, 4000)
    }
  }
}

// Returns what the shops paid.
fn open_up(edit racks: [Rack; 3], night: Int) -> Int {
  var paid = 0
  for spot in 0..18 {
    edit cell = racks[spot / 6].cells[spot % 6]
    if cell.visit is some(visit)
        and visit.night == night
        and cell.ripeness is some(ripeness)
        and visit.caller.greenest <= ripeness <= visit.caller.ripest {
      paid += visit.caller.price
      cell.ripeness = none
    }
  }

  paid
}

// A bare ripeness would nearly always be generated small, and so green.
data Placing { spot: Spot, stage: Quarter, points: Points, visit: Visit? }
type Quarter = Int where 0 <= it < 4
type Points = Int where 0 <= it < 1000
data Evening { weather: Weather, covers: List<Spot>, shutters: List<Shutter> }

test "two nights go as they do in a plain model" (placings: List<Placing>, evenings: [Evening; 2]) {
  // From Saturday or Sunday, one of them leads into the next week.
  first_day = each(0, 5, 6)
  var racks = [Rack {}; 3], plan = Plan { weather: [:sunny; 7], offers: [], orders: [] }
  var spots = List<Spot>(), promised = List<Int>(), cash = 25_000
  for placing in placings {
    if spots.has(placing.spot) { continue }
    ripeness = 1000 * placing.stage + placing.points
    spots.push(placing.spot)
    plan.offers.push(Offer { day: first_day, source: :bicycle(:eric), cost: 0, ripeness })
    racks[placing.spot / 6].cells[placing.spot % 6].ripeness = ripeness
    if placing.visit is some(visit) and first_day + visit.night < 6 {
      (caller, due) = (visit.caller, first_day + visit.night + 1)
      plan.orders.push(Order {
        shop: caller.shop,
        posted: 0,
        due,
        quantity: 1,
        price: caller.price,
      })

      promised.push(spots.size - 1)
      racks[placing.spot / 6].cells[placing.spot % 6].visit = visit
    }
  }

  for night, evening in evenings { plan.weather[(first_day + night) % 7] = evening.weather }
  var depot = Depot(plan, weeks_left: 1)
  for _ in 0..first_day { depot.pass_day() }
  for id, spot in spots { depot.buy(id, spot) }
  for order, id in promised { depot.set_aside(id, order) }
  for night, evening in evenings {
    for spot in evening.covers {
      depot.toggle_cover(spot) catch :no_spare_cover { continue }
      edit cell = racks[spot / 6].cells[spot % 6]
      cell.is_covered = not cell.is_covered
    }

    for shutter in evening.shutters {
      depot.toggle_shutter(shutter)
      edit rack = racks[shutter.shelf]
      edit is_open = if shutter.side == :left { rack.is_left_open } else { rack.is_right_open }
      is_open = not is_open
    }

    if depot.day() == 6 {
      depot = depot.next_week(Plan { ..plan, offers: [] })
    } else {
      depot.pass_day()
    }

    for _ in 0..24 { pass_hour(edit racks, evening.weather) }
    cash += open_up(edit racks, night)
    expect depot.cash == cash
    for spot, gas in depot.air { expect gas == racks[spot / 6].cells[spot % 6].gas }
    for spot in spots {
      // The model leaves a spoiled bunch where it lay.
      modeled = racks[spot / 6].cells[spot % 6].ripeness
      expect depot.id_at(spot).map(id => Int(depot.bunches[id].ripeness))
        == if modeled == 4000 { none } else { modeled }
    }
  }
}
