// The claims are about calls that return, so this looks for a farm or a time that makes one panic.

import /crewboat { Director }
import /rules/farm { Boat, Farm, Point }
import /rules/orders { Orders }
import /rules/turbine { Stock }
import /rules/units { Minute, Minutes }
import /rules/weather { SeaState }

data Site { position: Point, minutes: Minutes, is_manned: Bool, parts: Stock? }

// Each turbine has a job, for a technician who has the same name.
const names: List<Text> = ["A", "B", "C"]

fn director_for(boat: Boat, harbor: Point, sites: [Site; 3], now: Minute) -> Director {
  var turbines = Map<Text, Point>()
  for at, site in sites { turbines[names[at]] = site.position }
  var director = Director.new(Farm { harbor, turbines, boat: Boat { ..boat, seats: 3 } }, names)
  for at, site in sites {
    name = names[at]
    director.assign_job(now, name, [name], site.minutes)
    director.report_transfer(now, name, :ashore, :aboard)
    if site.is_manned {
      director.report_transfer(now, name, :aboard, :on_turbine(name))
    }

    if site.parts is some(stock) { director.request_parts(now, name, stock) }
  }

  director
}

fn check_collections(director: Director, orders: Orders) {
  for name, place in director.whereabouts() {
    if place == :aboard or orders.under_way?.task == :collect(name) { continue }
    expect orders.stops.any(stop => stop.task == :collect(name))
  }
}

test "the first stop that's ordered is cleared, and the rest still fetch everyone" (
  boat: Boat,
  harbor: Point,
  sites: [Site; 3],
  now: Minute,
  forecast: List<SeaState>,
  stays_calm: Bool,
  shift_end: Minute?,
  another_time: Minute,
) {
  var director = director_for(boat, harbor, sites, now)
  calm = [SeaState { from: 0, until: 10_000_000_000, waves: 0 }]
  director.set_forecast(if stays_calm { calm } else { forecast })
  director.set_shift_end("A", shift_end)
  orders = director.orders(now, harbor)
  check_collections(director, orders)

  if orders.stops.first() is some(stop) and Minute.of(stop.start) is some(start) {
    for name in names { director.report_halted(name) }
    during = director.begin_stop(start, stop.task)
    check_collections(director, during)
  }

  later = director.orders(another_time, harbor)
  check_collections(director, later)
}
