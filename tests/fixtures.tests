// A small farm for the tests to share.

import /crewboat { Director }
import /rules/farm { Boat, Farm, Point }
import /rules/orders { Orders }
import /rules/units { Minute }
import /rules/weather { SeaState }

// At 6 knots this is ten minutes' sailing.
const mile = 1852

pub fn miles_out(miles: Int) -> Point { Point { east: miles * mile, north: 0 } }

// The turbines are in a line, an hour from the harbor and ten minutes from each other. A stop takes
// 10 minutes, packing up takes 20, and the margin is 30.
pub fn small_farm() -> Farm {
  Farm {
    harbor: miles_out(0),
    turbines: Map.of_pairs([("A", miles_out(6)), ("B", miles_out(7)), ("C", miles_out(8))]),
    boat: Boat { seats: 6, knots: 6, wave_limit: 150 },
  }
}

pub const everyone: List<Text> = ["Ana", "Ben", "Cai", "Dee", "Eli", "Fay"]

pub fn all_aboard() -> Director {
  var director = Director.new(small_farm(), everyone)
  for name in everyone { director.report_transfer(0, name, :ashore, :aboard) }
  director
}

pub fn calm_until(minute: Minute) -> List<SeaState> {
  [
    SeaState { from: 0, until: minute, waves: 100 },
    SeaState { from: minute, until: minute + 1000, waves: 200 },
  ]
}

// Puts a team to work at minute 0, without the boat's help.
pub fn put_to_work(edit director: Director, turbine: Str, team: [Text], minutes: Int) {
  director.assign_job(0, turbine, team, minutes)
  director.report_halted(turbine)
  for name in team {
    director.report_transfer(0, name, :aboard, :on_turbine(turbine))
  }
}

pub fn schedule(orders: Orders) -> List<Text> {
  orders.stops.map(stop => "{stop.start} {stop.task}")
}
