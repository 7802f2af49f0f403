// A small farm for the tests to share.

import /crewboat { Director }
import /rules/farm { Boat, Farm, Point }
import /rules/orders { Orders }
import /rules/units { Minute }
import /rules/weather { SeaState }

// At 6 knots this is ten minutes' sailing.
const mile = 1852

pub fn miles_out(miles: Int) -> Point { Point { east: miles * mile, north: 0 } }

// The turbines are in a line, an hour from the harbor and ten minutes from each other. A stop takes
// 10 minutes, packing up takes 20, and the margin is 30.
pub fn small_farm() -> Farm {
  Farm {
    harbor: miles_out(0),
    turbines: Map.of_pairs([("A", miles_out(6)), ("B", miles_out(7)), ("C", miles_out(8))]),
    boat: Boat { seats: 6, knots: 6, wave_limit: 150 },
  }
}

pub const everyone: List<Text> = ["Ana", "Ben", "Cai", "Dee", "Eli", "Fay"]

pub fn all_aboard() -> Director {
  var director = Director.new(small_farm(), everyone)
  for name in everyone { director.report_transfer(0, name, :ashore, :aboard) }
  director
}

pub fn calm_until(minute: Minute) -> List<SeaState> {
  [
    SeaState { from: 0, until: minute, waves: 100 },
    SeaState { from: minute, until: minute + 1000, waves: 200 },
  ]
}

// Puts a team to work at minute 0, without the boat's help.
pub fn put_to_work(edit director: Director, turbine: Str, team: [Text], minutes: Int) {
  director.assign_job(0, turbine, team, minutes)
  director.report_halted(turbine)
  for name in team {
    director.report_transfer(0, name, :aboard, :on_turbine(turbine))
  }
}

pub fn schedule(orders: Orders) -> List<Text> {
  orders.stops.map(stop => "{stop.start} {stop.task}")
}

// README.md's farm, whose one turbine is 30 minutes from the harbor.
pub const harbor = Point { east: 0, north: 0 }
pub const at_a1 = Point { east: 18_520, north: 0 }

// It's calm until 600, and Ana, Ben and Cai are aboard.
pub fn bound_for_a1() -> Director {
  boat = Boat { seats: 12, knots: 20, wave_limit: 150 }
  farm = Farm { harbor, turbines: Map.of_pairs([("A1", at_a1)]), boat }
  var director = Director.new(farm, everyone[..3])
  director.set_forecast(calm_until(600))
  for name in everyone[..3] { director.report_transfer(0, name, :ashore, :aboard) }
  director
}

// Ana and Ben have 200 minutes of work on A1, and their drop-off was cleared at 30.
pub fn landing_at_a1() -> Director {
  var director = bound_for_a1()
  director.assign_job(0, "A1", ["Ana", "Ben"], 200)
  expect director.orders(20, at_a1).turbines["A1"] == :halt
  director.report_halted("A1")
  _ = director.begin_stop(30, :drop_off("A1"))
  director
}

// Both went up, and at 100 they were told to pack up at 240.
pub fn both_on_a1() -> Director {
  var director = landing_at_a1()
  for name in ["Ana", "Ben"] {
    director.report_transfer(35, name, :aboard, :on_turbine("A1"))
  }

  director.end_stop(40)
  orders = director.orders(100, at_a1)
  expect orders.notices["A1"].pack_up_at == 240 and orders.head_counts.is_empty()
  director
}

pub const at_a2 = Point { east: 9260, north: 0 }

// The same farm has A2 halfway to A1. It's calm until 600, and Ana and Ben are aboard.
pub fn job_on_a1(
  team: [Text] = ["Ana"],
  minutes: Int = 400,
  boat: Boat = Boat { seats: 12, knots: 20, wave_limit: 150 },
) -> Director {
  farm = Farm { harbor, turbines: Map.of_pairs([("A1", at_a1), ("A2", at_a2)]), boat }
  var director = Director.new(farm, everyone[..2])
  director.set_forecast(calm_until(600))
  for name in everyone[..2] { director.report_transfer(0, name, :ashore, :aboard) }
  director.assign_job(0, "A1", team, minutes)
  director
}

// Halts A1 and makes a drop-off there from 30 to 40, at which `recorded` are reported as going up.
pub fn drop_off_at_a1(edit director: Director, recorded: [Text]) {
  if director.orders(20, Point { east: 12_347, north: 0 }).turbines["A1"] == :halt {
    director.report_halted("A1")
  }

  _ = director.begin_stop(30, :drop_off("A1"))
  for name in recorded {
    director.report_transfer(35, name, :aboard, :on_turbine("A1"))
  }

  director.end_stop(40)
}

// Ana's drop-off on A1 ended at 40, with her recorded there.
pub fn ana_up(minutes: Int = 400) -> Director {
  var director = job_on_a1(["Ana"], minutes)
  drop_off_at_a1(edit director, ["Ana"])
  director
}

// Collects Ana from A1 in ten minutes, and records her aboard halfway through.
pub fn collect_ana(edit director: Director, start: Int) {
  _ = director.begin_stop(start, :collect("A1"))
  director.report_transfer(start + 5, "Ana", :on_turbine("A1"), :aboard)
  director.end_stop(start + 10)
}
