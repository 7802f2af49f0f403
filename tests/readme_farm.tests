// README.md's boat and farm, with two more turbines, and the steps of a day's work on A1.

import /crewboat { Director }
import /rules/farm { Boat, Farm, Point }
import ./fixtures { calm_until, everyone }

// A stop takes 10 minutes, packing up takes 20, and the margin is 30.
pub const usual_boat = Boat { seats: 12, knots: 20, wave_limit: 150 }

// A1 is 30 minutes from the harbor. A2 is halfway there, and A3 is 30 minutes beyond it.
pub const harbor = Point { east: 0, north: 0 }
pub const at_a1 = Point { east: 18_520, north: 0 }
pub const at_a2 = Point { east: 9260, north: 0 }
pub const at_a3 = Point { east: 37_040, north: 0 }

// This is ten minutes short of A1.
pub const nearing_a1 = Point { east: 12_347, north: 0 }

// Ana, Ben and Cai are aboard, and there are no jobs. The sea is calm until the minute `calm`.
pub fn no_jobs(calm: Int = 600, boat: Boat = usual_boat) -> Director {
  turbines: Map<Text, Point> = Map.of_pairs([("A1", at_a1), ("A2", at_a2), ("A3", at_a3)])
  var director = Director.new(Farm { harbor, turbines, boat }, everyone[..3])
  director.set_forecast(calm_until(calm))
  for name in everyone[..3] { director.report_transfer(0, name, :ashore, :aboard) }
  director
}

pub fn job_on_a1(team: [Text] = ["Ana"], minutes: Int = 400, calm: Int = 600) -> Director {
  var director = no_jobs(calm)
  director.assign_job(0, "A1", team, minutes)
  director
}

// A1 was told to halt at 20, and has done so.
pub fn ready_at_a1(team: [Text] = ["Ana"], minutes: Int = 400, calm: Int = 600) -> Director {
  var director = job_on_a1(team, minutes, calm)
  halt_a1(edit director)
  director
}

// Ana's drop-off on A1 ended at 40, with her recorded there.
pub fn ana_up(minutes: Int = 400, calm: Int = 600) -> Director {
  var director = ready_at_a1(["Ana"], minutes, calm)
  drop_off_at_a1(edit director, ["Ana"])
  director
}

// Ana and Ben went up A1 for 200 minutes of work, and at 100 they were told to pack up at 240.
pub fn both_on_a1() -> Director {
  var director = ready_at_a1(["Ana", "Ben"], 200)
  drop_off_at_a1(edit director, ["Ana", "Ben"])
  orders = director.orders(100, at_a1)
  expect orders.notices["A1"].pack_up_at == 240 and orders.head_counts.is_empty()
  director
}

pub fn halt_a1(edit director: Director) {
  expect director.orders(20, nearing_a1).turbines["A1"] == :halt
  director.report_halted("A1")
}

// Makes a drop-off at A1 in ten minutes. Halfway through, `recorded` are reported as going up.
pub fn drop_off_at_a1(edit director: Director, recorded: [Text], start: Int = 30) {
  _ = director.begin_stop(start, :drop_off("A1"))
  for name in recorded {
    director.report_transfer(start + 5, name, :aboard, :on_turbine("A1"))
  }

  director.end_stop(start + 10)
}

// Collects Ana from A1 in ten minutes, and records her aboard halfway through.
pub fn collect_ana(edit director: Director, start: Int) {
  _ = director.begin_stop(start, :collect("A1"))
  director.report_transfer(start + 5, "Ana", :on_turbine("A1"), :aboard)
  director.end_stop(start + 10)
}
