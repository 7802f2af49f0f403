import /crewboat { Director }
import /rules/farm { Boat, Farm, Point }
import ./fixtures { at_a1, calm_until, everyone, harbor }

// It's 30 minutes from the harbor to A1, and 30 more to A2. Ana, Ben and Cai are aboard, and Ana
// has a long job on A1.
fn calm_day() -> Director {
  turbines: Map<Text, Point> =
    Map.of_pairs([("A1", at_a1), ("A2", Point { east: 37_040, north: 0 })])
  boat = Boat { seats: 12, knots: 20, wave_limit: 150 }
  var director = Director.new(Farm { harbor, turbines, boat }, everyone[..3])
  director.set_forecast(calm_until(2000))
  for name in everyone[..3] { director.report_transfer(0, name, :ashore, :aboard) }
  director.assign_job(0, "A1", ["Ana"], 600)
  director
}

test "the boat is due home at the earliest shift end of anyone who isn't ashore" {
  var director = calm_day()
  expect director.orders(0, harbor).due_home is none
  director.set_shift_end("Ana", 400)
  director.set_shift_end("Cai", 300)
  expect director.orders(0, harbor).due_home == 300
  director.report_transfer(0, "Cai", :aboard, :ashore)
  expect director.orders(0, harbor).due_home == 400
  director.set_shift_end("Ana", none)
  expect director.orders(0, harbor).due_home is none

  // Cai's still stands.
  director.report_transfer(0, "Cai", :ashore, :aboard)
  expect director.orders(0, harbor).due_home == 300
}

test "only a known technician has a shift" {
  var director = calm_day()
  expect director.set_shift_end("Dan", each(400, none)) fails :unknown_technician("Dan")
}

test "with no stops the boat sails home from where it is, and the very minute is in time" {
  var director = calm_day()
  director.close_job("A1")
  for (name, end) in [("Ana", 130), ("Ben", 129), ("Cai", 0)] { director.set_shift_end(name, end) }
  orders = director.orders(100, at_a1)
  expect orders.home_at == 130 and orders.over_hours == ["Ben", "Cai"] and orders.at_risk.is_empty()
}

test "the boat sails home from a stop that's under way, once that has ended" {
  var director = calm_day()
  director.close_job("A1")
  expect director.begin_stop(100, :collect("A2")).home_at == 170
  expect director.orders(115, harbor).home_at == 175
}
