// Turbines that don't halt when they're told to.

import /crewboat { Director }
import /rules/farm { Point }
import ./fixtures { ana_up, at_a1, at_a2, schedule }

// Ana is due to be fetched from A1 at 120. A2 was first told to halt at 45, for Ben's drop-off.
fn told_to_halt() -> Director {
  var director = ana_up(60)
  director.assign_job(40, "A2", ["Ben"], 300)
  expect director.orders(40, at_a1).turbines["A2"] == :halt_at(45)
  expect director.orders(45, Point { east: 15_433, north: 0 }).turbines["A2"] == :halt
  director
}

fn overdue() -> Director {
  var director = told_to_halt()
  expect schedule(director.orders(74, at_a2))[0] == "74 drop off at A2"
  orders = director.orders(75, at_a2)
  expect schedule(orders) == ["120 collect from A1"] and orders.canceled_drop_offs == ["A2"]
  expect orders.turbines["A2"] == :halt
  director
}

test "the boat gives up on a turbine that won't halt, and fetches the other team on time" {
  var director = overdue()
  orders = director.orders(105, at_a2)
  expect schedule(orders) == ["120 collect from A1"] and orders.turbines["A2"] == :halt
}

test "the whole job is planned again once its turbine has halted" {
  var director = overdue()
  director.report_halted("A2")
  orders = director.orders(76, at_a2)
  expect orders.turbines["A2"] == :stay_halted
  expect schedule(orders) == ["76 drop off at A2", "120 collect from A1", "406 collect from A2"]
}

test "a turbine that won't halt is left to run once its job is closed" {
  var director = overdue()
  director.close_job("A2")
  expect director.orders(76, at_a2).turbines["A2"] == :keep_running
}
