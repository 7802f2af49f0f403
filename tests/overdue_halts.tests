// Turbines that don't halt when they're told to.

import /crewboat { Director }
import /rules/farm { Boat, Point }
import ./fixtures { schedule }
import ./readme_farm { ana_up, at_a1, at_a2, harbor, no_jobs, usual_boat }

// Ana is due to be fetched from A1 at 120. A2 was first told to halt at 45, for Ben's drop-off.
fn told_to_halt() -> Director {
  var director = ana_up(60)
  director.assign_job(40, "A2", ["Ben"], 300)
  expect director.orders(40, at_a1).turbines["A2"] == :halt_at(45)
  expect director.orders(45, Point { east: 15_433, north: 0 }).turbines["A2"] == :halt
  director
}

fn overdue() -> Director {
  var director = told_to_halt()
  waiting = director.orders(74, at_a2)
  expect schedule(waiting)[0] == "74 drop off at A2" and waiting.overdue_halts.is_empty()
  orders = director.orders(75, at_a2)
  expect schedule(orders) == ["120 collect from A1"] and orders.canceled_drop_offs == ["A2"]
  expect orders.turbines["A2"] == :halt and orders.overdue_halts == ["A2"]
  director
}

test "the boat gives up on a turbine that won't halt, and fetches the other team on time" {
  var director = overdue()
  orders = director.orders(105, at_a2)
  expect schedule(orders) == ["120 collect from A1"] and orders.turbines["A2"] == :halt
}

test "the whole job is planned again once its turbine has halted" {
  var director = overdue()
  director.report_halted("A2")
  orders = director.orders(76, at_a2)
  expect orders.turbines["A2"] == :stay_halted and orders.overdue_halts.is_empty()
  expect schedule(orders) == ["76 drop off at A2", "120 collect from A1", "406 collect from A2"]
}

test "a turbine that won't halt is left to run once its job is closed" {
  var director = overdue()
  director.close_job("A2")
  orders = director.orders(76, at_a2)
  expect orders.turbines["A2"] == :keep_running and orders.overdue_halts.is_empty()

  // The next command to halt counts afresh.
  director.assign_job(80, "A2", ["Ben"], 300)
  for now in [80, 109] { expect director.orders(now, at_a2).overdue_halts.is_empty() }
  expect director.orders(110, at_a2).overdue_halts == ["A2"]
}

test "a halt stays overdue when its turbine is reported running, or its job is marked" {
  var director = overdue()
  if each(true, false) {
    director.report_running("A2")
  } else {
    director.set_fit_to_run("A2", true)
  }

  orders = director.orders(76, at_a2)
  expect orders.overdue_halts == ["A2"] and schedule(orders) == ["120 collect from A1"]
}

test "a team on a turbine whose halt is overdue still gets its parts, and is collected" {
  var director = ana_up()
  director.report_running("A1")
  _ = director.orders(40, at_a1)
  director.request_parts(70, "A1", :boat)
  orders = director.orders(70, at_a1)
  expect orders.overdue_halts == ["A1"]
  expect schedule(orders) == ["70 deliver parts to A1", "470 collect from A1"]

  // Nobody goes back up after her.
  collecting = director.begin_stop(70, :collect("A1"))
  expect collecting.overdue_halts == ["A1"] and collecting.stops.is_empty()
}

test "one wrong time in the past doesn't make a halt overdue any sooner" {
  var director = told_to_halt()
  for now in [10, 74] { expect director.orders(now, at_a2).overdue_halts.is_empty() }
  expect director.orders(75, at_a2).overdue_halts == ["A2"]
}

test "a halt that was first ordered at a time far in the future still becomes overdue" {
  var director = ana_up()
  director.report_running("A1")
  for now in [1_000_000, 50, 51, 80] { expect director.orders(now, at_a1).overdue_halts.is_empty() }
  expect director.orders(81, at_a1).overdue_halts == ["A1"]
}

test "a halt is overdue 20 minutes after the boat's own time to halt, and is still the director's" {
  var director = no_jobs(boat: Boat { ..usual_boat, halt_minutes: 25 })
  director.assign_job(0, "A1", ["Ana"], 400)
  expect director.orders(0, harbor).turbines["A1"] == :halt_at(5)
  expect director.orders(5, Point { east: 3087, north: 0 }).turbines["A1"] == :halt
  waiting = director.orders(49, at_a1)
  expect schedule(waiting)[0] == "49 drop off at A1" and waiting.overdue_halts.is_empty()

  orders = director.orders(50, at_a1)
  expect orders.stops.is_empty()
  expect orders.overdue_halts == ["A1"] and orders.canceled_drop_offs == ["A1"]
  expect director.begin_stop(50, :drop_off("A1")) fails :not_halted("A1")

  director.report_halted("A1")
  director.close_job("A1")
  expect director.orders(51, at_a1).turbines["A1"] == :restart
}
