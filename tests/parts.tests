import /crewboat { Director }
import /rules/turbine { Stock }
import ./fixtures { all_aboard, calm_until, miles_out, put_to_work, schedule }

// At minute 30, the team on A has 90 minutes of work left, and finds that it needs a part.
fn stuck_at_a(stock: Stock) -> Director {
  var director = all_aboard()
  director.set_forecast(calm_until(600))
  put_to_work(edit director, "A", ["Ana", "Ben"], 120)
  director.request_parts(30, "A", stock)
  director
}

test "parts that are aboard are delivered, and the job waits for them" {
  var director = stuck_at_a(:boat)
  expect schedule(director.orders(40, miles_out(8)))
    == ["60 deliver parts to A", "180 collect from A"]
  expect schedule(director.begin_stop(60, :deliver_parts("A"))) == ["180 collect from A"]
  director.report_parts_delivered(65, "A")
  director.end_stop(70)
  expect schedule(director.orders(90, miles_out(6))) == ["180 collect from A"]
}

test "parts are fetched from the harbor" {
  var director = stuck_at_a(:harbor)
  rest: List<Text> = ["160 deliver parts to A", "280 collect from A"]
  expect schedule(director.orders(30, miles_out(6))) == ["90 load parts"] + rest
  expect schedule(director.begin_stop(90, :load_parts)) == rest
  director.report_parts_loaded("A")
  director.end_stop(100)
  expect schedule(director.orders(100, miles_out(0))) == rest
}

test "a team is collected if its parts can't come in time" {
  var director = stuck_at_a(:harbor)
  _ = director.orders(30, miles_out(6))
  director.set_forecast(calm_until(259))
  expect schedule(director.orders(40, miles_out(5))) == ["60 collect from A"]
}

test "a parts run may not strand anyone" {
  var director = stuck_at_a(:harbor)
  director.set_forecast(calm_until(199))
  expect director.begin_stop(90, :load_parts) fails :no_time_to_collect
}

test "one call at the harbor loads the parts for jobs that haven't begun" {
  var director = all_aboard()
  director.set_forecast(calm_until(600))
  for (turbine, technician) in [("A", "Ana"), ("B", "Ben")] {
    director.assign_job(0, turbine, [technician], 60)
    director.request_parts(0, turbine, :harbor)
  }

  expect schedule(director.orders(0, miles_out(0))) == [
    "0 load parts", "70 drop off at A", "90 drop off at B", "160 collect from A",
    "180 collect from B",
  ]
}

test "parts can be loaded in any sea if nobody is out" {
  var director = all_aboard()
  expect director.begin_stop(0, :load_parts).stops.is_empty()
}

test "a delivery from the boat's stock doesn't settle a request to the harbor" {
  var director = stuck_at_a(:boat)
  expect director.report_parts_loaded("A") fails :no_such_parts("A")
  director.request_parts(30, "A", :harbor)
  director.report_parts_delivered(30, "A")
  expect director.report_parts_delivered(30, "A") fails :no_such_parts("A")
  expect schedule(director.orders(30, miles_out(6)))[0] == "90 load parts"
}

test "a planned drop-off gives way to parts for a job that has been started" {
  var director = all_aboard()
  director.set_forecast(calm_until(260))
  put_to_work(edit director, "A", ["Ana"], 40)
  director.assign_job(0, "C", ["Ben"], 170)
  expect schedule(director.orders(0, miles_out(6)))[0] == "20 drop off at C"

  director.request_parts(0, "A", :harbor)
  orders = director.orders(0, miles_out(6))
  expect schedule(orders) == ["60 load parts", "130 deliver parts to A", "200 collect from A"]
  expect orders.canceled_drop_offs == ["C"]
}

test "a job that has outlasted its estimate still gets its parts" {
  var director = all_aboard()
  director.set_forecast(calm_until(600))
  put_to_work(edit director, "A", ["Ana"], 60)
  director.request_parts(70, "A", :boat)
  expect schedule(director.orders(70, miles_out(6)))[0] == "70 deliver parts to A"
}
