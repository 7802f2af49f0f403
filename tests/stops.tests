import /crewboat { Director }
import /rules/orders { Notice }
import ./fixtures { all_aboard, calm_until, miles_out, put_to_work, schedule }
import ./readme_farm { at_a1, ready_at_a1 }

fn ready_at_a() -> Director {
  var director = all_aboard()
  director.set_forecast(calm_until(600))
  director.assign_job(0, "A", ["Ana", "Ben"], 120)
  expect director.orders(0, miles_out(6)).turbines["A"] == :halt
  director.report_halted("A")
  director
}

test "a drop-off is cleared along with the plan to collect it" {
  var director = ready_at_a()
  expect schedule(director.begin_stop(60, :drop_off("A"))) == ["210 collect from A"]
  for name in ["Ana", "Ben"] {
    director.report_transfer(63, name, :aboard, :on_turbine("A"))
  }

  expect schedule(director.orders(65, miles_out(6))) == ["210 collect from A"]

  // The stop overruns, and the work starts late.
  director.end_stop(75)
  expect schedule(director.orders(80, miles_out(6))) == ["215 collect from A"]
}

test "a drop-off is refused if another team would pay for it" {
  var director = ready_at_a()
  put_to_work(edit director, "C", ["Cai"], 500)

  // After the drop-off each of the two collections takes another 30 minutes.
  expect director.begin_stop(501, :drop_off("A")) fails :no_time_to_collect
  expect schedule(director.begin_stop(500, :drop_off("A")))
    == ["530 collect from C", "560 collect from A"]
}

test "a drop-off that was ordered is refused once the forecast has worsened" {
  var director = ready_at_a()
  expect schedule(director.orders(60, miles_out(6)))[0] == "60 drop off at A"
  director.set_forecast(each([], calm_until(60), calm_until(129)))
  expect director.begin_stop(60, :drop_off("A")) fails :no_time_to_collect
}

test "a drop-off needs a job, a halted turbine and the whole team" {
  var director = ready_at_a()
  expect director.begin_stop(60, :drop_off("Z")) fails :unknown_turbine("Z")
  expect director.begin_stop(60, :drop_off("B")) fails :no_job("B")
  director.report_transfer(60, "Ben", :aboard, :ashore)
  expect director.begin_stop(60, :drop_off("A")) fails :recorded_elsewhere("Ben", :ashore)
  director.report_running("A")
  expect director.begin_stop(60, :drop_off("A")) fails :not_halted("A")
}

test "a turbine that was cleared to restart has to be reported halted again" {
  var director = ready_at_a()
  director.set_forecast([])
  expect director.orders(60, miles_out(6)).turbines["A"] == :restart
  director.set_forecast(calm_until(600))
  expect director.begin_stop(61, :drop_off("A")) fails :not_halted("A")
}

test "a drop-off under way can be canceled, but someone may be on the ladder until it ends" {
  var director = ready_at_a()
  expect director.begin_stop(60, :drop_off("A")).canceled_drop_offs.is_empty()
  director.set_forecast(calm_until(70))
  expect director.orders(61, miles_out(6)).canceled_drop_offs == ["A"]
  director.close_job("A")
  orders = director.orders(62, miles_out(6))
  expect orders.canceled_drop_offs == ["A"] and orders.turbines["A"] == :stay_halted

  director.end_stop(63)
  director.report_head_count("A", 0)
  after = director.orders(63, miles_out(6))
  expect after.stops.is_empty() and after.turbines["A"] == :restart
}

test "a drop-off under way is canceled while its turbine is reported running" {
  var director = ready_at_a()
  _ = director.begin_stop(60, :drop_off("A"))
  director.report_transfer(61, "Ana", :aboard, :on_turbine("A"))
  director.report_running("A")
  orders = director.orders(62, miles_out(6))
  expect orders.canceled_drop_offs == ["A"] and orders.turbines["A"] == :halt

  director.report_halted("A")
  expect director.orders(63, miles_out(6)).canceled_drop_offs.is_empty()
}

test "a drop-off under way is canceled while its turbine has no job, and is still collected" {
  var director = ready_at_a1(["Ana", "Ben"], 200)
  _ = director.begin_stop(30, :drop_off("A1"))
  director.close_job("A1")
  orders = director.orders(32, at_a1)
  expect orders.canceled_drop_offs == ["A1"] and orders.turbines["A1"] == :stay_halted
  expect schedule(orders) == ["60 collect from A1"]

  director.assign_job(33, "A1", ["Ana", "Ben"], 60)
  expect director.orders(33, at_a1).canceled_drop_offs.is_empty()
}

test "the last collection raises no alarm while it's keeping to time" {
  var director = all_aboard()
  director.set_forecast(calm_until(100))
  put_to_work(edit director, "A", ["Ana"], 500)
  expect director.orders(70, miles_out(6)).notices["A"].collect_at == 90
  expect director.begin_stop(90, :collect("A")).at_risk.is_empty()
  expect director.orders(99, miles_out(6)).at_risk.is_empty()
}

test "a collection that overruns the window raises the alarm until the team is off" {
  var director = all_aboard()
  director.set_forecast(calm_until(100))
  put_to_work(edit director, "A", ["Ana"], 500)
  _ = director.orders(0, miles_out(6))
  _ = director.begin_stop(each(80, 95), :collect("A"))
  for now in [100, 105, 160] { expect director.orders(now, miles_out(6)).at_risk == ["Ana"] }
  director.report_transfer(161, "Ana", :on_turbine("A"), :aboard)
  expect director.orders(161, miles_out(6)).at_risk.is_empty()
}

test "a collection may begin in any sea, but stops come one at a time" {
  var director = all_aboard()
  put_to_work(edit director, "A", ["Ana"], 500)
  expect director.end_stop(0) fails :no_stop_under_way
  expect director.begin_stop(0, :collect("A")).at_risk == ["Ana"]
  expect director.begin_stop(1, :collect("B")) fails :stop_under_way(:collect("A"))
}

test "a collection that begins early tells the team to pack up, and allows for that" {
  var director = all_aboard()
  director.set_forecast(calm_until(600))
  put_to_work(edit director, "A", ["Ana"], 500)
  put_to_work(edit director, "B", ["Ben"], 500)
  _ = director.orders(0, miles_out(6))

  director.set_forecast(calm_until(100))
  orders = director.begin_stop(75, :collect("A"))
  expect orders.at_risk == ["Ana", "Ben"]
  expect orders.under_way?.end == 105 and schedule(orders) == ["115 collect from B"]
  for now in [75, 94] {
    expect director.orders(now, miles_out(6)).notices.get("A")
      == Notice { pack_up_at: 75, collect_at: 95 }
  }

  expect not director.orders(95, miles_out(6)).notices.has("A")
}
