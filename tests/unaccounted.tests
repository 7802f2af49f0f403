// Those who were cleared for a drop-off, and weren't recorded on the turbine when it ended.

import /crewboat { Director }
import /rules/orders { Notice }
import ./fixtures { calm_until, schedule }
import ./readme_farm { at_a1, at_a2, drop_off_at_a1, ready_at_a1 }

// Ana's drop-off on A1 ended at 40 with no transfer, and orders were then asked for.
fn report_lost() -> Director {
  var director = ready_at_a1()
  drop_off_at_a1(edit director, [])
  orders = director.orders(40, at_a1)
  expect orders.head_counts == ["A1"] and schedule(orders) == ["60 collect from A1"]
  expect orders.notices["A1"] == Notice { pack_up_at: 40, collect_at: 60 }
  director
}

test "someone whose report was lost is fetched or named as at risk, until a count is accepted" {
  var director = report_lost()
  expect director.whereabouts().get("Ana") == :aboard
  director.set_forecast(calm_until(65))
  alarm = director.orders(41, at_a1)
  expect schedule(alarm) == ["60 collect from A1"] and alarm.at_risk == ["Ana"]

  director.report_head_count("A1", 0)
  after = director.orders(42, at_a1)
  expect after.stops.is_empty() and after.at_risk.is_empty() and after.turbines["A1"] == :restart
}

test "a late report puts someone who's unaccounted for to work, and the count is still needed" {
  var director = report_lost()
  director.report_transfer(45, "Ana", :aboard, :on_turbine("A1"))
  orders = director.orders(45, at_a1)
  expect orders.notices["A1"] == Notice { pack_up_at: 445, collect_at: 465 }
  expect orders.head_counts == ["A1"]
}

test "the boat only goes back once for someone who's unaccounted for, and still needs the count" {
  var director = report_lost()
  _ = director.begin_stop(60, :collect("A1"))
  director.end_stop(70)
  director.set_forecast(calm_until(100))
  orders = director.orders(70, at_a1)
  expect orders.stops.is_empty() and orders.at_risk.is_empty()
  expect orders.head_counts == ["A1"] and orders.turbines["A1"] == :stay_halted
}

test "another drop-off has to leave time to go back for someone who's unaccounted for" {
  var director = report_lost()
  director.assign_job(40, "A2", ["Ben"], 60)
  director.report_halted("A2")
  director.set_forecast(calm_until(144))
  expect director.begin_stop(55, :drop_off("A2")) fails :no_time_to_collect
  director.set_forecast(calm_until(145))
  expect schedule(director.begin_stop(55, :drop_off("A2")))
    == ["80 collect from A1", "105 collect from A2"]
}

test "someone who's unaccounted for doesn't stop their team's work, and is named along with it" {
  var director = ready_at_a1(["Ana", "Ben"])
  drop_off_at_a1(edit director, ["Ana"])
  expect director.orders(40, at_a1).notices["A1"] == Notice { pack_up_at: 440, collect_at: 460 }
  director.set_forecast(calm_until(65))
  alarm = director.orders(40, at_a1)
  expect schedule(alarm) == ["60 collect from A1"] and alarm.at_risk == ["Ana", "Ben"]
}

test "someone who's unaccounted for does none of the job's work, and doesn't start it" {
  var director = report_lost()
  _ = director.orders(100, at_a1)
  director.report_head_count("A1", 0)
  expect schedule(director.orders(100, at_a1)) == ["100 drop off at A1", "530 collect from A1"]
  director.set_forecast([])
  expect director.orders(100, at_a1).turbines["A1"] == :restart
}

test "someone who's unaccounted for gets time to pack up, whatever an earlier notice said" {
  var director = report_lost()
  director.report_head_count("A1", 0)
  _ = director.begin_stop(100, :drop_off("A1"))
  director.end_stop(110)
  expect director.orders(110, at_a1).notices["A1"] == Notice { pack_up_at: 110, collect_at: 130 }
}

test "someone may be unaccounted for at two turbines, and any transfer of theirs settles both" {
  var director = report_lost()
  director.assign_job(40, "A2", ["Ana"], 60)
  director.report_halted("A2")
  _ = director.begin_stop(55, :drop_off("A2"))
  director.end_stop(65)
  director.set_forecast([])
  alarm = director.orders(65, at_a2)
  expect schedule(alarm) == ["80 collect from A1", "105 collect from A2"]
  expect alarm.at_risk == ["Ana"]

  director.report_transfer(66, "Ana", :aboard, :ashore)
  after = director.orders(66, at_a2)
  expect after.stops.is_empty() and after.at_risk.is_empty() and after.head_counts == ["A1", "A2"]
}

test "someone who's unaccounted for doesn't prevent a mark, and only a late transfer ends it" {
  var director = ready_at_a1()
  drop_off_at_a1(edit director, [])
  director.set_fit_to_run("A1", true)
  held = director.orders(40, at_a1)
  expect held.turbines["A1"] == :stay_halted and schedule(held) == ["60 collect from A1"]

  was_up = each(false, true)
  if was_up {
    director.report_transfer(45, "Ana", :aboard, :on_turbine("A1"))
    director.report_transfer(50, "Ana", :on_turbine("A1"), :aboard)
  }

  director.report_head_count("A1", 0)
  director.set_forecast(calm_until(100))
  expect director.orders(50, at_a1).turbines["A1"] == if was_up { :stay_halted } else { :restart }
}

test "going back for someone who's unaccounted for can put them over hours, until a count" {
  var director = ready_at_a1()
  drop_off_at_a1(edit director, [])
  director.set_shift_end("Ana", 99)
  late = director.orders(40, at_a1)
  expect schedule(late) == ["60 collect from A1"] and late.home_at == 100
  expect late.over_hours == ["Ana"] and late.at_risk.is_empty()

  director.report_head_count("A1", 0)
  after = director.orders(40, at_a1)
  expect after.stops.is_empty() and after.home_at == 70 and after.turbines["A1"] == :restart
  expect after.over_hours.is_empty() and after.at_risk.is_empty()
}
