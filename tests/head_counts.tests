import /crewboat { Director }
import ./fixtures { calm_until }
import ./readme_farm { at_a1, drop_off_at_a1, ready_at_a1 }

fn ready_for_two() -> Director { ready_at_a1(["Ana", "Ben"], 200) }

fn expect_head_count(edit director: Director, now: Int) {
  orders = director.orders(now, at_a1)
  expect orders.head_counts == ["A1"] and orders.turbines["A1"] == :stay_halted
}

fn expect_restart(edit director: Director, now: Int) {
  orders = director.orders(now, at_a1)
  expect orders.head_counts.is_empty() and orders.turbines["A1"] == :restart
}

test "a turbine stays halted after a drop-off with no transfer recorded" {
  var director = ready_for_two()
  _ = director.begin_stop(30, :drop_off("A1"))
  expect director.report_transfer(35, "Anna", :aboard, :on_turbine("A1")) fails _
  director.end_stop(40)
  director.set_forecast(calm_until(100))
  expect_head_count(edit director, 41)

  expect director.report_head_count("A1", 1) fails :wrong_head_count("A1", 0)
  expect director.report_head_count("Z", 0) fails :unknown_turbine("Z")
  expect_head_count(edit director, 41)
  director.report_head_count("A1", 0)
  expect_restart(edit director, 41)
}

test "collecting the rest of the team and closing the job doesn't show that a turbine is empty" {
  var director = ready_for_two()
  drop_off_at_a1(edit director, ["Ana"])
  _ = director.begin_stop(240, :collect("A1"))
  director.report_transfer(265, "Ana", :on_turbine("A1"), :aboard)
  director.end_stop(270)
  director.close_job("A1")
  expect_head_count(edit director, 270)
  director.report_head_count("A1", 0)
  expect_restart(edit director, 270)
}

test "a late transfer or another drop-off doesn't stand in for a head count" {
  var director = ready_for_two()
  drop_off_at_a1(edit director, [])
  drop_off_at_a1(edit director, ["Ana", "Ben"], start: 41)
  expect_head_count(edit director, 51)
  director.report_head_count("A1", 2)
  expect director.orders(51, at_a1).head_counts.is_empty()
}

test "a drop-off is judged by the team that it was cleared for, whatever becomes of the job" {
  var director = ready_for_two()
  _ = director.begin_stop(30, :drop_off("A1"))
  people = each(["Ana", "Ben"][..], ["Ana", "Cai"][..], ["Cai"][..])
  match each(0..3) {
    0 => director.assign_job(31, "A1", ["Cai"], 200)
    1 => director.close_job("A1")
    else => {}
  }

  for name in people {
    director.report_transfer(35, name, :aboard, :on_turbine("A1"))
  }

  expect director.orders(35, at_a1).head_counts.is_empty()
  director.end_stop(40)
  expect director.orders(40, at_a1).head_counts.is_empty() == people.has("Ben")
}

test "a count that's made before the drop-off ends doesn't settle it" {
  var director = ready_for_two()
  _ = director.begin_stop(30, :drop_off("A1"))
  director.report_head_count("A1", 0)
  director.end_stop(40)
  expect_head_count(edit director, 40)
}
