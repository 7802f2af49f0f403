import ./fixtures { at_a1, calm_until, landing_at_a1 }

test "a turbine stays halted after a drop-off with no transfer recorded" {
  var director = landing_at_a1()
  expect director.report_transfer(35, "Anna", :aboard, :on_turbine("A1")) fails _
  director.end_stop(40)
  director.set_forecast(calm_until(100))
  expect director.orders(41, at_a1).turbines["A1"] == :stay_halted
}

test "collecting the rest of the team and closing the job doesn't show that a turbine is empty" {
  var director = landing_at_a1()
  director.report_transfer(35, "Ana", :aboard, :on_turbine("A1"))
  director.end_stop(40)
  _ = director.begin_stop(240, :collect("A1"))
  director.report_transfer(265, "Ana", :on_turbine("A1"), :aboard)
  director.end_stop(270)
  director.close_job("A1")
  expect director.orders(270, at_a1).turbines["A1"] == :stay_halted
}
