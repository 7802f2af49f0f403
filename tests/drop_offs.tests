import /crewboat { Director }
import /rules/farm { Farm }
import ./fixtures { all_aboard, calm_until, miles_out, put_to_work, schedule, small_farm }

fn two_jobs() -> Director {
  var director = all_aboard()
  director.set_forecast(calm_until(600))
  director.assign_job(0, "A", ["Ana", "Ben"], 120)
  director.assign_job(0, "C", ["Cai"], 240)
  director
}

test "teams are dropped off on the way out, and each turbine halts just before" {
  var director = two_jobs()
  orders = director.orders(0, miles_out(0))
  expect schedule(orders)
    == ["60 drop off at A", "90 drop off at C", "210 collect from A", "360 collect from C"]

  expect orders.turbines.values() == [:halt_at(50), :keep_running, :halt_at(80)]
  expect orders.notices.is_empty()
  expect director.orders(50, miles_out(5)).turbines["A"] == :halt
}

test "a worse forecast cancels a drop-off and frees its turbine" {
  var director = two_jobs()
  expect director.orders(0, miles_out(0)).turbines["C"] == :halt_at(80)
  director.report_halted("C")
  expect director.orders(0, miles_out(0)).turbines["C"] == :stay_halted

  director.set_forecast(calm_until(170))
  orders = director.orders(10, miles_out(1))
  expect schedule(orders) == ["60 drop off at A", "130 collect from A"]
  expect orders.canceled_drop_offs == ["C"] and orders.turbines["C"] == :not_needed
  expect director.orders(10, miles_out(1)).canceled_drop_offs.is_empty()
}

test "a drop-off needs time for some useful work" {
  var director = two_jobs()
  director.set_forecast(calm_until(160))
  expect schedule(director.orders(0, miles_out(0))) == ["60 drop off at A", "120 collect from A"]
  director.set_forecast(calm_until(159))
  expect director.orders(0, miles_out(0)).stops.is_empty()

  // Less will do if it finishes the job.
  director.report_progress(0, "A", 5)
  expect schedule(director.orders(0, miles_out(0))) == ["60 drop off at A", "95 collect from A"]
}

test "a team with two jobs is collected from one before it goes to the other" {
  var director = all_aboard()
  director.set_forecast(calm_until(600))
  put_to_work(edit director, "A", ["Ana", "Ben"], 60)
  director.assign_job(0, "B", ["Ben", "Cai"], 60)
  expect schedule(director.orders(0, miles_out(6)))
    == ["80 collect from A", "100 drop off at B", "190 collect from B"]
}

test "a job waits while one of its team is ashore" {
  var director = two_jobs()
  director.report_transfer(0, "Ben", :aboard, :ashore)
  expect schedule(director.orders(0, miles_out(0))) == ["80 drop off at C", "350 collect from C"]
}

test "a job that has been started isn't given up for two new ones" {
  var director = all_aboard()
  director.set_forecast(calm_until(300))
  put_to_work(edit director, "A", ["Ana"], 240)
  director.assign_job(0, "B", ["Ana"], 30)
  director.assign_job(0, "C", ["Ana"], 30)
  expect schedule(director.orders(0, miles_out(6))) == ["260 collect from A"]
}

test "a job isn't done by whoever was on its turbine for the last one" {
  var director = all_aboard()
  director.set_forecast(calm_until(600))
  put_to_work(edit director, "A", ["Ana"], 10)
  director.close_job("A")
  director.assign_job(10, "A", ["Cai"], 200)
  expect schedule(director.orders(10, miles_out(6))) == ["30 collect from A"]

  // However late Ana is fetched, all of Cai's work is still to do.
  director.report_transfer(240, "Ana", :on_turbine("A"), :aboard)
  expect schedule(director.orders(240, miles_out(6))) == ["240 drop off at A", "470 collect from A"]
}

test "a drop-off that was to follow a collection there is listed when it's called off" {
  var director = all_aboard()
  director.set_forecast(calm_until(600))
  put_to_work(edit director, "A", ["Ana"], 200)
  expect schedule(director.begin_stop(10, :collect("A")))[0] == "40 drop off at A"

  director.set_forecast(calm_until(80))
  orders = director.orders(11, miles_out(6))
  expect orders.stops.is_empty() and orders.canceled_drop_offs == ["A"]
}

test "a drop-off doesn't count as made until its whole team is there" {
  var director = two_jobs()
  expect schedule(director.orders(0, miles_out(6))).has("0 drop off at A")
  people = each(["Dee"][..], ["Ana"][..], ["Ana", "Ben"][..])
  for name in people { director.report_transfer(0, name, :aboard, :on_turbine("A")) }
  expect director.orders(0, miles_out(6)).canceled_drop_offs.has("A") == (people.size == 1)
}

test "a long backlog is planned a day's work at a time, and doesn't leave another team idle" {
  turbines = Map.of(List.filled_by(27, at => "T{at}"), name => (name, miles_out(6)))
  var director = Director.new(Farm { ..small_farm(), turbines }, ["Ana", "Ben"])
  director.set_forecast(calm_until(100_000))
  for name in ["Ana", "Ben"] { director.report_transfer(0, name, :ashore, :aboard) }
  for at in 0..26 { director.assign_job(0, "T{at}", ["Ana"], 30 + at) }
  director.assign_job(0, "T26", ["Ben"], 300)

  first = director.orders(0, miles_out(6))
  expect turbines.keys().filter(name => first.turbines[name] == :keep_running) == ["T24", "T25"]

  // That leaves 24 jobs, counting Ben's.
  closed: List<Text> = ["T0", "T1", "T2"]
  for name in closed { director.close_job(name) }
  next = director.orders(0, miles_out(6))
  expect turbines.keys().filter(name => next.turbines[name] == :keep_running) == closed
}
