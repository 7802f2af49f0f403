// Jobs that are marked as fit to run, so that their turbines needn't stay halted overnight.

import /crewboat { Director }
import /rules/halt { Command }
import /rules/weather { SeaState }
import ./fixtures { calm_until, schedule }
import ./readme_farm {
  ana_up, at_a1, collect_ana, drop_off_at_a1, halt_a1, harbor, job_on_a1, nearing_a1,
}

// Ana's job on A1 is too long for the calm.
fn too_long_a_job() -> Director { job_on_a1(minutes: 600, calm: 400) }

// The boat is at A1.
fn command_at(edit director: Director, now: Int) -> Command {
  director.orders(now, at_a1).turbines["A1"]
}

// This ends at 370, with 300 minutes of work left.
fn work_first_day(edit director: Director) {
  drop_off_at_a1(edit director, ["Ana"])
  expect director.orders(40, at_a1).notices["A1"].pack_up_at == 340
  collect_ana(edit director, 360)
}

fn cut_short() -> Director {
  var director = too_long_a_job()
  halt_a1(edit director)
  work_first_day(edit director)
  director
}

fn running_overnight() -> Director {
  var director = cut_short()
  director.set_fit_to_run("A1", true)
  expect command_at(edit director, 370) == :restart
  director.report_running("A1")
  expect command_at(edit director, 375) == :keep_running
  director
}

fn calm_next_day(until: Int) -> List<SeaState> { [SeaState { from: 1440, until, waves: 100 }] }

test "a job that's cut short holds its turbine halted until it's marked" {
  var director = cut_short()
  held = director.orders(370, at_a1)
  expect held.stops.is_empty() and held.turbines["A1"] == :stay_halted
  director.set_fit_to_run("A1", true)
  expect command_at(edit director, 370) == :restart
  director.report_running("A1")
  expect command_at(edit director, 375) == :keep_running
}

test "a marked turbine runs until its next drop-off, and then needs a new mark" {
  var director = running_overnight()
  director.set_forecast(calm_next_day(2400))
  leaving = director.orders(1440, harbor)
  expect schedule(leaving) == ["1470 drop off at A1", "1800 collect from A1"]
  expect leaving.turbines["A1"] == :halt_at(1460)
  nearing = director.orders(1460, nearing_a1)
  expect nearing.stops == leaving.stops and nearing.turbines["A1"] == :halt

  director.report_halted("A1")
  drop_off_at_a1(edit director, ["Ana"], start: 1470)
  director.set_forecast(calm_next_day(1600))
  expect director.orders(1480, at_a1).notices["A1"].pack_up_at == 1540
  collect_ana(edit director, 1560)
  expect command_at(edit director, 1570) == :stay_halted
  director.set_fit_to_run("A1", true)
  expect command_at(edit director, 1570) == :restart
}

test "a mark outlasts a new estimate, and its turbine is halted once it's cleared" {
  var director = running_overnight()
  director.report_progress(375, "A1", 200)
  expect command_at(edit director, 375) == :keep_running
  director.set_fit_to_run("A1", false)
  expect command_at(edit director, 380) == :halt
}

test "a marked turbine stays halted for as long as a drop-off is planned there" {
  var director = cut_short()
  director.set_forecast(calm_until(2000))
  director.set_fit_to_run("A1", true)
  planned = director.orders(370, at_a1)
  expect schedule(planned) == ["370 drop off at A1", "700 collect from A1"]
  expect planned.turbines["A1"] == :stay_halted

  director.set_shift_end("Ana", 400)
  canceled = director.orders(370, at_a1)
  expect canceled.stops.is_empty() and canceled.canceled_drop_offs == ["A1"]
  expect canceled.turbines["A1"] == :restart
}

test "a mark doesn't speak for someone else's halt" {
  var director = too_long_a_job()
  director.report_halted("A1")
  expect director.orders(0, harbor).turbines["A1"] == :stay_halted
  work_first_day(edit director)
  director.set_fit_to_run("A1", true)
  expect command_at(edit director, 370) == :not_needed
  director.close_job("A1")
  expect command_at(edit director, 370) == :restart
}

test "a marked job keeps its parts, and its place ahead of new jobs" {
  var director = cut_short()
  director.request_parts(370, "A1", :harbor)
  director.set_fit_to_run("A1", true)
  expect command_at(edit director, 370) == :restart
  director.report_running("A1")

  director.assign_job(1440, "A2", ["Ana"], 290)
  director.set_forecast(calm_next_day(1850))
  orders = director.orders(1440, harbor)
  expect schedule(orders) == ["1440 load parts", "1480 drop off at A1", "1810 collect from A1"]
  expect orders.turbines["A1"] == :halt_at(1470)
}

test "a mark needs a known turbine with an open job, whoever is on it" {
  var director = too_long_a_job()
  if each(true, false) {
    director.report_transfer(0, "Ana", :aboard, :on_turbine("A2"))
  }

  is_fit = each(true, false)
  expect director.set_fit_to_run("A9", is_fit) fails :unknown_turbine("A9")
  expect director.set_fit_to_run("A2", is_fit) fails :no_job("A2")
}

test "a mark from before the team went up doesn't count" {
  var director = too_long_a_job()
  director.set_fit_to_run("A1", true)
  halt_a1(edit director)
  work_first_day(edit director)
  expect command_at(edit director, 370) == :stay_halted
}

test "marking twice, or clearing when there's no mark, changes nothing" {
  (before, is_fit) = each((running_overnight(), true), (cut_short(), false))
  var director = copy before
  director.set_fit_to_run("A1", is_fit)
  expect director == before
}

test "a mark that's given as soon as the team is off waits for the boat to leave" {
  var director = too_long_a_job()
  halt_a1(edit director)
  drop_off_at_a1(edit director, ["Ana"])
  expect command_at(edit director, 40) == :stay_halted
  _ = director.begin_stop(360, :collect("A1"))
  director.report_transfer(365, "Ana", :on_turbine("A1"), :aboard)
  director.set_fit_to_run("A1", true)
  expect command_at(edit director, 365) == :stay_halted
  director.end_stop(370)
  expect command_at(edit director, 370) == :restart
}

test "a mark outlasts a drop-off that nobody made, but waits for the head count" {
  var director = cut_short()
  director.set_fit_to_run("A1", true)
  director.set_forecast(calm_until(2000))
  _ = director.begin_stop(370, :drop_off("A1"))
  director.set_forecast(calm_until(400))
  director.end_stop(380)
  expect command_at(edit director, 380) == :stay_halted
  director.report_head_count("A1", 0)
  expect command_at(edit director, 380) == :restart
}

test "a mark ends with a visit that wasn't ordered, even one that's keyed in late" {
  var director = running_overnight()
  director.report_transfer(100, "Ana", :aboard, :on_turbine("A1"))
  director.report_transfer(101, "Ana", :on_turbine("A1"), :aboard)
  expect command_at(edit director, 380) == :halt
}

test "a mark outlasts a change to its job, but isn't passed on to the next job" {
  var director = running_overnight()
  director.assign_job(375, "A1", ["Ana"], 90)
  director.request_parts(375, "A1", :boat)
  expect command_at(edit director, 375) == :keep_running

  director.close_job("A1")
  director.assign_job(375, "A1", ["Ana"], 90)
  var cleared = copy director
  cleared.set_fit_to_run("A1", false)
  expect director == cleared
}

test "a job can't be marked while its team is up and may do more" {
  var director = ana_up()
  director.set_forecast(calm_until(400))
  expect director.set_fit_to_run("A1", true) fails :still_manned("A1")
  director.set_fit_to_run("A1", false)
  _ = director.orders(40, at_a1)
  director.request_parts(330, "A1", :harbor)
  expect schedule(director.orders(330, at_a1)) == ["350 collect from A1"]
  collect_ana(edit director, 350)
  expect command_at(edit director, 360) == :stay_halted
  director.set_fit_to_run("A1", true)
  expect command_at(edit director, 360) == :restart
}
