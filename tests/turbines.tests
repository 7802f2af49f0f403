import /crewboat { Director }
import /rules/halt { Command }
import ./fixtures { all_aboard, calm_until, miles_out, schedule }
import ./readme_farm {
  ana_up, at_a1, collect_ana, drop_off_at_a1, harbor, job_on_a1, nearing_a1, no_jobs,
}

fn command_for_a(edit director: Director) -> Command {
  director.orders(0, miles_out(0)).turbines["A"]
}

// Halts A on the director's orders, or else unasked, and returns the command that will free it.
fn halt_a(edit director: Director, is_ordered: Bool) -> Command {
  if is_ordered {
    director.report_transfer(0, "Fay", :aboard, :on_turbine("A"))
    expect command_for_a(edit director) == :halt
    director.report_transfer(0, "Fay", :on_turbine("A"), :aboard)
  }

  director.report_halted("A")
  if is_ordered { :restart } else { :not_needed }
}

test "a turbine restarts only when its job is closed and the last technician is off" {
  var director = all_aboard()
  director.assign_job(0, "A", ["Ana", "Ben"], 60)
  director.report_halted("A")
  for name in ["Ana", "Ben"] { director.report_transfer(0, name, :aboard, :on_turbine("A")) }
  director.close_job("A")
  director.report_transfer(0, "Ana", :on_turbine("A"), :aboard)
  expect command_for_a(edit director) == :stay_halted

  director.report_transfer(0, "Ben", :on_turbine("A"), :aboard)
  expect command_for_a(edit director) == :restart
  expect command_for_a(edit director) == :restart
  director.report_running("A")
  expect command_for_a(edit director) == :keep_running
}

test "a turbine whose job was cut short stays halted, even if the job is changed" {
  var director = all_aboard()
  director.assign_job(0, "A", ["Ana"], 60)
  director.report_halted("A")
  director.report_transfer(0, "Ana", :aboard, :on_turbine("A"))
  director.report_transfer(0, "Ana", :on_turbine("A"), :aboard)
  director.assign_job(0, "A", ["Ben"], 30)
  expect command_for_a(edit director) == :stay_halted
  director.close_job("A")
  expect command_for_a(edit director) == :restart
}

test "a job that's assigned while someone is on its turbine counts as started" {
  var director = all_aboard()
  director.report_halted("A")
  director.report_transfer(0, "Ana", :aboard, :on_turbine("A"))
  director.assign_job(0, "A", ["Ana"], 60)
  director.report_transfer(0, "Ana", :on_turbine("A"), :aboard)
  expect command_for_a(edit director) == :stay_halted
}

test "a turbine is halted if someone turns up on it" {
  var director = all_aboard()
  director.report_transfer(0, "Ana", :aboard, :on_turbine("A"))
  expect command_for_a(edit director) == :halt
}

test "a turbine that was cleared to restart isn't trusted to be still" {
  var director = all_aboard()
  release = halt_a(edit director, each(true, false))
  expect command_for_a(edit director) == release
  director.report_transfer(0, "Ana", :aboard, :on_turbine("A"))
  expect command_for_a(edit director) == :halt
}

test "a job needs a known turbine and a team of known technicians" {
  var director = all_aboard()
  expect director.assign_job(0, "Z", ["Ana"], 60) fails :unknown_turbine("Z")
  expect director.assign_job(0, "A", [], 60) fails :empty_team
  expect director.assign_job(0, "A", ["Ana", "Ana"], 60) fails :named_twice("Ana")
  expect director.assign_job(0, "A", ["Gus"], 60) fails :unknown_technician("Gus")
  expect director.close_job("A") fails :no_job("A")
}

test "a turbine stays halted until the boat has left its ladder, whatever the stop is for" {
  var director = all_aboard()
  director.set_forecast(calm_until(600))
  director.assign_job(0, "A", ["Ana"], 60)
  director.report_halted("A")
  _ = director.begin_stop(0, each(:drop_off("A"), :collect("A"), :deliver_parts("A")))
  director.close_job("A")
  expect command_for_a(edit director) == :stay_halted
  director.end_stop(0)
  director.report_head_count("A", 0)
  expect command_for_a(edit director) == :not_needed
}

test "a clearance to restart that was taken back is given again once the turbine isn't needed" {
  var director = all_aboard()
  release = halt_a(edit director, each(true, false))
  expect command_for_a(edit director) == release
  director.report_transfer(0, "Ana", :aboard, :on_turbine("A"))
  expect command_for_a(edit director) == :halt
  director.report_transfer(0, "Ana", :on_turbine("A"), :aboard)
  expect command_for_a(edit director) == release
}

test "a halt report doesn't undo a clearance to restart" {
  var director = all_aboard()
  release = halt_a(edit director, each(true, false))
  director.assign_job(0, "A", ["Ana"], 60)
  expect command_for_a(edit director) == release

  // The control room hasn't got to it yet, so the turbine still shows as halted.
  director.report_halted("A")
  director.set_forecast(calm_until(600))
  expect director.begin_stop(0, :drop_off("A")) fails :not_halted("A")

  expect director.orders(0, miles_out(6)).turbines["A"] == :halt
  director.report_halted("A")
  expect director.begin_stop(0, :drop_off("A")).turbines["A"] == :stay_halted
}

test "a turbine that someone else halted isn't restarted until it's visited and a job is closed" {
  var director = no_jobs()
  director.report_halted("A1")
  expect director.orders(0, harbor).turbines["A1"] == :not_needed

  director.assign_job(0, "A1", ["Ana"], 200)
  planned = director.orders(0, harbor)
  expect schedule(planned)[0] == "30 drop off at A1" and planned.turbines["A1"] == :halt

  director.report_halted("A1")
  director.set_forecast(calm_until(60))
  canceled = director.orders(5, harbor)
  expect canceled.canceled_drop_offs == ["A1"] and canceled.turbines["A1"] == :not_needed

  director.close_job("A1")
  expect director.orders(5, harbor).turbines["A1"] == :not_needed

  director.report_transfer(5, "Ben", :aboard, :on_turbine("A1"))
  director.report_transfer(5, "Ben", :on_turbine("A1"), :aboard)
  expect director.orders(5, harbor).turbines["A1"] == :not_needed
  director.assign_job(5, "A1", ["Ana"], 200)
  director.close_job("A1")
  expect director.orders(5, harbor).turbines["A1"] == :restart
}

test "a halt after a command to keep running is someone else's until the turbine runs again" {
  var director = all_aboard()
  expect command_for_a(edit director) == :keep_running
  director.report_halted("A")
  for _ in 0..2 { expect command_for_a(edit director) == :not_needed }
  director.report_running("A")
  expect command_for_a(edit director) == :keep_running
}

test "a command from before a turbine last ran doesn't account for a later halt" {
  var director = all_aboard()
  _ = halt_a(edit director, true)
  expect command_for_a(edit director) == :restart
  director.report_running("A")
  director.report_halted("A")
  expect command_for_a(edit director) == :not_needed
}

test "a turbine that trips while it waits for its drop-off isn't cleared to restart" {
  var director = no_jobs()
  director.assign_job(0, "A1", ["Ana"], 200)
  expect director.orders(0, harbor).turbines["A1"] == :halt_at(20)
  director.report_halted("A1")
  director.set_forecast(calm_until(60))
  expect director.orders(5, harbor).turbines["A1"] == :not_needed
}

test "a halt after a clearance to restart is someone else's" {
  var director = all_aboard()
  _ = halt_a(edit director, true)
  expect command_for_a(edit director) == :restart
  director.report_halted("A")
  expect command_for_a(edit director) == :not_needed
}

test "a halt that's reported again while the turbine is held is still the director's" {
  var director = all_aboard()
  _ = halt_a(edit director, true)
  director.report_transfer(0, "Ana", :aboard, :on_turbine("A"))
  expect command_for_a(edit director) == :stay_halted
  director.report_halted("A")
  director.report_transfer(0, "Ana", :on_turbine("A"), :aboard)
  expect command_for_a(edit director) == :restart
}

test "calling a job off doesn't restart a turbine that tripped" {
  var director = job_on_a1()
  director.report_halted("A1")
  expect director.orders(0, harbor).turbines["A1"] == :stay_halted
  director.close_job("A1")
  expect director.orders(1, harbor).turbines["A1"] == :not_needed
  director.report_running("A1")
  expect director.orders(2, harbor).turbines["A1"] == :keep_running
}

test "closing a job restarts a turbine that tripped once someone has been up" {
  var director = job_on_a1()
  director.report_halted("A1")
  expect director.orders(20, nearing_a1).turbines["A1"] == :stay_halted
  drop_off_at_a1(edit director, ["Ana"])
  expect director.orders(40, at_a1).turbines["A1"] == :stay_halted
  collect_ana(edit director, 460)

  // Hearing of the same halt again doesn't call for another visit.
  if each(false, true) {
    director.set_fit_to_run("A1", true)
    expect director.orders(470, at_a1).turbines["A1"] == :not_needed
    director.report_halted("A1")
  }

  director.close_job("A1")
  expect director.orders(470, at_a1).turbines["A1"] == :restart
}

test "a visit from before a turbine tripped doesn't show that it's fit to run" {
  var director = ana_up()
  director.set_forecast(calm_until(400))
  _ = director.orders(40, at_a1)
  director.request_parts(330, "A1", :harbor)
  _ = director.orders(330, at_a1)
  collect_ana(edit director, 350)
  director.set_fit_to_run("A1", true)
  expect director.orders(360, at_a1).turbines["A1"] == :restart

  director.report_running("A1")
  director.report_halted("A1")
  director.close_job("A1")
  expect director.orders(365, at_a1).turbines["A1"] == :not_needed
}

test "someone who's on a turbine when it trips has been on it since" {
  var director = job_on_a1()
  director.report_transfer(0, "Ana", :aboard, :on_turbine("A1"))
  director.report_halted("A1")
  director.report_transfer(0, "Ana", :on_turbine("A1"), :aboard)
  director.close_job("A1")
  expect director.orders(0, at_a1).turbines["A1"] == :restart
}

test "someone who was only unaccounted for on a turbine that tripped hasn't been on it" {
  var director = job_on_a1()
  director.report_halted("A1")
  expect director.orders(20, nearing_a1).turbines["A1"] == :stay_halted
  director.report_halted("A1")
  drop_off_at_a1(edit director, [])
  _ = director.orders(40, at_a1)
  _ = director.begin_stop(60, :collect("A1"))
  director.end_stop(70)
  director.report_head_count("A1", 0)
  director.close_job("A1")
  expect director.orders(70, at_a1).turbines["A1"] == :not_needed
}
