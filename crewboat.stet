// Directs a boat that leaves technicians on offshore wind turbines and fetches them again.

import ./rules/day { Day }
import ./rules/farm { Farm }
import ./rules/orders { Orders, note_orders, protects_everyone, write_orders }
import ./rules/problem { Problem }
import ./rules/roster { Place, Roster, find_repeat }
import ./rules/turbine { Job }
import ./rules/units { Minutes }

// Directs one boat. Tell it what happens, and ask it for orders.
pub type Director { day: Day }
  // Nobody's place changes, and nobody is added or lost, except by a reported transfer.
  claim every method except [report_transfer] { identical(@day.roster, old @day.roster) }

// Starts with the technicians ashore. Each keeps a seat all day, so there's always room to fetch
// them all.
export fn Director.new(farm: Farm, technicians: [Text]) -> Director fails Problem {
  claim if succeeds {
    every name in technicians { result.whereabouts().get(name) == :ashore }
  }

  claim if succeeds {
    every name, _ in result.whereabouts() { technicians.has(name) }
  }

  if technicians.size > farm.boat.seats { fail :too_few_seats }
  Director { day: Day.new(farm, Roster.new(technicians)) }
}

// Returns where each technician is.
export fn Director.whereabouts(self) -> Map<Text, Place> { @day.roster.places }

// Records that a technician has moved, whether or not that was ordered. `from` has to be where
// they're recorded now.
export fn Director.report_transfer(edit self, technician: Str, from: Place, to: Place)
    fails Problem {
  spec before = (old self).whereabouts()
  spec is_known = if to is :on_turbine(name) { (old @day).turbines.has(name) } else { true }

  claim succeeds == (before.get(technician) == from and is_known)
  claim if succeeds { @whereabouts().get(technician) == to } else { identical(self, old self) }
  claim every other: Text {
    other == technician or @whereabouts().get(other) == before.get(other)
  }

  if to is :on_turbine(name) and not @day.turbines.has(name) { fail :unknown_turbine(name) }
  @day.roster.transfer(technician, from, to)
  if to is :on_turbine(name) and edit @day.turbines[name].job is some(job) { job.is_started = true }
}

// Gives a turbine a job, which is `minutes` of work for `team`. If it already has one, this changes
// that job's team and the work that's left.
export fn Director.assign_job(edit self, turbine: Str, team: [Text], minutes: Minutes)
    fails Problem {
  if team.is_empty() { fail :empty_team }
  if find_repeat(team) is some(name) { fail :named_twice(name) }
  if team.first_where(name => not @day.roster.places.has(name)) is some(name) {
    fail :unknown_technician(name)
  }

  is_manned = @day.roster.is_anyone_on(turbine)
  edit state = @day.turbines.get(turbine) else fail :unknown_turbine(turbine)
  var job = state.job else Job { team: [], minutes_left: 0, is_started: is_manned }
  (job.team, job.minutes_left) = (copy team, minutes)
  state.job = job
}

// Records that a job is finished or called off, and that its turbine is fit to run.
export fn Director.close_job(edit self, turbine: Str) fails Problem {
  edit state = @day.turbines.get(turbine) else fail :unknown_turbine(turbine)
  if state.job is none { fail :no_job(turbine) }
  state.job = none
}

// Records that a turbine has come to a stop.
export fn Director.report_halted(edit self, turbine: Str) fails Problem {
  edit state = @day.turbines.get(turbine) else fail :unknown_turbine(turbine)
  state.rotor = :halted
}

// Records that a turbine is turning. They all are at first.
export fn Director.report_running(edit self, turbine: Str) fails Problem {
  edit state = @day.turbines.get(turbine) else fail :unknown_turbine(turbine)
  state.rotor = :running
}

// Returns what should happen next.
export fn Director.orders(edit self) -> Orders {
  claim protects_everyone(result.turbines, @day)

  orders = write_orders(@day)
  note_orders(edit @day, orders)
  orders
}
