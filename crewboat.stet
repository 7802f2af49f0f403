// Directs a boat that leaves technicians on offshore wind turbines and fetches them again.

import ./rules/farm { Farm }
import ./rules/problem { Problem }
import ./rules/roster { Place, Roster }

// Directs one boat. Tell it what happens, and ask it for orders.
pub type Director { farm: Farm, roster: Roster }

// Starts with the technicians ashore. Each keeps a seat all day, so there's always room to fetch
// them all.
export fn Director.new(farm: Farm, technicians: [Text]) -> Director fails Problem {
  claim if succeeds {
    every name in technicians { result.whereabouts().get(name) == :ashore }
  }

  claim if succeeds {
    every name, _ in result.whereabouts() { technicians.has(name) }
  }

  if technicians.size > farm.boat.seats { fail :too_few_seats }
  Director { farm, roster: Roster.new(technicians) }
}

// Returns where each technician is.
export fn Director.whereabouts(self) -> Map<Text, Place> { @roster.places }

// Records that a technician has moved, whether or not that was ordered. `from` has to be where
// they're recorded now.
export fn Director.report_transfer(edit self, technician: Str, from: Place, to: Place)
    fails Problem {
  spec before = (old self).whereabouts()
  spec is_known = if to is :on_turbine(name) { (old @farm).turbines.has(name) } else { true }

  claim succeeds == (before.get(technician) == from and is_known)
  claim if succeeds { @whereabouts().get(technician) == to } else { identical(self, old self) }
  claim every other: Text {
    other == technician or @whereabouts().get(other) == before.get(other)
  }

  if to is :on_turbine(name) and not @farm.turbines.has(name) { fail :unknown_turbine(name) }
  @roster.transfer(technician, from, to)
}
