// Refuses a call that names something unknown, or a drop-off that isn't ready.

part of day

pub fn Day.check_turbine(self, turbine: Str) fails Problem {
  if not @turbines.has(turbine) { fail :unknown_turbine(turbine) }
}

pub fn Day.check_job(self, turbine: Str) fails Problem {
  @check_turbine(turbine)
  if @turbines[turbine].job is none { fail :no_job(turbine) }
}

// Checks all that a drop-off needs, apart from the weather.
pub fn Day.check_drop_off(self, turbine: Str) fails Problem {
  claim every name: Text {
    if succeeds and name == turbine { is_halted(self, name) and is_team_at_hand(self, name) }
  }

  @check_job(turbine)
  if @turbines[turbine].halt.rotor != :halted { fail :not_halted(turbine) }
  for name in @job(turbine).team {
    place = @roster.places[name]
    if place != :aboard and place != :on_turbine(turbine) { fail :recorded_elsewhere(name, place) }
  }
}
