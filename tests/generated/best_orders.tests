// Finds the best that any order of collection could do, by trying them all.

import ./model { Model, miles_to, turbine_of }

pub data Team { miles: Int, size: Int, ready_at: Int }

// Returns the teams that will be out once the stop under way has ended. One that's being dropped
// off counts as at least one person, since someone may be on the ladder.
pub fn waiting_teams(model: Model) -> List<Team> {
  model.turbines.keys().filter_map(turbine => {
    (miles, people) = (miles_to(turbine), model.people_to_fetch(turbine))
    if model.task() == :drop_off(turbine) {
      size = Set.of(people + model.team(turbine)).size
      return Team { miles, size: max(size, 1), ready_at: model.departure().1 + 20 }
    }

    if people.is_empty() or model.task() == :collect(turbine) { return none }
    Team { miles, size: people.size, ready_at: model.packed_at(turbine) }
  })
}

// Tries every order of collection, and returns the fewest people that any leaves past the deadline.
pub fn fewest_late(teams: [Team], miles: Int, clock: Int, deadline: Int) -> Int {
  late_by_first_team = teams.map(first => {
    ends_at = max(clock + (first.miles - miles).abs() * 10, first.ready_at) + 10
    rest = fewest_late(teams.filter(team => team != first), first.miles, ends_at, deadline)
    if ends_at > deadline { rest + first.size } else { rest }
  })

  late_by_first_team.min() else 0
}

pub fn has_way_back(model: Model) -> Bool {
  (miles, clock) = model.departure()
  deadline = model.calm_until - 30
  is_stop_in_time = turbine_of(model.task()) is none or clock <= deadline
  is_stop_in_time and fewest_late(waiting_teams(model), miles, clock, deadline) == 0
}

// Tries every order of collection, and returns the soonest that any which meets the deadline is
// home.
fn soonest_home(teams: [Team], miles: Int, clock: Int, deadline: Int) -> Int? {
  if teams.is_empty() { return clock + miles * 10 }
  home_by_first_team = teams.filter_map(first => {
    ends_at = max(clock + (first.miles - miles).abs() * 10, first.ready_at) + 10
    if ends_at > deadline { return none }
    soonest_home(teams.filter(team => team != first), first.miles, ends_at, deadline)
  })

  home_by_first_team.min()
}

// Returns none if no order of collection keeps the margin.
pub fn soonest_way_home(model: Model) -> Int? {
  if not has_way_back(model) { return none }
  (miles, clock) = model.departure()
  soonest_home(waiting_teams(model), miles, clock, model.calm_until - 30)
}

pub fn has_way_home(model: Model) -> Bool {
  soonest_way_home(model) is some(soonest) and model.open_shifts().all(((_, end)) => soonest <= end)
}
