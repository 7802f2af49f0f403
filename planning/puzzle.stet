// Boils the day down to the numbers that the planner needs, as they'll be once the stop that's
// under way has ended.

import /rules/day { Day }
import /rules/farm { Boat, Point }
import /rules/shifts { due_home }

// A turbine that the boat may have to visit.
pub data Site {
  turbine: Text,
  position: Point,
  // Those who are recorded on it, or else the team that would be dropped off.
  people: List<Text>,
  // How many others may be on it. They're still free for other jobs, since their places are as
  // recorded.
  unaccounted: Size = 0,
  // This is none if there's nobody to collect.
  stay: Stay?,
  minutes_left: Int = 0,
  is_started: Bool = false,
  // The job's parts have to be fetched from the harbor.
  needs_load: Bool = false,
  // The other sites that need some of the same people.
  rivals: List<Size> = [],
}

// A team's stay on a turbine.
pub data Stay {
  // The soonest that it can be packed up.
  ready_at: Int,
  // When it can work from. This is none if it's waiting for parts, or has no job.
  works_from: Int? = none,
  // It isn't working now, and is only asked to start if that's worthwhile.
  is_idle: Bool = false,
  // It takes a stop that's only planned, and which is wasted if no work follows.
  is_planned: Bool = false,
}

// A place is numbered by its position in `sites`. After those come the harbor and the boat.
pub data Puzzle {
  sites: List<Site>,
  positions: List<Point>,
  // The minutes from each place to each other.
  sailing: List<List<Int>>,
  // When the boat can set off.
  free_at: Int,
  window_end: Int,
  due_home: Int?,
  boat: Boat,
}

pub fn Puzzle.new(day: Day, boat_position: Point) -> Puzzle {
  var sites = List<Site>()
  for turbine, position in day.farm.turbines {
    if site_for(day, turbine, position) is some(site) { sites.push(site) }
  }

  rivals = sites.map(site => rivals_of(site, sites))
  for place, edit site in sites { site.rivals = rivals[place] }

  (start, free_at) = day.departure(boat_position)
  positions = sites.map(site => site.position) + [day.farm.harbor, start]
  boat = day.farm.boat
  sailing = positions.map(from => positions.map(to => boat.sailing_minutes(from, to)))
  window_end = day.window_end()
  Puzzle { sites, positions, sailing, free_at, window_end, due_home: due_home(day), boat }
}

fn site_for(day: Day, turbine: Text, position: Point) -> Site? {
  state = day.turbines[turbine]
  team = state.job?.team else []
  var site = Site {
    turbine,
    position,
    people: day.roster.people_on(turbine),
    stay: none,
    minutes_left: state.job?.minutes_left else 0,
    is_started: (state.job?.is_started else false) or day.is_doing(:drop_off(turbine)),
    needs_load: (state.job?.has_parts_at_harbor else false) and not day.is_doing(:load_parts),
  }

  works_from = resumes_at(day, turbine)
  pack_up = day.farm.boat.pack_up_minutes
  if day.under_way?.stop is some(stop) and stop.task == :drop_off(turbine) {
    for name in team { site.people.push_unique(name) }
    site.stay = Stay { ready_at: stop.end + pack_up, works_from }
  } else if day.has_anyone_to_fetch(turbine) and not day.is_doing(:collect(turbine)) {
    ready_at = day.packing_from(turbine) + pack_up
    site.stay = Stay { ready_at, works_from, is_idle: state.is_packing(day.now) }

    // The job can't be planned until those who aren't on its team have been fetched.
    if not day.roster.has_any_on(turbine, team) { site.minutes_left = 0 }
  } else {
    is_team_ashore = team.any(name => day.roster.places[name] == :ashore)
    if site.minutes_left == 0 or is_team_ashore or day.is_halt_overdue(turbine) { return none }
    site.people = team
  }

  site.unaccounted =
    day.unaccounted.count(lost => lost.turbine == turbine and not site.people.has(lost.technician))
  site
}

// Returns when a team on the turbine can get on with its job, unless it needs another delivery.
fn resumes_at(day: Day, turbine: Text) -> Int? {
  job = try day.turbines[turbine].job
  if job.has_parts_at_harbor { return none }
  if day.under_way?.stop is some(stop) and stop.task.visits(turbine) { return stop.end }
  if job.has_parts_aboard { none } else { day.now }
}

fn rivals_of(site: Site, sites: [Site]) -> List<Size> {
  var rivals = List<Size>()
  for place, other in sites {
    shares_people = other.people.any(name => site.people.has(name))
    if shares_people and other.turbine != site.turbine { rivals.push(place) }
  }

  rivals
}

pub fn Puzzle.harbor(self) -> Size { @sites.size }

pub fn Puzzle.start(self) -> Size { @sites.size + 1 }

// When the last collection should end, to keep the weather margin.
pub fn Puzzle.weather_deadline(self) -> Int { @window_end - @boat.margin_minutes }

// When a stop at `place` has to end, to keep the margin and still get home when due.
pub fn Puzzle.deadline(self, place: Size) -> Int {
  due = @due_home else return @weather_deadline()
  min(@weather_deadline(), due - @sailing[place][@harbor()])
}

pub fn Site.awaits_collection(self) -> Bool { @stay is not none }

pub fn Site.people_to_fetch(self) -> Int { @people.size + @unaccounted }

pub fn Site.needs_delivery(self) -> Bool {
  @minutes_left > 0 and @stay is some(stay) and stay.works_from is none
}
