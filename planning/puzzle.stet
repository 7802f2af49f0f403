// Boils the day down to the numbers that the planner needs, as they'll be once the stop that's
// under way has ended.

import /rules/day { Day }
import /rules/farm { Boat, Point }

// A turbine that the boat may have to visit.
pub data Site {
  turbine: Text,
  position: Point,
  // Those who are on it, or else the team that would be dropped off.
  people: List<Text>,
  // This is none if there's nobody to collect.
  shift: Shift?,
  minutes_left: Int = 0,
  // The other sites that need some of the same people.
  rivals: List<Size> = [],
}

// A team's stay on a turbine.
pub data Shift {
  // The soonest that it can be packed up.
  ready_at: Int,
  // When it can work from, if it can.
  works_from: Int? = none,
  // It isn't working now, and is only asked to start if that's worthwhile.
  is_idle: Bool = false,
  // It takes a stop that's only planned, and which is wasted if no work follows.
  is_planned: Bool = false,
}

// A place is numbered by its position in `sites`. After those come the harbor and the boat.
pub data Puzzle {
  sites: List<Site>,
  // The minutes from each place to each other.
  sailing: List<List<Int>>,
  // When the boat can set off.
  free_at: Int,
  window_end: Int,
  boat: Boat,
}

pub fn Puzzle.new(day: Day, boat_position: Point) -> Puzzle {
  var sites = List<Site>()
  for turbine, position in day.farm.turbines {
    if site_for(day, turbine, position) is some(site) { sites.push(site) }
  }

  rivals = sites.map(site => rivals_of(site, sites))
  for place, edit site in sites { site.rivals = rivals[place] }

  (start, free_at) = day.departure(boat_position)
  places = sites.map(site => site.position) + [day.farm.harbor, start]
  boat = day.farm.boat
  sailing = places.map(from => places.map(to => boat.sailing_minutes(from, to)))
  Puzzle { sites, sailing, free_at, window_end: day.window_end(), boat }
}

fn site_for(day: Day, turbine: Text, position: Point) -> Site? {
  people = day.roster.people_on(turbine)
  state = day.turbines[turbine]
  if people.is_empty() {
    job = try state.job
    is_team_ashore = job.team.any(name => day.roster.places[name] == :ashore)
    if job.minutes_left == 0 or is_team_ashore { return none }
    return Site { turbine, position, people: job.team, shift: none, minutes_left: job.minutes_left }
  }

  shift = Shift {
    ready_at: day.packing_from(turbine) + day.farm.boat.pack_up_minutes,
    works_from: day.now,
    is_idle: state.is_packing(day.now),
  }

  Site { turbine, position, people, shift, minutes_left: state.job?.minutes_left else 0 }
}

fn rivals_of(site: Site, sites: [Site]) -> List<Size> {
  var rivals = List<Size>()
  for place, other in sites {
    shares_people = other.people.any(name => site.people.has(name))
    if shares_people and other.turbine != site.turbine { rivals.push(place) }
  }

  rivals
}

pub fn Puzzle.start(self) -> Size { @sites.size + 1 }

// When the last collection should end.
pub fn Puzzle.deadline(self) -> Int { @window_end - @boat.margin_minutes }

pub fn Site.is_manned(self) -> Bool { @shift is not none }
