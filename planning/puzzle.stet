// Boils the day down to the numbers that the planner needs, as they'll be once the stop that's
// under way has ended.

import /rules/day { Day }
import /rules/farm { Boat, Point }
import /rules/shifts { due_home }

// A turbine that the boat may have to visit, to collect people or for some work, or both.
pub data Site {
  turbine: Text,
  position: Point,
  // This is none if there's nobody to collect.
  stay: Stay?,
  // How many may be on it, counting any who are being dropped off or are unaccounted for.
  people_to_fetch: Int,
  // This is none unless it has a job with minutes left, which can be planned now.
  work: Work? = none,
  is_started: Bool = false,
  // The other sites that need some of the same people.
  rivals: List<Size> = [],
}

pub data Work {
  minutes_left: Int,
  // Its parts have to be fetched from the harbor.
  needs_load: Bool,
}

// A team's stay on a turbine.
pub data Stay {
  // The soonest that it can be packed up.
  ready_at: Int,
  // When it can work from. This is none if it's waiting for parts, or has no job.
  works_from: Int? = none,
  // It isn't working now, and is only asked to start if that's worthwhile.
  is_idle: Bool = false,
  // It takes a stop that's only planned, and which is wasted if no work follows.
  is_planned: Bool = false,
}

// A place is numbered by its position in `sites`. After those come the harbor and the boat.
pub data Puzzle {
  sites: List<Site>,
  // Each site's stay again, since every route that's tried starts with a copy of them all.
  stays: List<Stay?>,
  positions: List<Point>,
  // The minutes from each place to each other.
  sailing: List<List<Int>>,
  // When the boat can set off.
  free_at: Int,
  window_end: Int,
  due_home: Int?,
  boat: Boat,
}

pub fn Puzzle.new(day: Day, boat_position: Point) -> Puzzle {
  var sites = List<Site>()
  for turbine, position in day.farm.turbines {
    if site_for(day, turbine, position) is some(site) { sites.push(site) }
  }

  needs = sites.map(site => people_needed(day, site))
  for place, edit site in sites { site.rivals = rivals_of(place, needs) }

  (start, free_at) = day.departure(boat_position)
  stays = sites.map(site => site.stay)
  positions = sites.map(site => site.position) + [day.farm.harbor, start]
  boat = day.farm.boat
  sailing = positions.map(from => positions.map(to => boat.sailing_minutes(from, to)))
  window_end = day.window_end()
  Puzzle { sites, stays, positions, sailing, free_at, window_end, due_home: due_home(day), boat }
}

fn site_for(day: Day, turbine: Text, position: Point) -> Site? {
  (stay, work) = (stay_on(day, turbine), work_at(day, turbine))
  if stay is none and work is none { return none }

  Site {
    turbine,
    position,
    stay,
    people_to_fetch: if stay is none { 0 } else { count_people(day, turbine) },
    work,
    is_started: day.turbines[turbine].job?.is_started == true or day.is_doing(:drop_off(turbine)),
  }
}

fn stay_on(day: Day, turbine: Text) -> Stay? {
  if not day.awaits_collection(turbine) { return none }

  works_from = resumes_at(day, turbine)
  pack_up = day.farm.boat.pack_up_minutes
  if day.under_way?.stop is some(stop) and stop.task == :drop_off(turbine) {
    Stay { ready_at: stop.end + pack_up, works_from }
  } else {
    is_idle = day.turbines[turbine].is_packing(day.now)
    Stay { ready_at: day.packing_from(turbine) + pack_up, works_from, is_idle }
  }
}

// Returns when a team on the turbine can get on with its job, unless it needs another delivery.
fn resumes_at(day: Day, turbine: Text) -> Int? {
  job = try day.turbines[turbine].job
  if job.has_parts_at_harbor { return none }
  if day.under_way?.stop is some(stop) and stop.task.visits(turbine) { return stop.end }
  if job.has_parts_aboard { none } else { day.now }
}

fn work_at(day: Day, turbine: Text) -> Work? {
  job = try day.turbines[turbine].job
  if job.minutes_left == 0 or not can_get_to_work(day, turbine, job.team) { return none }

  needs_load = job.has_parts_at_harbor and not day.is_doing(:load_parts)
  Work { minutes_left: job.minutes_left, needs_load }
}

// The team is going up, has someone up already, or could be dropped off. If only other people are
// on the turbine, it has to wait until they're fetched.
fn can_get_to_work(day: Day, turbine: Text, team: [Text]) -> Bool {
  if day.is_doing(:drop_off(turbine)) { return true }
  if day.awaits_collection(turbine) { return day.roster.has_any_on(turbine, team) }
  not day.is_halt_overdue(turbine) and team.all(name => day.roster.places[name] != :ashore)
}

// Returns those who are recorded on the turbine, and any team that's being dropped off there.
fn people_up(day: Day, turbine: Text) -> List<Text> {
  var people = day.roster.people_on(turbine)
  if day.is_doing(:drop_off(turbine)) and day.turbines[turbine].job is some(job) {
    for name in job.team { people.push_unique(name) }
  }

  people
}

fn count_people(day: Day, turbine: Text) -> Int {
  up = people_up(day, turbine)
  up.size + day.unaccounted.count(lost => lost.turbine == turbine and not up.has(lost.technician))
}

// Returns those who can be nowhere else during a stay at the site. Someone who's unaccounted for is
// still free for other jobs, since their place is as recorded.
fn people_needed(day: Day, site: Site) -> List<Text> {
  if site.awaits_collection() { people_up(day, site.turbine) } else { day.job(site.turbine).team }
}

// `needs` has the people that each site needs.
fn rivals_of(place: Size, needs: [List<Text>]) -> List<Size> {
  var rivals = List<Size>()
  for other, people in needs {
    if other != place and people.any(name => needs[place].has(name)) { rivals.push(other) }
  }

  rivals
}

pub fn Puzzle.harbor(self) -> Size { @sites.size }

pub fn Puzzle.start(self) -> Size { @sites.size + 1 }

// When the last collection should end, to keep the weather margin.
pub fn Puzzle.weather_deadline(self) -> Int { @window_end - @boat.margin_minutes }

// When a stop at `place` has to end, to keep the margin and still get home when due.
pub fn Puzzle.deadline(self, place: Size) -> Int {
  due = @due_home else return @weather_deadline()
  min(@weather_deadline(), due - @sailing[place][@harbor()])
}

pub fn Site.awaits_collection(self) -> Bool { @stay is not none }

pub fn Site.needs_load(self) -> Bool { @work is some(work) and work.needs_load }

pub fn Site.needs_delivery(self) -> Bool {
  @work is not none and @stay is some(stay) and stay.works_from is none
}
