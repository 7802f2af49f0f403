// Puts times on a route. Each team works until its job is done, or for as long as the rest of the
// route leaves it.

import ./puzzle { Puzzle, Stay, Site }

pub type Action = drop_off | collect | deliver | load

pub data Step { action: Action, place: Size }

// More is better, and the first field matters most.
pub data Score {
  // A job that has been started may keep its turbine halted, so it isn't given up for new ones.
  started_jobs_finished: Int = 0,
  new_jobs_finished: Int = 0,
  minutes_worked: Int = 0,
  // This falls with each minute that the boat sails or a team is still to be collected.
  promptness: Int = 0,
}

pub Score is Ordered

pub data Timetable {
  route: List<Step> = [],
  // When each step starts.
  starts: List<Int> = [],
  // The sites whose teams get some more work done.
  working: List<Size> = [],
  // The last step keeps the weather margin, and leaves time to get home when due.
  is_on_time: Bool = true,
  score: Score = Score {},
}

// Returns none if a step can't be taken where it stands, or isn't worth taking.
pub fn time_route(puzzle: Puzzle, route: [Step]) -> Timetable? {
  latest = latest_starts(puzzle, route)
  var timetable = Timetable { route: copy route }
  var stays = copy puzzle.stays
  var here = puzzle.start(), clock = puzzle.free_at, is_loaded = false
  for at, step in route {
    sailing = puzzle.sailing[here][step.place]
    var start = clock + sailing
    match step.action {
      :load => is_loaded = true
      :drop_off | :deliver => {
        site = puzzle.sites[step.place]
        if site.needs_load() and not is_loaded { return none }
        if site.rivals.any(rival => stays[rival] is not none) { return none }
        stays[step.place] = new_stay(puzzle, start + puzzle.boat.stop_minutes)
      }
      :collect => {
        site = puzzle.sites[step.place]
        stay = try stays[step.place].take()
        (collects_at, worked) = end_stay(puzzle, stay, site, start, latest[at])
        if worked == 0 and stay.is_planned { return none }
        if worked > 0 { timetable.count_work(step.place, site, worked) }
        timetable.score.promptness -= collects_at
        start = collects_at
      }
    }

    timetable.score.promptness -= sailing
    timetable.starts.push(start)
    (here, clock) = (step.place, start + puzzle.boat.stop_minutes)
  }

  timetable.is_on_time = route.is_empty() or clock <= puzzle.deadline(here)
  timetable
}

fn Timetable.count_work(edit self, place: Size, site: Site, worked: Int) {
  @working.push(place)
  @score.minutes_worked += worked
  if worked != site.work?.minutes_left { return }
  if site.is_started { @score.started_jobs_finished += 1 } else { @score.new_jobs_finished += 1 }
}

fn new_stay(puzzle: Puzzle, from: Int) -> Stay {
  ready_at = from + puzzle.boat.pack_up_minutes
  Stay { ready_at, works_from: from, is_idle: true, is_planned: true }
}

// Returns the latest that each step can start, if the route is to end by the deadline.
fn latest_starts(puzzle: Puzzle, route: [Step]) -> List<Int> {
  last = route.last() else return []
  var latest = List.filled(route.size, 0), ends_by = puzzle.deadline(last.place)
  for at, step in reverse route {
    latest[at] = ends_by - puzzle.boat.stop_minutes
    if at > 0 {
      ends_by = latest[at] - puzzle.sailing[route[at - 1].place][step.place]
    }
  }

  latest
}

// Returns when a team's collection starts, and the minutes of work that it does before then.
fn end_stay(puzzle: Puzzle, stay: Stay, site: Site, arrival: Int, latest: Int) -> (Int, Int) {
  soonest = max(arrival, stay.ready_at)
  minutes_left = site.work?.minutes_left else return (soonest, 0)
  works_from = stay.works_from else return (soonest, 0)
  pack_up = puzzle.boat.pack_up_minutes
  start = max(soonest, min(works_from + minutes_left + pack_up, latest))
  worked = (start - pack_up - works_from).clamp(0, minutes_left)
  if worked == 0 or (stay.is_idle and not is_worthwhile(puzzle, worked, minutes_left)) {
    return (soonest, 0)
  }

  (start, worked)
}

fn is_worthwhile(puzzle: Puzzle, worked: Int, minutes_left: Int) -> Bool {
  worked >= min(minutes_left, puzzle.boat.least_work_minutes)
}
