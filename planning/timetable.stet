// Puts times on a route. Each team works until its job is done, or for as long as the rest of the
// route leaves it.

import ./puzzle { Puzzle, Shift }

pub type Action = collect

pub data Step { action: Action, place: Size }

pub data Timetable {
  route: List<Step>,
  // When each step starts.
  starts: List<Int> = [],
  // The sites whose teams get some more work done.
  working: List<Size> = [],
}

pub fn time_route(puzzle: Puzzle, take route: List<Step>) -> Timetable {
  latest = latest_starts(puzzle, route)
  var timetable = Timetable { route: [] }
  var here = puzzle.start(), clock = puzzle.free_at
  for at, step in route {
    site = puzzle.sites[step.place]
    arrival = clock + puzzle.sailing[here][step.place]
    shift = site.shift else panic("only manned sites are collected")
    (start, work) = end_shift(puzzle, shift, site.minutes_left, arrival, latest[at])
    if work > 0 { timetable.working.push(step.place) }
    timetable.starts.push(start)
    (here, clock) = (step.place, start + puzzle.boat.stop_minutes)
  }

  timetable.route = route
  timetable
}

// Returns the latest that each step can start, if the route is to end by the deadline.
fn latest_starts(puzzle: Puzzle, route: [Step]) -> List<Int> {
  var latest = List.filled(route.size, 0), ends_by = puzzle.deadline()
  for at, step in reverse route {
    latest[at] = ends_by - puzzle.boat.stop_minutes
    if at > 0 {
      ends_by = latest[at] - puzzle.sailing[route[at - 1].place][step.place]
    }
  }

  latest
}

// Returns when a team's collection starts, and the minutes of work that it does before then.
fn end_shift(
  puzzle: Puzzle,
  shift: Shift,
  minutes_left: Int,
  arrival: Int,
  latest: Int,
) -> (Int, Int) {
  soonest = max(arrival, shift.ready_at)
  works_from = shift.works_from else return (soonest, 0)
  pack_up = puzzle.boat.pack_up_minutes
  start = max(soonest, min(works_from + minutes_left + pack_up, latest))
  work = (start - pack_up - works_from).clamp(0, minutes_left)
  if work == 0 or (shift.is_idle and not is_worthwhile(puzzle, work, minutes_left)) {
    return (soonest, 0)
  }

  (start, work)
}

fn is_worthwhile(puzzle: Puzzle, work: Int, minutes_left: Int) -> Bool {
  work >= min(minutes_left, puzzle.boat.least_work_minutes)
}
