// Chooses the boat's stops.

import /rules/day { Day }
import /rules/farm { Point }
import /rules/stop { Plan, Stop, Task }
import ./puzzle { Puzzle }
import ./recall { recall_order }
import ./timetable { Step, Timetable, time_route }

// `previous` is the last plan's tasks, whose order is kept unless there's a better one.
pub fn choose_plan(day: Day, boat: Point, previous: [Task]) -> Plan {
  puzzle = Puzzle.new(day, boat)
  order = recall_order(puzzle, carry_over(puzzle, previous).map(step => step.place))
  plan_of(puzzle, time_route(puzzle, order.map(place => Step { action: :collect, place })))
}

// Returns the steps of the previous plan that still apply, and then any collections that it lacks.
fn carry_over(puzzle: Puzzle, previous: [Task]) -> List<Step> {
  var route = previous.filter_map(task => step_for(puzzle, task))
  for place, site in puzzle.sites {
    if site.is_manned() { route.push_unique(Step { action: :collect, place }) }
  }

  route
}

fn step_for(puzzle: Puzzle, task: Task) -> Step? {
  :collect(turbine) = task else return none
  Step { action: :collect, place: try puzzle.sites.find_where(site => site.turbine == turbine) }
}

fn plan_of(puzzle: Puzzle, timetable: Timetable) -> Plan {
  var stops = List<Stop>()
  for at, step in timetable.route {
    site = puzzle.sites[step.place]
    start = timetable.starts[at]
    end = start + puzzle.boat.stop_minutes
    stops.push(Stop { task: :collect(site.turbine), position: site.position, start, end })
  }

  Plan { stops, working: timetable.working.map(place => puzzle.sites[place].turbine) }
}
