// Chooses the boat's stops.

import /rules/collections { collect_in_order, loses_no_time }
import /rules/day { Day }
import /rules/farm { Point }
import /rules/safety {
  avoids_overdue_halts, awaits_overdue_halt, brings_everyone_back, fetches_everyone, is_safe,
}
import /rules/shifts { brings_everyone_home, is_home_when_due }
import /rules/stop { Plan, Stop, Task }
import /rules/terms { is_consistent }
import ./puzzle { Puzzle }
import ./recall { recall_order }
import ./search { add_work, without_needless_load }
import ./timetable { Action, Step, Timetable, time_route }

// All that's promised of the boat's stops. `previous` is the last plan's tasks.
pub spec fn is_sound_plan(stops: [Stop], day: Day, boat: Point, previous: [Task]) -> Bool {
  fetches_everyone(stops, day, boat)
    and (brings_everyone_home(stops, day, boat) or loses_no_time(stops, day, boat))
    and puts_weather_first(stops, day, boat, previous)
    and avoids_overdue_halts(stops, day)
}

// The stops keep the margin, so nobody is at risk, or else shifts had no say in their order.
spec fn puts_weather_first(stops: [Stop], day: Day, boat: Point, previous: [Task]) -> Bool {
  brings_everyone_back(stops, day, boat)
    or day.shift_ends.is_empty()
    or (is_consistent(day) and stops == recall_for_weather(day, boat, previous).stops)
}

// Returns a plan that passes the safety check and is home when due, or else one that does nothing
// but collect people. `previous` is the last plan's tasks, whose order is kept unless there's a
// better one.
pub fn choose_plan(day: Day, boat: Point, previous: [Task]) -> Plan {
  proved require is_consistent(day)

  claim is_sound_plan(result.stops, day, boat, previous)

  puzzle = Puzzle.new(day, boat)
  route = carry_over(puzzle, previous)
  collections = recall(puzzle, route)
  if best_with_work(puzzle, route, collections) is some(timetable) {
    plan = plan_of(puzzle, timetable)
    has_way_home = is_safe(plan.stops, day, boat) and is_home_when_due(plan.stops, day, boat)
    if has_way_home and not awaits_overdue_halt(plan.stops, day) { return plan }
  }

  // An order that a shift has had a say in is only used if it passes the safety check.
  plan = only_collect(puzzle, collections, day, boat)
  if day.shift_ends.is_empty() or is_safe(plan.stops, day, boat) { return plan }
  recall_for_weather(day, boat, previous)
}

// Collects everyone in the order that would be chosen if nobody had a shift end.
fn recall_for_weather(day: Day, boat: Point, previous: [Task]) -> Plan {
  proved require is_consistent(day)

  puzzle = Puzzle.new(Day { ..day, shift_ends: Map() }, boat)
  only_collect(puzzle, recall(puzzle, carry_over(puzzle, previous)), day, boat)
}

// The stops are timed again by proved code, so the claims don't depend on the planner.
fn only_collect(puzzle: Puzzle, collections: Timetable, day: Day, boat: Point) -> Plan {
  proved require is_consistent(day)

  order = collections.route.map(step => puzzle.sites[step.place].turbine)
  Plan { ..plan_of(puzzle, collections), stops: collect_in_order(order, day, boat) }
}

// Returns none if even the collections alone can't be made by the deadline.
fn best_with_work(puzzle: Puzzle, previous: [Step], collections: Timetable) -> Timetable? {
  fresh = if collections.is_on_time { add_work(puzzle, collections) } else { none }
  carried = time_route(puzzle, previous) else return fresh
  if not carried.is_on_time { return fresh }

  // The search never takes one job out to make room for another, so a full plan can shut out a
  // started job that has hit trouble. Only that is worth upsetting the whole day for.
  kept = add_work(puzzle, carried)
  if fresh is some(other) and other.score.started_jobs_finished > kept.score.started_jobs_finished {
    return other
  }

  kept
}

// Times the best order in which to collect those who are out, with no other stops.
fn recall(puzzle: Puzzle, previous: [Step]) -> Timetable {
  to_collect = previous
    .filter(step => step.action == :collect and puzzle.sites[step.place].awaits_collection())
    .map(step => step.place)

  route = recall_order(puzzle, to_collect).map(place => Step { action: :collect, place })
  time_route(puzzle, route) else panic("those who are out can be collected in any order")
}

// Returns the steps of the previous plan that still apply, and then any collections that it lacks.
fn carry_over(puzzle: Puzzle, previous: [Task]) -> List<Step> {
  var route = List<Step>()
  for task in previous {
    step = step_for(puzzle, task) else continue
    applies = match step.action {
      :load => true
      :drop_off => not puzzle.sites[step.place].awaits_collection()
      :deliver => puzzle.sites[step.place].needs_delivery()
      :collect => {
        puzzle.sites[step.place].awaits_collection()
          or route.has(Step { ..step, action: :drop_off })
      }
    }

    if applies { route.push(step) }
  }

  for place, site in puzzle.sites {
    if site.awaits_collection() { route.push_unique(Step { action: :collect, place }) }
  }

  without_needless_load(puzzle, route)
}

fn step_for(puzzle: Puzzle, task: Task) -> Step? {
  (action, turbine) = match task {
    :drop_off(name) => (Action.drop_off, name)
    :collect(name) => (Action.collect, name)
    :deliver_parts(name) => (Action.deliver, name)
    :load_parts => return Step { action: :load, place: puzzle.harbor() }
  }

  Step { action, place: try puzzle.sites.find_where(site => site.turbine == turbine) }
}

fn plan_of(puzzle: Puzzle, timetable: Timetable) -> Plan {
  var stops = List<Stop>()
  for at, step in timetable.route {
    position = puzzle.positions[step.place]
    task: Task = match step.action {
      :drop_off => :drop_off(puzzle.sites[step.place].turbine)
      :collect => :collect(puzzle.sites[step.place].turbine)
      :deliver => :deliver_parts(puzzle.sites[step.place].turbine)
      :load => :load_parts
    }

    start = timetable.starts[at]
    stops.push(Stop { task, position, start, end: start + puzzle.boat.stop_minutes })
  }

  Plan { stops, working: timetable.working.map(place => puzzle.sites[place].turbine) }
}
