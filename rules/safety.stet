// Decides whether a plan gets everyone back. The planner only proposes, so nothing here depends on
// how it works. A plan is the stops that follow the one under way.
//
// The spec functions look things up for themselves. If they called the same helpers as the check,
// a slip in one would change both, and the proof would still pass.

import ./day { Day }
import ./farm { Point }
import ./stop { Stop, is_in_place }
import ./terms { is_halt_overdue, packing_from }
import ./units { Minute }
import ./weather { is_calm }

// The plan fetches everyone, with the margin to spare.
pub spec fn brings_everyone_back(plan: [Stop], day: Day, boat: Point) -> Bool {
  fetches_everyone(plan, day, boat)
    and (every stop in plan { has_margin(stop, day) })
    and (if day.under_way?.stop is some(stop) { has_margin(stop, day) })
}

// A boat that's now at `boat` can make these stops, and they collect everyone who may be on a
// turbine or will be, once they've packed up. This says nothing about the weather.
pub spec fn fetches_everyone(plan: [Stop], day: Day, boat: Point) -> Bool {
  (every at in 0..plan.size { is_reachable(plan, at, day, boat) })
    and undoes_drop_offs(plan, day)
    and fetches_those_out(plan, day)
}

spec fn undoes_drop_offs(plan: [Stop], day: Day) -> Bool {
  (if day.under_way?.stop is some(stop) { is_undone_by(stop, plan, day) })
    and every at in 0..plan.size { is_undone_by(plan[at], plan[at + 1..], day) }
}

pub spec fn fetches_those_out(plan: [Stop], day: Day) -> Bool {
  (every lost in day.unaccounted { is_fetched(lost.turbine, plan, day) })
    and every _, place in day.roster.places {
      if place is :on_turbine(turbine) { is_fetched(turbine, plan, day) }
    }
}

// The sea is calm now, and stays so until this minute. A stop that has overrun is always about to
// end, so without the first part it would count as calm in any sea.
pub spec fn stays_calm(day: Day, until: Int) -> Bool {
  is_calm(day.forecast, day.farm.boat.wave_limit, day.now)
    and every minute in day.now..until { is_calm(day.forecast, day.farm.boat.wave_limit, minute) }
}

// The harbor is sheltered, so a stop there can be made in any sea.
spec fn has_margin(stop: Stop, day: Day) -> Bool {
  stop.task == :load_parts or stays_calm(day, stop.end + day.farm.boat.margin_minutes)
}

spec fn is_reachable(plan: [Stop], at: Int, day: Day, boat: Point) -> Bool {
  stop = plan.get(at) else return false
  is_in_place(stop, day.farm)
    and stop.start >= soonest_arrival(stop.position, plan.get(at - 1), day, boat)
    and stop.end >= stop.start + day.farm.boat.stop_minutes
}

// `before` is the plan's previous stop, if it has one.
pub spec fn soonest_arrival(to: Point, before: Stop?, day: Day, boat: Point) -> Int {
  if before is some(stop) {
    stop.end + day.farm.boat.sailing_minutes(stop.position, to)
  } else if day.under_way?.stop is some(stop) {
    max(stop.end, day.now) + day.farm.boat.sailing_minutes(stop.position, to)
  } else {
    day.now + day.farm.boat.sailing_minutes(boat, to)
  }
}

// If the stop is a drop-off, one of the later stops collects that team.
spec fn is_undone_by(stop: Stop, later: [Stop], day: Day) -> Bool {
  if stop.task is :drop_off(turbine) { collects(later, turbine, stop.end, day) } else { true }
}

spec fn is_fetched(turbine: Text, plan: [Stop], day: Day) -> Bool {
  (day.under_way?.stop is some(stop) and stop.task == :collect(turbine))
    or collects(plan, turbine, packing_from(day, turbine), day)
}

// The turbine has a collection, and none that comes before its team has packed up.
spec fn collects(stops: [Stop], turbine: Text, packs_from: Int, day: Day) -> Bool {
  ready_at = packs_from + day.farm.boat.pack_up_minutes
  (any stop in stops { stop.task == :collect(turbine) }) and every stop in stops {
    if stop.task == :collect(turbine) { stop.start >= ready_at }
  }
}

pub fn is_safe(plan: [Stop], day: Day, boat: Point) -> Bool {
  claim result == brings_everyone_back(plan, day, boat)

  can_sail(plan, day, boat) and fits_window(plan, day) and leaves_nobody(plan, day)
}

fn can_sail(plan: [Stop], day: Day, boat: Point) -> Bool {
  claim result == every at in 0..plan.size { is_reachable(plan, at, day, boat) }

  for at, stop in plan {
    (from, free_at) = if at == 0 {
      day.departure(boat)
    } else {
      (plan[at - 1].position, plan[at - 1].end)
    }

    if stop.task.position(day.farm) != stop.position { return false }
    if stop.start - free_at < day.farm.boat.sailing_minutes(from, stop.position) { return false }
    if stop.end - stop.start < day.farm.boat.stop_minutes { return false }
  }

  true
}

fn fits_window(plan: [Stop], day: Day) -> Bool {
  claim result
    == ((every stop in plan { has_margin(stop, day) })
      and (if day.under_way?.stop is some(stop) { has_margin(stop, day) }))

  window_end = day.window_end()
  if day.under_way?.stop is some(stop) and is_late(stop, day, window_end) { return false }
  not plan.any(stop => is_late(stop, day, window_end))
}

fn is_late(stop: Stop, day: Day, window_end: Minute) -> Bool {
  deadline = window_end - day.farm.boat.margin_minutes
  stop.task != :load_parts and (window_end == day.now or stop.end > deadline)
}

fn leaves_nobody(plan: [Stop], day: Day) -> Bool {
  claim result == (undoes_drop_offs(plan, day) and fetches_those_out(plan, day))

  if day.under_way?.stop is some(stop) and strands_team(stop, plan, day) { return false }
  for at, stop in plan {
    if strands_team(stop, plan[at + 1..], day) { return false }
  }

  day.unaccounted.all(lost => fetches_from(lost.turbine, plan, day))
    and day.roster.places.all((_, place) => {
      :on_turbine(turbine) = place else return true
      fetches_from(turbine, plan, day)
    })
}

fn fetches_from(turbine: Text, plan: [Stop], day: Day) -> Bool {
  day.under_way?.stop.task == :collect(turbine)
    or has_collection(plan, turbine, day.packing_from(turbine), day)
}

fn strands_team(stop: Stop, later: [Stop], day: Day) -> Bool {
  claim result == not is_undone_by(stop, later, day)

  stop.task is :drop_off(turbine) and not has_collection(later, turbine, stop.end, day)
}

fn has_collection(stops: [Stop], turbine: Text, packs_from: Int, day: Day) -> Bool {
  claim result == collects(stops, turbine, packs_from, day)

  ready_at = packs_from + day.farm.boat.pack_up_minutes
  stops.any(stop => stop.task == :collect(turbine))
    and not stops.any(stop => stop.task == :collect(turbine) and stop.start < ready_at)
}

// The boat isn't sent to wait at a turbine whose halt is overdue.
pub spec fn avoids_overdue_halts(plan: [Stop], day: Day) -> Bool {
  every stop in plan {
    if stop.task is :drop_off(turbine) { not is_halt_overdue(day, turbine) }
  }
}

pub fn awaits_overdue_halt(plan: [Stop], day: Day) -> Bool {
  claim result == not avoids_overdue_halts(plan, day)

  plan.any(stop => stop.task is :drop_off(turbine) and day.is_halt_overdue(turbine))
}
