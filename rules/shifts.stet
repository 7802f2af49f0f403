// Works out when the boat is due home and when it gets there. A plan is the stops that follow the
// one under way.

import ./day { Day }
import ./farm { Point }
import ./safety { brings_everyone_back, soonest_arrival }
import ./stop { Stop }
import ./units { Minute }

// The end of the technician's shift, if they have one and aren't ashore.
spec fn wanted_home_by(technician: Text, day: Day) -> Minute? {
  place = try day.roster.places.get(technician)
  if place == :ashore { none } else { day.shift_ends.get(technician) }
}

// This is the earliest shift end of anyone who isn't ashore, and is none only if there isn't one.
pub spec fn is_due_home(due: Minute?, day: Day) -> Bool {
  (due is none or any technician, _ in day.roster.places { wanted_home_by(technician, day) == due })
    and every technician: Text {
      if wanted_home_by(technician, day) is some(end) { due is some(minute) and minute <= end }
    }
}

pub spec fn reaches_harbor_at(plan: [Stop], day: Day, boat: Point) -> Int {
  soonest_arrival(day.farm.harbor, plan.last(), day, boat)
}

spec fn is_over_hours(technician: Text, plan: [Stop], day: Day, boat: Point) -> Bool {
  wanted_home_by(technician, day) is some(end) and end < reaches_harbor_at(plan, day, boat)
}

pub spec fn names_those_over_hours(names: [Text], plan: [Stop], day: Day, boat: Point) -> Bool {
  every technician: Text {
    names.has(technician) == is_over_hours(technician, plan, day, boat)
  }
}

spec fn keeps_every_shift(plan: [Stop], day: Day, boat: Point) -> Bool {
  every technician: Text { not is_over_hours(technician, plan, day, boat) }
}

// The plan fetches everyone with the margin to spare, and gets them home by their shift ends.
pub spec fn brings_everyone_home(plan: [Stop], day: Day, boat: Point) -> Bool {
  brings_everyone_back(plan, day, boat) and keeps_every_shift(plan, day, boat)
}

pub fn is_home_when_due(plan: [Stop], day: Day, boat: Point) -> Bool {
  claim result == keeps_every_shift(plan, day, boat)

  due = due_home(day) else return true
  home_at(plan, day, boat) <= due
}

pub fn due_home(day: Day) -> Minute? {
  claim is_due_home(result, day)

  var due: Minute? = none
  for technician, place in day.roster.places {
    invariant every done: Text {
      if not _rest.has(done) and wanted_home_by(done, day) is some(end) {
        due is some(minute) and minute <= end
      }
    }

    end = day.shift_ends.get(technician) else continue
    if place != :ashore { due = min(due else end, end) }
  }

  due
}

pub fn home_at(plan: [Stop], day: Day, boat: Point) -> Int {
  claim result == reaches_harbor_at(plan, day, boat)

  (from, free_at) = plan.last().map(stop => (stop.position, stop.end)) else day.departure(boat)
  free_at + day.farm.boat.sailing_minutes(from, day.farm.harbor)
}

pub fn over_hours(plan: [Stop], day: Day, boat: Point) -> List<Text> {
  claim names_those_over_hours(result, plan, day, boat)

  arrival = home_at(plan, day, boat)
  var names = List<Text>()
  for technician, place in day.roster.places {
    end = day.shift_ends.get(technician) else continue
    if place != :ashore and end < arrival { names.push(technician) }
  }

  names
}
