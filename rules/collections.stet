// Times the collections when there's no time to lose. The planner only chooses their order.

import ./day { Day }
import ./farm { Point }
import ./safety { fetches_everyone, soonest_arrival }
import ./stop { Stop, is_in_place }
import ./terms { awaits_collection, is_consistent, packing_from }

// The boat does nothing but collect those who are out, once each, and only waits for packing up.
pub spec fn loses_no_time(plan: [Stop], day: Day, boat: Point) -> Bool {
  (every at in 0..plan.size { is_prompt(plan[at], plan.get(at - 1), day, boat) })
    and every at in 0..plan.size, earlier in 0..at { plan[earlier].task != plan[at].task }
}

spec fn is_prompt(stop: Stop, before: Stop?, day: Day, boat: Point) -> Bool {
  :collect(turbine) = stop.task else return false
  awaits_collection(day, turbine)
    and is_in_place(stop, day.farm)
    and stop.start
      == max(soonest_arrival(stop.position, before, day, boat), packed_at(day, turbine))
    and stop.end == stop.start + day.farm.boat.stop_minutes
}

spec fn packed_at(day: Day, turbine: Text) -> Int {
  if day.under_way?.stop is some(stop) and stop.task == :drop_off(turbine) {
    max(stop.end, day.now) + day.farm.boat.pack_up_minutes
  } else {
    packing_from(day, turbine) + day.farm.boat.pack_up_minutes
  }
}

// Collects each team as soon as it can, in the given order. Any team that the order lacks comes
// after those.
pub fn collect_in_order(order: [Text], day: Day, boat: Point) -> List<Stop> {
  proved require is_consistent(day)

  claim loses_no_time(result, day, boat)
  claim fetches_everyone(result, day, boat)

  var stops = List<Stop>()
  for turbine in order { add_collection(edit stops, turbine, day, boat) }

  for turbine, _ in day.farm.turbines {
    invariant every done, _ in day.farm.turbines {
      if awaits_collection(day, done) and not _rest.has(done) { is_listed(stops, done) }
    }

    add_collection(edit stops, turbine, day, boat)
  }

  stops
}

spec fn is_listed(stops: [Stop], turbine: Text) -> Bool {
  any stop in stops { stop.task == :collect(turbine) }
}

// Adds nothing if the turbine has no team waiting, or already has its collection.
fn add_collection(edit stops: List<Stop>, turbine: Text, day: Day, boat: Point) {
  proved require loses_no_time(stops, day, boat)

  claim loses_no_time(stops, day, boat)
  claim if awaits_collection(day, turbine) { is_listed(stops, turbine) }
  claim every other: Text {
    if is_listed(old stops, other) { is_listed(stops, other) }
  }

  if not day.awaits_collection(turbine) { return }
  if stops.any(stop => stop.task == :collect(turbine)) { return }

  departure = day.departure(boat)
  (from, free_at) = stops.last().map(stop => (stop.position, stop.end)) else departure
  position = day.farm.turbines[turbine]
  arrival = free_at + day.farm.boat.sailing_minutes(from, position)
  is_landing = day.is_doing(:drop_off(turbine))
  packs_from = if is_landing { departure.1 } else { day.packing_from(turbine) }
  start = max(arrival, packs_from + day.farm.boat.pack_up_minutes)
  stops.push(Stop {
    task: :collect(turbine),
    position,
    start,
    end: start + day.farm.boat.stop_minutes,
  })
}
