import /tests/fixtures { miles_out, small_farm }
import ./day { Unaccounted, UnderWay }
import ./roster { Roster }
import ./stop { Task }
import ./weather { SeaState }

// The boat is at A, and Ana is on B. Everyone has to be aboard by minute 100.
const at_a = Point { east: 6 * 1852, north: 0 }

fn ana_on_b() -> Day {
  var roster = Roster.new(["Ana", "Ben"])
  roster.transfer("Ana", :ashore, :on_turbine("B"))
  Day { ..Day.new(small_farm(), roster), forecast: [SeaState { from: 0, until: 130, waves: 100 }] }
}

fn stop(task: Task, start: Int) -> Stop {
  position = task.position(small_farm()) else panic("the tests use known turbines")
  Stop { task, position, start, end: start + 10 }
}

fn during_stop(task: Task, start: Int) -> Day {
  Day { ..ana_on_b(), under_way: UnderWay { stop: stop(task, start) } }
}

test "a plan may use every minute up to the margin, and no more" {
  start = [stop(:drop_off("A"), 0), stop(:collect("B"), 20)]
  expect is_safe(start + [stop(:collect("A"), 90)], ana_on_b(), at_a)
  expect not is_safe(start + [stop(:collect("A"), 91)], ana_on_b(), at_a)
}

test "a plan that forgets anyone is unsafe" {
  day = ana_on_b()
  expect not is_safe([], day, at_a)
  expect not is_safe([stop(:drop_off("A"), 0), stop(:collect("B"), 20)], day, at_a)
  expect not is_safe(
    [stop(:collect("B"), 20), stop(:collect("A"), 40), stop(:drop_off("A"), 50)],
    day,
    at_a,
  )
}

test "a plan that can't be sailed is unsafe" {
  day = ana_on_b()
  collection = stop(:collect("B"), 20)
  expect is_safe([collection], day, miles_out(5))
  expect not is_safe([collection], day, miles_out(4))
  expect not is_safe([Stop { ..collection, position: at_a }], day, at_a)
  expect not is_safe([Stop { ..collection, end: 29 }], day, at_a)
  expect not is_safe([collection, stop(:collect("A"), 39)], day, at_a)
}

test "a team needs time to pack up, unless it has begun" {
  var day = Day { ..ana_on_b(), now: 30 }
  expect not is_safe([stop(:collect("B"), 49)], day, at_a)
  day.turbines["B"].pack_up_at = 29
  expect is_safe([stop(:collect("B"), 49)], day, at_a)
}

test "a later collection doesn't make up for one that comes too soon" {
  expect not is_safe([stop(:collect("B"), 19), stop(:collect("B"), 40)], ana_on_b(), at_a)
}

test "the boat sets off from the stop that's under way, once that has ended" {
  day = during_stop(:load_parts, 0)
  expect not is_safe([stop(:collect("B"), 79)], day, at_a)
  expect is_safe([stop(:collect("B"), 80)], day, at_a)
}

test "the stop that's under way counts" {
  expect is_safe([], during_stop(:collect("B"), 0), at_a)

  landing = during_stop(:drop_off("A"), 0)
  expect not is_safe([stop(:collect("B"), 20)], landing, at_a)
  expect is_safe([stop(:collect("B"), 20), stop(:collect("A"), 40)], landing, at_a)
}

test "a stop that has overrun into rough seas is unsafe, even with no margin" {
  var day = during_stop(:collect("B"), 110)
  day.turbines["B"].pack_up_at = 90
  day.farm.boat.margin_minutes = 0
  expect is_safe([], day.at(129), at_a)
  expect not is_safe([], day.at(130), at_a)
}

test "a plan has to go back for someone who is unaccounted for" {
  day = Day { ..ana_on_b(), unaccounted: [Unaccounted { technician: "Ben", turbine: "A" }] }
  expect not is_safe([stop(:collect("B"), 20)], day, at_a)
  expect is_safe([stop(:collect("B"), 20), stop(:collect("A"), 40)], day, at_a)
}
