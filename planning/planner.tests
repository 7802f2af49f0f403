import /rules/roster { Roster }
import /rules/turbine { Job, Turbine }
import /tests/fixtures { calm_until, everyone, miles_out, small_farm }

type Person = Int where 0 <= it <= 3
type Miles = Int where 0 <= it <= 9
type Tens = Int where 1 <= it <= 50

data Work { person: Person, tens: Tens, is_out: Bool, at_harbor: Bool, aboard: Bool }

fn day_of(works: [Work], window: Tens, shift: Tens? = none) -> Day {
  var day = Day { ..Day.new(small_farm(), Roster.new(everyone)), forecast: calm_until(window * 10) }
  for name in everyone { day.roster.transfer(name, :ashore, :aboard) }
  if shift is some(tens) { day.shift_ends["Fay"] = tens * 10 }
  for at, turbine in day.farm.turbines.keys() {
    work = works[at]
    name = everyone[work.person]
    if work.is_out and day.roster.places[name] == :aboard {
      day.roster.transfer(name, :aboard, :on_turbine(turbine))
    }

    job = Job {
      team: [name],
      minutes_left: work.tens * 10,
      has_parts_at_harbor: work.at_harbor,
      has_parts_aboard: work.aboard,
    }

    day.turbines[turbine] = Turbine { job }
  }

  day
}

// Otherwise a fault in the search would only show as a day with no work.
test "the safety check never has to overrule the search" (
  works: [Work; 3],
  window: Tens,
  shift: Tens?,
  boat: Miles,
) {
  day = day_of(works, window, shift)
  puzzle = Puzzle.new(day, miles_out(boat))
  first = recall(puzzle, carry_over(puzzle, []))
  if not first.is_on_time { return }
  stops = plan_of(puzzle, add_work(puzzle, first)).stops
  expect is_safe(stops, day, miles_out(boat))
  expect stops.is_empty() or is_home_when_due(stops, day, miles_out(boat))
}

// Otherwise the search would choose the order, and who may go on working, by the wrong times.
test "when time is short, the collections keep the times that the search gave them" (
  works: [Work; 3],
  window: Tens,
  boat: Miles,
) {
  day = day_of(works, window / 4 + 1)
  puzzle = Puzzle.new(day, miles_out(boat))
  collections = recall(puzzle, carry_over(puzzle, []))
  if collections.is_on_time { return }
  expect choose_plan(day, miles_out(boat), []) == plan_of(puzzle, collections)
}

test "asking again gives the same plan" (
  works: [Work; 3],
  window: Tens,
  shift: Tens?,
  boat: Miles,
) {
  day = day_of(works, window, shift)
  plan = choose_plan(day, miles_out(boat), [])
  expect choose_plan(day, miles_out(boat), plan.stops.map(stop => stop.task)) == plan
}

test "a plan never needs anyone in two places, or parts that aren't aboard" (
  works: [Work; 3],
  window: Tens,
  boat: Miles,
) {
  var day = day_of(works, window), is_loaded = false
  for stop in choose_plan(day, miles_out(boat), []).stops {
    if stop.task is :drop_off(turbine) | :deliver_parts(turbine) {
      expect is_loaded or not day.job(turbine).has_parts_at_harbor
    }

    match stop.task {
      :load_parts => is_loaded = true
      :drop_off(turbine) =>
        day.roster.transfer(day.job(turbine).team[0], :aboard, :on_turbine(turbine))
      :collect(turbine) =>
        day.roster.transfer(day.job(turbine).team[0], :on_turbine(turbine), :aboard)
      :deliver_parts(turbine) => { expect day.is_manned(turbine) }
    }
  }

  expect day.roster.places.all((_, place) => place == :aboard)
}
