// Checks the director's orders against the model.

import /rules/orders { Orders }
import /tests/fixtures { everyone, miles_out }
import ./best_orders { fewest_late, has_way_back, has_way_home, soonest_way_home, waiting_teams }
import ./model { Model, miles_to, turbine_of }

// Checks orders that the model hasn't yet been told of.
pub fn check_orders(model: Model, orders: Orders) {
  expect orders.under_way?.task == model.task()
  check_commands(model, orders)
  check_sailing(model, orders)
  check_waiting(model, orders)
  check_rescue(model, orders)
  check_shifts(model, orders)
  check_notices(model, orders)
}

// Checks where the orders leave everyone, once the model has been told of them.
pub fn check_outcome(model: Model, orders: Orders) {
  for turbine, state in model.turbines {
    expect not (model.is_occupied(turbine) and state.may_restart)
  }

  check_collections(model, orders)
}

fn check_commands(model: Model, orders: Orders) {
  expect orders.turbines.keys() == ["A", "B", "C"]
  expect orders.head_counts
    == model.turbines.keys().filter(turbine => model.turbines[turbine].needs_head_count)
  for turbine in model.turbines.keys() { check_command(model, orders, turbine) }

  if model.task() is some(:drop_off(turbine)) {
    may_go_on = model.has_job(turbine) and model.turbines[turbine].is_halted and has_way_home(model)
    expect orders.canceled_drop_offs.has(turbine) == not may_go_on
  }
}

fn check_command(model: Model, orders: Orders, turbine: Text) {
  state = model.turbines[turbine]
  command = orders.turbines[turbine]
  drop_off = orders.stops.first_where(stop => stop.task == :drop_off(turbine))
  is_halt_overdue = state.told_to_halt_at is some(minute) and minute + 30 <= model.now
  if is_halt_overdue { expect drop_off is none }
  expect orders.overdue_halts.has(turbine) == (is_halt_overdue and command == :halt)

  may_be_apart = state.job is some(job) and job.is_started and not job.is_marked
  is_still_wanted = is_halt_overdue and model.has_job(turbine)
  if model.is_occupied(turbine) or may_be_apart or state.needs_head_count or is_still_wanted {
    expect command == if state.is_halted { :stay_halted } else { :halt }
  } else if drop_off is some(stop) {
    expect command
      == if state.is_halted {
        :stay_halted
      } else if state.is_halted_by_others or stop.start - 10 <= model.now {
        :halt
      } else {
        :halt_at(stop.start - 10)
      }
  } else if state.is_halted_by_others {
    expect command == :not_needed
  } else {
    expect command is :keep_running | :restart
  }

  if state.is_halted_by_others { expect command is not :keep_running | :halt_at(_) | :restart }
}

fn check_sailing(model: Model, orders: Orders) {
  var (miles, clock) = model.departure()
  if orders.under_way is some(stop) {
    expect stop.position == miles_out(miles) and stop.end == clock
  }

  for stop in orders.stops {
    to = miles_to(turbine_of(stop.task))
    expect stop.position == miles_out(to)
    expect stop.start >= clock + (to - miles).abs() * 10
    expect stop.end == stop.start + 10
    (miles, clock) = (to, stop.end)
  }

  expect orders.home_at == clock + miles * 10 and orders.due_home == model.due_home()
  expect orders.over_hours
    == model.open_shifts().filter(((_, end)) => end < orders.home_at).map(((name, _)) => name)
}

// Those who have no job on their turbine get no parts, and aren't kept there for any work.
fn check_waiting(model: Model, orders: Orders) {
  var (miles, clock) = model.departure()
  for stop in orders.stops {
    to = miles_to(turbine_of(stop.task))
    if turbine_of(stop.task) is some(turbine) and has_only_idlers(model, turbine) {
      expect stop.task == :collect(turbine)
      expect stop.start == max(clock + (to - miles).abs() * 10, model.packed_at(turbine))
    }

    (miles, clock) = (to, stop.end)
  }
}

fn has_only_idlers(model: Model, turbine: Text) -> Bool {
  if model.task() == :drop_off(turbine) or model.task() == :collect(turbine) { return false }
  team = model.team(turbine)
  not model.people_to_fetch(turbine).is_empty()
    and not model.people_on(turbine).any(name => team.has(name))
}

// No order of collection would have kept the margin when this one doesn't, or saved more people.
fn check_rescue(model: Model, orders: Orders) {
  if has_way_back(model) {
    expect orders.stops.all(stop => stop.end + 30 <= model.calm_until)
  } else {
    expect orders.stops.all(stop => stop.task is :collect(_))
  }

  (miles, clock) = model.departure()
  fewest = fewest_late(waiting_teams(model), miles, clock, model.calm_until)
  left_late = orders.stops.sum(stop => {
    :collect(turbine) = stop.task else return 0
    if stop.end > model.calm_until { model.people_to_fetch(turbine).size } else { 0 }
  })

  // Those who are still to step off the boat aren't named.
  if model.task() is some(:drop_off(_)) {
    expect left_late <= fewest
  } else {
    expect left_late == fewest
  }
}

// Nobody is over hours if an order that keeps the margin would avoid it, or for longer than need
// be.
fn check_shifts(model: Model, orders: Orders) {
  if has_way_home(model) {
    expect orders.over_hours.is_empty()
  } else if soonest_way_home(model) is some(soonest) {
    expect orders.home_at == soonest and orders.stops.all(stop => stop.task is :collect(_))
  }
}

fn check_notices(model: Model, orders: Orders) {
  is_late = not orders.at_risk.is_empty() or not orders.over_hours.is_empty()
  for turbine, notice in orders.notices {
    expect notice.collect_at - notice.pack_up_at >= 20
    expect notice.pack_up_at >= model.now
      or model.turbines[turbine].told_to_pack_at == notice.pack_up_at
    if is_late { expect notice.pack_up_at + 20 == model.packed_at(turbine) }
    planned = orders.stops.first_where(stop => stop.task == :collect(turbine))?.start
    expect notice.collect_at
      == if model.task() == :collect(turbine) { model.packed_at(turbine) } else { planned }
  }
}

// Everyone who may be on a turbine is fetched in calm seas, or else is named as at risk.
fn check_collections(model: Model, orders: Orders) {
  var stops = copy orders.stops, at_risk = Set<Text>()
  if orders.under_way is some(stop) { stops.insert(0, stop) }
  for turbine in model.turbines.keys() {
    people = model.people_to_fetch(turbine)
    is_leaving = model.task() == :collect(turbine) and model.packed_at(turbine) <= model.now
    expect orders.notices.has(turbine) == not (people.is_empty() or is_leaving)
    if people.is_empty() { continue }

    collection = stops.first_where(stop => stop.task == :collect(turbine)) else panic("forgotten")
    expect collection.end >= model.packed_at(turbine) + 10
    if collection.end > model.calm_until or model.now >= model.calm_until { at_risk.extend(people) }
  }

  expect orders.at_risk == everyone.filter(name => at_risk.has(name))
}
