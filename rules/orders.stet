// What the director tells the boat, the teams and the control room.

import ./day { Day }
import ./farm { Point }
import ./halt { Command, frees_to_start }
import ./safety { brings_everyone_back, fetches_those_out, is_safe, stays_calm }
import ./shifts {
  brings_everyone_home, due_home, home_at, is_due_home, is_home_when_due, names_those_over_hours,
  over_hours, reaches_harbor_at,
}
import ./stop { Plan, Stop, Task }
import ./terms {
  awaits_visit, has_anyone_to_fetch, has_started_job, is_consistent, is_halt_overdue, is_halted,
  is_halted_by_others, is_marked, is_occupied, is_started, last_command, may_restart,
  needs_head_count, packing_from, team_of, told_to_halt_at, told_to_pack_at, work_left,
}
import ./turbine { Turbine }
import ./units { Minute }
import ./weather { is_calm }

// Each set of orders replaces the one before.
pub data Orders {
  // The stop that the boat has begun and not yet ended.
  under_way: Stop?,
  // The boat's next stops. When there are none, it goes to the harbor.
  stops: List<Stop>,
  // A command for every turbine.
  turbines: Map<Text, Command>,
  // The turbines that may have someone on them who isn't recorded there. Each is held halted until
  // `report_head_count` succeeds for it.
  head_counts: List<Text>,
  // The turbines that were told to halt at least 20 minutes more than `halt_minutes` ago, and
  // haven't been reported halted. No drop-off is planned at one until it is.
  overdue_halts: List<Text>,
  // A notice for each turbine that has a team waiting to be collected, or still packing up.
  notices: Map<Text, Notice>,
  // The turbines whose drop-offs were in the last orders, and are now called off. If one is
  // under way, send nobody else up.
  canceled_drop_offs: List<Text>,
  // The first minute that isn't forecast to be calm enough for a transfer.
  window_end: Minute,
  // Those who are on a turbine or unaccounted for at one, and won't be collected before the window
  // ends. Raise the alarm if there are any. Every notice then says to pack up at once.
  at_risk: List<Text>,
  // The earliest shift end of anyone who isn't ashore.
  due_home: Minute?,
  // When the boat would reach the harbor, sailing straight from its last stop, or from where it is
  // if it has none.
  home_at: Int,
  // Those who aren't ashore, and whose shifts end before `home_at`. If there are any, every
  // notice says to pack up at once.
  over_hours: List<Text>,
}

// Pass this on to the team whenever it changes. They work until `pack_up_at`.
pub data Notice { pack_up_at: Int, collect_at: Int }

// All that's promised of what the orders say, given their stops. `previous` is the tasks of the
// last orders.
pub spec fn are_sound_orders(orders: Orders, day: Day, boat: Point, previous: [Task]) -> Bool {
  orders.under_way == day.under_way?.stop
    // Turbines
    and protects_everyone(orders.turbines, day)
    and halts_just_as_needed(orders.turbines, orders.stops, day)
    and lists_head_counts(orders.head_counts, day)
    and lists_overdue_halts(orders, day)
    // Drop-offs
    and stops_unsafe_landing(orders.canceled_drop_offs, orders.stops, day)
    and reports_lost_drop_offs(orders.canceled_drop_offs, previous, orders.stops, day)
    // Notices
    and gives_time_to_pack(orders.notices, orders.stops, day)
    and packs_up_when_late(orders, day)
    // Alarms
    and is_window_end(orders.window_end, day)
    and accounts_for_everyone(orders.at_risk, orders.stops, day)
    and accounts_for_shifts(orders, day, boat)
}

// All that's promised of the record once the orders have been given.
pub spec fn remembers_orders(after: Day, before: Day, orders: Orders) -> Bool {
  only_trusts_held_turbines(after, orders.turbines)
    and remembers_commands(after, before, orders.turbines)
    and times_halts(after, before, orders.turbines)
    and remembers_notices(after, before, orders.notices)
}

// Every turbine that has anyone on it, has the boat at its ladder or needs a head count has a
// command that holds it still.
spec fn protects_everyone(commands: Map<Text, Command>, day: Day) -> Bool {
  every turbine: Text {
    if is_occupied(day, turbine) or needs_head_count(day, turbine) {
      commands.get(turbine) is some(command) and holds_still(command, day, turbine)
    }
  }
}

spec fn lists_head_counts(listed: [Text], day: Day) -> Bool {
  every turbine: Text { listed.has(turbine) == needs_head_count(day, turbine) }
}

// Any other command in these orders has ended the wait for a halt.
spec fn lists_overdue_halts(orders: Orders, day: Day) -> Bool {
  every turbine: Text {
    orders.overdue_halts.has(turbine)
      == (is_halt_overdue(day, turbine) and orders.turbines.get(turbine) == :halt)
  }
}

// A turbine that may be half taken apart is held still too, unless its job is marked as fit to run.
// So is one that has a job and an overdue halt. One that nothing needs is left to run, or to the
// control room if someone else halted it.
spec fn halts_just_as_needed(commands: Map<Text, Command>, stops: [Stop], day: Day) -> Bool {
  (every turbine: Text { commands.has(turbine) == day.farm.turbines.has(turbine) })
    and every turbine, command in commands { is_called_for(command, turbine, stops, day) }
}

spec fn is_called_for(command: Command, turbine: Text, stops: [Stop], day: Day) -> Bool {
  may_be_apart = has_started_job(day, turbine) and not is_marked(day, turbine)
  is_awaited = is_halt_overdue(day, turbine) and team_of(day, turbine) is not none
  if is_occupied(day, turbine) or needs_head_count(day, turbine) or may_be_apart or is_awaited {
    holds_still(command, day, turbine)
  } else if stops.first_where(stop => stop.task == :drop_off(turbine)) is some(stop) {
    halt_by = stop.start - day.farm.boat.halt_minutes
    if day.now < halt_by and not is_halted(day, turbine) and not is_halted_by_others(day, turbine) {
      command is :halt_at(minute) and minute == halt_by
    } else {
      holds_still(command, day, turbine)
    }
  } else if is_halted_by_others(day, turbine) {
    command == :not_needed
  } else {
    command
      == if day.turbines.get(turbine)?.halt.rotor == :running { :keep_running } else { :restart }
  }
}

// Staying halted asks nothing of the control room, so it only does for a turbine that is halted.
spec fn holds_still(command: Command, day: Day, turbine: Text) -> Bool {
  command == if is_halted(day, turbine) { :stay_halted } else { :halt }
}

// A turbine that has been told anything but to stay halted may be turning, reported or not.
spec fn only_trusts_held_turbines(day: Day, commands: Map<Text, Command>) -> Bool {
  every turbine: Text {
    if is_halted(day, turbine) { commands.get(turbine) == :stay_halted }
  }
}

// Each command is remembered, and leave to restart stands until an order to halt takes it back.
spec fn remembers_commands(after: Day, before: Day, commands: Map<Text, Command>) -> Bool {
  every turbine: Text {
    if before.turbines.has(turbine) {
      command = commands.get(turbine)
      last_command(after, turbine) == command
        and may_restart(after, turbine)
          == (frees_to_start(command) or (may_restart(before, turbine) and command != :halt))
    }
  }
}

// A halt is timed from the first in a run of commands to halt. If that's still to come by a time
// that can be trusted, its time was wrong, and the halt is timed from now.
spec fn times_halts(after: Day, before: Day, commands: Map<Text, Command>) -> Bool {
  every turbine: Text {
    if before.turbines.has(turbine) {
      first = told_to_halt_at(before, turbine) else after.now
      told_to_halt_at(after, turbine)
        == if commands.get(turbine) != :halt {
          none
        } else if first > after.now and not after.is_set_back {
          after.now
        } else {
          first
        }
    }
  }
}

// Any other command would let a halted turbine turn without that being noted.
spec fn holds_or_restarts(command: Command?, day: Day, turbine: Text) -> Bool {
  if is_halted(day, turbine) { command == :stay_halted or frees_to_start(command) } else { true }
}

// A drop-off that's under way is called off unless it has an open job, a halted turbine and a way
// home.
spec fn stops_unsafe_landing(canceled: [Text], stops: [Stop], day: Day) -> Bool {
  stop = day.under_way?.stop else return true
  :drop_off(turbine) = stop.task else return true
  may_go_on = team_of(day, turbine) is not none
    and is_halted(day, turbine)
    and brings_everyone_home(stops, day, stop.position)
  canceled.has(turbine) == not may_go_on
}

// Any other drop-off is listed as canceled just if it was in the last orders, and now is neither
// planned nor made.
spec fn reports_lost_drop_offs(
  canceled: [Text],
  previous: [Task],
  stops: [Stop],
  day: Day,
) -> Bool {
  every turbine: Text {
    if day.under_way?.stop.task != :drop_off(turbine) {
      is_planned = any stop in stops { stop.task == :drop_off(turbine) }
      canceled.has(turbine)
        == (previous.has(:drop_off(turbine)) and not is_planned and not has_landed(day, turbine))
    }
  }
}

// The job's whole team is on the turbine, and isn't being taken off.
spec fn has_landed(day: Day, turbine: Text) -> Bool {
  state = day.turbines.get(turbine) else return false
  job = state.job else return false
  day.under_way?.stop.task != :collect(turbine)
    and every name in job.team { day.roster.places.get(name) == :on_turbine(turbine) }
}

// Each team that's waiting to be collected has a notice, and no other turbine has one.
spec fn gives_time_to_pack(notices: Map<Text, Notice>, stops: [Stop], day: Day) -> Bool {
  (every turbine: Text { notices.has(turbine) == needs_notice(day, turbine) })
    and every turbine, notice in notices { is_fair(notice, turbine, stops, day) }
}

// A team is waiting until the boat has come for it and it has had its time to pack up.
spec fn needs_notice(day: Day, turbine: Text) -> Bool {
  has_packed = packing_from(day, turbine) + day.farm.boat.pack_up_minutes <= day.now
  has_anyone_to_fetch(day, turbine)
    and not (has_packed and day.under_way?.stop.task == :collect(turbine))
}

// The notice gives the time of the team's next collection, and all its time to pack up before that.
// It doesn't count on any packing that the team hasn't been told to do.
spec fn is_fair(notice: Notice, turbine: Text, stops: [Stop], day: Day) -> Bool {
  is_next = if day.under_way?.stop.task == :collect(turbine) {
    notice.collect_at == packing_from(day, turbine) + day.farm.boat.pack_up_minutes
  } else {
    stops.first_where(stop => stop.task == :collect(turbine))?.start == notice.collect_at
  }

  is_next
    and notice.pack_up_at + day.farm.boat.pack_up_minutes <= notice.collect_at
    and notice.pack_up_at >= packing_from(day, turbine)
}

// While anyone is at risk or over hours, no notice leaves a team at work, or has it begin its
// packing again.
spec fn packs_up_when_late(orders: Orders, day: Day) -> Bool {
  (orders.at_risk.is_empty() and orders.over_hours.is_empty())
    or every turbine, notice in orders.notices { notice.pack_up_at == packing_from(day, turbine) }
}

// Each team is taken to pack up when its latest notice said. Orders that set the clock back may
// have been given later than they say, so they can only put that off.
spec fn remembers_notices(after: Day, before: Day, notices: Map<Text, Notice>) -> Bool {
  every turbine: Text {
    if before.turbines.has(turbine) {
      was = told_to_pack_at(before, turbine)
      told = notices.get(turbine)?.pack_up_at
      is_later = was is some(old_minute) and told is some(minute) and minute > old_minute
      told_to_pack_at(after, turbine)
        == if is_later or not after.is_set_back { told else was } else { was }
    }
  }
}

// The sea is calm from now up to this minute, and isn't known to be calm in it.
spec fn is_window_end(end: Int, day: Day) -> Bool {
  (end == day.now or (end > day.now and stays_calm(day, end)))
    and not is_calm(day.forecast, day.farm.boat.wave_limit, end)
}

// Those named as at risk are just those who are on a turbine, or unaccounted for at one, that has
// no collection that ends in calm seas.
spec fn accounts_for_everyone(names: [Text], stops: [Stop], day: Day) -> Bool {
  every technician: Text { names.has(technician) == is_at_risk(technician, stops, day) }
}

spec fn is_at_risk(technician: Text, stops: [Stop], day: Day) -> Bool {
  (day.roster.places.get(technician) is some(:on_turbine(turbine))
      and is_cut_off(turbine, stops, day))
    or any lost in day.unaccounted {
      lost.technician == technician and is_cut_off(lost.turbine, stops, day)
    }
}

spec fn is_cut_off(turbine: Text, stops: [Stop], day: Day) -> Bool {
  not (day.under_way?.stop is some(stop) and collects_in_calm(stop, turbine, day))
    and not any stop in stops { collects_in_calm(stop, turbine, day) }
}

spec fn collects_in_calm(stop: Stop, turbine: Text, day: Day) -> Bool {
  stop.task == :collect(turbine) and stays_calm(day, stop.end)
}

// The orders say when the boat is due home, when it'll be there, and for whom that's too late.
spec fn accounts_for_shifts(orders: Orders, day: Day, boat: Point) -> Bool {
  is_due_home(orders.due_home, day)
    and orders.home_at == reaches_harbor_at(orders.stops, day, boat)
    and names_those_over_hours(orders.over_hours, orders.stops, day, boat)
}

// So the alarm is only ever raised along with collections that lose no time.
pub proof fn a_way_back_raises_no_alarm(names: [Text], stops: [Stop], day: Day, boat: Point) {
  require accounts_for_everyone(names, stops, day), brings_everyone_back(stops, day, boat)

  claim names.is_empty()
}

pub fn write_orders(day: Day, boat: Point, plan: Plan, previous: [Task]) -> Orders {
  proved require is_consistent(day), fetches_those_out(plan.stops, day)

  claim result.stops == plan.stops
  claim are_sound_orders(result, day, boat, previous)
  claim every name: Text { holds_or_restarts(result.turbines.get(name), day, name) }

  in_danger = at_risk(day, plan.stops)
  kept_late = over_hours(plan.stops, day, boat)
  turbines = commands(day, plan.stops)
  Orders {
    under_way: day.under_way?.stop,
    stops: plan.stops,
    turbines,
    head_counts: head_counts(day),
    overdue_halts: turbines.keys()
      .filter(name => turbines[name] == :halt and day.is_halt_overdue(name)),
    notices: notices(day, plan, is_late: not in_danger.is_empty() or not kept_late.is_empty()),
    canceled_drop_offs: canceled_drop_offs(day, plan.stops, previous),
    window_end: day.window_end(),
    at_risk: in_danger,
    due_home: due_home(day),
    home_at: home_at(plan.stops, day, boat),
    over_hours: kept_late,
  }
}

fn commands(day: Day, stops: [Stop]) -> Map<Text, Command> {
  proved require is_consistent(day)

  claim protects_everyone(result, day)
  claim every name: Text { holds_or_restarts(result.get(name), day, name) }
  claim halts_just_as_needed(result, stops, day)

  var by_turbine = Map<Text, Command>()
  for name, turbine in day.turbines {
    invariant every done: Text {
      by_turbine.has(done) == (day.turbines.has(done) and not _rest.has(done))
    }

    invariant every done, command in by_turbine { is_called_for(command, done, stops, day) }

    invariant every done, command in by_turbine { holds_or_restarts(command, day, done) }

    drop_off = stops.first_where(stop => stop.task == :drop_off(name))
    halt_by = drop_off.map(stop => stop.start - day.farm.boat.halt_minutes)
    by_turbine[name] =
      turbine.command(day.now, day.is_occupied(name), halt_by, day.is_halt_overdue(name))
  }

  by_turbine
}

fn head_counts(day: Day) -> List<Text> {
  claim lists_head_counts(result, day)

  day.turbines.keys().filter(name => day.turbines[name].needs_head_count)
}

fn notices(day: Day, plan: Plan, is_late: Bool) -> Map<Text, Notice> {
  proved require fetches_those_out(plan.stops, day)

  claim gives_time_to_pack(result, plan.stops, day)
  claim if is_late {
    every name, notice in result { notice.pack_up_at == packing_from(day, name) }
  }

  var by_turbine = Map<Text, Notice>()
  if day.being_collected() is some(name) {
    pack_up_at = day.packing_from(name)
    collect_at = pack_up_at + day.farm.boat.pack_up_minutes
    if collect_at > day.now { by_turbine[name] = Notice { pack_up_at, collect_at } }
  }

  for at, stop in plan.stops {
    invariant every name: Text {
      is_seen = day.under_way?.stop.task == :collect(name)
        or any i in 0..at { plan.stops[i].task == :collect(name) }
      by_turbine.has(name) == (needs_notice(day, name) and is_seen)
    }

    invariant every name, notice in by_turbine { is_fair(notice, name, plan.stops, day) }

    :collect(name) = stop.task else continue
    is_waiting = day.has_anyone_to_fetch(name) and not day.is_doing(stop.task)
    if not is_waiting or by_turbine.has(name) { continue }

    stays_packed = day.turbines[name].is_packing(day.now) and not plan.working.has(name)
    pack_up_at = if is_late or stays_packed {
      day.packing_from(name)
    } else {
      stop.start - day.farm.boat.pack_up_minutes
    }

    by_turbine[name] = Notice { pack_up_at, collect_at: stop.start }
  }

  by_turbine
}

fn canceled_drop_offs(day: Day, stops: [Stop], previous: [Task]) -> List<Text> {
  claim stops_unsafe_landing(result, stops, day)
  claim reports_lost_drop_offs(result, previous, stops, day)

  var canceled = previous.filter_map(task => {
    :drop_off(turbine) = task else return none
    is_done = day.is_doing(task) or is_team_up(day, turbine)
    if is_done or stops.any(stop => stop.task == task) { none } else { copy turbine }
  })

  if day.under_way?.stop is some(stop) and stop.task is :drop_off(turbine) {
    state = day.turbines[turbine]
    is_ready = state.job is not none and state.halt.rotor == :halted
    has_way_home =
      is_safe(stops, day, stop.position) and is_home_when_due(stops, day, stop.position)
    if not is_ready or not has_way_home { canceled.push(turbine) }
  }

  canceled
}

// The job's whole team is on the turbine to stay, so a drop-off there has nothing left to do.
fn is_team_up(day: Day, turbine: Text) -> Bool {
  claim result == has_landed(day, turbine)

  if day.is_doing(:collect(turbine)) { return false }
  job = day.turbines.get(turbine)?.job else return false
  day.roster.has_all_on(turbine, job.team)
}

fn at_risk(day: Day, stops: [Stop]) -> List<Text> {
  proved require is_consistent(day)

  claim accounts_for_everyone(result, stops, day)

  window_end = day.window_end()
  var names = List<Text>()
  for technician, place in day.roster.places {
    is_stranded = place is :on_turbine(turbine) and misses_window(turbine, stops, day, window_end)
    may_be_stranded = day.unaccounted.any(lost => {
      lost.technician == technician and misses_window(lost.turbine, stops, day, window_end)
    })

    if is_stranded or may_be_stranded { names.push(technician) }
  }

  names
}

fn misses_window(turbine: Text, stops: [Stop], day: Day, window_end: Minute) -> Bool {
  is_leaving = day.under_way?.stop is some(stop) and collects_by(stop, turbine, window_end)
  is_due = is_leaving or stops.any(stop => collects_by(stop, turbine, window_end))
  window_end == day.now or not is_due
}

fn collects_by(stop: Stop, turbine: Text, minute: Minute) -> Bool {
  stop.task == :collect(turbine) and stop.end <= minute
}

// Remembers what the orders have set in motion.
pub fn note_orders(edit day: Day, orders: Orders) {
  claim identical(day, Day { ..old day, turbines: day.turbines })
  claim every name: Text { day.turbines.has(name) == (old day).turbines.has(name) }
  claim every name: Text {
    is_halted(day, name)
      == (is_halted(old day, name) and not frees_to_start(orders.turbines.get(name)))
  }

  claim every name: Text { is_started(day, name) == is_started(old day, name) }
  claim every name: Text { is_marked(day, name) == is_marked(old day, name) }
  claim every name: Text {
    needs_head_count(day, name) == needs_head_count(old day, name)
  }

  claim every name: Text { work_left(day, name) == work_left(old day, name) }
  claim every name: Text {
    is_halted_by_others(day, name) == is_halted_by_others(old day, name)
      and awaits_visit(day, name) == awaits_visit(old day, name)
  }

  claim remembers_commands(day, old day, orders.turbines)
  claim times_halts(day, old day, orders.turbines)
  claim remembers_notices(day, old day, orders.notices)

  for name, edit turbine in day.turbines {
    invariant every other: Text {
      identical(
        day.turbines.get(other),
        (old day).turbines.get(other).map(was => if _rest.has(other) {
          was
        } else {
          noted(was, other, orders, day.now, day.is_set_back)
        }),
      )
    }

    turbine = noted(turbine, name, orders, day.now, day.is_set_back)
  }
}

fn noted(
  take turbine: Turbine,
  name: Text,
  orders: Orders,
  now: Minute,
  is_set_back: Bool,
) -> Turbine {
  turbine.halt.note_command(orders.turbines.get(name), now, is_set_back)
  if orders.notices.get(name) is some(notice) {
    puts_off = turbine.pack_up_at is some(minute) and minute < notice.pack_up_at
    if puts_off or not is_set_back { turbine.pack_up_at = notice.pack_up_at }
  }

  turbine
}
