// The terms that claims use to talk about a day. Each looks things up for itself, so a slip in the
// code can't change it too. Where the code needs the same fact, Day has a method of the same name,
// which claims to agree.

import ./day { Day, Unaccounted }
import ./halt { Command }
import ./stop { Stop, is_in_place, is_same_stop, visits }
import ./turbine { Job, Turbine }
import ./units { Minute }

// The records are of the farm's turbines, and neither a technician nor the boat is at any other.
// Only known technicians are landed or lost, and each turbine that they may be on needs a count.
pub spec fn is_consistent(day: Day) -> Bool {
  (every name: Text { day.turbines.has(name) == day.farm.turbines.has(name) })
    and every name: Text {
      if is_occupied(day, name) { day.turbines.has(name) }
    }
    and (if day.under_way is some(under_way) {
      is_in_place(under_way.stop, day.farm)
        and every name in under_way.landing_team { day.roster.places.has(name) }
    })
    and every lost in day.unaccounted {
      day.roster.places.has(lost.technician) and needs_head_count(day, lost.turbine)
    }
}

// Who is on a turbine

// Someone is recorded on the turbine.
pub spec fn is_manned(day: Day, turbine: Text) -> Bool {
  any _, place in day.roster.places { place == :on_turbine(turbine) }
}

// The turbine is manned, or the boat is at its ladder, where someone could be without that having
// been reported yet.
pub spec fn is_occupied(day: Day, turbine: Text) -> Bool {
  is_manned(day, turbine) or (day.under_way?.stop is some(stop) and visits(stop.task, turbine))
}

// The turbine is manned, or someone is unaccounted for there.
pub spec fn has_anyone_to_fetch(day: Day, turbine: Text) -> Bool {
  is_manned(day, turbine) or any lost in day.unaccounted { lost.turbine == turbine }
}

// There may be someone to fetch once the stop that's under way has ended.
pub spec fn awaits_collection(day: Day, turbine: Text) -> Bool {
  day.under_way?.stop.task == :drop_off(turbine)
    or (has_anyone_to_fetch(day, turbine) and day.under_way?.stop.task != :collect(turbine))
}

pub spec fn is_unaccounted_for(day: Day, technician: Text, turbine: Text) -> Bool {
  day.unaccounted.has(Unaccounted { technician, turbine })
}

pub spec fn needs_head_count(day: Day, turbine: Text) -> Bool {
  day.turbines.get(turbine)?.needs_head_count == true
}

// Halts

pub spec fn is_halted(day: Day, turbine: Text) -> Bool {
  day.turbines.get(turbine)?.halt.rotor == :halted
}

// The control room has leave to restart the turbine, so it may begin to turn at any moment. Such a
// turbine never counts as halted.
pub spec fn may_restart(day: Day, turbine: Text) -> Bool {
  day.turbines.get(turbine)?.halt.rotor == :released
}

pub spec fn is_halted_by_others(day: Day, turbine: Text) -> Bool {
  day.turbines.get(turbine)?.halt.owner is some(:others_before_visit | :others_after_visit)
}

pub spec fn awaits_visit(day: Day, turbine: Text) -> Bool {
  day.turbines.get(turbine)?.halt.owner == :others_before_visit
}

// This is none if the turbine has had no command since it was last reported running.
pub spec fn last_command(day: Day, turbine: Text) -> Command? {
  state = try day.turbines.get(turbine)
  state.halt.last_command
}

pub spec fn told_to_halt_at(day: Day, turbine: Text) -> Minute? {
  state = try day.turbines.get(turbine)
  state.halt.told_at
}

pub spec fn is_halt_overdue(day: Day, turbine: Text) -> Bool {
  told_to_halt_at(day, turbine) is some(minute)
    and day.now - minute >= day.farm.boat.halt_minutes + 20
}

// Jobs

// This is none if the turbine has no job.
pub spec fn is_started(day: Day, turbine: Text) -> Bool? {
  state = try day.turbines.get(turbine)
  state.job?.is_started
}

// The turbine has an open job that someone has been up for.
pub spec fn has_started_job(day: Day, turbine: Text) -> Bool { is_started(day, turbine) == true }

// This is none if the turbine has no job.
pub spec fn work_left(day: Day, turbine: Text) -> Int? {
  state = try day.turbines.get(turbine)
  state.job?.minutes_left
}

// This is none if the turbine has no job.
pub spec fn team_of(day: Day, turbine: Text) -> [Text]? {
  state = try day.turbines.get(turbine)
  state.job?.team
}

// Someone from the job's own team is on the turbine.
pub spec fn is_staffed(day: Day, turbine: Text) -> Bool {
  state = day.turbines.get(turbine) else return false
  job = state.job else return false
  any name in job.team { day.roster.places.get(name) == :on_turbine(turbine) }
}

// The turbine has a job, and each of its team is aboard or already up there.
pub spec fn is_team_at_hand(day: Day, turbine: Text) -> Bool {
  state = day.turbines.get(turbine) else return false
  job = state.job else return false
  every name in job.team {
    day.roster.places.get(name) == :aboard or day.roster.places.get(name) == :on_turbine(turbine)
  }
}

// The turbine has an open job that's marked as fit to run.
pub spec fn is_marked(day: Day, turbine: Text) -> Bool {
  state = day.turbines.get(turbine) else return false
  state.job?.is_fit_to_run == true
}

pub spec fn differs_only_in_marks(after: Day, before: Day) -> Bool {
  identical(after, Day { ..before, turbines: after.turbines })
    and every name: Text { identical(unmarked(after, name), unmarked(before, name)) }
}

spec fn unmarked(day: Day, turbine: Text) -> Turbine? {
  state = try day.turbines.get(turbine)
  Turbine { ..state, job: state.job.map(job => Job { ..job, is_fit_to_run: false }) }
}

// Packing up

// When the turbine's team was last told to begin packing up, which may be still to come.
pub spec fn told_to_pack_at(day: Day, turbine: Text) -> Int? {
  state = try day.turbines.get(turbine)
  state.pack_up_at
}

// When the turbine's team began to pack up, or else the soonest that it could. It can begin now,
// and has only begun sooner if it was told to.
pub spec fn packing_from(day: Day, turbine: Text) -> Int {
  if told_to_pack_at(day, turbine) is some(minute) and minute < day.now { minute } else { day.now }
}

// No team counts as packing up from a sooner minute than it did, or if it didn't at all.
pub spec fn hastens_no_packing(after: Day, before: Day) -> Bool {
  every turbine: Text {
    if told_to_pack_at(after, turbine) is some(minute) {
      told_to_pack_at(before, turbine) is some(was) and was <= minute
    }
  }
}

// The stop under way

pub spec fn landing_team(day: Day) -> [Text] {
  under_way = day.under_way else return []
  under_way.landing_team
}

// The technician was cleared for a drop-off that's under way at the turbine, and isn't recorded
// there.
pub spec fn is_yet_to_land(day: Day, technician: Text, turbine: Text) -> Bool {
  day.under_way?.stop.task == :drop_off(turbine)
    and landing_team(day).has(technician)
    and day.roster.places.get(technician) != :on_turbine(turbine)
}

pub spec fn is_landing_short(day: Day, turbine: Text) -> Bool {
  any name in landing_team(day) { is_yet_to_land(day, name, turbine) }
}

// A collection is under way, and there's nobody left on its turbine.
pub spec fn is_collection_empty(day: Day) -> Bool {
  day.under_way?.stop.task is some(:collect(turbine)) and not has_anyone_to_fetch(day, turbine)
}

// This is none unless a collection is under way with nobody left to fetch.
pub spec fn empty_since(day: Day) -> Minute? {
  under_way = try day.under_way
  under_way.empty_since
}

// A stop takes its usual time, or has overrun until now. A collection first waits for whoever may
// be on the turbine to pack up, or to be reported off if that's sooner. A stop that's under way has
// begun by now, whatever its start says.
spec fn due_to_end_at(stop: Stop, day: Day) -> Int {
  began_at = min(stop.start, day.now)
  ready_at = if stop.task is :collect(turbine) {
    packed_at = packing_from(day, turbine) + day.farm.boat.pack_up_minutes
    off_at = min(empty_since(day) else began_at, day.now)
    max(
      began_at,
      if has_anyone_to_fetch(day, turbine) { packed_at } else { min(packed_at, off_at) },
    )
  } else {
    began_at
  }

  max(ready_at + day.farm.boat.stop_minutes, day.now)
}

// The stop under way isn't expected to end any sooner than it was, unless all of its usual time is
// still to come. Otherwise an alarm could stop while nothing has got better.
pub spec fn skips_no_stop_time(after: Day, before: Day) -> Bool {
  was = before.under_way?.stop else return true
  stop = after.under_way?.stop else return true
  due_to_end_at(stop, after)
    >= min(due_to_end_at(was, before), after.now + after.farm.boat.stop_minutes)
}

// The clock

// Nothing that safety rests on has changed, but the clock and the end of the stop under way.
pub spec fn only_time_has_passed(after: Day, before: Day) -> Bool {
  identical(after, Day {
    ..before,
    now: after.now,
    is_set_back: after.is_set_back,
    turbines: after.turbines,
    under_way: after.under_way,
  })
    and is_same_stop(after.under_way?.stop, before.under_way?.stop)
    and landing_team(after) == landing_team(before)
    and empty_since(after) == empty_since(before)
    and (if after.under_way?.stop is some(stop) { stop.end == due_to_end_at(stop, after) })
    and every name: Text {
      identical(after.turbines.get(name)?.halt, before.turbines.get(name)?.halt)
        and told_to_pack_at(after, name) == told_to_pack_at(before, name)
        and is_started(after, name) == is_started(before, name)
        and is_marked(after, name) == is_marked(before, name)
        and needs_head_count(after, name) == needs_head_count(before, name)
    }
}

// No work is counted unless the clock moves on from a time that can be trusted.
pub spec fn counts_no_work_twice(after: Day, before: Day, turbine: Text) -> Bool {
  if before.is_set_back or after.now <= before.now {
    work_left(after, turbine) == work_left(before, turbine)
  } else {
    true
  }
}
