// Everything that the director knows.

import ./farm { Farm, Point }
import ./halt { Command }
import ./problem { Problem }
import ./roster { Roster }
import ./stop { Stop, Task, is_in_place, is_same_stop, visits }
import ./turbine { Job, Turbine }
import ./units { Minute }
import ./weather { SeaState, window_end }

// How much longer than usual a turbine may take to halt, before the boat stops counting on it.
const halt_grace_minutes = 20

pub data Day {
  farm: Farm,
  roster: Roster,
  turbines: Map<Text, Turbine>,
  now: Minute = 0,
  // The latest call for orders or for a stop set the clock back. Either its time or the one before
  // was wrong, and there's no telling which.
  is_set_back: Bool = false,
  forecast: List<SeaState> = [],
  // When each technician's shift ends, for those who have one.
  shift_ends: Map<Text, Minute> = Map(),
  under_way: UnderWay? = none,
  unaccounted: List<Unaccounted> = [],
}

// The stop that the boat has begun and not yet ended.
pub data UnderWay {
  stop: Stop,
  // The team that it was cleared for, if it's a drop-off. The job's team may have changed since.
  landing_team: List<Text> = [],
  // If it's a collection with nobody left to fetch, this is when the last person was found to be
  // off, or when it began if nobody has been there.
  empty_since: Minute? = none,
}

// Someone who was cleared for a drop-off, and wasn't recorded on the turbine when it ended. They
// may be there, wherever they're recorded, and they may be unaccounted for at other turbines too.
pub data Unaccounted { technician: Text, turbine: Text }

// The records are of the farm's turbines, and neither a technician nor the boat is at any other.
// Only known technicians are landed or lost, and each turbine that they may be on needs a count.
pub spec fn is_consistent(day: Day) -> Bool {
  (every name: Text { day.turbines.has(name) == day.farm.turbines.has(name) })
    and every name: Text {
      if is_occupied(day, name) { day.turbines.has(name) }
    }
    and (if day.under_way is some(under_way) {
      is_in_place(under_way.stop, day.farm)
        and every name in under_way.landing_team { day.roster.places.has(name) }
    })
    and every lost in day.unaccounted {
      day.roster.places.has(lost.technician) and needs_head_count(day, lost.turbine)
    }
}

pub spec fn is_halted(day: Day, turbine: Text) -> Bool {
  day.turbines.get(turbine)?.halt.rotor == :halted
}

// The control room has leave to restart the turbine, so it may begin to turn at any moment. Such a
// turbine never counts as halted.
pub spec fn may_restart(day: Day, turbine: Text) -> Bool {
  day.turbines.get(turbine)?.halt.rotor == :released
}

pub spec fn is_halted_by_others(day: Day, turbine: Text) -> Bool {
  day.turbines.get(turbine)?.halt.owner is some(:others_before_visit | :others_after_visit)
}

pub spec fn awaits_visit(day: Day, turbine: Text) -> Bool {
  day.turbines.get(turbine)?.halt.owner == :others_before_visit
}

// This is none if the turbine has had no command since it was last reported running.
pub spec fn last_command(day: Day, turbine: Text) -> Command? {
  state = try day.turbines.get(turbine)
  state.halt.last_command
}

pub spec fn told_to_halt_at(day: Day, turbine: Text) -> Minute? {
  state = try day.turbines.get(turbine)
  state.halt.told_at
}

pub spec fn is_slow_to_halt(day: Day, turbine: Text) -> Bool {
  told_to_halt_at(day, turbine) is some(minute)
    and day.now - minute >= day.farm.boat.halt_minutes + 20
}

pub spec fn is_manned(day: Day, turbine: Text) -> Bool {
  any _, place in day.roster.places { place == :on_turbine(turbine) }
}

pub spec fn is_unaccounted_for(day: Day, technician: Text, turbine: Text) -> Bool {
  day.unaccounted.has(Unaccounted { technician, turbine })
}

// Someone is recorded on the turbine, or is unaccounted for there.
pub spec fn may_hold_anyone(day: Day, turbine: Text) -> Bool {
  is_manned(day, turbine) or any lost in day.unaccounted { lost.turbine == turbine }
}

pub spec fn needs_head_count(day: Day, turbine: Text) -> Bool {
  day.turbines.get(turbine)?.needs_head_count == true
}

pub spec fn landing_team(day: Day) -> [Text] {
  under_way = day.under_way else return []
  under_way.landing_team
}

// The technician was cleared for a drop-off that's under way at the turbine, and isn't recorded
// there.
pub spec fn is_yet_to_land(day: Day, technician: Text, turbine: Text) -> Bool {
  day.under_way?.stop.task == :drop_off(turbine)
    and landing_team(day).has(technician)
    and day.roster.places.get(technician) != :on_turbine(turbine)
}

pub spec fn is_landing_short(day: Day, turbine: Text) -> Bool {
  any name in landing_team(day) { is_yet_to_land(day, name, turbine) }
}

// A collection is under way, and there's nobody left on its turbine.
pub spec fn is_collection_empty(day: Day) -> Bool {
  day.under_way?.stop.task is some(:collect(turbine)) and not may_hold_anyone(day, turbine)
}

// This is none unless a collection is under way with nobody left to fetch.
pub spec fn empty_since(day: Day) -> Minute? {
  under_way = try day.under_way
  under_way.empty_since
}

// Someone is on the turbine, or the boat is at its ladder.
pub spec fn is_occupied(day: Day, turbine: Text) -> Bool {
  is_manned(day, turbine) or (day.under_way?.stop is some(stop) and visits(stop.task, turbine))
}

// The turbine has an open job that someone has been up for.
pub spec fn is_half_done(day: Day, turbine: Text) -> Bool { is_started(day, turbine) == true }

// The turbine has an open job that's marked as fit to run.
pub spec fn is_marked(day: Day, turbine: Text) -> Bool {
  state = day.turbines.get(turbine) else return false
  state.job?.is_fit_to_run == true
}

pub spec fn differs_only_in_marks(after: Day, before: Day) -> Bool {
  identical(after, Day { ..before, turbines: after.turbines })
    and every name: Text { identical(unmarked(after, name), unmarked(before, name)) }
}

spec fn unmarked(day: Day, turbine: Text) -> Turbine? {
  state = try day.turbines.get(turbine)
  Turbine { ..state, job: state.job.map(job => Job { ..job, is_fit_to_run: false }) }
}

// This is none if the turbine has no job.
pub spec fn is_started(day: Day, turbine: Text) -> Bool? {
  state = try day.turbines.get(turbine)
  state.job?.is_started
}

// This is none if the turbine has no job.
pub spec fn work_left(day: Day, turbine: Text) -> Int? {
  state = try day.turbines.get(turbine)
  state.job?.minutes_left
}

// This is none if the turbine has no job.
pub spec fn team_of(day: Day, turbine: Text) -> [Text]? {
  state = try day.turbines.get(turbine)
  state.job?.team
}

// Someone from the job's own team is on the turbine.
spec fn is_staffed(day: Day, turbine: Text) -> Bool {
  state = day.turbines.get(turbine) else return false
  job = state.job else return false
  any name in job.team { day.roster.places.get(name) == :on_turbine(turbine) }
}

// The turbine has a job, and each of its team is aboard or already up there.
pub spec fn is_team_at_hand(day: Day, turbine: Text) -> Bool {
  state = day.turbines.get(turbine) else return false
  job = state.job else return false
  every name in job.team {
    day.roster.places.get(name) == :aboard or day.roster.places.get(name) == :on_turbine(turbine)
  }
}

// When the turbine's team was last told to begin packing up, which may be still to come.
pub spec fn told_to_pack_at(day: Day, turbine: Text) -> Int? {
  state = try day.turbines.get(turbine)
  state.pack_up_at
}

// A team can begin to pack up now, and has only begun sooner if it was told to.
pub spec fn can_pack_from(day: Day, turbine: Text) -> Int {
  if told_to_pack_at(day, turbine) is some(minute) and minute < day.now { minute } else { day.now }
}

// No team counts as packing up from a sooner minute than it did, or if it didn't at all.
pub spec fn hastens_no_packing(after: Day, before: Day) -> Bool {
  every turbine: Text {
    if told_to_pack_at(after, turbine) is some(minute) {
      told_to_pack_at(before, turbine) is some(was) and was <= minute
    }
  }
}

// A stop takes its usual time, or has overrun until now. A collection first waits for whoever may
// be on the turbine to pack up, or to be reported off if that's sooner. A stop that's under way has
// begun by now, whatever its start says.
spec fn due_to_end_at(stop: Stop, day: Day) -> Int {
  began_at = min(stop.start, day.now)
  ready_at = if stop.task is :collect(turbine) {
    packed_at = can_pack_from(day, turbine) + day.farm.boat.pack_up_minutes
    off_at = min(empty_since(day) else began_at, day.now)
    max(began_at, if may_hold_anyone(day, turbine) { packed_at } else { min(packed_at, off_at) })
  } else {
    began_at
  }

  max(ready_at + day.farm.boat.stop_minutes, day.now)
}

// The stop under way isn't expected to end any sooner than it was, unless all of its usual time is
// still to come. Otherwise an alarm could stop while nothing has got better.
pub spec fn skips_no_stop_time(after: Day, before: Day) -> Bool {
  was = before.under_way?.stop else return true
  stop = after.under_way?.stop else return true
  due_to_end_at(stop, after)
    >= min(due_to_end_at(was, before), after.now + after.farm.boat.stop_minutes)
}

pub fn Day.new(farm: Farm, take roster: Roster) -> Day {
  Day { farm, roster, turbines: Map.of(farm.turbines.keys(), name => (name, Turbine {})) }
}

pub fn Day.check_turbine(self, turbine: Str) fails Problem {
  if not @turbines.has(turbine) { fail :unknown_turbine(turbine) }
}

pub fn Day.check_job(self, turbine: Str) fails Problem {
  @check_turbine(turbine)
  if @turbines[turbine].job is none { fail :no_job(turbine) }
}

// Checks all that a drop-off needs, apart from the weather.
pub fn Day.check_drop_off(self, turbine: Str) fails Problem {
  claim every name: Text {
    if succeeds and name == turbine { is_halted(self, name) and is_team_at_hand(self, name) }
  }

  @check_job(turbine)
  if @turbines[turbine].halt.rotor != :halted { fail :not_halted(turbine) }
  for name in @job(turbine).team {
    place = @roster.places[name]
    if place != :aboard and place != :on_turbine(turbine) { fail :recorded_elsewhere(name, place) }
  }
}

pub fn Day.job(self, turbine: Str) -> edit Job {
  @turbines[turbine].job else panic("the caller has checked that there's a job")
}

// Nothing that safety rests on has changed, but the clock and the end of the stop under way.
spec fn only_time_has_passed(after: Day, before: Day) -> Bool {
  identical(after, Day {
    ..before,
    now: after.now,
    is_set_back: after.is_set_back,
    turbines: after.turbines,
    under_way: after.under_way,
  })
    and is_same_stop(after.under_way?.stop, before.under_way?.stop)
    and landing_team(after) == landing_team(before)
    and empty_since(after) == empty_since(before)
    and (if after.under_way?.stop is some(stop) { stop.end == due_to_end_at(stop, after) })
    and every name: Text {
      identical(after.turbines.get(name)?.halt, before.turbines.get(name)?.halt)
        and told_to_pack_at(after, name) == told_to_pack_at(before, name)
        and is_started(after, name) == is_started(before, name)
        and is_marked(after, name) == is_marked(before, name)
        and needs_head_count(after, name) == needs_head_count(before, name)
    }
}

// No work is counted unless the clock moves on from a time that can be trusted.
pub spec fn counts_no_work_twice(after: Day, before: Day, turbine: Text) -> Bool {
  if before.is_set_back or after.now <= before.now {
    work_left(after, turbine) == work_left(before, turbine)
  } else {
    true
  }
}

// Brings the jobs up to date. Reports are often keyed in late, so a time before the clock's is
// taken as the clock's.
pub fn Day.pass_time(edit self, time: Minute) {
  claim only_time_has_passed(self, old self)
  claim @now == max(time, old @now) and @is_set_back == old @is_set_back
  claim every name: Text { counts_no_work_twice(self, old self, name) }

  // Only a job's own team gets any of it done.
  claim every name: Text {
    is_staffed(old self, name) or work_left(self, name) == work_left(old self, name)
  }

  // No earlier time, right or wrong, holds the boat for longer than a whole stop could take.
  claim if @under_way?.stop is some(stop) {
    stop.end <= @now + @farm.boat.pack_up_minutes + @farm.boat.stop_minutes
  }

  now = max(time, @now)
  for name, edit turbine in @turbines {
    invariant every other: Text { is_started(self, other) == is_started(old self, other) }

    is_interrupted = @under_way?.stop is some(stop) and stop.task.is_at(name)
    has_team = @roster.has_any_on(name, turbine.job?.team else [])
    if has_team and not is_interrupted and not @is_set_back { turbine.count_work(@now, now) }
  }

  @now = now
  waits_until = @collection_waits_until()
  if edit @under_way is some(under_way) {
    edit stop = under_way.stop
    began_at = min(stop.start, now)
    ready_at = max(began_at, waits_until else began_at)
    stop.end = max(ready_at + @farm.boat.stop_minutes, now)
  }
}

// Returns when the collection under way stops waiting for its team, if it has had one to wait for.
fn Day.collection_waits_until(self) -> Int? {
  under_way = try @under_way
  :collect(turbine) = under_way.stop.task else return none
  packed_at = @packing_from(turbine) + @farm.boat.pack_up_minutes
  if @has_anyone_to_fetch(turbine) { return packed_at }

  // They're off by now, even if the clock has since been set back.
  min(packed_at, min(try under_way.empty_since, @now))
}

// Brings a collection's `empty_since` up to date with who may be on its turbine.
pub fn Day.note_who_is_left(edit self) {
  is_empty = @under_way?.stop.task is some(:collect(turbine)) and not @has_anyone_to_fetch(turbine)
  if edit @under_way is some(under_way) {
    under_way.empty_since = if is_empty { under_way.empty_since else @now } else { none }
  }
}

// Returns a copy whose clock shows `now`, to write orders from. This may set the clock back, or
// else one wrong time far in the future would spoil every later order.
pub fn Day.at(self, now: Minute) -> Day {
  claim only_time_has_passed(result, self)
  claim result.now == now and result.is_set_back == (now < @now)
  claim every name: Text { counts_no_work_twice(result, self, name) }

  var day = Day { ..self, now: min(now, @now) }
  day.pass_time(now)
  day.is_set_back = now < @now
  day
}

// Returns a copy in which `stop` has just begun, with its end put back for any packing up. `team`
// is those who are cleared to land at it.
pub fn Day.during(self, stop: Stop, team: [Text]) -> Day {
  claim only_time_has_passed(result, Day { ..self, under_way: result.under_way })
  claim is_same_stop(result.under_way?.stop, stop) and landing_team(result) == team
  claim result.now == @now and result.is_set_back == @is_set_back
  claim every name: Text { counts_no_work_twice(result, self, name) }

  var day = Day { ..self, under_way: UnderWay { stop, landing_team: copy team } }
  day.note_who_is_left()
  day.pass_time(@now)
  day
}

pub fn Day.is_doing(self, task: Task) -> Bool {
  @under_way?.stop is some(stop) and stop.task == task
}

// Returns who is unaccounted for if the team's drop-off at the turbine ends now.
pub fn Day.unaccounted_after_landing(self, turbine: Text, team: [Text]) -> List<Unaccounted> {
  claim every lost: Unaccounted {
    is_new = lost.turbine == turbine
      and team.has(lost.technician)
      and @roster.places.get(lost.technician) != :on_turbine(turbine)
    result.has(lost) == (is_new or @unaccounted.has(lost))
  }

  var everyone = copy @unaccounted
  for technician in team {
    if @roster.places.get(technician) != :on_turbine(turbine) {
      everyone.push_unique(Unaccounted { technician, turbine })
    }
  }

  everyone
}

pub fn Day.has_anyone_to_fetch(self, turbine: Str) -> Bool {
  @roster.is_anyone_on(turbine) or @unaccounted.any(lost => lost.turbine == turbine)
}

// Returns the turbine that the boat is collecting from, if anyone may still be on it.
pub fn Day.being_collected(self) -> Text? {
  :collect(turbine) = try @under_way?.stop.task else return none
  if @has_anyone_to_fetch(turbine) { copy turbine } else { none }
}

// Someone is on the turbine, or could be on its ladder without that having been reported yet.
pub fn Day.may_be_manned(self, turbine: Str) -> Bool {
  @roster.is_anyone_on(turbine) or (@under_way?.stop is some(stop) and stop.task.is_at(turbine))
}

pub fn Day.is_halt_overdue(self, turbine: Str) -> Bool {
  @turbines.get(turbine) is some(state)
    and state.halt.told_at is some(minute)
    and @now >= minute + @farm.boat.halt_minutes + halt_grace_minutes
}

pub fn Day.window_end(self) -> Minute { window_end(@forecast, @farm.boat.wave_limit, @now) }

// Returns where and when the boat is next free to sail, if it's now at `position`.
pub fn Day.departure(self, position: Point) -> (Point, Int) {
  if @under_way?.stop is some(stop) {
    (stop.position, max(stop.end, @now))
  } else {
    (position, @now)
  }
}

// Returns when the team on a turbine began to pack up, or else the soonest that it could.
pub fn Day.packing_from(self, turbine: Str) -> Int {
  if @turbines.get(turbine) is some(state) and state.pack_up_at is some(minute) {
    return min(minute, @now)
  }

  @now
}
