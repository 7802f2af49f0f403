// Directs a boat that leaves technicians on offshore wind turbines and fetches them again.

import ./planning/planner { choose_plan, is_sound_plan }
import ./rules/day { Day }
import ./rules/farm { Farm, Point }
import ./rules/halt { frees_to_start }
import ./rules/orders { Orders, are_sound_orders, note_orders, remembers_orders, write_orders }
import ./rules/problem { Problem }
import ./rules/roster { Place, Roster, find_repeat, has_repeat }
import ./rules/safety { is_safe }
import ./rules/shifts { brings_everyone_home, is_home_when_due }
import ./rules/stop { Stop, Task, is_in_place, is_same_stop }
import ./rules/terms {
  awaits_visit, counts_no_work_twice, differs_only_in_marks, empty_since, has_started_job,
  hastens_no_packing, is_collection_empty, is_consistent, is_halted, is_halted_by_others,
  is_landing_short, is_manned, is_marked, is_started, is_team_at_hand, is_unaccounted_for,
  is_yet_to_land, landing_team, last_command, may_restart, needs_head_count, skips_no_stop_time,
  team_of, told_to_halt_at, told_to_pack_at,
}
import ./rules/turbine { Job, Stock }
import ./rules/units { Minute, Minutes }
import ./rules/weather { SeaState }

// Directs one boat. Tell it what happens, and ask it for orders. Only `orders` and the start of a
// collection can set its clock back. Any other stop with an earlier time is refused, and a report
// or an assignment is taken as made at the clock's time.
pub type Director { day: Day, planned: List<Task> = [] }
  claim holds_between_calls(@day)
  // A refused call changes nothing.
  claim every method {
    if fails { identical(self, old self) }
  }

  // What the caller gave: plans are always judged by its farm, its forecast and its shift ends.
  claim every method { identical(@day.farm, old @day.farm) }
  claim every method except [set_forecast] { @day.forecast == old @day.forecast }
  claim every method except [set_shift_end] { identical(@day.shift_ends, old @day.shift_ends) }

  // People: nobody's place changes, and nobody is added or lost, except by a reported transfer.
  claim every method except [report_transfer] { identical(@day.roster, old @day.roster) }
  // Only the end of a drop-off calls for a head count, and only a count settles it.
  claim every method except [end_stop, report_head_count] {
    every name: Text {
      needs_head_count(@day, name) == needs_head_count(old @day, name)
    }
  }
  // The calls that are left out say who becomes unaccounted for, and what ends that.
  claim every method except [end_stop, report_head_count, report_transfer] {
    @day.unaccounted == old @day.unaccounted
  }
  // A team is only taken to be packing up because of a notice.
  claim every method except [orders, begin_stop, report_transfer, end_stop] {
    every name: Text {
      told_to_pack_at(@day, name) == told_to_pack_at(old @day, name)
    }
  }

  // Jobs: one that's started stays so until it's closed.
  claim every method except [close_job] {
    every name: Text {
      if has_started_job(old @day, name) { has_started_job(@day, name) }
    }
  }
  // It's only started by someone being on its turbine, or it would keep that halted for nothing.
  claim every method {
    every name: Text {
      if has_started_job(@day, name) { has_started_job(old @day, name) or is_manned(@day, name) }
    }
  }
  // Only the operator marks a job as fit to run, and the calls that are left out say what ends
  // that.
  claim every method except [set_fit_to_run, close_job, report_transfer] {
    every name: Text { is_marked(@day, name) == is_marked(old @day, name) }
  }

  // Stops: the boat is at one from when that's cleared until it's reported to have ended.
  claim every method except [begin_stop, end_stop] {
    is_same_stop(@day.under_way?.stop, (old @day).under_way?.stop)
      and landing_team(@day) == landing_team(old @day)
  }
  // No report or assignment cuts into the usual time of that stop.
  claim every method except [orders, begin_stop] { skips_no_stop_time(@day, old @day) }
  // A collection remembers when its turbine was found to be empty, for as long as it stays so.
  claim every method {
    if empty_since(@day) is some(minute) { minute == (empty_since(old @day) else @day.now) }
  }
  // What's canceled is judged against the last orders that were given.
  claim every method except [orders, begin_stop] { @planned == old @planned }

  // Halts: only a report makes a turbine count as halted.
  claim every method except [report_halted] {
    every name: Text {
      if is_halted(@day, name) { is_halted(old @day, name) }
    }
  }
  // Leave to restart stands until it's used, or is taken back by the orders.
  claim every method except [orders, begin_stop, report_running] {
    every name: Text {
      may_restart(@day, name) == may_restart(old @day, name)
        and last_command(@day, name) == last_command(old @day, name)
    }
  }
  // Only the orders begin the wait for a halt, and only they or a report of it end that.
  claim every method except [orders, begin_stop, report_halted] {
    every name: Text {
      told_to_halt_at(@day, name) == told_to_halt_at(old @day, name)
    }
  }
  // No order changes whose halt it is.
  claim every method except [report_halted, report_running, close_job] {
    every name: Text {
      is_halted_by_others(@day, name) == is_halted_by_others(old @day, name)
    }
  }
  // Someone else's halt awaits a visit from when it becomes theirs until anyone is on the turbine,
  // or it's reported running. It stays theirs for all that time, so it's never cleared to restart.
  claim every method except [report_running] {
    every name: Text {
      is_new = is_halted_by_others(@day, name) and not is_halted_by_others(old @day, name)
      awaits_visit(@day, name)
        == ((is_new or awaits_visit(old @day, name)) and not is_manned(@day, name))
    }
  }

  // The clock: no report or assignment sets it back.
  claim every method except [orders, begin_stop] {
    @day.now >= old @day.now and @day.is_set_back == old @day.is_set_back
  }
  // A time before the clock never shortens a team's time to pack up.
  claim every method {
    if @day.now < old @day.now { hastens_no_packing(@day, old @day) }
  }
  // Nor does it cost a job any work. The calls that are left out give a job a new estimate, or end
  // it.
  claim every method except [assign_job, report_progress, request_parts, close_job] {
    every name: Text { counts_no_work_twice(@day, old @day, name) }
  }

spec fn holds_between_calls(day: Day) -> Bool {
  is_consistent(day)
    // A job counts as started once anyone is on its turbine.
    and (every name: Text {
      if is_manned(day, name) { is_started(day, name) != false }
    })
    // A mark speaks for all of the work that's been done, so nobody is up there to do more.
    and (every name: Text { not (is_marked(day, name) and is_manned(day, name)) })
    // A collection has a time since when it has been empty just if it is.
    and (empty_since(day) is not none) == is_collection_empty(day)
    // A turbine that the control room was last told it may start never counts as halted.
    and (every name: Text {
      if frees_to_start(last_command(day, name)) { may_restart(day, name) }
    })
    // Someone else's halt only awaits a visit while nobody is there.
    and every name: Text { not (awaits_visit(day, name) and is_manned(day, name)) }
}

// Starts with the technicians ashore. Each keeps a seat all day, so there's always room to fetch
// them all.
export fn Director.new(farm: Farm, technicians: [Text]) -> Director fails Problem {
  claim succeeds == (technicians.size <= farm.boat.seats and not has_repeat(technicians))
  claim if succeeds {
    every name in technicians { result.whereabouts().get(name) == :ashore }
  }

  claim if succeeds {
    every name, _ in result.whereabouts() { technicians.has(name) }
  }

  claim if succeeds {
    identical(result.day.farm, farm)
      and result.day.forecast.is_empty()
      and result.day.shift_ends.is_empty()
      and result.day.under_way is none
      and result.day.unaccounted.is_empty()
  }

  claim if succeeds {
    every name: Text {
      not is_halted(result.day, name)
        and last_command(result.day, name) is none
        and told_to_halt_at(result.day, name) is none
        and not is_halted_by_others(result.day, name)
        and not needs_head_count(result.day, name)
        and not is_marked(result.day, name)
        and told_to_pack_at(result.day, name) is none
    }
  }

  if technicians.size > farm.boat.seats { fail :too_few_seats }
  Director { day: Day.new(farm, Roster.new(technicians)) }
}

// Returns where each technician is.
export fn Director.whereabouts(self) -> Map<Text, Place> {
  claim identical(result, @day.roster.places)

  @day.roster.places
}

// Records that a technician has moved, whether or not that was ordered. `from` has to be where
// they're recorded now. They're then no longer unaccounted for anywhere.
export fn Director.report_transfer(edit self, now: Minute, technician: Str, from: Place, to: Place)
    fails Problem {
  spec before = (old self).whereabouts()
  spec is_known = if to is :on_turbine(name) { (old @day).turbines.has(name) } else { true }

  claim succeeds == (before.get(technician) == from and is_known)
  claim if succeeds { @whereabouts().get(technician) == to }
  claim every other: Text {
    other == technician or @whereabouts().get(other) == before.get(other)
  }

  // Someone who has just stepped on hasn't heard any notice.
  claim if succeeds {
    every name: Text {
      told_to_pack_at(@day, name)
        == if to == :on_turbine(name) { none } else { told_to_pack_at(old @day, name) }
    }
  }

  // A mark never outlasts someone stepping on, and no other transfer ends it.
  claim if succeeds {
    every name: Text {
      is_marked(@day, name) == (to != :on_turbine(name) and is_marked(old @day, name))
    }
  }

  claim if succeeds {
    every who: Text, name: Text {
      is_unaccounted_for(@day, who, name)
        == (who != technician and is_unaccounted_for(old @day, who, name))
    }
  }

  if to is :on_turbine(name) { @day.check_turbine(name) }
  var roster = copy @day.roster
  roster.transfer(technician, from, to)
  @day.pass_time(now)

  // The proof is much quicker if it takes the passing of time and the transfer one at a time.
  spec caught_up = @day
  prove skips_no_stop_time(caught_up, old @day)

  @day.roster = roster
  @day.unaccounted.retain(lost => lost.technician != technician)
  if to is :on_turbine(name) { @day.turbines[name].note_step_on() }
  @day.note_who_is_left()
  prove skips_no_stop_time(@day, caught_up)
}

// Reports how many people are on a turbine, which ends any need for a head count there, and leaves
// nobody unaccounted for there. It's refused unless that's the number recorded, so report any
// missing transfers and then count again.
export fn Director.report_head_count(edit self, turbine: Str, people: Size) fails Problem {
  spec recorded = (old self).whereabouts().values().count(place => place == :on_turbine(turbine))

  claim succeeds == (@day.farm.turbines.has(turbine) and people == recorded)
  claim if succeeds {
    every name: Text {
      needs_head_count(@day, name) == (name != turbine and needs_head_count(old @day, name))
    }
  }

  claim if succeeds {
    every who: Text, name: Text {
      is_unaccounted_for(@day, who, name)
        == (name != turbine and is_unaccounted_for(old @day, who, name))
    }
  }

  @day.check_turbine(turbine)
  on_record = @day.roster.people_on(turbine).size
  if people != on_record { fail :wrong_head_count(turbine, on_record) }
  @day.turbines[turbine].needs_head_count = false
  @day.unaccounted.retain(lost => lost.turbine != turbine)
  @day.note_who_is_left()
}

// Gives a turbine a job, which is `minutes` of work for `team`. If it already has one, this changes
// that job's team and the work that's left.
export fn Director.assign_job(edit self, now: Minute, turbine: Str, team: [Text], minutes: Minutes)
    fails Problem {
  claim every name: Text {
    name == turbine or counts_no_work_twice(@day, old @day, name)
  }

  @day.check_turbine(turbine)
  if team.is_empty() { fail :empty_team }
  if find_repeat(team) is some(name) { fail :named_twice(name) }
  if team.first_where(name => not @day.roster.places.has(name)) is some(name) {
    fail :unknown_technician(name)
  }

  @day.pass_time(now)
  is_manned = @day.is_manned(turbine)
  edit state = @day.turbines[turbine]
  var job = state.job else Job { team: [], minutes_left: 0, is_started: is_manned }
  (job.team, job.minutes_left) = (copy team, minutes)
  state.job = job
}

// Records a team's new estimate of the work that's left, not counting packing up.
export fn Director.report_progress(edit self, now: Minute, turbine: Str, minutes_left: Minutes)
    fails Problem {
  claim every name: Text {
    name == turbine or counts_no_work_twice(@day, old @day, name)
  }

  @day.check_job(turbine)
  @day.pass_time(now)
  @day.job(turbine).minutes_left = minutes_left
}

// Records that a job can't go on without some parts, and where those are.
export fn Director.request_parts(edit self, now: Minute, turbine: Str, stock: Stock) fails Problem {
  claim every name: Text {
    name == turbine or counts_no_work_twice(@day, old @day, name)
  }

  @day.check_job(turbine)
  @day.pass_time(now)
  edit job = @day.job(turbine)
  match stock {
    :harbor => job.has_parts_at_harbor = true
    :boat => job.has_parts_aboard = true
  }

  // A job that needs parts isn't finished, even if its estimate has run out.
  job.minutes_left = max(job.minutes_left, 1)
}

// Records that the boat has taken on all the parts that were waiting at the harbor for a job.
export fn Director.report_parts_loaded(edit self, turbine: Str) fails Problem {
  @day.check_job(turbine)
  edit job = @day.job(turbine)
  if not job.has_parts_at_harbor { fail :no_such_parts(turbine) }
  (job.has_parts_at_harbor, job.has_parts_aboard) = (false, true)
}

// Records that a turbine has been given all of its job's parts that were aboard, whether at a
// delivery or a drop-off.
export fn Director.report_parts_delivered(edit self, now: Minute, turbine: Str) fails Problem {
  @day.check_job(turbine)
  if not @day.job(turbine).has_parts_aboard { fail :no_such_parts(turbine) }
  @day.pass_time(now)
  @day.job(turbine).has_parts_aboard = false
}

// Marks a turbine's open job as fit to run, or clears the mark. A marked job stays open, but only
// has its turbine halted for a drop-off, like one that nobody has begun. Someone else's halt stays
// theirs. Marking is refused while anyone is recorded on the turbine. The mark also ends when the
// job is closed, or anyone is next reported onto the turbine.
export fn Director.set_fit_to_run(edit self, turbine: Str, is_fit: Bool) fails Problem {
  claim succeeds == any name: Text {
    name == turbine
      and team_of(old @day, name) is not none
      and not (is_fit and is_manned(old @day, name))
  }

  claim if succeeds {
    every name: Text {
      is_marked(@day, name) == if name == turbine { is_fit } else { is_marked(old @day, name) }
    }
  }

  // Nothing else changes, so the job loses nothing.
  claim differs_only_in_marks(@day, old @day)

  @day.check_job(turbine)
  if is_fit and @day.is_manned(turbine) { fail :still_manned(turbine) }
  @day.job(turbine).is_fit_to_run = is_fit
}

// Records that a job is finished or called off, and that its turbine is fit to run. Someone else's
// halt stays theirs, unless anyone has been recorded on the turbine since it became theirs.
export fn Director.close_job(edit self, turbine: Str) fails Problem {
  claim if succeeds {
    every name: Text {
      is_started(@day, name) == if name == turbine { none } else { is_started(old @day, name) }
    }
  }

  claim if succeeds {
    every name: Text {
      is_ended = name == turbine and not awaits_visit(old @day, name)
      is_halted_by_others(@day, name) == (is_halted_by_others(old @day, name) and not is_ended)
        and is_marked(@day, name) == (name != turbine and is_marked(old @day, name))
    }
  }

  @day.check_job(turbine)
  @day.turbines[turbine].close_job()
}

// Records that a turbine has come to a stop. One that was cleared to restart or left to the control
// room may be about to turn, so it doesn't count as halted until it has been reported running or
// told to halt again. Unless its latest command was to halt or to stay halted, the halt is someone
// else's. It isn't then cleared to restart until it's reported running, or someone has been on it
// and a job there is closed.
export fn Director.report_halted(edit self, turbine: Str) fails Problem {
  claim succeeds == @day.farm.turbines.has(turbine)
  claim if succeeds {
    every name: Text {
      is_halted(@day, name)
        == if name == turbine { not may_restart(old @day, name) } else { is_halted(old @day, name) }
    }
  }

  claim if succeeds {
    every name: Text {
      is_asked =
        last_command(old @day, name) == :halt or last_command(old @day, name) == :stay_halted
      is_halted_by_others(@day, name)
        == (is_halted_by_others(old @day, name) or (name == turbine and not is_asked))
    }
  }

  claim every name: Text {
    told_to_halt_at(@day, name)
      == if name == turbine { none } else { told_to_halt_at(old @day, name) }
  }

  @day.check_turbine(turbine)
  is_manned = @day.is_manned(turbine)
  @day.turbines[turbine].halt.note_halted(is_manned)
}

// Records that a turbine is turning. They all are at first.
export fn Director.report_running(edit self, turbine: Str) fails Problem {
  claim succeeds == @day.farm.turbines.has(turbine)
  claim every name: Text {
    if name == turbine { not is_halted(@day, name) }
  }

  claim every name: Text {
    may_restart(@day, name) == (name != turbine and may_restart(old @day, name))
  }

  claim every name: Text {
    is_halted_by_others(@day, name) == (name != turbine and is_halted_by_others(old @day, name))
      and awaits_visit(@day, name) == (name != turbine and awaits_visit(old @day, name))
      and last_command(@day, name)
        == if name == turbine { none } else { last_command(old @day, name) }
  }

  @day.check_turbine(turbine)
  @day.turbines[turbine].halt.note_running()
}

// Replaces the forecast. Any time that it doesn't cover counts as too rough.
export fn Director.set_forecast(edit self, forecast: [SeaState]) {
  claim @day.forecast == forecast

  @day.forecast = copy forecast
}

// Sets the minute when a technician's shift ends, or clears it. Any minute will do, even a past
// one, and it stands until it's changed. It only counts while they aren't ashore.
export fn Director.set_shift_end(edit self, technician: Str, end: Minute?) fails Problem {
  claim succeeds == @whereabouts().has(technician)
  claim if succeeds {
    every name: Text {
      @day.shift_ends.get(name)
        == if name == technician { end } else { (old @day.shift_ends).get(name) }
    }
  }

  if not @day.roster.places.has(technician) { fail :unknown_technician(technician) }
  if end is some(minute) {
    @day.shift_ends[technician] = minute
  } else {
    _ = @day.shift_ends.swap_remove(technician)
  }
}

// All that's promised of a set of orders, whichever call returns it. `known` is the day that they
// were written for, with the boat at `boat`.
spec fn keeps_promises(
  orders: Orders,
  known: Day,
  boat: Point,
  before: Director,
  after: Director,
) -> Bool {
  is_sound_plan(orders.stops, known, boat, before.planned)
    and are_sound_orders(orders, known, boat, before.planned)
    and remembers_orders(after.day, before.day, orders)
    and after.planned == orders.stops.map(stop => stop.task)
    and after.day.now == known.now
    and after.day.is_set_back == (known.now < before.day.now)
}

// Returns what should happen next, given where the boat is. Call it after each report, and every
// minute or so. The director takes it that the notices and commands are passed on. If this sets
// the clock back, no work is counted until the next call for orders or for a stop, and no team
// counts as packing up any sooner for its notice.
export fn Director.orders(edit self, now: Minute, boat: Point) -> Orders {
  claim keeps_promises(result, (old @day).at(now), boat, old self, self)

  // This works on a copy, so that the record of who is where survives a call that's aborted.
  var day = @day.at(now)
  orders = write_orders(day, boat, choose_plan(day, boat, @planned), @planned)
  self = Director.after(day, orders)
  orders
}

// Asks leave to begin a stop, when the boat is there. Nobody should step off unless this succeeds.
// It needn't be the stop that was ordered, and a collection is never refused for weather or a
// shift. One that's early first waits until its team has packed up or is off. Pass on the new
// orders that this returns, report each transfer, and then call `end_stop`. Any stop but a
// collection is refused if `now` is before the director's clock. If it's the clock that's wrong,
// ask for orders first.
export fn Director.begin_stop(edit self, now: Minute, task: Task) -> Orders fails Problem {
  spec known = (old @day).at(now)
  spec here = task.position(known.farm) else known.farm.harbor
  spec begun = Stop { task, position: here, start: now, end: now + known.farm.boat.stop_minutes }
  spec cleared = if task is :drop_off(name) { team_of(old @day, name) else [] } else { [] }
  spec during = known.during(begun, cleared)

  claim if succeeds { keeps_promises(result, during, here, old self, self) }
  claim if succeeds { known.under_way is none and is_in_place(begun, known.farm) }
  claim if succeeds { @day.under_way == during.under_way }
  claim if succeeds and task is not :collect(_) {
    now >= old @day.now and brings_everyone_home(result.stops, during, here)
  }

  claim if succeeds and task is :drop_off(name) {
    is_halted(old @day, name) and is_team_at_hand(old @day, name)
  }

  claim if succeeds and task is :drop_off(name) { team_of(old @day, name) == landing_team(@day) }

  claim if task is :collect(name) and @day.farm.turbines.has(name) and old @day.under_way is none {
    succeeds
  }

  if @day.under_way?.stop is some(stop) { fail :stop_under_way(stop.task) }
  match task {
    :drop_off(name) => @day.check_drop_off(name)
    :collect(name) => @day.check_turbine(name)
    :deliver_parts(name) => @day.check_job(name)
    :load_parts => {}
  }

  if task is not :collect(_) and now < @day.now { fail :before_clock(@day.now) }

  position = task.position(@day.farm) else panic("the turbine has been checked")
  stop = Stop { task, position, start: now, end: now + @day.farm.boat.stop_minutes }
  team = if task is :drop_off(name) { @day.job(name).team } else { [] }
  var day = @day.at(now).during(stop, team)

  // This is much quicker to prove before the plan is in view.
  prove holds_between_calls(day)

  plan = choose_plan(day, position, @planned)
  if task is not :collect(_) {
    if not is_safe(plan.stops, day, position) { fail :no_time_to_collect }
    if not is_home_when_due(plan.stops, day, position) { fail :no_time_in_shift }
  }

  orders = write_orders(day, position, plan, @planned)
  self = Director.after(day, orders)
  orders
}

// Records that the boat has backed off, and that all of the stop's transfers have been reported. If
// a drop-off's team isn't then all recorded on its turbine, the orders ask for a head count there.
// The rest are unaccounted for, and are fetched as if they were there, until that count is
// accepted, a transfer of theirs is recorded or a collection there ends.
export fn Director.end_stop(edit self, now: Minute) fails Problem {
  claim succeeds == (old @day.under_way is not none)
  claim @day.under_way is none
  claim every name: Text {
    needs_head_count(@day, name)
      == (needs_head_count(old @day, name) or is_landing_short(old @day, name))
  }

  claim every who: Text, name: Text {
    is_still_lost =
      is_unaccounted_for(old @day, who, name) and (old @day).under_way?.stop.task != :collect(name)
    is_unaccounted_for(@day, who, name) == (is_still_lost or is_yet_to_land(old @day, who, name))
  }

  // Someone who may have just stepped on hasn't heard any notice.
  claim every name: Text {
    told_to_pack_at(@day, name)
      == if is_landing_short(old @day, name) { none } else { told_to_pack_at(old @day, name) }
  }

  ended = copy @day.under_way else fail :no_stop_under_way
  @day.pass_time(now)
  @day.under_way = none
  if ended.stop.task is :collect(name) { @day.unaccounted.retain(lost => lost.turbine != name) }
  if ended.stop.task is :drop_off(name) and not @day.roster.has_all_on(name, ended.landing_team) {
    edit state = @day.turbines[name]
    (state.needs_head_count, state.pack_up_at) = (true, none)
    @day.unaccounted = @day.unaccounted_after_landing(name, ended.landing_team)

    // These two steps save the prover a long search.
    prove every lost in @day.unaccounted { @day.roster.places.has(lost.technician) }
    prove every lost in @day.unaccounted { needs_head_count(@day, lost.turbine) }
  }
}

fn Director.after(take day: Day, orders: Orders) -> Director {
  proved require holds_between_calls(day)

  note_orders(edit day, orders)
  Director { day, planned: orders.stops.map(stop => stop.task) }
}
