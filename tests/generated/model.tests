// What the director should know after some calls. It's written from the rules, and shares no code
// with the director.

import /rules/halt { Command }
import /rules/orders { Orders }
import /rules/roster { Place }
import /rules/stop { Stop, Task }
import /tests/fixtures { everyone }
import ./calls { Tower }

pub data Model {
  places: Map<Text, Place>,
  turbines: Map<Text, Turbine>,
  // The time that calls are made with, and the one that the director's clock should show.
  now: Int = 0,
  clock: Int = 0,
  // Where the boat is, in miles from the harbor.
  miles: Int = 6,
  calm_until: Int = 400,
  shift_ends: Map<Text, Int> = Map(),
  under_way: UnderWay? = none,
  next_stop: Stop? = none,
}

pub data Turbine {
  // It was reported halted, and hasn't been cleared to run since.
  is_halted: Bool = false,
  // The control room has leave to restart it.
  may_restart: Bool = false,
  // Its latest command since it last ran was to halt or to stay halted.
  is_held: Bool = false,
  // When it was first given a command to halt that it has yet to answer.
  told_to_halt_at: Int? = none,
  is_halted_by_others: Bool = false,
  // Someone has been recorded on it since its halt last became someone else's.
  was_visited: Bool = false,
  job: Job? = none,
  // When its team counts as packing up from.
  told_to_pack_at: Int? = none,
  needs_head_count: Bool = false,
  unaccounted: List<Text> = [],
}

pub data Job { team: List<Text>, is_started: Bool, is_marked: Bool }

pub data UnderWay {
  task: Task,
  began_at: Int,
  // The team that it was cleared for, if it's a drop-off.
  landing_team: List<Text> = [],
  // When the last person was found to be off the turbine that it's collecting from.
  emptied_at: Int? = none,
}

// Starts with everyone aboard.
pub fn Model.new() -> Model {
  Model {
    places: Map.of(everyone, name => (name, Place.aboard)),
    turbines: Map.of(Tower.all, tower => (tower.label(), Turbine {})),
  }
}

pub fn turbine_of(task: Task?) -> Text? {
  match try task {
    :drop_off(turbine) | :collect(turbine) | :deliver_parts(turbine) => copy turbine
    :load_parts => none
  }
}

// The harbor is none.
pub fn miles_to(turbine: Text?) -> Int {
  name = turbine else return 0
  6 + Int(name[0] - 'A')
}

pub fn Model.task(self) -> Task? { copy @under_way?.task }

pub fn Model.has_job(self, turbine: Text) -> Bool { @turbines[turbine].job is not none }

pub fn Model.team(self, turbine: Text) -> List<Text> { @turbines[turbine].job?.team else [] }

pub fn Model.people_on(self, turbine: Text) -> List<Text> {
  everyone.filter(name => @places[name] == :on_turbine(turbine))
}

pub fn Model.is_manned(self, turbine: Text) -> Bool { not @people_on(turbine).is_empty() }

pub fn Model.is_occupied(self, turbine: Text) -> Bool {
  @is_manned(turbine) or turbine_of(@task()) == turbine
}

pub fn Model.people_to_fetch(self, turbine: Text) -> List<Text> {
  unaccounted = @turbines[turbine].unaccounted
  everyone.filter(name => @places[name] == :on_turbine(turbine) or unaccounted.has(name))
}

pub fn Model.packed_at(self, turbine: Text) -> Int {
  min(@turbines[turbine].told_to_pack_at else @now, @now) + 20
}

fn Model.is_taking_people_off(self) -> Bool {
  @task() is some(:collect(turbine)) and not @people_to_fetch(turbine).is_empty()
}

// Returns how far out the boat is when it's next free, and when that is.
pub fn Model.departure(self) -> (Int, Int) {
  stop = @under_way else return (@miles, @now)
  var ready_at = min(stop.began_at, @now)
  if stop.task is :collect(turbine) {
    if @is_taking_people_off() {
      ready_at = max(ready_at, @packed_at(turbine))
    } else if stop.emptied_at is some(minute) {
      ready_at = max(ready_at, min(@packed_at(turbine), min(minute, @now)))
    }
  }

  (miles_to(turbine_of(stop.task)), max(ready_at + 10, @now))
}

// Returns the shift end of each technician who has one and isn't ashore.
pub fn Model.open_shifts(self) -> List<(Text, Int)> {
  everyone.filter_map(name => {
    if @places[name] == :ashore { none } else { (copy name, try @shift_ends.get(name)) }
  })
}

pub fn Model.due_home(self) -> Int? { @open_shifts().map(((_, end)) => end).min() }

pub fn Model.note_report(edit self) { @clock = max(@clock, @now) }

pub fn Model.note_transfer(edit self, name: Text, to: Place) {
  @note_report()
  was_waiting = @is_taking_people_off()
  @places[name] = to
  for _, edit state in @turbines { state.unaccounted.retain(other => other != name) }
  if was_waiting { @note_if_emptied() }

  :on_turbine(turbine) = to else return
  edit state = @turbines[turbine]
  (state.told_to_pack_at, state.was_visited) = (none, true)
  if edit state.job is some(job) { (job.is_started, job.is_marked) = (true, false) }
}

pub fn Model.note_head_count(edit self, turbine: Text) {
  was_waiting = @is_taking_people_off()
  @turbines[turbine].needs_head_count = false
  @turbines[turbine].unaccounted = []
  if was_waiting { @note_if_emptied() }
}

fn Model.note_if_emptied(edit self) {
  if @is_taking_people_off() { return }
  if edit @under_way is some(stop) { stop.emptied_at = @clock }
}

pub fn Model.note_assignment(edit self, turbine: Text, team: [Text]) {
  before = @turbines[turbine].job
  is_started = before?.is_started == true or @is_manned(turbine)
  @turbines[turbine].job = Job { team: copy team, is_started, is_marked: before?.is_marked == true }
}

pub fn Turbine.note_mark(edit self, is_fit: Bool) {
  if edit @job is some(job) { job.is_marked = is_fit }
}

pub fn Turbine.note_job_closed(edit self) {
  @job = none
  if @was_visited { @is_halted_by_others = false }
}

pub fn Turbine.note_halted(edit self, is_manned: Bool) {
  @told_to_halt_at = none
  if not @may_restart { @is_halted = true }
  if @is_held or @is_halted_by_others { return }
  (@is_halted_by_others, @was_visited) = (true, is_manned)
}

pub fn Turbine.note_running(edit self) {
  (@is_halted, @may_restart, @is_held, @is_halted_by_others) = (false, false, false, false)
}

pub fn Model.note_stop_begun(edit self, task: Task) {
  landing_team = if task is :drop_off(turbine) { @team(turbine) } else { [] }
  @under_way = UnderWay { task, began_at: @now, landing_team }
}

pub fn Model.note_stop_ended(edit self) {
  @note_report()
  stop = @under_way.take() else panic("the director ended a stop that hadn't begun")
  if stop.task is :collect(turbine) { @turbines[turbine].unaccounted = [] }
  :drop_off(turbine) = stop.task else return
  for name in stop.landing_team.filter(name => @places[name] != :on_turbine(turbine)) {
    edit state = @turbines[turbine]
    (state.needs_head_count, state.told_to_pack_at) = (true, none)
    state.unaccounted.push_unique(name)
  }
}

pub fn Model.note_orders(edit self, orders: Orders) {
  is_set_back = @now < @clock
  for turbine, command in orders.turbines {
    @turbines[turbine].note_command(command, @now, is_set_back)
  }

  for turbine, notice in orders.notices {
    edit told = @turbines[turbine].told_to_pack_at
    is_later = told is some(minute) and minute < notice.pack_up_at
    if is_later or not is_set_back { told = notice.pack_up_at }
  }

  (@clock, @next_stop) = (@now, orders.stops.first())
}

fn Turbine.note_command(edit self, command: Command, now: Int, is_set_back: Bool) {
  @is_held = command is :halt | :stay_halted
  if not @is_held { @is_halted = false }
  if command is :restart | :not_needed { @may_restart = true }
  if command == :halt {
    @may_restart = false
    since = @told_to_halt_at else now
    @told_to_halt_at = if is_set_back { since } else { min(since, now) }
  } else {
    @told_to_halt_at = none
  }
}
