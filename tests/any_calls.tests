// Makes calls in any order, sensible or not, and checks the rules against a record of its own.

import /crewboat { Director }
import /rules/halt { Command }
import /rules/orders { Orders }
import /rules/roster { Place }
import /rules/stop { Stop, Task }
import /rules/turbine { Stock }
import ./fixtures { all_aboard, calm_until, everyone, miles_out }

type Tower = a | b | c
type Person = Int where 0 <= it <= 3
type Miles = Int where 0 <= it <= 9
type Span = Int where 0 <= it <= 300
type Pause = Int where 0 <= it <= 25

type Call =
  | wait(Pause)
  | set_clock_back(Pause)
  // Begins a collection with a time that's far ahead, and then goes back to the right one.
  | mistime_collection(Tower)
  | sail(Miles)
  | forecast(Span)
  // Sets a shift to end this long after 20 minutes ago.
  | set_shift(Person, Span)
  | clear_shift(Person)
  | assign(Tower, Person, Person, Span)
  | progress(Tower, Span)
  | close(Tower)
  | mark(Tower, Bool)
  | halted(Tower)
  | running(Tower)
  | request(Tower, Stock)
  | loaded(Tower)
  | delivered(Tower)
  | step_on(Person, Tower)
  | step_aboard(Person, Tower)
  | step_ashore(Person)
  | count(Tower, Person)
  | begin_drop_off(Tower)
  | begin_collection(Tower)
  | begin_delivery(Tower)
  | begin_loading
  | end
  // Carries out the next part of the last orders, which gets further into a day than chance does.
  | obey

fn Tower.label(self) -> Text { @name.upper_ascii() }

data Model {
  places: Map<Text, Place>,
  turbines: Map<Text, Turbine>,
  // The time that calls are made with, and the one that the director's clock should show.
  now: Int = 0,
  clock: Int = 0,
  // Where the boat is, in miles from the harbor.
  miles: Int = 6,
  calm_until: Int = 400,
  shift_ends: Map<Text, Int> = Map(),
  under_way: UnderWay? = none,
  next_stop: Stop? = none,
}

data Turbine {
  // It was reported halted, and hasn't been cleared to run since.
  is_halted: Bool = false,
  // The control room has leave to restart it.
  may_restart: Bool = false,
  // Its latest command since it last ran was to halt or to stay halted.
  is_held: Bool = false,
  // When it was first given a command to halt that it has yet to answer.
  told_to_halt_at: Int? = none,
  is_halted_by_others: Bool = false,
  // Someone has been recorded on it since its halt last became someone else's.
  was_visited: Bool = false,
  job: Job? = none,
  // When its team counts as packing up from.
  told_to_pack_at: Int? = none,
  needs_head_count: Bool = false,
  unaccounted: List<Text> = [],
}

data Job { team: List<Text>, is_started: Bool, is_marked: Bool }

data UnderWay {
  task: Task,
  began_at: Int,
  // The team that it was cleared for, if it's a drop-off.
  landing_team: List<Text> = [],
  // When the last person was found to be off the turbine that it's collecting from.
  emptied_at: Int? = none,
}

// Starts with everyone aboard.
fn Model.new() -> Model {
  Model {
    places: Map.of(everyone, name => (name, Place.aboard)),
    turbines: Map.of(Tower.all, tower => (tower.label(), Turbine {})),
  }
}

fn turbine_of(task: Task?) -> Text? {
  match try task {
    :drop_off(turbine) | :collect(turbine) | :deliver_parts(turbine) => copy turbine
    :load_parts => none
  }
}

// The harbor is none.
fn miles_to(turbine: Text?) -> Int {
  name = turbine else return 0
  6 + Int(name[0] - 'A')
}

fn Model.task(self) -> Task? { copy @under_way?.task }

fn Model.has_job(self, turbine: Text) -> Bool { @turbines[turbine].job is not none }

fn Model.team(self, turbine: Text) -> List<Text> { @turbines[turbine].job?.team else [] }

fn Model.people_on(self, turbine: Text) -> List<Text> {
  everyone.filter(name => @places[name] == :on_turbine(turbine))
}

fn Model.is_manned(self, turbine: Text) -> Bool { not @people_on(turbine).is_empty() }

fn Model.is_occupied(self, turbine: Text) -> Bool {
  @is_manned(turbine) or turbine_of(@task()) == turbine
}

fn Model.people_to_fetch(self, turbine: Text) -> List<Text> {
  unaccounted = @turbines[turbine].unaccounted
  everyone.filter(name => @places[name] == :on_turbine(turbine) or unaccounted.has(name))
}

fn Model.packed_at(self, turbine: Text) -> Int {
  min(@turbines[turbine].told_to_pack_at else @now, @now) + 20
}

fn Model.is_taking_people_off(self) -> Bool {
  @task() is some(:collect(turbine)) and not @people_to_fetch(turbine).is_empty()
}

// Returns how far out the boat is when it's next free, and when that is.
fn Model.departure(self) -> (Int, Int) {
  stop = @under_way else return (@miles, @now)
  var ready_at = min(stop.began_at, @now)
  if stop.task is :collect(turbine) {
    if @is_taking_people_off() {
      ready_at = max(ready_at, @packed_at(turbine))
    } else if stop.emptied_at is some(minute) {
      ready_at = max(ready_at, min(@packed_at(turbine), min(minute, @now)))
    }
  }

  (miles_to(turbine_of(stop.task)), max(ready_at + 10, @now))
}

// Returns the shift end of each technician who has one and isn't ashore.
fn Model.open_shifts(self) -> List<(Text, Int)> {
  everyone.filter_map(name => {
    if @places[name] == :ashore { none } else { (copy name, try @shift_ends.get(name)) }
  })
}

fn Model.due_home(self) -> Int? { @open_shifts().map(((_, end)) => end).min() }

fn Model.note_report(edit self) { @clock = max(@clock, @now) }

fn Model.note_transfer(edit self, name: Text, to: Place) {
  @note_report()
  was_waiting = @is_taking_people_off()
  @places[name] = to
  for _, edit state in @turbines { state.unaccounted.retain(other => other != name) }
  if was_waiting { @note_if_emptied() }

  :on_turbine(turbine) = to else return
  edit state = @turbines[turbine]
  (state.told_to_pack_at, state.was_visited) = (none, true)
  if edit state.job is some(job) { (job.is_started, job.is_marked) = (true, false) }
}

fn Model.note_head_count(edit self, turbine: Text) {
  was_waiting = @is_taking_people_off()
  @turbines[turbine].needs_head_count = false
  @turbines[turbine].unaccounted = []
  if was_waiting { @note_if_emptied() }
}

fn Model.note_if_emptied(edit self) {
  if @is_taking_people_off() { return }
  if edit @under_way is some(stop) { stop.emptied_at = @clock }
}

fn Model.note_assignment(edit self, turbine: Text, team: [Text]) {
  before = @turbines[turbine].job
  is_started = before?.is_started == true or @is_manned(turbine)
  @turbines[turbine].job = Job { team: copy team, is_started, is_marked: before?.is_marked == true }
}

fn Turbine.note_mark(edit self, is_fit: Bool) {
  if edit @job is some(job) { job.is_marked = is_fit }
}

fn Turbine.note_job_closed(edit self) {
  @job = none
  if @was_visited { @is_halted_by_others = false }
}

fn Turbine.note_halted(edit self, is_manned: Bool) {
  @told_to_halt_at = none
  if not @may_restart { @is_halted = true }
  if @is_held or @is_halted_by_others { return }
  (@is_halted_by_others, @was_visited) = (true, is_manned)
}

fn Turbine.note_running(edit self) {
  (@is_halted, @may_restart, @is_held, @is_halted_by_others) = (false, false, false, false)
}

fn Model.note_stop_begun(edit self, task: Task) {
  landing_team = if task is :drop_off(turbine) { @team(turbine) } else { [] }
  @under_way = UnderWay { task, began_at: @now, landing_team }
}

fn Model.note_stop_ended(edit self) {
  @note_report()
  stop = @under_way.take() else panic("the director ended a stop that hadn't begun")
  if stop.task is :collect(turbine) { @turbines[turbine].unaccounted = [] }
  :drop_off(turbine) = stop.task else return
  for name in stop.landing_team.filter(name => @places[name] != :on_turbine(turbine)) {
    edit state = @turbines[turbine]
    (state.needs_head_count, state.told_to_pack_at) = (true, none)
    state.unaccounted.push_unique(name)
  }
}

fn Model.note_orders(edit self, orders: Orders) {
  is_set_back = @now < @clock
  for turbine, command in orders.turbines {
    @turbines[turbine].note_command(command, @now, is_set_back)
  }

  for turbine, notice in orders.notices {
    edit told = @turbines[turbine].told_to_pack_at
    is_later = told is some(minute) and minute < notice.pack_up_at
    if is_later or not is_set_back { told = notice.pack_up_at }
  }

  (@clock, @next_stop) = (@now, orders.stops.first())
}

fn Turbine.note_command(edit self, command: Command, now: Int, is_set_back: Bool) {
  @is_held = command is :halt | :stay_halted
  if not @is_held { @is_halted = false }
  if command is :restart | :not_needed { @may_restart = true }
  if command == :halt {
    @may_restart = false
    since = @told_to_halt_at else now
    @told_to_halt_at = if is_set_back { since } else { min(since, now) }
  } else {
    @told_to_halt_at = none
  }
}

data Team { miles: Int, size: Int, ready_at: Int }

// Returns the teams that will be out once the stop under way has ended. One that's being dropped
// off counts as at least one person, since someone may be on the ladder.
fn waiting_teams(model: Model) -> List<Team> {
  model.turbines.keys().filter_map(turbine => {
    (miles, people) = (miles_to(turbine), model.people_to_fetch(turbine))
    if model.task() == :drop_off(turbine) {
      size = Set.of(people + model.team(turbine)).size
      return Team { miles, size: max(size, 1), ready_at: model.departure().1 + 20 }
    }

    if people.is_empty() or model.task() == :collect(turbine) { return none }
    Team { miles, size: people.size, ready_at: model.packed_at(turbine) }
  })
}

// Tries every order of collection, and returns the fewest people that any leaves past the deadline.
fn fewest_late(teams: [Team], miles: Int, clock: Int, deadline: Int) -> Int {
  late_by_first_team = teams.map(first => {
    ends_at = max(clock + (first.miles - miles).abs() * 10, first.ready_at) + 10
    rest = fewest_late(teams.filter(team => team != first), first.miles, ends_at, deadline)
    if ends_at > deadline { rest + first.size } else { rest }
  })

  late_by_first_team.min() else 0
}

fn has_way_back(model: Model) -> Bool {
  (miles, clock) = model.departure()
  deadline = model.calm_until - 30
  is_stop_in_time = turbine_of(model.task()) is none or clock <= deadline
  is_stop_in_time and fewest_late(waiting_teams(model), miles, clock, deadline) == 0
}

// Tries every order of collection, and returns the soonest that any which meets the deadline is
// home.
fn soonest_home(teams: [Team], miles: Int, clock: Int, deadline: Int) -> Int? {
  if teams.is_empty() { return clock + miles * 10 }
  home_by_first_team = teams.filter_map(first => {
    ends_at = max(clock + (first.miles - miles).abs() * 10, first.ready_at) + 10
    if ends_at > deadline { return none }
    soonest_home(teams.filter(team => team != first), first.miles, ends_at, deadline)
  })

  home_by_first_team.min()
}

// Returns none if no order of collection keeps the margin.
fn soonest_way_home(model: Model) -> Int? {
  if not has_way_back(model) { return none }
  (miles, clock) = model.departure()
  soonest_home(waiting_teams(model), miles, clock, model.calm_until - 30)
}

fn has_way_home(model: Model) -> Bool {
  soonest_way_home(model) is some(soonest) and model.open_shifts().all(((_, end)) => soonest <= end)
}

// Checks orders that the model hasn't yet been told of.
fn check_orders(model: Model, orders: Orders) {
  expect orders.under_way?.task == model.task()
  check_commands(model, orders)
  check_sailing(model, orders)
  check_waiting(model, orders)
  check_rescue(model, orders)
  check_shifts(model, orders)
  check_notices(model, orders)
}

// Checks where the orders leave everyone, once the model has been told of them.
fn check_outcome(model: Model, orders: Orders) {
  for turbine, state in model.turbines {
    expect not (model.is_occupied(turbine) and state.may_restart)
  }

  check_collections(model, orders)
}

fn check_commands(model: Model, orders: Orders) {
  expect orders.turbines.keys() == ["A", "B", "C"]
  expect orders.head_counts
    == model.turbines.keys().filter(turbine => model.turbines[turbine].needs_head_count)
  for turbine in model.turbines.keys() { check_command(model, orders, turbine) }

  if model.task() is some(:drop_off(turbine)) {
    may_go_on = model.has_job(turbine) and model.turbines[turbine].is_halted and has_way_home(model)
    expect orders.canceled_drop_offs.has(turbine) == not may_go_on
  }
}

fn check_command(model: Model, orders: Orders, turbine: Text) {
  state = model.turbines[turbine]
  command = orders.turbines[turbine]
  drop_off = orders.stops.first_where(stop => stop.task == :drop_off(turbine))
  is_halt_overdue = state.told_to_halt_at is some(minute) and minute + 30 <= model.now
  if is_halt_overdue { expect drop_off is none }
  expect orders.overdue_halts.has(turbine) == (is_halt_overdue and command == :halt)

  may_be_apart = state.job is some(job) and job.is_started and not job.is_marked
  is_still_wanted = is_halt_overdue and model.has_job(turbine)
  if model.is_occupied(turbine) or may_be_apart or state.needs_head_count or is_still_wanted {
    expect command == if state.is_halted { :stay_halted } else { :halt }
  } else if drop_off is some(stop) {
    expect command
      == if state.is_halted {
        :stay_halted
      } else if state.is_halted_by_others or stop.start - 10 <= model.now {
        :halt
      } else {
        :halt_at(stop.start - 10)
      }
  } else if state.is_halted_by_others {
    expect command == :not_needed
  } else {
    expect command is :keep_running | :restart
  }

  if state.is_halted_by_others { expect command is not :keep_running | :halt_at(_) | :restart }
}

fn check_sailing(model: Model, orders: Orders) {
  var (miles, clock) = model.departure()
  if orders.under_way is some(stop) {
    expect stop.position == miles_out(miles) and stop.end == clock
  }

  for stop in orders.stops {
    to = miles_to(turbine_of(stop.task))
    expect stop.position == miles_out(to)
    expect stop.start >= clock + (to - miles).abs() * 10
    expect stop.end == stop.start + 10
    (miles, clock) = (to, stop.end)
  }

  expect orders.home_at == clock + miles * 10 and orders.due_home == model.due_home()
  expect orders.over_hours
    == model.open_shifts().filter(((_, end)) => end < orders.home_at).map(((name, _)) => name)
}

// Those who have no job on their turbine get no parts, and aren't kept there for any work.
fn check_waiting(model: Model, orders: Orders) {
  var (miles, clock) = model.departure()
  for stop in orders.stops {
    to = miles_to(turbine_of(stop.task))
    if turbine_of(stop.task) is some(turbine) and has_only_idlers(model, turbine) {
      expect stop.task == :collect(turbine)
      expect stop.start == max(clock + (to - miles).abs() * 10, model.packed_at(turbine))
    }

    (miles, clock) = (to, stop.end)
  }
}

fn has_only_idlers(model: Model, turbine: Text) -> Bool {
  if model.task() == :drop_off(turbine) or model.task() == :collect(turbine) { return false }
  team = model.team(turbine)
  not model.people_to_fetch(turbine).is_empty()
    and not model.people_on(turbine).any(name => team.has(name))
}

// No order of collection would have kept the margin when this one doesn't, or saved more people.
fn check_rescue(model: Model, orders: Orders) {
  if has_way_back(model) {
    expect orders.stops.all(stop => stop.end + 30 <= model.calm_until)
  } else {
    expect orders.stops.all(stop => stop.task is :collect(_))
  }

  (miles, clock) = model.departure()
  fewest = fewest_late(waiting_teams(model), miles, clock, model.calm_until)
  left_late = orders.stops.sum(stop => {
    :collect(turbine) = stop.task else return 0
    if stop.end > model.calm_until { model.people_to_fetch(turbine).size } else { 0 }
  })

  // Those who are still to step off the boat aren't named.
  if model.task() is some(:drop_off(_)) {
    expect left_late <= fewest
  } else {
    expect left_late == fewest
  }
}

// Nobody is over hours if an order that keeps the margin would avoid it, or for longer than need
// be.
fn check_shifts(model: Model, orders: Orders) {
  if has_way_home(model) {
    expect orders.over_hours.is_empty()
  } else if soonest_way_home(model) is some(soonest) {
    expect orders.home_at == soonest and orders.stops.all(stop => stop.task is :collect(_))
  }
}

fn check_notices(model: Model, orders: Orders) {
  is_late = not orders.at_risk.is_empty() or not orders.over_hours.is_empty()
  for turbine, notice in orders.notices {
    expect notice.collect_at - notice.pack_up_at >= 20
    expect notice.pack_up_at >= model.now
      or model.turbines[turbine].told_to_pack_at == notice.pack_up_at
    if is_late { expect notice.pack_up_at + 20 == model.packed_at(turbine) }
    planned = orders.stops.first_where(stop => stop.task == :collect(turbine))?.start
    expect notice.collect_at
      == if model.task() == :collect(turbine) { model.packed_at(turbine) } else { planned }
  }
}

// Everyone who may be on a turbine is fetched in calm seas, or else is named as at risk.
fn check_collections(model: Model, orders: Orders) {
  var stops = copy orders.stops, at_risk = Set<Text>()
  if orders.under_way is some(stop) { stops.insert(0, stop) }
  for turbine in model.turbines.keys() {
    people = model.people_to_fetch(turbine)
    is_leaving = model.task() == :collect(turbine) and model.packed_at(turbine) <= model.now
    expect orders.notices.has(turbine) == not (people.is_empty() or is_leaving)
    if people.is_empty() { continue }

    collection = stops.first_where(stop => stop.task == :collect(turbine)) else panic("forgotten")
    expect collection.end >= model.packed_at(turbine) + 10
    if collection.end > model.calm_until or model.now >= model.calm_until { at_risk.extend(people) }
  }

  expect orders.at_risk == everyone.filter(name => at_risk.has(name))
}

type Trial { director: Director, model: Model }

// Starts with everyone aboard. If it's busy, each turbine is halted and has a job.
fn Trial.new(is_busy: Bool) -> Trial {
  var trial = Trial { director: all_aboard(), model: Model.new() }
  trial.director.set_forecast(calm_until(trial.model.calm_until))
  if is_busy {
    for person, tower in Tower.all {
      trial.make(:assign(tower, person, person, 100))
      trial.make(:halted(tower))
    }
  }

  trial
}

// Attempts each call, and asks for orders after it.
fn Trial.play(edit self, calls: [Call]) {
  for call in calls { @play_batch([call]) }
}

// Attempts all of the calls, and then asks for orders unless told not to.
fn Trial.play_batch(edit self, calls: [Call], asks: Bool = true) {
  for call in calls { @attempt(call) }
  if asks { @ask() }
}

fn Trial.attempt(edit self, call: Call) {
  before = copy @director
  @make(call) catch _ { expect @director == before }
}

// Also asks a copy with no shift ends, and one with other marks, to see that neither does any harm.
// Nor should a job that's waiting for an overdue halt.
fn Trial.ask(edit self) {
  (now, boat) = (@model.now, miles_out(@model.miles))
  var no_shifts = copy @director, reversed = @with_marks_reversed(), called_off = copy @director
  orders = @director.orders(now, boat)
  stuck = orders.overdue_halts.filter(turbine => {
    @model.has_job(turbine)
      and not @model.is_manned(turbine)
      and @model.task() != :drop_off(turbine)
  })

  if not stuck.is_empty() {
    for turbine in stuck { called_off.close_job(turbine) }
    expect orders.stops == called_off.orders(now, boat).stops
  }

  expect differ_only_in_commands(orders, reversed.orders(now, boat))
  if not @model.shift_ends.is_empty() {
    for name in everyone { no_shifts.set_shift_end(name, none) }
    for_weather = no_shifts.orders(now, boat)
    expect orders.at_risk == for_weather.at_risk
    if not has_way_back(@model) { expect orders.stops == for_weather.stops }
  }

  @take_orders(orders)
}

fn Trial.take_orders(edit self, orders: Orders) {
  expect @director.whereabouts() == @model.places
  check_orders(@model, orders)
  @model.note_orders(orders)
  check_outcome(@model, orders)
}

// Returns a copy of the director in which each job that may be marked is, unless it's marked here.
fn Trial.with_marks_reversed(self) -> Director {
  var director = copy @director
  for turbine, state in @model.turbines {
    job = state.job else continue
    director.set_fit_to_run(turbine, not job.is_marked and not @model.is_manned(turbine))
  }

  director
}

fn differ_only_in_commands(a: Orders, b: Orders) -> Bool {
  a == Orders { ..b, turbines: a.turbines }
}

// Makes a call, and tells the model of it unless it's refused.
fn Trial.make(edit self, call: Call) {
  now = @model.now
  match call {
    :wait(minutes) => @model.now += minutes
    :set_clock_back(minutes) => @model.now = max(now - minutes, 0)
    :mistime_collection(tower) => {
      if @model.under_way is not none { return }
      @model.now += 1_000_000
      @begin(:collect(tower.label()))
      @model.now = now
    }
    :sail(miles) => @model.miles = miles
    :forecast(minutes) => {
      @model.calm_until = now + minutes + 1
      @director.set_forecast(calm_until(@model.calm_until))
    }
    :set_shift(person, minutes) => {
      end = max(now - 20, 0) + minutes
      @director.set_shift_end(everyone[person], end)
      @model.shift_ends[everyone[person]] = end
    }
    :clear_shift(person) => {
      @director.set_shift_end(everyone[person], none)
      _ = @model.shift_ends.swap_remove(everyone[person])
    }
    :assign(tower, first, second, minutes) => {
      team = Set.of([everyone[first], everyone[second]]).keys()
      @director.assign_job(now, tower.label(), team, minutes)
      @model.note_assignment(tower.label(), team)
    }
    :progress(tower, minutes) => @director.report_progress(now, tower.label(), minutes)
    :close(tower) => {
      @director.close_job(tower.label())
      @model.turbines[tower.label()].note_job_closed()
    }
    :mark(tower, is_fit) => @mark(tower.label(), is_fit)
    :halted(tower) => {
      @director.report_halted(tower.label())
      is_manned = @model.is_manned(tower.label())
      @model.turbines[tower.label()].note_halted(is_manned)
    }
    :running(tower) => {
      @director.report_running(tower.label())
      @model.turbines[tower.label()].note_running()
    }
    :request(tower, stock) => @director.request_parts(now, tower.label(), stock)
    :loaded(tower) => @director.report_parts_loaded(tower.label())
    :delivered(tower) => @director.report_parts_delivered(now, tower.label())
    :step_on(person, tower) => @transfer(everyone[person], :aboard, :on_turbine(tower.label()))
    :step_aboard(person, tower) => @transfer(everyone[person], :on_turbine(tower.label()), :aboard)
    :step_ashore(person) => @transfer(everyone[person], :aboard, :ashore)
    :count(tower, people) => @count(tower.label(), people)
    :begin_drop_off(tower) => @begin(:drop_off(tower.label()))
    :begin_collection(tower) => @begin(:collect(tower.label()))
    :begin_delivery(tower) => @begin(:deliver_parts(tower.label()))
    :begin_loading => @begin(:load_parts)
    :end => @end()
    :obey => @obey()
  }

  if call is :assign(..) | :progress(..) | :request(..) | :delivered(_) { @model.note_report() }
}

fn Trial.transfer(edit self, name: Text, from: Place, to: Place) {
  is_true = @model.places[name] == from
  @director.report_transfer(@model.now, name, from, to) catch _ {
    expect not is_true
    return
  }

  expect is_true
  @model.note_transfer(name, to)
}

fn Trial.count(edit self, turbine: Text, people: Size) {
  is_true = people == @model.people_on(turbine).size
  @director.report_head_count(turbine, people) catch problem {
    expect not is_true
    fail problem
  }

  expect is_true
  @model.note_head_count(turbine)
}

fn Trial.mark(edit self, turbine: Text, is_fit: Bool) {
  is_too_soon = is_fit and @model.is_manned(turbine)
  @director.set_fit_to_run(turbine, is_fit) catch problem {
    expect if @model.has_job(turbine) {
      is_too_soon and problem == :still_manned(turbine)
    } else {
      problem == :no_job(turbine)
    }

    fail problem
  }

  expect @model.has_job(turbine) and not is_too_soon
  @model.turbines[turbine].note_mark(is_fit)
}

fn Trial.begin(edit self, task: Task) {
  (now, clock) = (@model.now, @model.clock)
  var reversed = @with_marks_reversed(), begun = copy @model
  begun.note_stop_begun(task)
  (fits_window, fits_shifts) = (has_way_back(begun), has_way_home(begun))
  orders = @director.begin_stop(now, task) catch problem {
    if problem is :before_clock(shown) { expect now < clock and shown == clock }
    if problem == :no_time_to_collect { expect now >= clock and not fits_window }
    if problem == :no_time_in_shift { expect now >= clock and fits_window and not fits_shifts }
    expect reversed.begin_stop(now, task) fails problem
    fail problem
  }

  if_reversed = reversed.begin_stop(now, task) catch problem { panic("a mark caused: {problem}") }
  expect differ_only_in_commands(orders, if_reversed)
  expect (now >= clock and fits_shifts) or task is :collect(_)
  expect @model.under_way is none
  if task is :drop_off(turbine) {
    expect @model.has_job(turbine) and @model.turbines[turbine].is_halted
    expect orders.stops.any(stop => stop.task == :collect(turbine))
    expect orders.at_risk.is_empty()
      and orders.stops.all(stop => stop.end + 30 <= @model.calm_until)
  }

  @model = begun
  @take_orders(orders)
}

fn Trial.end(edit self) {
  @director.end_stop(@model.now)
  @model.note_stop_ended()
}

fn Trial.obey(edit self) {
  if @model.task() is some(task) {
    (@model.miles, @model.now) = @model.departure()
    match task {
      :drop_off(turbine) => for name in @model.team(turbine) {
        @transfer(name, :aboard, :on_turbine(turbine))
      }
      :collect(turbine) => for name in @model.people_on(turbine) {
        @transfer(name, :on_turbine(turbine), :aboard)
      }
      :deliver_parts(_) | :load_parts => {}
    }

    return @end()
  }

  stop = @model.next_stop else return
  (@model.miles, @model.now) = (miles_to(turbine_of(stop.task)), max(stop.start, @model.now))
  @begin(stop.task)
}

test "the rules hold whatever is reported" (calls: List<Call>, starts_busy: Bool) {
  var trial = Trial.new(starts_busy)
  trial.play(calls)
}

test "the rules hold when several reports come between orders" (batches: List<[Call; 4]>) {
  var trial = Trial.new(true)
  for batch in batches { trial.play_batch(batch) }
}

test "the rules hold when a working day is upset" (upsets: List<(Call, Call)>) {
  var trial = Trial.new(true)
  for (first, second) in upsets { trial.play([Call.obey, :obey, first, :obey, second]) }
}

test "the rules hold when the window closes in on teams that are out" (
  towers: [Tower; 4],
  window: Span,
  upsets: List<Call>,
) {
  var trial = Trial.new(true)
  for person, tower in towers { trial.make(:step_on(person, tower)) }
  trial.ask()
  trial.play([Call.forecast(window / 2)] + upsets)
}

test "the rules hold when a shift and the window both close in" (
  towers: [Tower; 2],
  miles: Miles,
  window: Span,
  shift: Span,
  next: Tower,
  upsets: List<Call>,
) {
  var trial = Trial.new(true)
  for at, tower in towers { trial.make(:step_on(at + 2, tower)) }
  trial.make(:sail(miles))
  trial.ask()
  squeeze = [Call.forecast(window / 2 + 60), :set_shift(0, shift / 2 + 100), :begin_drop_off(next)]
  trial.play(squeeze + upsets)
}

test "the rules hold when a drop-off's transfers go astray" (
  tower: Tower,
  team: [Person; 2],
  reported: List<Person>,
  during: [Call; 2],
  after: List<Call>,
) {
  var trial = Trial.new(true)
  trial.make(:assign(tower, team[0], team[1], 100))
  trial.make(:begin_drop_off(tower))
  transfers = reported.first_items(2).map(person => Call.step_on(person, tower))
  trial.play(transfers + during[..] + [Call.end, :close(tower)] + after)
}

// Nobody's transfer is reported at either drop-off, so one person may be on either of two turbines.
test "the rules hold when the window closes in on those who are unaccounted for" (
  landings: [(Tower, Person, Person); 2],
  window: Span,
  upsets: List<Call>,
) {
  var trial = Trial.new(true)
  lost = landings.flat_map(((tower, first, second)) => {
    [Call.assign(tower, first, second, 100), :begin_drop_off(tower), :wait(10), :end]
  })

  trial.play(lost + [Call.forecast(window / 3)] + upsets)
}

// What can happen during a collection from A.
table CollectionEvent | call: Call {
  ana_steps_aboard    | :step_aboard(0, :a)
  ben_steps_aboard    | :step_aboard(1, :a)
  ana_steps_on        | :step_on(0, :a)
  ana_steps_ashore    | :step_ashore(0)
  nobody_is_counted   | :count(:a, 0)
  clock_goes_back     | :set_clock_back(10)
}

test "the rules hold however an early collection's team comes off" (
  recorded: [Bool; 2],
  window: Span,
  events: List<(Pause, CollectionEvent, Bool)>,
) {
  var trial = Trial.new(true)
  for call in [Call.step_on(2, :c), :assign(:a, 0, 1, 100), :begin_drop_off(:a)] {
    trial.make(call)
  }

  for person, is_recorded in recorded {
    if is_recorded { trial.make(:step_on(person, :a)) }
  }

  for call in [Call.end, :forecast(window / 3), :begin_collection(:a)] { trial.make(call) }
  for (pause, event, asks) in events { trial.play_batch([Call.wait(pause), event.call], asks) }
}

// What can befall A, so that a short list of them goes through its commands in any order.
table TurbineEvent  | call: Call {
  halts             | :halted(:a)
  runs              | :running(:a)
  job_is_assigned   | :assign(:a, 0, 0, 60)
  job_is_closed     | :close(:a)
  window_closes     | :forecast(0)
  window_opens      | :forecast(300)
  boat_goes_home    | :sail(0)
  boat_arrives      | :sail(6)
  drop_off_begins   | :begin_drop_off(:a)
  stop_ends         | :end
  nobody_is_counted | :count(:a, 0)
  job_is_marked     | :mark(:a, true)
  mark_is_cleared   | :mark(:a, false)
  ana_steps_on      | :step_on(0, :a)
  ana_steps_aboard  | :step_aboard(0, :a)
  time_passes       | :wait(15)
}

test "the rules hold whoever halts and starts a turbine" (events: List<(TurbineEvent, Bool)>) {
  var trial = Trial.new(false)
  for (event, asks) in events { trial.play_batch([event.call], asks) }
}

test "the rules hold for a job that was cut short and marked" (events: List<(TurbineEvent, Bool)>) {
  var trial = Trial.new(false)
  for call in [Call.assign(:a, 0, 0, 60), :step_on(0, :a), :halted(:a), :step_aboard(0, :a)] {
    trial.make(call)
    trial.ask()
  }

  trial.make(:mark(:a, true))
  for (event, asks) in events { trial.play_batch([event.call], asks) }
}

test "the rules hold while the boat waits for a turbine to halt" (
  is_team_out: Bool,
  upsets: List<(Pause, TurbineEvent, Call)>,
) {
  var trial = Trial.new(true)
  if is_team_out { trial.make(:step_on(2, :c)) }
  trial.make(:running(:a))
  trial.ask()
  for (pause, event, upset) in upsets {
    trial.play([Call.wait(pause), :wait(10), event.call, upset])
  }
}
