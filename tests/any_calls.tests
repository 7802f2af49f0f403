// Makes calls in any order, sensible or not, and checks the rules against a record of its own.

import /crewboat { Director }
import /rules/orders { Orders }
import /rules/roster { Place }
import /rules/stop { Stop, Task }
import /rules/turbine { Stock }
import ./fixtures { all_aboard, calm_until, everyone, miles_out }

type Tower = a | b | c
type Person = Int where 0 <= it <= 3
type Miles = Int where 0 <= it <= 9
type Span = Int where 0 <= it <= 300
type Pause = Int where 0 <= it <= 25

type Call =
  | wait(Pause)
  | set_clock_back(Pause)
  // Begins a collection with a time that's far ahead, and then goes back to the right one.
  | mistime_collection(Tower)
  | sail(Miles)
  | forecast(Span)
  // Sets a shift to end this long after 20 minutes ago.
  | set_shift(Person, Span)
  | clear_shift(Person)
  | assign(Tower, Person, Person, Span)
  | progress(Tower, Span)
  | close(Tower)
  | mark(Tower, Bool)
  | halted(Tower)
  | running(Tower)
  | request(Tower, Stock)
  | loaded(Tower)
  | delivered(Tower)
  | step_on(Person, Tower)
  | step_aboard(Person, Tower)
  | step_ashore(Person)
  | count(Tower, Person)
  | begin_drop_off(Tower)
  | begin_collection(Tower)
  | begin_delivery(Tower)
  | begin_loading
  | end
  // Carries out the next part of the last orders, which gets further into a day than chance does.
  | obey

fn Tower.label(self) -> Text { @name.upper_ascii() }

type Trial {
  director: Director,
  places: Map<Text, Place>,
  // The time that calls are made with, and the one that the director's clock should show.
  now: Int = 0,
  clock: Int = 0,
  // Where the boat is, in miles from the harbor.
  miles: Int = 6,
  calm_until: Int = 400,
  shift_ends: Map<Text, Int> = Map(),
  // The turbines that were reported halted, and haven't been cleared to run since.
  halted: Set<Text> = Set(),
  // The turbines that the control room has leave to restart.
  may_restart: Set<Text> = Set(),
  // The turbines whose latest command since they last ran was to halt or to stay halted.
  told_to_halt: Set<Text> = Set(),
  // When each turbine was first given a command to halt that it has yet to answer.
  halting_since: Map<Text, Int> = Map(),
  // The turbines that someone else halted, and which nobody has since shown to be fit to run.
  faulty: Set<Text> = Set(),
  // The turbines that someone has been recorded on since they were last found to be faulty.
  inspected: Set<Text> = Set(),
  // When each team counts as packing up from.
  notices: Map<Text, Int> = Map(),
  teams: Map<Text, List<Text>> = Map(),
  // The turbines that someone has been up since their jobs were assigned.
  half_done: Set<Text> = Set(),
  // The turbines whose jobs have been marked as fit to run since anyone last stepped on.
  marked: Set<Text> = Set(),
  // The turbines that may have someone on them who isn't recorded there.
  uncounted: Set<Text> = Set(),
  // Each technician who is unaccounted for, with the turbine that they may be on.
  missing: Set<(Text, Text)> = Set(),
  // The team that the latest drop-off was cleared for.
  cleared: List<Text> = [],
  // The stop under way, and when it began.
  task: Task? = none,
  began_at: Int = 0,
  // When the last person was found to be off the turbine that it's collecting from.
  emptied_at: Int? = none,
  next_stop: Stop? = none,
}

fn turbine_of(task: Task?) -> Text? {
  match try task {
    :drop_off(turbine) | :collect(turbine) | :deliver_parts(turbine) => copy turbine
    :load_parts => none
  }
}

// The harbor is none.
fn miles_to(turbine: Text?) -> Int {
  name = turbine else return 0
  6 + Int(name[0] - 'A')
}

fn Trial.people_on(self, turbine: Text) -> List<Text> {
  everyone.filter(name => @places[name] == :on_turbine(turbine))
}

fn Trial.people_to_fetch(self, turbine: Text) -> List<Text> {
  everyone.filter(name => @places[name] == :on_turbine(turbine) or @missing.has((name, turbine)))
}

fn Trial.packed_at(self, turbine: Text) -> Int { min(@notices.get(turbine) else @now, @now) + 20 }

fn Trial.is_taking_people_off(self) -> Bool {
  @task is some(:collect(turbine)) and not @people_to_fetch(turbine).is_empty()
}

// Returns how far out the boat is when it's next free, and when that is.
fn Trial.departure(self) -> (Int, Int) {
  if @task is none { return (@miles, @now) }
  var ready_at = min(@began_at, @now)
  if @task is some(:collect(turbine)) {
    if @is_taking_people_off() {
      ready_at = max(ready_at, @packed_at(turbine))
    } else if @emptied_at is some(minute) {
      ready_at = max(ready_at, min(@packed_at(turbine), min(minute, @now)))
    }
  }

  (miles_to(turbine_of(@task)), max(ready_at + 10, @now))
}

data Team { miles: Int, size: Int, ready_at: Int }

// Returns the teams that will be out once the stop under way has ended. One that's being dropped
// off counts as at least one person, since someone may be on the ladder.
fn Trial.waiting_teams(self) -> List<Team> {
  Tower.all.filter_map(tower => {
    turbine = tower.label()
    (miles, people) = (miles_to(turbine), @people_to_fetch(turbine))
    if @task == :drop_off(turbine) {
      size = Set.of(people + (@teams.get(turbine) else [])).size
      return Team { miles, size: max(size, 1), ready_at: @departure().1 + 20 }
    }

    if people.is_empty() or @task == :collect(turbine) { return none }
    Team { miles, size: people.size, ready_at: @packed_at(turbine) }
  })
}

// Tries every order of collection, and returns the fewest people that any leaves past the deadline.
fn fewest_late(teams: [Team], miles: Int, clock: Int, deadline: Int) -> Int {
  late_by_first_team = teams.map(first => {
    ends_at = max(clock + (first.miles - miles).abs() * 10, first.ready_at) + 10
    rest = fewest_late(teams.filter(team => team != first), first.miles, ends_at, deadline)
    if ends_at > deadline { rest + first.size } else { rest }
  })

  late_by_first_team.min() else 0
}

fn Trial.has_way_back(self) -> Bool {
  (miles, clock) = @departure()
  deadline = @calm_until - 30
  is_stop_in_time = turbine_of(@task) is none or clock <= deadline
  is_stop_in_time and fewest_late(@waiting_teams(), miles, clock, deadline) == 0
}

// Tries every order of collection, and returns the soonest that any which meets the deadline is
// home.
fn soonest_home(teams: [Team], miles: Int, clock: Int, deadline: Int) -> Int? {
  if teams.is_empty() { return clock + miles * 10 }
  home_by_first_team = teams.filter_map(first => {
    ends_at = max(clock + (first.miles - miles).abs() * 10, first.ready_at) + 10
    if ends_at > deadline { return none }
    soonest_home(teams.filter(team => team != first), first.miles, ends_at, deadline)
  })

  home_by_first_team.min()
}

// Returns none if no order of collection keeps the margin.
fn Trial.soonest_home(self) -> Int? {
  if not @has_way_back() { return none }
  (miles, clock) = @departure()
  soonest_home(@waiting_teams(), miles, clock, @calm_until - 30)
}

fn Trial.has_way_home(self) -> Bool {
  @soonest_home() is some(soonest) and @open_shifts().all(((_, end)) => soonest <= end)
}

// Returns the shift end of each technician who has one and isn't ashore.
fn Trial.open_shifts(self) -> List<(Text, Int)> {
  everyone.filter_map(name => {
    if @places[name] == :ashore { none } else { (copy name, try @shift_ends.get(name)) }
  })
}

fn Trial.due_home(self) -> Int? { @open_shifts().map(((_, end)) => end).min() }

fn Trial.note_report(edit self) { @clock = max(@clock, @now) }

fn Trial.transfer(edit self, name: Text, from: Place, to: Place) {
  is_true = @places[name] == from
  @director.report_transfer(@now, name, from, to) catch _ {
    expect not is_true
    return
  }

  expect is_true
  @note_report()
  was_waiting = @is_taking_people_off()
  @places[name] = to
  @missing.retain(((who, _)) => who != name)
  if was_waiting and not @is_taking_people_off() { @emptied_at = @clock }
  :on_turbine(turbine) = to else return
  _ = @notices.swap_remove(turbine)
  _ = @marked.swap_remove(turbine)
  @inspected.add(turbine)
  if @teams.has(turbine) { @half_done.add(turbine) }
}

fn Trial.count(edit self, turbine: Text, people: Size) {
  is_true = people == @people_on(turbine).size
  @director.report_head_count(turbine, people) catch problem {
    expect not is_true
    fail problem
  }

  expect is_true
  was_waiting = @is_taking_people_off()
  _ = @uncounted.swap_remove(turbine)
  @missing.retain(((_, at)) => at != turbine)
  if was_waiting and not @is_taking_people_off() { @emptied_at = @clock }
}

fn Trial.mark(edit self, turbine: Text, is_fit: Bool) {
  is_too_soon = is_fit and not @people_on(turbine).is_empty()
  @director.set_fit_to_run(turbine, is_fit) catch problem {
    expect if @teams.has(turbine) {
      is_too_soon and problem == :still_manned(turbine)
    } else {
      problem == :no_job(turbine)
    }

    fail problem
  }

  expect @teams.has(turbine) and not is_too_soon
  if is_fit { @marked.add(turbine) } else { _ = @marked.swap_remove(turbine) }
}

// Returns a copy of the director in which each job that may be marked is, unless it's marked here.
fn Trial.with_marks_reversed(self) -> Director {
  var director = copy @director
  for turbine, _ in @teams {
    director.set_fit_to_run(turbine, not @marked.has(turbine) and @people_on(turbine).is_empty())
  }

  director
}

fn differ_only_in_commands(a: Orders, b: Orders) -> Bool {
  a == Orders { ..b, turbines: a.turbines }
}

fn Trial.begin(edit self, task: Task) {
  var reversed = @with_marks_reversed()
  begun = Trial { ..self, task, began_at: @now }
  (has_way_back, has_way_home) = (begun.has_way_back(), begun.has_way_home())
  orders = @director.begin_stop(@now, task) catch problem {
    if problem is :before_clock(clock) { expect @now < @clock and clock == @clock }
    if problem == :no_time_to_collect { expect @now >= @clock and not has_way_back }
    if problem == :no_time_in_shift { expect @now >= @clock and has_way_back and not has_way_home }
    expect reversed.begin_stop(@now, task) fails problem
    fail problem
  }

  if_reversed = reversed.begin_stop(@now, task) catch problem { panic("a mark caused: {problem}") }
  expect differ_only_in_commands(orders, if_reversed)
  expect (@now >= @clock and has_way_home) or task is :collect(_)
  expect @task is none
  (@task, @began_at) = (task, @now)
  if task is :drop_off(turbine) {
    @cleared = @teams[turbine]
    expect @halted.has(turbine)
    expect orders.stops.any(stop => stop.task == :collect(turbine))
    expect orders.at_risk.is_empty() and orders.stops.all(stop => stop.end + 30 <= @calm_until)
  }

  @check(orders)
}

fn Trial.end(edit self) {
  @director.end_stop(@now)
  @note_report()
  if @task is some(:drop_off(turbine)) {
    for name in @cleared.filter(name => @places[name] != :on_turbine(turbine)) {
      @uncounted.add(turbine)
      @missing.add((name, turbine))
      _ = @notices.swap_remove(turbine)
    }
  }

  if @task is some(:collect(turbine)) { @missing.retain(((_, at)) => at != turbine) }
  (@task, @emptied_at) = (none, none)
}

fn Trial.obey(edit self) {
  if copy @task is some(task) {
    (@miles, @now) = @departure()
    match task {
      :drop_off(turbine) => for name in copy (@teams.get(turbine) else []) {
        @transfer(name, :aboard, :on_turbine(turbine))
      }
      :collect(turbine) => for name in @people_on(turbine) {
        @transfer(name, :on_turbine(turbine), :aboard)
      }
      :deliver_parts(_) | :load_parts => {}
    }

    return @end()
  }

  stop = @next_stop else return
  (@miles, @now) = (miles_to(turbine_of(stop.task)), max(stop.start, @now))
  @begin(stop.task)
}

fn Trial.make(edit self, call: Call) {
  match call {
    :wait(minutes) => @now += minutes
    :set_clock_back(minutes) => @now = max(@now - minutes, 0)
    :mistime_collection(tower) => {
      if @task is not none { return }
      @now += 1_000_000
      @begin(:collect(tower.label()))
      @now -= 1_000_000
    }
    :sail(miles) => @miles = miles
    :forecast(minutes) => {
      @calm_until = @now + minutes + 1
      @director.set_forecast(calm_until(@calm_until))
    }
    :set_shift(person, minutes) => {
      end = max(@now - 20, 0) + minutes
      @director.set_shift_end(everyone[person], end)
      @shift_ends[everyone[person]] = end
    }
    :clear_shift(person) => {
      @director.set_shift_end(everyone[person], none)
      _ = @shift_ends.swap_remove(everyone[person])
    }
    :assign(tower, first, second, minutes) => {
      team = Set.of([everyone[first], everyone[second]]).keys()
      @director.assign_job(@now, tower.label(), team, minutes)
      @teams[tower.label()] = team
      if not @people_on(tower.label()).is_empty() { @half_done.add(tower.label()) }
    }
    :progress(tower, minutes) => @director.report_progress(@now, tower.label(), minutes)
    :close(tower) => {
      @director.close_job(tower.label())
      _ = @teams.swap_remove(tower.label())
      _ = @half_done.swap_remove(tower.label())
      _ = @marked.swap_remove(tower.label())
      if @inspected.has(tower.label()) { _ = @faulty.swap_remove(tower.label()) }
    }
    :mark(tower, is_fit) => @mark(tower.label(), is_fit)
    :halted(tower) => {
      @director.report_halted(tower.label())
      _ = @halting_since.swap_remove(tower.label())
      if not @may_restart.has(tower.label()) { @halted.add(tower.label()) }
      if @told_to_halt.has(tower.label()) or @faulty.has(tower.label()) { return }
      @faulty.add(tower.label())
      if @people_on(tower.label()).is_empty() { _ = @inspected.swap_remove(tower.label()) }
    }
    :running(tower) => {
      @director.report_running(tower.label())
      _ = @halted.swap_remove(tower.label())
      _ = @may_restart.swap_remove(tower.label())
      _ = @told_to_halt.swap_remove(tower.label())
      _ = @faulty.swap_remove(tower.label())
    }
    :request(tower, stock) => @director.request_parts(@now, tower.label(), stock)
    :loaded(tower) => @director.report_parts_loaded(tower.label())
    :delivered(tower) => @director.report_parts_delivered(@now, tower.label())
    :step_on(person, tower) => @transfer(everyone[person], :aboard, :on_turbine(tower.label()))
    :step_aboard(person, tower) => @transfer(everyone[person], :on_turbine(tower.label()), :aboard)
    :step_ashore(person) => @transfer(everyone[person], :aboard, :ashore)
    :count(tower, people) => @count(tower.label(), people)
    :begin_drop_off(tower) => @begin(:drop_off(tower.label()))
    :begin_collection(tower) => @begin(:collect(tower.label()))
    :begin_delivery(tower) => @begin(:deliver_parts(tower.label()))
    :begin_loading => @begin(:load_parts)
    :end => @end()
    :obey => @obey()
  }

  if call is :assign(..) | :progress(..) | :request(..) | :delivered(_) { @note_report() }
}

fn Trial.check(edit self, orders: Orders) {
  expect @director.whereabouts() == @places
  expect orders.under_way?.task == @task
  @next_stop = orders.stops.first()
  @check_commands(orders)
  @check_sailing(orders)
  @check_waiting(orders)
  @check_rescue(orders)
  @check_shifts(orders)
  @check_notices(orders)
  @check_collections(orders)
}

// Everyone who may be on a turbine is fetched in calm seas, or else is named as at risk.
fn Trial.check_collections(self, orders: Orders) {
  var stops = copy orders.stops, at_risk = Set<Text>()
  if orders.under_way is some(stop) { stops.insert(0, stop) }
  for turbine in Tower.all.map(tower => tower.label()) {
    people = @people_to_fetch(turbine)
    is_leaving = @task == :collect(turbine) and @packed_at(turbine) <= @now
    expect orders.notices.has(turbine) == not (people.is_empty() or is_leaving)
    if people.is_empty() { continue }

    collection = stops.first_where(stop => stop.task == :collect(turbine)) else panic("forgotten")
    expect collection.end >= @packed_at(turbine) + 10
    if collection.end > @calm_until or @now >= @calm_until { at_risk.extend(people) }
  }

  expect orders.at_risk == everyone.filter(name => at_risk.has(name))
}

fn Trial.check_commands(edit self, orders: Orders) {
  expect orders.turbines.keys() == ["A", "B", "C"]
  expect orders.head_counts == @uncounted.keys().sorted()
  for turbine, command in orders.turbines {
    is_occupied = not @people_on(turbine).is_empty() or turbine_of(@task) == turbine
    may_be_apart = @half_done.has(turbine) and not @marked.has(turbine)
    is_overdue = @halting_since.get(turbine) is some(minute) and minute + 30 <= @now
    if is_overdue {
      expect not orders.stops.any(stop => stop.task == :drop_off(turbine))
    }

    expect orders.overdue_halts.has(turbine) == (is_overdue and command == :halt)
    is_still_wanted = is_overdue and @teams.has(turbine)
    if is_occupied or may_be_apart or @uncounted.has(turbine) or is_still_wanted {
      expect command == if @halted.has(turbine) { :stay_halted } else { :halt }
    } else if orders.stops.first_where(stop => stop.task == :drop_off(turbine)) is some(stop) {
      expect command
        == if @halted.has(turbine) {
          :stay_halted
        } else if @faulty.has(turbine) or stop.start - 10 <= @now {
          :halt
        } else {
          :halt_at(stop.start - 10)
        }
    } else {
      expect if @faulty.has(turbine) {
        command == :not_needed
      } else {
        command is :keep_running | :restart
      }
    }

    if @faulty.has(turbine) { expect command is not :keep_running | :halt_at(_) | :restart }
    if command is :halt | :stay_halted {
      @told_to_halt.add(turbine)
    } else {
      _ = @told_to_halt.swap_remove(turbine)
      _ = @halted.swap_remove(turbine)
    }

    if command is :restart | :not_needed { @may_restart.add(turbine) }
    if command == :halt {
      _ = @may_restart.swap_remove(turbine)
      edit since = @halting_since.get_or_insert(turbine, @now)
      if @now >= @clock { since = min(since, @now) }
    } else {
      _ = @halting_since.swap_remove(turbine)
    }

    expect not (is_occupied and @may_restart.has(turbine))
    if @task == :drop_off(turbine) {
      may_go_on = @teams.has(turbine) and @halted.has(turbine) and @has_way_home()
      expect orders.canceled_drop_offs.has(turbine) == not may_go_on
    }
  }
}

fn Trial.check_sailing(self, orders: Orders) {
  var (miles, clock) = @departure()
  if orders.under_way is some(stop) {
    expect stop.position == miles_out(miles) and stop.end == clock
  }

  for stop in orders.stops {
    to = miles_to(turbine_of(stop.task))
    expect stop.position == miles_out(to)
    expect stop.start >= clock + (to - miles).abs() * 10
    expect stop.end == stop.start + 10
    (miles, clock) = (to, stop.end)
  }

  expect orders.home_at == clock + miles * 10 and orders.due_home == @due_home()
  expect orders.over_hours
    == @open_shifts().filter(((_, end)) => end < orders.home_at).map(((name, _)) => name)
}

// Those who have no job on their turbine get no parts, and aren't kept there for any work.
fn Trial.check_waiting(self, orders: Orders) {
  var (miles, clock) = @departure()
  for stop in orders.stops {
    to = miles_to(turbine_of(stop.task))
    if turbine_of(stop.task) is some(turbine) and @has_only_idlers(turbine) {
      expect stop.task == :collect(turbine)
      expect stop.start == max(clock + (to - miles).abs() * 10, @packed_at(turbine))
    }

    (miles, clock) = (to, stop.end)
  }
}

fn Trial.has_only_idlers(self, turbine: Text) -> Bool {
  if @task == :drop_off(turbine) or @task == :collect(turbine) { return false }
  team = @teams.get(turbine) else []
  not @people_to_fetch(turbine).is_empty() and not @people_on(turbine).any(name => team.has(name))
}

// No order of collection would have kept the margin when this one doesn't, or saved more people.
fn Trial.check_rescue(self, orders: Orders) {
  if @has_way_back() {
    expect orders.stops.all(stop => stop.end + 30 <= @calm_until)
  } else {
    expect orders.stops.all(stop => stop.task is :collect(_))
  }

  (miles, clock) = @departure()
  fewest = fewest_late(@waiting_teams(), miles, clock, @calm_until)
  left_late = orders.stops.sum(stop => {
    :collect(turbine) = stop.task else return 0
    if stop.end > @calm_until { @people_to_fetch(turbine).size } else { 0 }
  })

  // Those who are still to step off the boat aren't named.
  if @task is some(:drop_off(_)) { expect left_late <= fewest } else { expect left_late == fewest }
}

// Nobody is over hours if an order that keeps the margin would avoid it, or for longer than need
// be.
fn Trial.check_shifts(self, orders: Orders) {
  if @has_way_home() {
    expect orders.over_hours.is_empty()
  } else if @soonest_home() is some(soonest) {
    expect orders.home_at == soonest and orders.stops.all(stop => stop.task is :collect(_))
  }
}

fn Trial.check_notices(edit self, orders: Orders) {
  is_late = not orders.at_risk.is_empty() or not orders.over_hours.is_empty()
  for turbine, notice in orders.notices {
    expect notice.collect_at - notice.pack_up_at >= 20
    expect notice.pack_up_at >= @now or @notices.get(turbine) == notice.pack_up_at
    if is_late { expect notice.pack_up_at + 20 == @packed_at(turbine) }
    planned = orders.stops.first_where(stop => stop.task == :collect(turbine))?.start
    expect notice.collect_at
      == if @task == :collect(turbine) { @packed_at(turbine) } else { planned }
    is_later = @notices.get(turbine) is some(minute) and minute < notice.pack_up_at
    if is_later or @now >= @clock { @notices[turbine] = notice.pack_up_at }
  }

  @clock = @now
}

// Starts with everyone aboard. If it's busy, each turbine is halted and has a job.
fn Trial.new(is_busy: Bool) -> Trial {
  var trial = Trial {
    director: all_aboard(),
    places: Map.of(everyone, name => (name, Place.aboard)),
  }

  trial.director.set_forecast(calm_until(trial.calm_until))
  if is_busy {
    for person, tower in Tower.all {
      trial.make(:assign(tower, person, person, 100))
      trial.make(:halted(tower))
    }
  }

  trial
}

fn Trial.attempt(edit self, call: Call) {
  before = copy @director
  @make(call) catch _ { expect @director == before }
}

// Also asks a copy with no shift ends, and one with other marks, to see that neither does any harm.
// Nor should a job that's waiting for an overdue halt.
fn Trial.ask(edit self) {
  var no_shifts = copy @director, reversed = @with_marks_reversed(), called_off = copy @director
  orders = @director.orders(@now, miles_out(@miles))
  stuck = orders.overdue_halts.filter(turbine => {
    @teams.has(turbine) and @people_on(turbine).is_empty() and @task != :drop_off(turbine)
  })

  if not stuck.is_empty() {
    for turbine in stuck { called_off.close_job(turbine) }
    expect orders.stops == called_off.orders(@now, miles_out(@miles)).stops
  }

  expect differ_only_in_commands(orders, reversed.orders(@now, miles_out(@miles)))
  if not @shift_ends.is_empty() {
    for name in everyone { no_shifts.set_shift_end(name, none) }
    for_weather = no_shifts.orders(@now, miles_out(@miles))
    expect orders.at_risk == for_weather.at_risk
    if not @has_way_back() { expect orders.stops == for_weather.stops }
  }

  @check(orders)
}

// Attempts each call, and asks for orders after it.
fn Trial.play(edit self, calls: [Call]) {
  for call in calls { @play_batch([call]) }
}

// Attempts all of the calls, and then asks for orders unless told not to.
fn Trial.play_batch(edit self, calls: [Call], asks: Bool = true) {
  for call in calls { @attempt(call) }
  if asks { @ask() }
}

test "the rules hold whatever is reported" (calls: List<Call>, starts_busy: Bool) {
  var trial = Trial.new(starts_busy)
  trial.play(calls)
}

test "the rules hold when several reports come between orders" (batches: List<[Call; 4]>) {
  var trial = Trial.new(true)
  for batch in batches { trial.play_batch(batch) }
}

test "the rules hold when a working day is upset" (upsets: List<(Call, Call)>) {
  var trial = Trial.new(true)
  for (first, second) in upsets { trial.play([Call.obey, :obey, first, :obey, second]) }
}

test "the rules hold when the window closes in on teams that are out" (
  towers: [Tower; 4],
  window: Span,
  upsets: List<Call>,
) {
  var trial = Trial.new(true)
  for person, tower in towers { trial.make(:step_on(person, tower)) }
  trial.ask()
  trial.play([Call.forecast(window / 2)] + upsets)
}

test "the rules hold when a shift and the window both close in" (
  towers: [Tower; 2],
  miles: Miles,
  window: Span,
  shift: Span,
  next: Tower,
  upsets: List<Call>,
) {
  var trial = Trial.new(true)
  for at, tower in towers { trial.make(:step_on(at + 2, tower)) }
  trial.make(:sail(miles))
  trial.ask()
  squeeze = [Call.forecast(window / 2 + 60), :set_shift(0, shift / 2 + 100), :begin_drop_off(next)]
  trial.play(squeeze + upsets)
}

test "the rules hold when a drop-off's transfers go astray" (
  tower: Tower,
  team: [Person; 2],
  reported: List<Person>,
  during: [Call; 2],
  after: List<Call>,
) {
  var trial = Trial.new(true)
  trial.make(:assign(tower, team[0], team[1], 100))
  trial.make(:begin_drop_off(tower))
  transfers = reported.first_items(2).map(person => Call.step_on(person, tower))
  trial.play(transfers + during[..] + [Call.end, :close(tower)] + after)
}

// Nobody's transfer is reported at either drop-off, so one person may be on either of two turbines.
test "the rules hold when the window closes in on those who are unaccounted for" (
  landings: [(Tower, Person, Person); 2],
  window: Span,
  upsets: List<Call>,
) {
  var trial = Trial.new(true)
  lost = landings.flat_map(((tower, first, second)) => {
    [Call.assign(tower, first, second, 100), :begin_drop_off(tower), :wait(10), :end]
  })

  trial.play(lost + [Call.forecast(window / 3)] + upsets)
}

// What can happen during a collection from A.
table CollectionEvent | call: Call {
  ana_steps_aboard    | :step_aboard(0, :a)
  ben_steps_aboard    | :step_aboard(1, :a)
  ana_steps_on        | :step_on(0, :a)
  ana_steps_ashore    | :step_ashore(0)
  nobody_is_counted   | :count(:a, 0)
  clock_goes_back     | :set_clock_back(10)
}

test "the rules hold however an early collection's team comes off" (
  recorded: [Bool; 2],
  window: Span,
  events: List<(Pause, CollectionEvent, Bool)>,
) {
  var trial = Trial.new(true)
  for call in [Call.step_on(2, :c), :assign(:a, 0, 1, 100), :begin_drop_off(:a)] {
    trial.make(call)
  }

  for person, is_recorded in recorded {
    if is_recorded { trial.make(:step_on(person, :a)) }
  }

  for call in [Call.end, :forecast(window / 3), :begin_collection(:a)] { trial.make(call) }
  for (pause, event, asks) in events { trial.play_batch([Call.wait(pause), event.call], asks) }
}

// What can befall A, so that a short list of them goes through its commands in any order.
table TurbineEvent  | call: Call {
  halts             | :halted(:a)
  runs              | :running(:a)
  job_is_assigned   | :assign(:a, 0, 0, 60)
  job_is_closed     | :close(:a)
  window_closes     | :forecast(0)
  window_opens      | :forecast(300)
  boat_goes_home    | :sail(0)
  boat_arrives      | :sail(6)
  drop_off_begins   | :begin_drop_off(:a)
  stop_ends         | :end
  nobody_is_counted | :count(:a, 0)
  job_is_marked     | :mark(:a, true)
  mark_is_cleared   | :mark(:a, false)
  ana_steps_on      | :step_on(0, :a)
  ana_steps_aboard  | :step_aboard(0, :a)
  time_passes       | :wait(15)
}

test "the rules hold whoever halts and starts a turbine" (events: List<(TurbineEvent, Bool)>) {
  var trial = Trial.new(false)
  for (event, asks) in events { trial.play_batch([event.call], asks) }
}

test "the rules hold for a job that was cut short and marked" (events: List<(TurbineEvent, Bool)>) {
  var trial = Trial.new(false)
  for call in [Call.assign(:a, 0, 0, 60), :step_on(0, :a), :halted(:a), :step_aboard(0, :a)] {
    trial.make(call)
    trial.ask()
  }

  trial.make(:mark(:a, true))
  for (event, asks) in events { trial.play_batch([event.call], asks) }
}

test "the rules hold while the boat waits for a turbine to halt" (
  is_team_out: Bool,
  upsets: List<(Pause, TurbineEvent, Call)>,
) {
  var trial = Trial.new(true)
  if is_team_out { trial.make(:step_on(2, :c)) }
  trial.make(:running(:a))
  trial.ask()
  for (pause, event, upset) in upsets {
    trial.play([Call.wait(pause), :wait(10), event.call, upset])
  }
}
