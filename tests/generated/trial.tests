// Makes each call on a director, keeps the model in step, and checks the answers.

import /crewboat { Director }
import /rules/orders { Orders }
import /rules/roster { Place }
import /rules/stop { Task }
import /tests/fixtures { all_aboard, calm_until, everyone, miles_out }
import ./best_orders { has_way_back, has_way_home }
import ./calls { Call, Tower }
import ./checks { check_orders, check_outcome }
import ./model { Model, miles_to, turbine_of }

pub type Trial { director: Director, model: Model }

// Starts with everyone aboard. If it's busy, each turbine is halted and has a job.
pub fn Trial.new(is_busy: Bool) -> Trial {
  var trial = Trial { director: all_aboard(), model: Model.new() }
  trial.director.set_forecast(calm_until(trial.model.calm_until))
  if is_busy {
    for person, tower in Tower.all {
      trial.make(:assign(tower, person, person, 100))
      trial.make(:halted(tower))
    }
  }

  trial
}

// Attempts each call, and asks for orders after it.
pub fn Trial.play(edit self, calls: [Call]) {
  for call in calls { @play_batch([call]) }
}

// Attempts all of the calls, and then asks for orders unless told not to.
pub fn Trial.play_batch(edit self, calls: [Call], asks: Bool = true) {
  for call in calls { @attempt(call) }
  if asks { @ask() }
}

fn Trial.attempt(edit self, call: Call) {
  before = copy @director
  @make(call) catch _ { expect @director == before }
}

// Also asks a copy with no shift ends, and one with other marks, to see that neither does any harm.
// Nor should a job that's waiting for an overdue halt.
pub fn Trial.ask(edit self) {
  (now, boat) = (@model.now, miles_out(@model.miles))
  var no_shifts = copy @director, reversed = @with_marks_reversed(), called_off = copy @director
  orders = @director.orders(now, boat)
  stuck = orders.overdue_halts.filter(turbine => {
    @model.has_job(turbine)
      and not @model.is_manned(turbine)
      and @model.task() != :drop_off(turbine)
  })

  if not stuck.is_empty() {
    for turbine in stuck { called_off.close_job(turbine) }
    expect orders.stops == called_off.orders(now, boat).stops
  }

  expect differ_only_in_commands(orders, reversed.orders(now, boat))
  if not @model.shift_ends.is_empty() {
    for name in everyone { no_shifts.set_shift_end(name, none) }
    for_weather = no_shifts.orders(now, boat)
    expect orders.at_risk == for_weather.at_risk
    if not has_way_back(@model) { expect orders.stops == for_weather.stops }
  }

  @take_orders(orders)
}

fn Trial.take_orders(edit self, orders: Orders) {
  expect @director.whereabouts() == @model.places
  check_orders(@model, orders)
  @model.note_orders(orders)
  check_outcome(@model, orders)
}

// Returns a copy of the director in which each job that may be marked is, unless it's marked here.
fn Trial.with_marks_reversed(self) -> Director {
  var director = copy @director
  for turbine, state in @model.turbines {
    job = state.job else continue
    director.set_fit_to_run(turbine, not job.is_marked and not @model.is_manned(turbine))
  }

  director
}

fn differ_only_in_commands(a: Orders, b: Orders) -> Bool {
  a == Orders { ..b, turbines: a.turbines }
}

// Makes a call, and tells the model of it unless it's refused.
pub fn Trial.make(edit self, call: Call) {
  now = @model.now
  match call {
    :wait(minutes) => @model.now += minutes
    :set_clock_back(minutes) => @model.now = max(now - minutes, 0)
    :mistime_collection(tower) => {
      if @model.under_way is not none { return }
      @model.now += 1_000_000
      @begin(:collect(tower.label()))
      @model.now = now
    }
    :sail(miles) => @model.miles = miles
    :forecast(minutes) => {
      @model.calm_until = now + minutes + 1
      @director.set_forecast(calm_until(@model.calm_until))
    }
    :set_shift(person, minutes) => {
      end = max(now - 20, 0) + minutes
      @director.set_shift_end(everyone[person], end)
      @model.shift_ends[everyone[person]] = end
    }
    :clear_shift(person) => {
      @director.set_shift_end(everyone[person], none)
      _ = @model.shift_ends.swap_remove(everyone[person])
    }
    :assign(tower, first, second, minutes) => {
      team = Set.of([everyone[first], everyone[second]]).keys()
      @director.assign_job(now, tower.label(), team, minutes)
      @model.note_assignment(tower.label(), team)
    }
    :progress(tower, minutes) => @director.report_progress(now, tower.label(), minutes)
    :close(tower) => {
      @director.close_job(tower.label())
      @model.turbines[tower.label()].note_job_closed()
    }
    :mark(tower, is_fit) => @mark(tower.label(), is_fit)
    :halted(tower) => {
      @director.report_halted(tower.label())
      is_manned = @model.is_manned(tower.label())
      @model.turbines[tower.label()].note_halted(is_manned)
    }
    :running(tower) => {
      @director.report_running(tower.label())
      @model.turbines[tower.label()].note_running()
    }
    :request(tower, stock) => @director.request_parts(now, tower.label(), stock)
    :loaded(tower) => @director.report_parts_loaded(tower.label())
    :delivered(tower) => @director.report_parts_delivered(now, tower.label())
    :step_on(person, tower) => @transfer(everyone[person], :aboard, :on_turbine(tower.label()))
    :step_aboard(person, tower) => @transfer(everyone[person], :on_turbine(tower.label()), :aboard)
    :step_ashore(person) => @transfer(everyone[person], :aboard, :ashore)
    :count(tower, people) => @count(tower.label(), people)
    :begin_drop_off(tower) => @begin(:drop_off(tower.label()))
    :begin_collection(tower) => @begin(:collect(tower.label()))
    :begin_delivery(tower) => @begin(:deliver_parts(tower.label()))
    :begin_loading => @begin(:load_parts)
    :end => @end()
    :obey => @obey()
  }

  if call is :assign(..) | :progress(..) | :request(..) | :delivered(_) { @model.note_report() }
}

fn Trial.transfer(edit self, name: Text, from: Place, to: Place) {
  is_true = @model.places[name] == from
  @director.report_transfer(@model.now, name, from, to) catch _ {
    expect not is_true
    return
  }

  expect is_true
  @model.note_transfer(name, to)
}

fn Trial.count(edit self, turbine: Text, people: Size) {
  is_true = people == @model.people_on(turbine).size
  @director.report_head_count(turbine, people) catch problem {
    expect not is_true
    fail problem
  }

  expect is_true
  @model.note_head_count(turbine)
}

fn Trial.mark(edit self, turbine: Text, is_fit: Bool) {
  is_too_soon = is_fit and @model.is_manned(turbine)
  @director.set_fit_to_run(turbine, is_fit) catch problem {
    expect if @model.has_job(turbine) {
      is_too_soon and problem == :still_manned(turbine)
    } else {
      problem == :no_job(turbine)
    }

    fail problem
  }

  expect @model.has_job(turbine) and not is_too_soon
  @model.turbines[turbine].note_mark(is_fit)
}

fn Trial.begin(edit self, task: Task) {
  (now, clock) = (@model.now, @model.clock)
  var reversed = @with_marks_reversed(), begun = copy @model
  begun.note_stop_begun(task)
  (fits_window, fits_shifts) = (has_way_back(begun), has_way_home(begun))
  orders = @director.begin_stop(now, task) catch problem {
    if problem is :before_clock(shown) { expect now < clock and shown == clock }
    if problem == :no_time_to_collect { expect now >= clock and not fits_window }
    if problem == :no_time_in_shift { expect now >= clock and fits_window and not fits_shifts }
    expect reversed.begin_stop(now, task) fails problem
    fail problem
  }

  if_reversed = reversed.begin_stop(now, task) catch problem { panic("a mark caused: {problem}") }
  expect differ_only_in_commands(orders, if_reversed)
  expect (now >= clock and fits_shifts) or task is :collect(_)
  expect @model.under_way is none
  if task is :drop_off(turbine) {
    expect @model.has_job(turbine) and @model.turbines[turbine].is_halted
    expect orders.stops.any(stop => stop.task == :collect(turbine))
    expect orders.at_risk.is_empty()
      and orders.stops.all(stop => stop.end + 30 <= @model.calm_until)
  }

  @model = begun
  @take_orders(orders)
}

fn Trial.end(edit self) {
  @director.end_stop(@model.now)
  @model.note_stop_ended()
}

fn Trial.obey(edit self) {
  if @model.task() is some(task) {
    (@model.miles, @model.now) = @model.departure()
    match task {
      :drop_off(turbine) => for name in @model.team(turbine) {
        @transfer(name, :aboard, :on_turbine(turbine))
      }
      :collect(turbine) => for name in @model.people_on(turbine) {
        @transfer(name, :on_turbine(turbine), :aboard)
      }
      :deliver_parts(_) | :load_parts => {}
    }

    return @end()
  }

  stop = @model.next_stop else return
  (@model.miles, @model.now) = (miles_to(turbine_of(stop.task)), max(stop.start, @model.now))
  @begin(stop.task)
}
