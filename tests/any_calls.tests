// Makes calls in any order, sensible or not, and checks the rules against a record of its own.

import /crewboat { Director }
import /rules/orders { Orders }
import /rules/roster { Place }
import /rules/stop { Task }
import /rules/turbine { Stock }
import ./fixtures { all_aboard, calm_until, everyone, miles_out }

type Tower = a | b | c
type Person = Int where 0 <= it <= 3
type Miles = Int where 0 <= it <= 9
type Span = Int where 0 <= it <= 300
type Pause = Int where 0 <= it <= 25

type Call =
  | wait(Pause)
  | sail(Miles)
  | forecast(Span)
  | assign(Tower, Person, Person, Span)
  | progress(Tower, Span)
  | close(Tower)
  | halted(Tower)
  | running(Tower)
  | request(Tower, Stock)
  | loaded(Tower)
  | delivered(Tower)
  | step_on(Person, Tower)
  | step_aboard(Person, Tower)
  | step_ashore(Person)
  | begin_drop_off(Tower)
  | begin_collection(Tower)
  | begin_delivery(Tower)
  | begin_loading
  | end

fn Tower.label(self) -> Text { @name.upper_ascii() }

type Trial {
  director: Director,
  places: Map<Text, Place>,
  now: Int = 0,
  // Where the boat is, in miles from the harbor.
  miles: Int = 6,
  calm_until: Int = 400,
  // The turbines that were reported halted, and haven't been cleared to run since.
  halted: Set<Text> = Set(),
  // When the last notice told each team to pack up.
  notices: Map<Text, Int> = Map(),
}

fn Trial.transfer(edit self, person: Person, from: Place, to: Place) {
  name = everyone[person]
  is_true = @places[name] == from
  @director.report_transfer(@now, name, from, to) catch _ {
    expect not is_true
    return
  }

  expect is_true
  @places[name] = to
  if to is :on_turbine(turbine) { _ = @notices.swap_remove(turbine) }
}

fn Trial.begin(edit self, task: Task) {
  orders = @director.begin_stop(@now, task)
  if task is :drop_off(turbine) {
    expect @halted.has(turbine)
    expect orders.stops.any(stop => stop.task == :collect(turbine))
    expect orders.at_risk.is_empty() and orders.stops.all(stop => stop.end + 30 <= @calm_until)
  }

  @check(orders)
}

fn Trial.make(edit self, call: Call) {
  match call {
    :wait(minutes) => @now += minutes
    :sail(miles) => @miles = miles
    :forecast(minutes) => {
      @calm_until = @now + minutes + 1
      @director.set_forecast(calm_until(@calm_until))
    }
    :assign(tower, first, second, minutes) => {
      team = Set.of([everyone[first], everyone[second]]).keys()
      @director.assign_job(@now, tower.label(), team, minutes)
    }
    :progress(tower, minutes) => @director.report_progress(@now, tower.label(), minutes)
    :close(tower) => @director.close_job(tower.label())
    :halted(tower) => {
      @director.report_halted(tower.label())
      @halted.add(tower.label())
    }
    :running(tower) => {
      @director.report_running(tower.label())
      _ = @halted.swap_remove(tower.label())
    }
    :request(tower, stock) => @director.request_parts(@now, tower.label(), stock)
    :loaded(tower) => @director.report_parts_loaded(tower.label())
    :delivered(tower) => @director.report_parts_delivered(@now, tower.label())
    :step_on(person, tower) => @transfer(person, :aboard, :on_turbine(tower.label()))
    :step_aboard(person, tower) => @transfer(person, :on_turbine(tower.label()), :aboard)
    :step_ashore(person) => @transfer(person, :aboard, :ashore)
    :begin_drop_off(tower) => @begin(:drop_off(tower.label()))
    :begin_collection(tower) => @begin(:collect(tower.label()))
    :begin_delivery(tower) => @begin(:deliver_parts(tower.label()))
    :begin_loading => @begin(:load_parts)
    :end => @director.end_stop(@now)
  }
}

fn Trial.check(edit self, orders: Orders) {
  expect @director.whereabouts() == @places
  expect orders.turbines.keys() == ["A", "B", "C"]
  for turbine, command in orders.turbines {
    if command is not :halt | :stay_halted { _ = @halted.swap_remove(turbine) }
  }

  @check_sailing(orders)
  @check_notices(orders)
  var stops = copy orders.stops
  if orders.under_way is some(stop) { stops.insert(0, stop) }
  for name, place in @places {
    :on_turbine(turbine) = place else {
      expect not orders.at_risk.has(name)
      continue
    }

    expect orders.turbines[turbine] == if @halted.has(turbine) { :stay_halted } else { :halt }
    collection = stops.first_where(stop => stop.task == :collect(turbine)) else panic("forgotten")
    expect orders.at_risk.has(name) == (collection.end > @calm_until or @now >= @calm_until)
    expect orders.notices.has(turbine) == (orders.under_way?.task != :collect(turbine))
  }
}

fn Trial.check_sailing(self, orders: Orders) {
  var east = orders.under_way?.position.east else miles_out(@miles).east
  var clock = orders.under_way?.end else @now
  expect clock >= @now
  for stop in orders.stops {
    expect stop.start >= clock + (stop.position.east - east).abs() / 1852 * 10
    expect stop.end == stop.start + 10
    (east, clock) = (stop.position.east, stop.end)
  }
}

fn Trial.check_notices(edit self, orders: Orders) {
  for turbine, notice in orders.notices {
    expect notice.collect_at - notice.pack_up_at >= 20
    expect notice.pack_up_at >= @now or @notices.get(turbine) == notice.pack_up_at
    expect orders.stops.first_where(stop => stop.task == :collect(turbine))?.start
      == notice.collect_at
    @notices[turbine] = notice.pack_up_at
  }
}

test "the rules hold whatever is reported" (calls: List<Call>, starts_busy: Bool) {
  var trial = Trial {
    director: all_aboard(),
    places: Map.of(everyone, name => (name, Place.aboard)),
  }

  trial.director.set_forecast(calm_until(trial.calm_until))
  if starts_busy {
    for person, tower in Tower.all {
      trial.make(:assign(tower, person, person, 100))
      trial.make(:halted(tower))
    }
  }

  for call in calls {
    before = copy trial.director
    trial.make(call) catch _ { expect trial.director == before }
    trial.check(trial.director.orders(trial.now, miles_out(trial.miles)))
  }
}
