// The calls that are drawn at random, on the small farm.

import /rules/turbine { Stock }

pub type Tower = a | b | c
pub type Person = Int where 0 <= it <= 3
pub type Miles = Int where 0 <= it <= 9
pub type Span = Int where 0 <= it <= 300
pub type Pause = Int where 0 <= it <= 25

pub fn Tower.label(self) -> Text { @name.upper_ascii() }

pub type Call =
  | wait(Pause)
  | set_clock_back(Pause)
  // Begins a collection with a time that's far ahead, and then goes back to the right one.
  | mistime_collection(Tower)
  | sail(Miles)
  | forecast(Span)
  // Sets a shift to end this long after 20 minutes ago.
  | set_shift(Person, Span)
  | clear_shift(Person)
  | assign(Tower, Person, Person, Span)
  | progress(Tower, Span)
  | close(Tower)
  | mark(Tower, Bool)
  | halted(Tower)
  | running(Tower)
  | request(Tower, Stock)
  | loaded(Tower)
  | delivered(Tower)
  | step_on(Person, Tower)
  | step_aboard(Person, Tower)
  | step_ashore(Person)
  | count(Tower, Person)
  | begin_drop_off(Tower)
  | begin_collection(Tower)
  | begin_delivery(Tower)
  | begin_loading
  | end
  // Carries out the next part of the last orders, which gets further into a day than chance does.
  | obey

// What can happen during a collection from A.
pub table CollectionEvent | call: Call {
  ana_steps_aboard        | :step_aboard(0, :a)
  ben_steps_aboard        | :step_aboard(1, :a)
  ana_steps_on            | :step_on(0, :a)
  ana_steps_ashore        | :step_ashore(0)
  nobody_is_counted       | :count(:a, 0)
  clock_goes_back         | :set_clock_back(10)
}

// What can befall A, so that a short list of them goes through its commands in any order.
pub table TurbineEvent | call: Call {
  halts                | :halted(:a)
  runs                 | :running(:a)
  job_is_assigned      | :assign(:a, 0, 0, 60)
  job_is_closed        | :close(:a)
  window_closes        | :forecast(0)
  window_opens         | :forecast(300)
  boat_goes_home       | :sail(0)
  boat_arrives         | :sail(6)
  drop_off_begins      | :begin_drop_off(:a)
  stop_ends            | :end
  nobody_is_counted    | :count(:a, 0)
  job_is_marked        | :mark(:a, true)
  mark_is_cleared      | :mark(:a, false)
  ana_steps_on         | :step_on(0, :a)
  ana_steps_aboard     | :step_aboard(0, :a)
  time_passes          | :wait(15)
}
