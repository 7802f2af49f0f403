// Makes calls in any order, sensible or not, and checks the rules against a model.

import ./generated/calls { Call, CollectionEvent, Miles, Pause, Person, Span, Tower, TurbineEvent }
import ./generated/trial { Trial }

test "the rules hold whatever is reported" (calls: List<Call>, starts_busy: Bool) {
  var trial = Trial.new(starts_busy)
  trial.play(calls)
}

test "the rules hold when several reports come between orders" (batches: List<[Call; 4]>) {
  var trial = Trial.new(true)
  for batch in batches { trial.play_batch(batch) }
}

test "the rules hold when a working day is upset" (upsets: List<(Call, Call)>) {
  var trial = Trial.new(true)
  for (first, second) in upsets { trial.play([Call.obey, :obey, first, :obey, second]) }
}

test "the rules hold when the window closes in on teams that are out" (
  towers: [Tower; 4],
  window: Span,
  upsets: List<Call>,
) {
  var trial = Trial.new(true)
  for person, tower in towers { trial.make(:step_on(person, tower)) }
  trial.ask()
  trial.play([Call.forecast(window / 2)] + upsets)
}

test "the rules hold when a shift and the window both close in" (
  towers: [Tower; 2],
  miles: Miles,
  window: Span,
  shift: Span,
  next: Tower,
  upsets: List<Call>,
) {
  var trial = Trial.new(true)
  for at, tower in towers { trial.make(:step_on(at + 2, tower)) }
  trial.make(:sail(miles))
  trial.ask()
  squeeze = [Call.forecast(window / 2 + 60), :set_shift(0, shift / 2 + 100), :begin_drop_off(next)]
  trial.play(squeeze + upsets)
}

test "the rules hold when a drop-off's transfers go astray" (
  tower: Tower,
  team: [Person; 2],
  reported: List<Person>,
  during: [Call; 2],
  after: List<Call>,
) {
  var trial = Trial.new(true)
  trial.make(:assign(tower, team[0], team[1], 100))
  trial.make(:begin_drop_off(tower))
  transfers = reported.first_items(2).map(person => Call.step_on(person, tower))
  trial.play(transfers + during[..] + [Call.end, :close(tower)] + after)
}

// Nobody's transfer is reported at either drop-off, so one person may be on either of two turbines.
test "the rules hold when the window closes in on those who are unaccounted for" (
  landings: [(Tower, Person, Person); 2],
  window: Span,
  upsets: List<Call>,
) {
  var trial = Trial.new(true)
  lost = landings.flat_map(((tower, first, second)) => {
    [Call.assign(tower, first, second, 100), :begin_drop_off(tower), :wait(10), :end]
  })

  trial.play(lost + [Call.forecast(window / 3)] + upsets)
}

test "the rules hold however an early collection's team comes off" (
  recorded: [Bool; 2],
  window: Span,
  events: List<(Pause, CollectionEvent, Bool)>,
) {
  var trial = Trial.new(true)
  for call in [Call.step_on(2, :c), :assign(:a, 0, 1, 100), :begin_drop_off(:a)] {
    trial.make(call)
  }

  for person, is_recorded in recorded {
    if is_recorded { trial.make(:step_on(person, :a)) }
  }

  for call in [Call.end, :forecast(window / 3), :begin_collection(:a)] { trial.make(call) }
  for (pause, event, asks) in events { trial.play_batch([Call.wait(pause), event.call], asks) }
}

test "the rules hold whoever halts and starts a turbine" (events: List<(TurbineEvent, Bool)>) {
  var trial = Trial.new(false)
  for (event, asks) in events { trial.play_batch([event.call], asks) }
}

test "the rules hold for a job that was cut short and marked" (events: List<(TurbineEvent, Bool)>) {
  var trial = Trial.new(false)
  for call in [Call.assign(:a, 0, 0, 60), :step_on(0, :a), :halted(:a), :step_aboard(0, :a)] {
    trial.make(call)
    trial.ask()
  }

  trial.make(:mark(:a, true))
  for (event, asks) in events { trial.play_batch([event.call], asks) }
}

test "the rules hold while the boat waits for a turbine to halt" (
  is_team_out: Bool,
  upsets: List<(Pause, TurbineEvent, Call)>,
) {
  var trial = Trial.new(true)
  if is_team_out { trial.make(:step_on(2, :c)) }
  trial.make(:running(:a))
  trial.ask()
  for (pause, event, upset) in upsets {
    trial.play([Call.wait(pause), :wait(10), event.call, upset])
  }
}
