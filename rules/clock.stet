// Moves the director's clock, and with it the work that's done and the end of the stop under way.

part of day

// Brings the jobs up to date. Reports are often keyed in late, so a time before the clock's is
// taken as the clock's.
pub fn Day.pass_time(edit self, time: Minute) {
  claim only_time_has_passed(self, old self)
  claim @now == max(time, old @now) and @is_set_back == old @is_set_back
  claim every name: Text { counts_no_work_twice(self, old self, name) }

  // Only a job's own team gets any of it done.
  claim every name: Text {
    is_staffed(old self, name) or work_left(self, name) == work_left(old self, name)
  }

  // No earlier time, right or wrong, holds the boat for longer than a whole stop could take.
  claim if @under_way?.stop is some(stop) {
    stop.end <= @now + @farm.boat.pack_up_minutes + @farm.boat.stop_minutes
  }

  now = max(time, @now)
  for name, edit turbine in @turbines {
    invariant every other: Text { is_started(self, other) == is_started(old self, other) }

    is_interrupted = @under_way?.stop is some(stop) and stop.task.visits(name)
    has_team = @roster.has_any_on(name, turbine.job?.team else [])
    if has_team and not is_interrupted and not @is_set_back { turbine.count_work(@now, now) }
  }

  @now = now
  waits_until = @collection_waits_until()
  if edit @under_way is some(under_way) {
    edit stop = under_way.stop
    began_at = min(stop.start, now)
    ready_at = max(began_at, waits_until else began_at)
    stop.end = max(ready_at + @farm.boat.stop_minutes, now)
  }
}

// Returns when the collection under way stops waiting for its team, if it has had one to wait for.
fn Day.collection_waits_until(self) -> Int? {
  under_way = try @under_way
  :collect(turbine) = under_way.stop.task else return none
  packed_at = @packing_from(turbine) + @farm.boat.pack_up_minutes
  if @has_anyone_to_fetch(turbine) { return packed_at }

  // They're off by now, even if the clock has since been set back.
  min(packed_at, min(try under_way.empty_since, @now))
}

// Returns a copy whose clock shows `now`, to write orders from. This may set the clock back, or
// else one wrong time far in the future would spoil every later order.
pub fn Day.at(self, now: Minute) -> Day {
  claim only_time_has_passed(result, self)
  claim result.now == now and result.is_set_back == (now < @now)
  claim every name: Text { counts_no_work_twice(result, self, name) }

  var day = Day { ..self, now: min(now, @now) }
  day.pass_time(now)
  day.is_set_back = now < @now
  day
}

// Returns a copy in which `stop` has just begun, with its end put back for any packing up. `team`
// is those who are cleared to land at it.
pub fn Day.during(self, stop: Stop, team: [Text]) -> Day {
  claim only_time_has_passed(result, Day { ..self, under_way: result.under_way })
  claim is_same_stop(result.under_way?.stop, stop) and landing_team(result) == team
  claim empty_since(result) == if is_collection_empty(result) { @now } else { none }
  claim result.now == @now and result.is_set_back == @is_set_back
  claim every name: Text { counts_no_work_twice(result, self, name) }

  var day = Day { ..self, under_way: UnderWay { stop, landing_team: copy team } }
  day.note_who_is_left()
  day.pass_time(@now)
  day
}
