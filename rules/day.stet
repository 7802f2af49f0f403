// Everything that the director knows.

part clock, presence, refusals

import ./farm { Farm, Point }
import ./problem { Problem }
import ./roster { Roster }
import ./stop { Stop, Task, is_same_stop }
import ./terms {
  counts_no_work_twice, empty_since, is_collection_empty, is_halted, is_staffed, is_started,
  is_team_at_hand, landing_team, only_time_has_passed, work_left,
}
import ./turbine { Job, Turbine }
import ./units { Minute }
import ./weather { SeaState, window_end }

// How much longer than usual a turbine may take to halt, before the boat stops counting on it.
const halt_grace_minutes = 20

pub data Day {
  farm: Farm,
  roster: Roster,
  turbines: Map<Text, Turbine>,
  now: Minute = 0,
  // The latest call for orders or for a stop set the clock back. Either its time or the one before
  // was wrong, and there's no telling which.
  is_set_back: Bool = false,
  forecast: List<SeaState> = [],
  // When each technician's shift ends, for those who have one.
  shift_ends: Map<Text, Minute> = Map(),
  under_way: UnderWay? = none,
  unaccounted: List<Unaccounted> = [],
}

// The stop that the boat has begun and not yet ended.
pub data UnderWay {
  stop: Stop,
  // The team that it was cleared for, if it's a drop-off. The job's team may have changed since.
  landing_team: List<Text> = [],
  // If it's a collection with nobody left to fetch, this is when the last person was found to be
  // off, or when it began if nobody has been there.
  empty_since: Minute? = none,
}

// Someone who was cleared for a drop-off, and wasn't recorded on the turbine when it ended. They
// may be there, wherever they're recorded, and they may be unaccounted for at other turbines too.
pub data Unaccounted { technician: Text, turbine: Text }

pub fn Day.new(farm: Farm, take roster: Roster) -> Day {
  Day { farm, roster, turbines: Map.of(farm.turbines.keys(), name => (name, Turbine {})) }
}

pub fn Day.job(self, turbine: Str) -> edit Job {
  @turbines[turbine].job else panic("the caller has checked that there's a job")
}

pub fn Day.is_doing(self, task: Task) -> Bool {
  @under_way?.stop is some(stop) and stop.task == task
}

pub fn Day.is_halt_overdue(self, turbine: Str) -> Bool {
  claim result == terms.is_halt_overdue(self, turbine)

  @turbines.get(turbine) is some(state)
    and state.halt.told_at is some(minute)
    and @now >= minute + @farm.boat.halt_minutes + halt_grace_minutes
}

pub fn Day.window_end(self) -> Minute { window_end(@forecast, @farm.boat.wave_limit, @now) }

// Returns where and when the boat is next free to sail, if it's now at `position`.
pub fn Day.departure(self, position: Point) -> (Point, Int) {
  if @under_way?.stop is some(stop) {
    (stop.position, max(stop.end, @now))
  } else {
    (position, @now)
  }
}

// Returns when the team on a turbine began to pack up, or else the soonest that it could.
pub fn Day.packing_from(self, turbine: Str) -> Int {
  claim result == terms.packing_from(self, turbine)

  if @turbines.get(turbine) is some(state) and state.pack_up_at is some(minute) {
    return min(minute, @now)
  }

  @now
}
