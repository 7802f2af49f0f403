import ./roster { Place }
import ./stop { Task }
import ./units { Minute }

// Why a call was refused. A refused call changes nothing.
pub type Problem =
  | named_twice(Text)
  | too_few_seats
  | unknown_technician(Text)
  | unknown_turbine(Text)
  | empty_team
  | no_job(Text)
  | no_such_parts(Text)
  | recorded_elsewhere(technician: Text, place: Place)
  | not_halted(Text)
  | no_time_to_collect
  // The weather leaves time for the stop, but someone's shift doesn't.
  | no_time_in_shift
  | stop_under_way(Task)
  | no_stop_under_way
  | wrong_head_count(turbine: Text, recorded: Size)
  // The stop's time is before this one, which the director's clock shows.
  | before_clock(Minute)
  // Someone is recorded on this turbine, so its job can't be marked as fit to run.
  | still_manned(Text)

Problem is Shown {
  fn text(self) -> Text {
    match self {
      :named_twice(name) => "{name} is named twice"
      :too_few_seats => "the boat doesn't have a seat for every technician"
      :unknown_technician(name) => "there's no technician called {name}"
      :unknown_turbine(name) => "there's no turbine called {name}"
      :empty_team => "a job needs at least one technician"
      :no_job(turbine) => "{turbine} has no open job"
      :no_such_parts(turbine) => "no parts for {turbine} were recorded there"
      :recorded_elsewhere(technician, place) => "{technician} is recorded as {place}"
      :not_halted(turbine) => "{turbine} isn't known to be halted"
      :no_time_to_collect => "everyone couldn't then be collected inside the weather window"
      :no_time_in_shift => "the boat couldn't then be home by the end of everyone's shift"
      :stop_under_way(task) => "the last stop hasn't ended: {task}"
      :no_stop_under_way => "no stop is under way"
      :wrong_head_count(turbine, recorded) => "the number recorded on {turbine} is {recorded}"
      :before_clock(clock) => "that's before the director's clock, which shows {clock}"
      :still_manned(turbine) => "someone is still recorded on {turbine}"
    }
  }
}
