import ./roster { Place }

// Why a call was refused. A refused call changes nothing.
pub type Problem =
  | named_twice(Text)
  | too_few_seats
  | unknown_technician(Text)
  | unknown_turbine(Text)
  | empty_team
  | no_job(Text)
  | recorded_elsewhere(technician: Text, place: Place)

Problem is Shown {
  fn text(self) -> Text {
    match self {
      :named_twice(name) => "{name} is named twice"
      :too_few_seats => "the boat doesn't have a seat for every technician"
      :unknown_technician(name) => "there's no technician called {name}"
      :unknown_turbine(name) => "there's no turbine called {name}"
      :empty_team => "a job needs at least one technician"
      :no_job(turbine) => "{turbine} has no open job"
      :recorded_elsewhere(technician, place) => "{technician} is recorded as {place}"
    }
  }
}
