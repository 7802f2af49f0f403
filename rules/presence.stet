// Who is on a turbine, or may be. rules/terms.stet says what each of these words means.

part of day

pub fn Day.is_manned(self, turbine: Str) -> Bool {
  claim result == terms.is_manned(self, turbine)

  @roster.places.any((_, place) => place is :on_turbine(name) and name == turbine)
}

pub fn Day.is_occupied(self, turbine: Str) -> Bool {
  claim result == terms.is_occupied(self, turbine)

  @is_manned(turbine) or (@under_way?.stop is some(stop) and stop.task.visits(turbine))
}

pub fn Day.has_anyone_to_fetch(self, turbine: Str) -> Bool {
  claim result == terms.has_anyone_to_fetch(self, turbine)

  @is_manned(turbine) or @unaccounted.any(lost => lost.turbine == turbine)
}

pub fn Day.awaits_collection(self, turbine: Text) -> Bool {
  claim result == terms.awaits_collection(self, turbine)

  @is_doing(:drop_off(turbine))
    or (@has_anyone_to_fetch(turbine) and not @is_doing(:collect(turbine)))
}

// Returns the turbine that the boat is collecting from, if anyone may still be on it.
pub fn Day.being_collected(self) -> Text? {
  :collect(turbine) = try @under_way?.stop.task else return none
  if @has_anyone_to_fetch(turbine) { copy turbine } else { none }
}

// Brings a collection's `empty_since` up to date with who may be on its turbine.
pub fn Day.note_who_is_left(edit self) {
  is_empty = @under_way?.stop.task is some(:collect(turbine)) and not @has_anyone_to_fetch(turbine)
  if edit @under_way is some(under_way) {
    under_way.empty_since = if is_empty { under_way.empty_since else @now } else { none }
  }
}

// Returns who is unaccounted for if the team's drop-off at the turbine ends now.
pub fn Day.unaccounted_after_landing(self, turbine: Text, team: [Text]) -> List<Unaccounted> {
  claim every lost: Unaccounted {
    is_new = lost.turbine == turbine
      and team.has(lost.technician)
      and @roster.places.get(lost.technician) != :on_turbine(turbine)
    result.has(lost) == (is_new or @unaccounted.has(lost))
  }

  var everyone = copy @unaccounted
  for technician in team {
    if @roster.places.get(technician) != :on_turbine(turbine) {
      everyone.push_unique(Unaccounted { technician, turbine })
    }
  }

  everyone
}
