// Records where each technician is.

must only panic explicitly

import ./problem { Problem }

pub type Place = ashore | aboard | on_turbine(Text)

Place is Shown {
  fn text(self) -> Text {
    match self {
      :ashore => "ashore"
      :aboard => "aboard"
      :on_turbine(turbine) => "on {turbine}"
    }
  }
}

// This map is the only record of where anyone is, so nobody can be in two places.
pub type Roster { pub readonly places: Map<Text, Place> }

// Everyone starts ashore.
pub fn Roster.new(technicians: [Text]) -> Roster fails Problem {
  claim fails == has_repeat(technicians)
  claim if succeeds {
    every name in technicians { result.places.get(name) == :ashore }
  }

  claim if succeeds {
    every name, _ in result.places { technicians.has(name) }
  }

  if find_repeat(technicians) is some(name) { fail :named_twice(name) }
  Roster { places: Map.of(technicians, name => (name, Place.ashore)) }
}

pub spec fn has_repeat(names: [Text]) -> Bool {
  any at in 0..names.size { names[..at].has(names[at]) }
}

pub fn find_repeat(names: [Text]) -> Text? {
  claim (result is not none) == has_repeat(names)

  var seen = Set<Text>()
  for at, name in names {
    invariant every other: Text { seen.has(other) == names[..at].has(other) }

    if seen.has(name) { return name }
    seen.add(name)
  }

  none
}

// Asking for `from` catches a misheard name, which would otherwise take someone off the record of
// a turbine that they're still on.
pub fn Roster.transfer(edit self, technician: Str, from: Place, to: Place) fails Problem {
  claim succeeds == ((old @places).get(technician) == from)
  claim if succeeds { @places.get(technician) == to } else { identical(self, old self) }
  claim every other: Text {
    other == technician or @places.get(other) == (old @places).get(other)
  }

  place = @places.get(technician) else fail :unknown_technician(technician)
  if place != from { fail :recorded_elsewhere(technician, place) }
  @places[technician] = to
}

pub fn Roster.has_any_on(self, turbine: Text, team: [Text]) -> Bool {
  team.any(name => @places.get(name) == :on_turbine(turbine))
}

pub fn Roster.has_all_on(self, turbine: Text, team: [Text]) -> Bool {
  team.all(name => @places.get(name) == :on_turbine(turbine))
}

pub fn Roster.people_on(self, turbine: Str) -> List<Text> {
  @places.filter_map((technician, place) => {
    if place is :on_turbine(name) and name == turbine { copy technician } else { none }
  })
}
