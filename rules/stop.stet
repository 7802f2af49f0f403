import ./farm { Farm, Point }

// What the boat does at a stop. The text is the turbine's name.
pub type Task =
  | drop_off(Text)
  // Take off everyone who's on the turbine.
  | collect(Text)

Task is Shown {
  fn text(self) -> Text {
    match self {
      :drop_off(turbine) => "drop off at {turbine}"
      :collect(turbine) => "collect from {turbine}"
    }
  }
}

// The boat should be at `position` by the minute `start`, and is free again at `end`.
pub data Stop { task: Task, position: Point, start: Int, end: Int }

// Returns none if the farm has no such turbine.
pub fn Task.position(self, farm: Farm) -> Point? {
  match self {
    :drop_off(turbine) | :collect(turbine) => farm.turbines.get(turbine)
  }
}

pub data Plan {
  stops: List<Stop>,
  // The turbines whose teams have time for more work.
  working: List<Text>,
}
