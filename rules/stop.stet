import ./farm { Farm, Point }

// What the boat does at a stop. The text is the turbine's name.
pub type Task =
  // Land the job's team, with any of its parts that are aboard.
  | drop_off(Text)
  // Take off everyone who's on the turbine, whether or not they're recorded there.
  | collect(Text)
  | deliver_parts(Text)
  // Take on all the parts that are waiting at the harbor.
  | load_parts

Task is Shown {
  fn text(self) -> Text {
    match self {
      :drop_off(turbine) => "drop off at {turbine}"
      :collect(turbine) => "collect from {turbine}"
      :deliver_parts(turbine) => "deliver parts to {turbine}"
      :load_parts => "load parts"
    }
  }
}

// The boat should be at `position` by the minute `start`, and is free again at `end`.
pub data Stop { task: Task, position: Point, start: Int, end: Int }

// They differ at most in when they end, or they're both none.
pub spec fn is_same_stop(a: Stop?, b: Stop?) -> Bool {
  a?.task == b?.task and a?.position == b?.position and a?.start == b?.start
}

pub spec fn is_in_place(stop: Stop, farm: Farm) -> Bool {
  match stop.task {
    :drop_off(turbine) | :collect(turbine) | :deliver_parts(turbine) =>
      farm.turbines.get(turbine) == stop.position
    :load_parts => farm.harbor == stop.position
  }
}

// The task takes the boat to this turbine's ladder.
pub spec fn visits(task: Task, turbine: Text) -> Bool {
  task == :drop_off(turbine) or task == :collect(turbine) or task == :deliver_parts(turbine)
}

pub fn Task.visits(self, turbine: Str) -> Bool {
  claim result == visits(self, turbine)

  match self {
    :drop_off(name) | :collect(name) | :deliver_parts(name) => name == turbine
    :load_parts => false
  }
}

// Returns none if the farm has no such turbine.
pub fn Task.position(self, farm: Farm) -> Point? {
  match self {
    :drop_off(turbine) | :collect(turbine) | :deliver_parts(turbine) => farm.turbines.get(turbine)
    :load_parts => farm.harbor
  }
}

pub data Plan {
  stops: List<Stop>,
  // The turbines whose teams have time for more work.
  working: List<Text>,
}
