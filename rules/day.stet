// Everything that the director knows.

import ./farm { Farm }
import ./roster { Roster }
import ./turbine { Turbine }

pub data Day { farm: Farm, roster: Roster, turbines: Map<Text, Turbine> }

pub fn Day.new(farm: Farm, take roster: Roster) -> Day {
  Day { farm, roster, turbines: Map.of(farm.turbines.keys(), name => (name, Turbine {})) }
}
