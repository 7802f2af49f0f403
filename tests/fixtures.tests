// A small farm for the tests to share.

import /crewboat { Director }
import /rules/farm { Boat, Farm, Point }

// At 6 knots this is ten minutes' sailing.
const mile = 1852

pub fn miles_out(miles: Int) -> Point { Point { east: miles * mile, north: 0 } }

// The turbines are in a line, an hour from the harbor and ten minutes from each other. A stop takes
// 10 minutes, packing up takes 20, and the margin is 30.
pub fn small_farm() -> Farm {
  Farm {
    harbor: miles_out(0),
    turbines: Map.of_pairs([("A", miles_out(6)), ("B", miles_out(7)), ("C", miles_out(8))]),
    boat: Boat { seats: 6, knots: 6, wave_limit: 150 },
  }
}

pub const everyone: List<Text> = ["Ana", "Ben", "Cai", "Dee", "Eli", "Fay"]

pub fn all_aboard() -> Director {
  var director = Director.new(small_farm(), everyone)
  for name in everyone { director.report_transfer(name, :ashore, :aboard) }
  director
}
