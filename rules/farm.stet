// The facts that stay the same all day: where things are, and what the boat can do.

import ./units { Centimeters, Minutes }

pub type Meters = Int where -100_000_000 <= it <= 100_000_000
pub type Knots = Int where 1 <= it <= 1000

// A position on any flat grid, such as UTM.
pub data Point { east: Meters, north: Meters }

// The boat, and the operator's rules for using it.
pub data Boat {
  // How many technicians it can carry.
  seats: Size,
  // The speed that it can keep up in any sea that it works in.
  knots: Knots,
  // The highest waves in which people may step between it and a turbine.
  wave_limit: Centimeters,
  // How long a stop takes, from the approach to backing off.
  stop_minutes: Int where 1 <= it <= 1_000_000 = 10,
  // How long a team needs to pack up and climb down.
  pack_up_minutes: Minutes = 20,
  // How long before a drop-off its turbine is told to halt, if it's planned that far ahead.
  halt_minutes: Minutes = 10,
  // How long before the window closes everyone should be aboard.
  margin_minutes: Minutes = 30,
  // The least work that's worth a drop-off or a parts run, unless it finishes the job.
  least_work_minutes: Minutes = 30,
}

pub data Farm { harbor: Point, turbines: Map<Text, Point>, boat: Boat }

const meters_per_nautical_mile = 1852

// Returns the time to sail in a straight line, rounded up.
pub fn Boat.sailing_minutes(self, from: Point, to: Point) -> Int {
  spec reach = result * @knots * 1852  // Sixty times the meters that it covers in that time.
  spec distance_squared = (to.east - from.east) * (to.east - from.east)
    + (to.north - from.north) * (to.north - from.north)
  spec short_reach = reach - @knots * 1852 - 60  // The same for a minute and a meter less.

  claim 0 <= result <= 10_000_000
  claim reach * reach >= 60 * 60 * distance_squared
  claim short_reach < 0 or short_reach * short_reach <= 60 * 60 * distance_squared

  east = to.east - from.east
  north = to.north - from.north
  meters = root_rounded_up(east * east + north * north)
  minutes = (meters * 60).ceil_div(@knots * meters_per_nautical_mile)
  proof squares_keep_order(meters * 60, minutes * @knots * 1852)
  proof if minutes * @knots * 1852 - @knots * 1852 - 60 >= 0 {
    squares_keep_order(minutes * @knots * 1852 - @knots * 1852 - 60, (meters - 1) * 60)
  }

  minutes
}

proof fn squares_keep_order(small: Int, large: Int) {
  require 0 <= small <= large
  claim small * small <= large * large
}

fn root_rounded_up(square: Int) -> Int {
  claim result >= 0 and result * result >= square
  claim result == 0 or (result - 1) * (result - 1) < square

  root = square.isqrt()
  if root * root < square { root + 1 } else { root }
}
