// The units that the library works in. Their ranges are far wider than any real day needs, and are
// only there to keep the arithmetic from overflowing.

// A time, in whole minutes from any start that the caller likes, such as midnight or 1970.
pub type Minute = Int where 0 <= it <= 10_000_000_000

// A length of time.
pub type Minutes = Int where 0 <= it <= 1_000_000

// A significant wave height.
pub type Centimeters = Int where 0 <= it <= 10_000
