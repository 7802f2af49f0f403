// Finds the current weather window in a forecast.

must only panic explicitly

import ./units { Centimeters, Minute }

// The waves that are expected from one minute up to, but not including, another.
pub data SeaState { from: Minute, until: Minute, waves: Centimeters } where from < until

// A minute is calm if the forecast covers it, and nothing in the forecast puts it over the limit.
pub spec fn is_calm(forecast: [SeaState], limit: Int, minute: Int) -> Bool {
  (any sea in forecast { sea.from <= minute < sea.until })
    and every sea in forecast { not (sea.from <= minute < sea.until and sea.waves > limit) }
}

// Returns the first minute that isn't known to be calm, which is `now` if there's no window. The
// forecast may be in any order, and may have gaps and overlaps.
pub fn window_end(forecast: [SeaState], limit: Centimeters, now: Minute) -> Minute {
  claim result >= now
  claim every minute in now..result { is_calm(forecast, limit, minute) }
  claim not is_calm(forecast, limit, result)

  var end = forecast_end(forecast, now)
  for sea in forecast {
    if sea.waves > limit and sea.until > now { end = min(end, max(sea.from, now)) }
  }

  end
}

// Returns the first minute from `now` on that the forecast says nothing about.
fn forecast_end(forecast: [SeaState], now: Minute) -> Minute {
  var end: Minute = now
  loop {
    invariant every minute in now..end {
      any sea in forecast { sea.from <= minute < sea.until }
    }

    covering = forecast.first_where(sea => sea.from <= end < sea.until) else return end
    end = covering.until
  }
}
