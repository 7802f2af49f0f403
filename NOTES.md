# Notes

## Open questions
- **What should the boat do when not everyone can be collected in time?** The spec doesn't say. The
  library names those at risk, fetches as many people as it can inside the window, and still lists
  the other collections. It never refuses a collection for weather, and leaves that to the skipper.
- **Does the trip home have to fit in the weather window?** The spec only speaks of collecting, so
  the window limits transfers at turbines, and not sailing.
- **May a turbine restart when its job was cut short?** It may be half taken apart, so it stays
  halted until the operator closes the job.

## Rules that must always hold
1. A team is dropped off only if a plan exists to collect everyone within the current weather window.
2. A turbine is never cleared to restart with anyone on it.
3. Each technician is always recorded in exactly one place.
4. Nobody is left out silently: everyone on a turbine is due to be collected within the window, or
   is named as at risk.
5. Nobody is cleared to step onto a turbine that isn't known to be halted.
6. A team gets its time to pack up before the boat is due to collect it.
