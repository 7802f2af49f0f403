# Crew boat director
Tells a service boat which wind turbine to visit next, as jobs overrun and the waves build. It's a
library for a Rust program, which keeps the radio, the clock and the forecasts. That program reports
what happens, and gets back the boat's next stops, a command for each turbine, notices for teams to
pack up, and an alarm if anyone can't be fetched in time.

## Using it
Build the crate, and run the sample caller in hosts/rust, which plays out a day:
```sh
stet build --lib rust crewboat.stet -o dist/rust    # To ship it, write release in place of build.
cargo run --offline --manifest-path hosts/rust/Cargo.toml
```
In your own program, depend on `stet_crewboat = { path = "dist/rust" }`. Times are in minutes on
your clock, positions in meters on a flat grid, and waves in centimeters.
```rust
use stet_crewboat::{Boat, Director, Farm, Place, Point, SeaState, Task};

fn main() -> Result<(), Box<dyn std::error::Error>> {
    let (harbor, a1) = (Point { east: 0, north: 0 }, Point { east: 18_520, north: 0 });
    let boat = Boat::with_defaults(12, 20, 150); // Seats, knots and the wave limit.
    let team = ["Ana".to_string(), "Ben".to_string()];
    let mut director = Director::new(&Farm { harbor, turbines: [("A1".into(), a1)].into(), boat }, &team)?;
    director.set_forecast(&[SeaState { from: 0, until: 600, waves: 110 }])?;
    director.assign_job(0, "A1", &team, 240)?;
    for name in &team {
        director.report_transfer(0, name, &Place::Ashore, &Place::Aboard)?;
    }

    // Ask for orders after each report, and every minute or so.
    let orders = director.orders(0, &harbor)?;
    assert_eq!((&orders.stops[0].task, orders.stops[0].start), (&Task::DropOff("A1".into()), 30));

    // At the turbine, nobody steps off unless begin_stop succeeds.
    director.report_halted("A1")?;
    director.begin_stop(30, &Task::DropOff("A1".into()))?;
    for name in &team {
        director.report_transfer(35, name, &Place::Aboard, &Place::OnTurbine("A1".into()))?;
    }
    director.end_stop(40)?;

    // The forecast worsens, so the team has to pack up early.
    director.set_forecast(&[SeaState { from: 0, until: 200, waves: 130 }])?;
    let orders = director.orders(60, &a1)?;
    assert!(orders.at_risk.is_empty(), "raise the alarm for {:?}", orders.at_risk);
    assert_eq!((orders.notices["A1"].pack_up_at, orders.notices["A1"].collect_at), (140, 160));
    Ok(())
}
```
The other calls are `report_progress`, `close_job`, `request_parts`, `report_parts_loaded`,
`report_parts_delivered`, `report_running` and `whereabouts`. crewboat.stet describes them all, and
rules/farm.stet has the settings. A refused call changes nothing, so **correct a refused transfer
at once**: the director only protects people where it has recorded them. It saves nothing, but the
same calls always give the same answers, so a log of them will rebuild it after a crash.

## What's proved
All of this is about what the director has been told.
- **A drop-off comes with a way back.** A drop-off or a parts run is ordered or cleared only along
  with stops that the boat can sail, that allow for packing up, and that collect everyone while the
  forecast stays calm, with the margin to spare. The planner's answer is checked for this on every
  call, and the check is proved to accept just such plans.
- **A turbine with anyone on it is only ever told to halt or stay halted.**
- **Each technician is recorded in exactly one place,** which changes only when a transfer from that
  place is reported for them.
- **Nobody is left out silently.** Everyone on a turbine is named as at risk, or has a collection
  listed that ends inside the window.
- A drop-off is cleared only if the turbine is recorded as halted. A collection from a known turbine
  is never refused unless another stop is under way.

## What's only tested
- That the planner finds work to do, cancels drop-offs, brings collections forward and fetches
  parts. It's a local search, so its plan may not be the best one.
- That when time is short, the collections can be sailed, allow for packing up, and save as many
  people as any order would, and that nobody is named as at risk needlessly. Beyond 12 manned
  turbines it may miss the best order.
- Looking up what the safety check starts from: where each stop is, when the boat is next free, and
  when a team began to pack up.
- The times in notices and halt commands, holding a turbine during a stop or for an unfinished job,
  and no longer trusting a halt once a restart has been cleared.
- The Rust caller, which also plays out 330 random days. With 300 open jobs and 12 teams, a call for
  orders took under a second.
