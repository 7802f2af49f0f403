# Crew boat director
Tells a service boat which wind turbine to visit next, as jobs overrun and the waves build. It's a
library for a Rust program, which keeps the radio, the clock and the forecasts. That program reports
what happens, and gets back the boat's next stops, a command for each turbine, notices for teams to
pack up, and an alarm if anyone can't be fetched in time. It plans to get everyone home by the end
of their shift, and names anyone who won't be.

## Using it
Build the crate, and run the sample caller in hosts/rust, which plays out a day:
```sh
stet build --lib rust crewboat.stet -o dist/rust    # To ship it, write release in place of build.
cargo run --offline --manifest-path hosts/rust/Cargo.toml
```
In your own program, depend on `stet_crewboat = { path = "dist/rust" }`. Times are in minutes on
your clock, positions in meters on a flat grid, and waves in centimeters.
```rust
use stet_crewboat::{Boat, Director, Farm, Place, Point, SeaState, Task};

fn main() -> Result<(), Box<dyn std::error::Error>> {
    let (harbor, a1) = (Point { east: 0, north: 0 }, Point { east: 18_520, north: 0 });
    let boat = Boat::with_defaults(12, 20, 150); // Seats, knots and the wave limit.
    let team = ["Ana".to_string(), "Ben".to_string()];
    let mut director = Director::new(&Farm { harbor, turbines: [("A1".into(), a1)].into(), boat }, &team)?;
    director.set_forecast(&[SeaState { from: 0, until: 600, waves: 110 }])?;
    director.assign_job(0, "A1", &team, 240)?;
    director.set_shift_end("Ana", Some(300))?;
    for name in &team {
        director.report_transfer(0, name, &Place::Ashore, &Place::Aboard)?;
    }

    // Ask for orders after each report, and every minute or so.
    let orders = director.orders(0, &harbor)?;
    assert_eq!((&orders.stops[0].task, orders.stops[0].start), (&Task::DropOff("A1".into()), 30));
    assert_eq!((orders.due_home, orders.home_at), (Some(300), 300));
    assert!(orders.over_hours.is_empty());

    // At the turbine, nobody steps off unless begin_stop succeeds.
    director.report_halted("A1")?;
    director.begin_stop(30, &Task::DropOff("A1".into()))?;
    for name in &team {
        director.report_transfer(35, name, &Place::Aboard, &Place::OnTurbine("A1".into()))?;
    }
    director.end_stop(40)?;

    // The forecast worsens, so the team has to pack up early.
    director.set_forecast(&[SeaState { from: 0, until: 200, waves: 130 }])?;
    let orders = director.orders(60, &a1)?;
    assert!(orders.at_risk.is_empty(), "raise the alarm for {:?}", orders.at_risk);
    assert_eq!((orders.notices["A1"].pack_up_at, orders.notices["A1"].collect_at), (140, 160));
    Ok(())
}
```
The other calls are `report_progress`, `set_fit_to_run`, `close_job`, `request_parts`,
`report_parts_loaded`, `report_parts_delivered`, `report_running`, `report_head_count` and
`whereabouts`. crewboat.stet describes them all, and rules/farm.stet has the settings. The director
saves nothing, but the same calls always give the same answers, so a log of them will rebuild it
after a crash.

A refused call changes nothing, so **correct a refused transfer at once**. If a drop-off ends
without its whole team recorded on the turbine, the orders list that turbine in `head_counts` and
hold it halted. The rest of the team are *unaccounted for* there, so the boat goes back for them,
and they're named as at risk if it can't in time. Find out who is there, report any missing
transfers, and then give the number to `report_head_count`.

A job that's cut short holds its turbine halted. If the team has left it fit to run, mark it with
`set_fit_to_run("A1", true)`, which is refused with `StillManned` until they're all reported off.
The job stays open, with its team, its work left, its parts and its place ahead of new jobs, and the
turbine may run until it has to halt for the next drop-off. The mark ends when you clear it with
`false`, close the job or report anyone onto the turbine, so mark it again after each visit.

A turbine that hasn't been reported halted 20 minutes after it usually would be is listed in
`overdue_halts`. The boat stops waiting for it, so its drop-off is canceled, but it's still told to
halt while its job is open. The job is planned again once you call `report_halted`. A halt that was
ordered because someone is on the turbine is listed too, and their collection goes ahead.

The boat is due home at the earliest shift end of anyone who isn't ashore, and comes home once, with
everybody. The weather comes first, and the margin is for weather only. So **a plan may get home on
the very minute that it's due**, and then any delay names someone in `over_hours`. On rare days,
rounding the boat's position and sailing time does too. For some slack, set an earlier shift end.

A report that's keyed in late is taken as made at the director's clock, and any stop but a
collection is refused if its time is before that. Only `orders` and the start of a collection can
set the clock back. One that does is answered for the time it gives, but no work is counted until
the next call for orders or for a stop. **Several wrong times in a row can still mislead the
director,** and so can one that's too early but no earlier than its clock. Ask for orders often, to
keep the clock close.

## What's proved
The *window* runs from now until the forecast is no longer calm enough for a transfer. A plan *keeps
the margin* if its stops at turbines all end `margin_minutes` or more before the window does.

- **A drop-off comes with a way home.** A drop-off or a parts run is only ordered or cleared as part
  of a plan that collects everyone, keeps the margin, and gets the boat home by the shift end of
  everyone who isn't ashore. The planner's answer is checked for this on every call, and the check
  is proved to accept just such plans. A drop-off that's under way is canceled when the orders no
  longer hold such a plan, or its turbine has no open job. Its collection is still planned.
- **No drop-off is called off silently.** One that was in the last orders is listed as canceled if
  it's no longer planned or under way, unless its whole team is already up and isn't being fetched.
- **All orders can be sailed, even when time is short.** Each stop is where the farm says it
  is, the boat can get there from the last one in time, and everyone who's out has a collection.
  Sailing times are rounded up by at most a meter and a minute.
- **A turbine is told to halt while anyone is on it.** The same goes while the boat is at its
  ladder, while it needs a head count, and while it has a started job that isn't marked as fit to
  run. A job is started once someone has been up for it. A turbine is also told to halt
  `halt_minutes` before a planned drop-off, or to stay halted for one if it has already stopped.
  Otherwise, unless it has an open job and its halt is overdue, it's left running, cleared to
  restart or left to the control room.
- **No drop-off is planned at a turbine whose halt is overdue.** The planner's answer is checked for
  this on every call. The orders list a turbine exactly when `halt_minutes` and 20 more have passed
  since they first told it to halt, with no other command and no report of a halt since.
- **No job is marked as fit to run while anyone is recorded on its turbine.** A mark ends with the
  next report that someone has stepped on. Clearing it or closing the job also ends it, and nothing
  else does. Only `set_fit_to_run` marks a job. It works on any open job with nobody recorded on its
  turbine, and changes nothing but the mark, so the job keeps its team, its work left and its parts,
  and stays recorded as started.
- **A turbine that someone else halted is never told that it may run,** until it's reported running
  or a job on it is closed. Closing one only counts if someone has been recorded on the turbine
  since the halt became someone else's. It's held halted for any planned drop-off, and when nothing
  holds it, the command is `NotNeeded`, which leaves the choice to the control room. A halt is
  someone else's unless the turbine's latest command since it last ran was to halt or to stay
  halted.
- **A drop-off that leaves anyone unaccounted for calls for a head count.** If it ends without all
  of the team that it was cleared for recorded on the turbine, the orders list that turbine until
  a count is reported that matches the record. Each of the rest is unaccounted for there, and only
  that count, a transfer of theirs or the end of a collection there ends that. Meanwhile the rules
  about collections, notices and a way home cover them as if they were on it.
- **A drop-off is only cleared at a turbine that's known to be halted.** Only `report_halted` makes
  that known, and only such a turbine is told to *stay* halted. Any other command, or
  `report_running`, undoes it, and a drop-off under way is then canceled in the next orders. After
  `Restart` or `NotNeeded`, no report of a halt counts until the turbine is reported running or is
  told to halt. A collection or a delivery of parts may be cleared while the turbine is turning.
- **A drop-off is only cleared with its whole team** aboard or already on that turbine.
- **Each technician is recorded in exactly one place,** which changes only when a transfer from that
  place is reported for them. There's a seat for each of them.
- **Nobody who's recorded on a turbine, or unaccounted for at one, is left out silently.** They're
  named as at risk exactly when a collection that they need doesn't end inside the window, and the
  orders give the window's exact end. While anyone is at risk, the boat only collects, and only
  waits for a team to pack up. Every team that hasn't begun to pack up is told to at once.
- **Nobody is kept past their shift silently.** The orders give exactly when the boat is due home
  and when its stops get it there. Anyone who isn't ashore is named as over hours exactly when their
  shift ends before it gets there. The boat and the teams are then hurried as for someone at risk. A
  shift end only changes when it's set or cleared.
- **The weather comes before a shift.** Either the stops keep the margin, so that nobody is at risk,
  or they're the collections in the order that the planner chooses with no shift ends. This is
  checked on every call.
- **A team gets its time to pack up.** Each team that's waiting has a notice, which gives its next
  collection and leaves all of `pack_up_minutes` before it. Packing never counts from before the
  team's latest notice said, and starts afresh when someone steps on or becomes unaccounted for. If
  the boat comes early, the team is told to pack up then, and the stop's usual time only begins
  once they've done so or are all reported off. No report brings a stop's expected end forward to
  less than that usual time from then.
- **A time before the director's clock never makes a team count as packing sooner.** No report or
  assignment sets the clock back, and no stop but a collection is cleared for such a time. When
  `orders` or a collection sets it back, no work is counted until the next call for orders or for a
  stop.
- **A refused call changes nothing.** A collection from a known turbine is never refused unless
  another stop is under way.

### Where the proofs stop
- They're about what the director has been told. They take each report and forecast to be true,
  and each notice and command to be passed on. **Someone whose step onto a turbine wasn't reported
  is neither fetched nor named as at risk,** unless they were cleared for a drop-off there. Even
  then the boat only goes back once: the end of a collection is taken to mean that they're off.
- Each call's time is taken to be right. One that's too late counts work that wasn't done, and can
  get a drop-off cleared against a later forecast.
- Alarms and the time home count from when the stop under way is expected to end, which is at once
  if it has overrun.
- A drop-off may be planned for sooner than its turbine can halt. `begin_stop` refuses it until then.
- They're about calls that return, and don't rule out a panic.
- They don't say that any work gets done, or that the collections are in the best order. So they
  would allow a needless refusal of a drop-off, or an alarm or a late return that another order
  would have avoided.

## What's only tested
- That a drop-off or a parts run is refused for weather only if no order of collection leaves a way
  back, and that no order would leave fewer people at risk. Generated days on three turbines, and
  collections from up to six, are compared with trying every order. A team that's being dropped off
  counts as already up, and someone who's unaccounted for counts at each turbine that they may be
  on. Beyond 12 turbines to collect from, the planner may miss the best order.
- That such a stop is refused for a shift only if the weather allows it and no order that keeps the
  margin is home when due, and that a late boat is home as soon as any such order allows. These are
  compared with trying every order too. Which reason a refusal gives is only tested.
- That clearing every shift end would leave the same people at risk, and the same stops if no order
  keeps the margin.
- That a mark changes no stop and no notice in the next orders. The
  orders on generated days are compared with those for the opposite marks, and random days are
  played out with and without marks. Those days' turbines halt when they're told to.
- That the planner finds work to do, lets teams work as long as they can, and fetches parts, and
  that an overdue halt holds up none of that elsewhere. It's a local search, so its plan may not be
  the best one.
- Counting the work that's done, keeping track of parts, and that a planned drop-off's team will be
  back aboard for it. It's only proved that time doesn't count against a job with none of its team
  up, or just after the clock was set back.
- That a job has the team that `assign_job` last gave it. The proved rules about a whole team are
  about the team on record.
- That calls don't panic, on generated farms, boats and times.
- The Rust caller, which also plays out 780 random days. With 300 open jobs, up to 12 teams and up
  to a year of calm seas, a call for orders mostly took under a second, and up to about four.
