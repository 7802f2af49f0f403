# Crew boat director
This library directs a service boat that leaves small teams of technicians on offshore wind
turbines. The boat has to fetch them all before the sea gets too rough, and bring them home before
their shifts end.

Your Rust program keeps the radio, the time and the forecasts. It tells a `Director` what happens,
and asks it for *orders*. These give the boat's next stops and a command for each turbine. They also
give each team a *notice*, which says when to pack up and when the boat will collect it.

## Running a day
Build the crate, and run the sample caller in hosts/rust, which prints a whole day:
```sh
stet build --lib rust crewboat.stet -o dist/rust    # To ship it, write release in place of build.
cargo run --offline --manifest-path hosts/rust/Cargo.toml
```
To write your own, put `stet_crewboat = { path = "dist/rust" }` under `[dependencies]`, with the
path from your Cargo.toml to that folder. Times are in minutes, positions are in meters on a flat
grid, and waves are in centimeters. The tests run this example as it's shown.
```rust
use stet_crewboat::{Boat, Command, Director, Farm, Place, Point, SeaState, Task};

fn main() -> Result<(), Box<dyn std::error::Error>> {
    let (harbor, a1) = (Point { east: 0, north: 0 }, Point { east: 18_520, north: 0 });
    let boat = Boat::with_defaults(12, 20, 150); // Seats, knots and the wave limit.
    let farm = Farm { harbor, turbines: [("A1".into(), a1)].into(), boat };
    let (team, on_a1) = (["Ana".to_string()], Place::OnTurbine("A1".into()));
    let mut director = Director::new(&farm, &team)?;
    director.set_forecast(&[SeaState { from: 0, until: 600, waves: 110 }])?;
    director.set_shift_end("Ana", Some(480))?;
    director.assign_job(0, "A1", &team, 240)?;
    director.report_transfer(0, "Ana", &Place::Ashore, &Place::Aboard)?;

    // The boat is sent to A1, which is told to halt as it gets near.
    let orders = director.orders(0, &harbor)?;
    assert_eq!((&orders.stops[0].task, orders.stops[0].start), (&Task::DropOff("A1".into()), 30));
    let orders = director.orders(20, &Point { east: 12_347, north: 0 })?;
    assert_eq!(orders.turbines["A1"], Command::Halt);
    director.report_halted("A1")?;

    // Nobody steps off unless begin_stop succeeds.
    director.begin_stop(30, &Task::DropOff("A1".into()))?;
    director.report_transfer(35, "Ana", &Place::Aboard, &on_a1)?;
    director.end_stop(40)?;

    // The forecast worsens, so Ana has to pack up early.
    director.set_forecast(&[SeaState { from: 0, until: 200, waves: 130 }])?;
    let orders = director.orders(60, &a1)?;
    assert!(orders.at_risk.is_empty() && orders.over_hours.is_empty());
    assert_eq!((orders.notices["A1"].pack_up_at, orders.notices["A1"].collect_at), (140, 160));

    director.begin_stop(160, &Task::Collect("A1".into()))?;
    director.report_transfer(165, "Ana", &on_a1, &Place::Aboard)?;
    director.end_stop(170)?;

    // Her job is unfinished, but she has left A1 fit to run. With no stops, the boat goes home.
    director.set_fit_to_run("A1", true)?;
    let orders = director.orders(170, &a1)?;
    assert_eq!(orders.turbines["A1"], Command::Restart);
    assert!(orders.stops.is_empty() && orders.home_at == 200);
    director.report_running("A1")?;
    Ok(())
}
```
crewboat.stet describes every call, including those for progress and parts. rules/farm.stet has the
boat's settings, and NOTES.md has the finer rules.

## The words that it uses
- The *window* runs from now until the forecast is no longer calm enough to step on or off a
  turbine. A plan *keeps the margin* if its stops at turbines all end at least `margin_minutes`
  before the window does. Someone is *at risk* if they won't be collected inside the window.
- The boat is *due home* at the earliest shift end of anyone who isn't ashore. It comes home once,
  with everybody, and any of them whose shift ends before it arrives is *over hours*.
- A job is *started* once anyone has been recorded on its turbine while it's open. The turbine is
  then held halted until you close the job, or *mark* it as fit to run. A started job keeps its
  place ahead of new jobs even when it's marked. That means that plans favor finishing it, and not
  that it goes first.
- If a drop-off ends without its whole team recorded on the turbine, the rest are *unaccounted for*
  there, and the turbine needs a *head count*.
- A halt is *someone else's* if the director didn't ask for it. It's *overdue* if it hasn't been
  reported `halt_minutes` and 20 more after it was first ordered.
- The *director's clock* follows the times that your calls give. Only `orders` and the start of a
  collection can set it back. Any other stop with an earlier time is refused, and an earlier report
  or assignment is taken as made at the clock's time.

## What your program must do
- **Ask for orders after each report, and every minute or so.** Pass on each command and notice,
  including those that `begin_stop` returns. Raise the alarm for anyone in `at_risk`.
- **Let nobody step off unless `begin_stop` succeeds,** or while that turbine is in
  `canceled_drop_offs`. Report each transfer, and then call `end_stop`.
- **Report every transfer, and correct a refused one at once.** Someone whose step onto a turbine
  wasn't reported is neither fetched nor named as at risk, unless they're unaccounted for there.
  Even then the boat only goes back once.
- **Settle each turbine in `head_counts`.** Find out who is there, report any missing transfers, and
  give the number to `report_head_count`. Report that someone went up even if they're already off.
  Work by someone who's unaccounted for doesn't start a job or end a mark, so their turbine could
  otherwise be cleared to restart half taken apart.
- **Report when a turbine halts or runs, and drop any late copy of a halt report.** The director
  can't tell which command a report answers, so a late copy could get a drop-off cleared at a
  turning turbine. Chase any turbine in `overdue_halts`, whose job waits until it's reported halted.
- **Close a job when it's finished or called off.** If it's cut short and its turbine is fit to run,
  mark it with `set_fit_to_run` once everyone is off, and again after each later visit.
- **Give the right time.** One that's too late counts work that wasn't done, and can get a drop-off
  cleared against a later forecast. Several wrong times in a row can cut a team's packing short, and
  so can one that's too early but not before the director's clock.
- **Set shift ends early if you want some slack.** The margin is for weather only, so a plan may get
  home on the very minute that it's due. Any delay, or even rounding, then puts someone over hours.
- **Log your calls if you need to survive a crash.** The director saves nothing, but the same calls
  always give the same answers.

## What's proved
The proofs are about calls that return, and about what the director has been told. So "on a turbine"
here means recorded on it. They take the stop under way to end when it's expected to, and they don't
say that any work gets done.

- **A drop-off comes with a way home.** A drop-off or a stop for parts is only ordered or cleared in
  a plan that collects everyone, keeps the margin and is home when due. The planner's answer is
  checked for this on every call, and the check is proved to accept just such plans. It's also
  checked to have no drop-off where a halt is overdue.
- **A drop-off is only cleared at a turbine that's known to be halted,** with its whole team aboard
  or already there. Only `report_halted` makes a halt known, and any command but to stay halted, or
  a report that it's running, undoes that. A collection or a delivery of parts may be cleared at a
  turning turbine.
- **No drop-off is called off silently.** One that's under way is listed as canceled when it has no
  way home, no open job or no known halt. One that's dropped from the plan is listed too, unless its
  whole team is already up.
- **All orders can be sailed,** and have a collection for everyone who's on a turbine or unaccounted
  for at one. Each of those people is named as at risk exactly when theirs doesn't end inside the
  window.
- **Nobody is kept past their shift silently.** The orders say exactly when the boat is due home,
  when its stops get it there, and who is over hours. While anyone is at risk or over hours, the
  boat only collects, and only waits for packing up. Each notice then says to pack up at once,
  unless the team has already begun.
- **The weather comes before a shift.** Either the stops keep the margin, or they're the collections
  that the planner chooses with no shift ends. This is checked on every call.
- **A team gets its time to pack up.** Its notice leaves all of `pack_up_minutes` before its
  collection, and that time starts afresh when someone steps on or becomes unaccounted for. A time
  before the director's clock never makes a team count as packing sooner. No report brings the end of
  the stop under way forward to less than its usual time from then.
- **A turbine is told to halt while anyone is on it.** The same goes while the boat is at its
  ladder, while it needs a head count, while it has a started job that isn't marked or an open job
  and an overdue halt, and from `halt_minutes` before a planned drop-off. Otherwise it's only held
  if it has already stopped and a drop-off is planned. The orders list just the overdue halts.
- **A turbine that someone else halted is never told that it may run,** until it's reported running,
  or someone has been on it since and a job there is closed.
- **No job is marked while anyone is on its turbine.** Marking changes nothing else on record, and
  the mark ends when someone next steps on.
- **A drop-off that leaves anyone unaccounted for calls for a head count,** until one matches the
  record. They stay unaccounted for until then, unless a transfer of theirs is recorded or a
  collection there ends.
- **Each technician is recorded in exactly one place,** which changes only when a transfer from that
  place is reported for them. There's a seat for each of them.
- **A refused call changes nothing.** A collection from a known turbine is only refused while
  another stop is under way.

## What's only tested
- A stop is only refused for the weather or a shift if no order of collection would do, and no other
  order would leave fewer people at risk or get a late boat home sooner with the margin kept. The
  tests try every order, on generated days with three turbines and collections from up to six. With
  more than 12 to collect from, the planner may miss the best order.
- A refusal gives the right reason, and clearing every shift end leaves the same people at risk.
- A mark changes no stop and no notice in the next orders.
- The planner finds work to do, lets teams work as long as they can, and fetches parts, even while
  another turbine's halt is overdue. Its plan may not be the best one.
- The director keeps track of each job's team, work left and parts, and a planned drop-off's team
  will be back aboard for it.
- Calls don't panic, on generated farms, boats and times.
- The Rust caller plays out 780 random days without harm. With 300 open jobs, up to 12 teams and up
  to a year of calm seas, a call for orders mostly took under a second, and up to about four.
