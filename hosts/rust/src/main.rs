//! Prints a day on which one job overruns, another needs a part, the weather closes in early, and a shift is
//! cut short. The job that's left unfinished is marked as fit to run.

use operator::{run, Job, Result, Scenario};
use stet_crewboat::{Boat, Farm, Point, SeaState, Stock};

fn names(names: &[&str]) -> Vec<String> {
    names.iter().map(|name| name.to_string()).collect()
}

fn calm_until(minute: i64) -> Vec<SeaState> {
    vec![SeaState { from: 0, until: minute, waves: 110 }, SeaState { from: minute, until: 24 * 60, waves: 190 }]
}

fn main() -> Result<()> {
    let turbines = [("A1", 22_000, 0), ("A2", 23_200, 900), ("B1", 24_000, -2_500), ("C4", 28_000, 3_000)];
    let jobs = [
        ("A1", Job { team: names(&["Ana", "Ben"]), estimate: 180, overrun: 45, ..Job::default() }),
        ("A2", Job { team: names(&["Cai", "Dee"]), estimate: 120, part: Some(Stock::Harbor), ..Job::default() }),
        ("B1", Job { team: names(&["Eli", "Fay"]), estimate: 420, can_run_unfinished: true, ..Job::default() }),
        ("C4", Job { team: names(&["Ana", "Ben"]), estimate: 200, ..Job::default() }),
    ];
    let technicians = names(&["Ana", "Ben", "Cai", "Dee", "Eli", "Fay"]);
    let day_shift = technicians.iter().map(|name| (name.clone(), 19 * 60)).collect();
    let outcome = run(&Scenario {
        farm: Farm {
            harbor: Point { east: 0, north: 0 },
            turbines: turbines.map(|(name, east, north)| (name.into(), Point { east, north })).into(),
            boat: Boat::with_defaults(12, 20, 150),
        },
        technicians,
        starts_at: 7 * 60,
        jobs: jobs.map(|(turbine, job)| (turbine.into(), job)).into(),
        forecasts: [(7 * 60, calm_until(18 * 60)), (11 * 60, calm_until(13 * 60 + 30))].into(),
        shift_ends: [(7 * 60, day_shift), (12 * 60, vec![("Cai".into(), 13 * 60 + 30)])].into(),
    })?;
    println!("{}", outcome.log.join("\n"));
    Ok(())
}
