//! Plays out many random days. `run` itself checks that no turbine turns with a team on it, and that every team
//! gets its time to pack up.

use operator::{run, Job, Scenario};
use stet_crewboat::{Boat, Farm, Point, SeaState, Stock};

struct Dice(u64);

impl Dice {
    fn below(&mut self, limit: i64) -> i64 {
        self.0 = self.0.wrapping_mul(6364136223846793005).wrapping_add(1442695040888963407);
        (self.0 >> 33) as i64 % limit
    }
}

fn calm_until(minute: i64) -> Vec<SeaState> {
    vec![SeaState { from: 0, until: minute, waves: 100 }]
}

fn random_day(dice: &mut Dice, teams: i64, jobs: i64, window_end: i64) -> Scenario {
    let team = |number: i64| vec![format!("{number}a"), format!("{number}b")];
    let mut scenario = Scenario {
        farm: Farm {
            harbor: Point { east: 0, north: 0 },
            turbines: Default::default(),
            boat: Boat::with_defaults(2 * teams as usize, 15 + dice.below(10), 150),
        },
        technicians: (0..teams).flat_map(team).collect(),
        starts_at: 0,
        jobs: Default::default(),
        forecasts: [(0, calm_until(window_end))].into(),
        shift_ends: Default::default(),
    };
    for number in 0..jobs {
        let position = Point { east: 15_000 + dice.below(10_000), north: dice.below(10_000) };
        let job = Job {
            team: team(number % teams),
            estimate: 20 + dice.below(300),
            overrun: (dice.below(200) - 100).max(0),
            part: [Some(Stock::Harbor), Some(Stock::Boat), None, None][dice.below(4) as usize],
            can_run_unfinished: false,
        };
        scenario.farm.turbines.insert(format!("T{number}"), position);
        scenario.jobs.insert(format!("T{number}"), job);
    }
    scenario
}

#[test]
fn if_the_forecast_holds_everyone_is_back_with_the_margin_to_spare() {
    for seed in 0..150 {
        let mut dice = Dice(seed);
        let (teams, jobs, window_end) = (1 + dice.below(5), 1 + dice.below(8), 200 + dice.below(500));
        let outcome = run(&random_day(&mut dice, teams, jobs, window_end)).unwrap();
        let log = outcome.log.join("\n");
        assert!(!outcome.collected_at.is_empty(), "seed {seed}: nobody went to work");
        assert!(outcome.alarms.is_empty(), "seed {seed}\n{log}");
        assert!(outcome.collected_at.values().all(|&minute| minute <= window_end - 30), "seed {seed}\n{log}");
    }
}

#[test]
fn if_the_forecast_worsens_the_alarm_comes_at_once_or_everyone_is_back_in_time() {
    let mut days_with_alarms = 0;
    for seed in 0..150 {
        let mut dice = Dice(seed);
        let (teams, jobs) = (1 + dice.below(5), 1 + dice.below(8));
        let mut scenario = random_day(&mut dice, teams, jobs, 700);
        let worsens_at = 30 + dice.below(300);
        let window_end = worsens_at + dice.below(150);
        scenario.forecasts.insert(worsens_at, calm_until(window_end));
        let outcome = run(&scenario).unwrap();
        let log = outcome.log.join("\n");
        for (name, &minute) in &outcome.collected_at {
            // Someone who was on the ladder when the forecast came is named when that stop ends.
            let was_warned = outcome.alarms.get(name).is_some_and(|&alarm| alarm <= worsens_at + 10);
            assert!(minute <= window_end || was_warned, "seed {seed}, {name}\n{log}");
        }
        days_with_alarms += i32::from(!outcome.alarms.is_empty());
    }
    assert!((20..130).contains(&days_with_alarms), "the days should be a mix, but {days_with_alarms} had alarms");
}

#[test]
fn if_nothing_changes_everyone_is_home_by_the_end_of_their_shift() {
    for seed in 0..150 {
        let mut dice = Dice(seed);
        let (teams, jobs, window_end) = (1 + dice.below(5), 1 + dice.below(8), 300 + dice.below(900));
        let mut scenario = random_day(&mut dice, teams, jobs, window_end);
        let ends: Vec<_> = scenario.technicians.iter().map(|name| (name.clone(), 240 + dice.below(600))).collect();
        scenario.shift_ends.insert(0, ends.clone());
        let outcome = run(&scenario).unwrap();
        let log = outcome.log.join("\n");
        assert!(!outcome.collected_at.is_empty(), "seed {seed}: nobody went to work");
        assert!(outcome.alarms.is_empty() && outcome.over_hours.is_empty(), "seed {seed}\n{log}");
        assert!(ends.iter().all(|&(_, end)| outcome.home_at <= end), "seed {seed}\n{log}");
        assert!(outcome.collected_at.values().all(|&minute| minute <= window_end - 30), "seed {seed}\n{log}");
    }
}

#[test]
fn if_a_shift_is_cut_its_technician_is_named_at_once_or_is_home_in_time() {
    let mut days_over_hours = 0;
    for seed in 0..150 {
        let mut dice = Dice(seed);
        let (teams, jobs, window_end) = (1 + dice.below(5), 1 + dice.below(8), 300 + dice.below(400));
        let mut scenario = random_day(&mut dice, teams, jobs, window_end);
        let cut_at = 30 + dice.below(270);
        let end = cut_at + dice.below(200);
        scenario.shift_ends.insert(cut_at, vec![("0a".into(), end)]);
        let outcome = run(&scenario).unwrap();
        let log = outcome.log.join("\n");
        assert_eq!(outcome.over_hours.get("0a"), (outcome.home_at > end).then_some(&cut_at), "seed {seed}\n{log}");
        assert!(outcome.alarms.is_empty(), "seed {seed}\n{log}");
        assert!(outcome.collected_at.values().all(|&minute| minute <= window_end - 30), "seed {seed}\n{log}");
        days_over_hours += outcome.over_hours.len();
    }
    assert!((20..130).contains(&days_over_hours), "the days should be a mix, but {days_over_hours} ran over");
}

#[test]
fn marks_let_every_turbine_run_overnight_and_change_nothing_else() {
    let mut days_with_returns = 0;
    for seed in 0..150 {
        // The window may widen again, so that a team goes back to a job that was marked.
        let mut dice = Dice(seed);
        let (teams, jobs, window_end) = (1 + dice.below(5), 1 + dice.below(8), 200 + dice.below(300));
        let mut scenario = random_day(&mut dice, teams, jobs, window_end);
        scenario.forecasts.insert(window_end - dice.below(40), calm_until(window_end + dice.below(300)));
        let unmarked = run(&scenario).unwrap().log;
        scenario.jobs.values_mut().for_each(|job| job.can_run_unfinished = true);
        let marked = run(&scenario).unwrap().log;

        let is_about_turning = |line: &&String| ["halt", "restart", "fit to run"].iter().any(|s| line.contains(s));
        let the_rest = |log: &[String]| log.iter().filter(|line| !is_about_turning(line)).cloned().collect::<Vec<_>>();
        assert_eq!(the_rest(&marked), the_rest(&unmarked), "seed {seed}");

        let count = |log: &[String], word| log.iter().filter(|line| line.contains(word)).count();
        assert_eq!(count(&marked, "restart"), count(&marked, "halt"), "seed {seed}\n{}", marked.join("\n"));
        days_with_returns += i32::from(count(&marked, "halt") > count(&unmarked, "halt"));
    }
    assert!((20..130).contains(&days_with_returns), "the days should be a mix, but {days_with_returns} had returns");
}

#[test]
fn with_time_enough_every_job_is_finished() {
    for seed in 0..30 {
        let outcome = run(&random_day(&mut Dice(seed), 3, 6, 3000)).unwrap();
        assert_eq!(outcome.jobs_finished, 6, "seed {seed}\n{}", outcome.log.join("\n"));
    }
}

#[test]
fn a_full_boat_works_through_a_long_backlog() {
    let outcome = run(&random_day(&mut Dice(1), 12, 40, 720)).unwrap();
    assert!(outcome.alarms.is_empty());
    assert!(outcome.collected_at.values().all(|&minute| minute <= 690));

    // One boat can't keep twelve teams busy, but it should finish most of what it starts.
    let drop_offs = outcome.log.iter().filter(|line| line.contains("drop off at")).count();
    assert!(drop_offs >= 10 && outcome.jobs_finished * 3 >= drop_offs * 2, "{}", outcome.log.join("\n"));
}
