//! Times single calls on farms as large as any that's been built. Use `--nocapture` to see the times.

use std::sync::mpsc;
use std::thread;
use std::time::{Duration, Instant};
use stet_crewboat::{Boat, Command, Director, Farm, Orders, Place, Point, SeaState, Task};

const HARBOR: Point = Point { east: -15_000, north: 0 };
const YEAR: i64 = 365 * 24 * 60;

/// Every turbine has a job, and the first `teams_out` teams are at theirs.
fn busy_farm(turbines: i64, teams: i64, teams_out: i64) -> Director {
    let grid = (0..turbines).map(|n| (format!("T{n}"), Point { east: n * 7 % 20 * 900, north: n / 20 * 900 }));
    let farm =
        Farm { harbor: HARBOR, turbines: grid.collect(), boat: Boat::with_defaults(2 * teams as usize, 22, 150) };
    let team = |n: i64| [format!("{}a", n % teams), format!("{}b", n % teams)];
    let mut director = Director::new(&farm, &(0..teams).flat_map(team).collect::<Vec<_>>()).unwrap();
    for n in 0..turbines {
        director.assign_job(0, &format!("T{n}"), &team(n), 30 + n * 37 % 300).unwrap();
    }
    for n in 0..teams {
        let place = if n < teams_out { Place::OnTurbine(format!("T{n}")) } else { Place::Aboard };
        for name in team(n) {
            director.report_transfer(0, &name, &Place::Ashore, &place).unwrap();
        }
    }
    director
}

fn calm_until(until: i64) -> [SeaState; 1] {
    [SeaState { from: 0, until, waves: 90 }]
}

/// Times a call for orders, and hands the director back with them. The call has a thread of its own, so that one that
/// would take hours fails the test in time.
fn prompt_orders(mut director: Director, now: i64, case: &str) -> (Director, Orders) {
    let (sender, receiver) = mpsc::channel();
    let started = Instant::now();
    thread::spawn(move || {
        let orders = director.orders(now, &HARBOR).unwrap();
        sender.send((director, orders)).unwrap();
    });
    let (director, orders) = receiver.recv_timeout(Duration::from_secs(30)).expect(case);
    println!("{case}: {} stops in {:?}", orders.stops.len(), started.elapsed());
    (director, orders)
}

#[test]
fn orders_come_promptly_on_a_large_farm() {
    let cases = [(300, 12, 0, 720), (300, 12, 12, 720), (300, 30, 30, 300), (300, 12, 0, 3 * 24 * 60)];
    for (turbines, teams, teams_out, window) in cases {
        let mut director = busy_farm(turbines, teams, teams_out);
        let by_the_minute: Vec<_> = (0..window).map(|from| SeaState { from, until: from + 1, waves: 90 }).collect();
        director.set_forecast(&by_the_minute).unwrap();
        let (_, orders) = prompt_orders(director, 0, &format!("{turbines} jobs, {teams_out} of {teams} teams out"));

        let count = |is_wanted: fn(&Task) -> bool| orders.stops.iter().filter(|stop| is_wanted(&stop.task)).count();
        let drop_offs = count(|task| matches!(task, Task::DropOff(_)));
        assert_eq!(count(|task| matches!(task, Task::Collect(_))), teams_out as usize + drop_offs);
        assert_eq!(orders.at_risk.is_empty(), teams_out <= 12);
        assert_eq!(drop_offs > 0, teams_out <= 12);
    }
}

#[test]
fn orders_come_promptly_however_far_the_forecast_reaches() {
    for hours in [6, 24, 36, 48, 7 * 24, 30 * 24, 365 * 24] {
        for (turbines, teams, teams_out) in [(300, 1, 0), (300, 4, 4), (100, 12, 6), (300, 12, 0)] {
            let case = format!("{turbines} jobs, {teams_out} of {teams} teams out, calm for {hours} hours");
            let mut director = busy_farm(turbines, teams, teams_out);
            director.set_forecast(&calm_until(hours * 60)).unwrap();
            let (_, orders) = prompt_orders(director, 0, &case);
            assert!(orders.stops.iter().any(|stop| matches!(stop.task, Task::DropOff(_))), "{case}");
        }
    }
}

#[test]
fn orders_come_promptly_whenever_a_shift_ends() {
    for end in [0, 300, 720, 24 * 60] {
        for (teams, teams_out) in [(12, 0), (12, 12), (30, 30)] {
            let case = format!("300 jobs, {teams_out} of {teams} teams out, due home at {end}");
            let mut director = busy_farm(300, teams, teams_out);
            director.set_forecast(&calm_until(YEAR)).unwrap();
            director.set_shift_end("0a", Some(end)).unwrap();
            let (_, orders) = prompt_orders(director, 0, &case);

            // Each collection takes ten minutes, without any sailing.
            let is_too_soon = teams_out > 0 && end <= teams_out * 10;
            assert_eq!(orders.home_at > end, is_too_soon, "{case}");
            assert!(orders.at_risk.is_empty(), "{case}");
        }
    }
}

#[test]
fn orders_come_promptly_when_every_job_was_cut_short_and_marked() {
    let mut director = busy_farm(300, 12, 0);
    for turbine in (0..300).map(|n| format!("T{n}")) {
        let up = Place::OnTurbine(turbine.clone());
        director.report_transfer(0, "0a", &Place::Aboard, &up).unwrap();
        director.report_transfer(0, "0a", &up, &Place::Aboard).unwrap();
        director.set_fit_to_run(&turbine, true).unwrap();
    }
    director.set_forecast(&calm_until(YEAR)).unwrap();
    let (_, orders) = prompt_orders(director, 0, "300 marked jobs");

    assert!(!orders.stops.is_empty());
    assert!(orders.turbines.values().all(|command| matches!(command, Command::KeepRunning | Command::HaltAt(_))));
}

#[test]
fn orders_come_promptly_when_no_transfer_is_reported_and_no_other_turbine_halts() {
    let mut director = busy_farm(300, 12, 0);
    director.set_forecast(&calm_until(720)).unwrap();
    for turbine in (0..12).map(|n| format!("T{n}")) {
        director.report_halted(&turbine).unwrap();
        director.begin_stop(0, &Task::DropOff(turbine)).unwrap();
        director.end_stop(0).unwrap();
    }
    for turbine in (12..300).map(|n| format!("T{n}")) {
        // A started job has its turbine told to halt.
        let up = Place::OnTurbine(turbine.clone());
        director.report_transfer(0, "0a", &Place::Aboard, &up).unwrap();
        director.report_transfer(0, "0a", &up, &Place::Aboard).unwrap();
    }

    for (now, overdue) in [(0, 0), (30, 288)] {
        let orders;
        (director, orders) = prompt_orders(director, now, &format!("12 lost teams and {overdue} overdue halts"));
        assert_eq!((orders.notices.len(), orders.overdue_halts.len()), (12, overdue));
        assert!(orders.at_risk.is_empty());
    }
}
