//! Checks what a Rust caller sees of the library: its results, its refusals and its rejections.

use stet_crewboat::{stet, Boat, Director, Farm, Place, Point, Problem, SeaState, Task};

const HARBOR: Point = Point { east: 0, north: 0 };
const AT_A: Point = Point { east: 11_112, north: 0 };

fn farm(knots: i64) -> Farm {
    Farm { harbor: HARBOR, turbines: [("A".into(), AT_A)].into(), boat: Boat::with_defaults(12, knots, 150) }
}

fn ana_aboard() -> Director {
    let mut director = Director::new(&farm(6), &["Ana".into()]).unwrap();
    director.report_transfer(0, "Ana", &Place::Ashore, &Place::Aboard).unwrap();
    director
}

#[test]
fn a_refusal_says_what_is_on_record() {
    let mut director = ana_aboard();
    let Err(stet::Error::Failed(problem)) = director.report_transfer(0, "Ana", &Place::Ashore, &Place::Aboard) else {
        panic!("a repeated report was accepted");
    };
    assert_eq!(problem, Problem::RecordedElsewhere { technician: "Ana".into(), place: Place::Aboard });
    assert_eq!(problem.to_string(), "Ana is recorded as aboard");
    assert_eq!(director.whereabouts().unwrap()["Ana"], Place::Aboard);
}

#[test]
fn a_head_count_has_to_match_the_record() {
    let mut director = ana_aboard();
    director.set_forecast(&[SeaState { from: 0, until: 600, waves: 100 }]).unwrap();
    director.assign_job(0, "A", &["Ana".into()], 60).unwrap();
    director.report_halted("A").unwrap();
    director.begin_stop(60, &Task::DropOff("A".into())).unwrap();
    director.end_stop(70).unwrap();
    assert_eq!(director.orders(70, &AT_A).unwrap().head_counts, ["A"]);

    let Err(stet::Error::Failed(problem)) = director.report_head_count("A", 1) else {
        panic!("a count of someone who isn't recorded was accepted");
    };
    assert_eq!(problem.to_string(), "the number recorded on A is 0");
    director.report_transfer(71, "Ana", &Place::Aboard, &Place::OnTurbine("A".into())).unwrap();
    director.report_head_count("A", 1).unwrap();
    assert!(director.orders(71, &AT_A).unwrap().head_counts.is_empty());
}

#[test]
fn a_stop_is_refused_for_a_shift_or_for_the_clock() {
    let mut director = ana_aboard();
    director.set_shift_end("Ana", Some(50)).unwrap();
    let orders = director.orders(30, &AT_A).unwrap();
    assert_eq!((orders.due_home, orders.home_at, orders.over_hours), (Some(50), 90, vec!["Ana".to_string()]));

    let mut reason_at = |now| match director.begin_stop(now, &Task::LoadParts) {
        Err(stet::Error::Failed(problem)) => problem.to_string(),
        _ => panic!("the stop at {now} wasn't refused"),
    };
    assert_eq!(reason_at(29), "that's before the director's clock, which shows 30");
    assert_eq!(reason_at(90), "the boat couldn't then be home by the end of everyone's shift");
    director.set_shift_end("Ana", None).unwrap();
    assert_eq!(director.begin_stop(90, &Task::LoadParts).unwrap().due_home, None);
}

#[test]
fn a_turbine_with_someone_on_it_is_not_marked_and_its_overdue_halt_is_listed() {
    let mut director = ana_aboard();
    director.assign_job(0, "A", &["Ana".into()], 60).unwrap();
    director.report_transfer(0, "Ana", &Place::Aboard, &Place::OnTurbine("A".into())).unwrap();
    let Err(stet::Error::Failed(problem)) = director.set_fit_to_run("A", true) else {
        panic!("a job was marked with its team still up");
    };
    assert_eq!(problem, Problem::StillManned("A".into()));
    assert_eq!(problem.to_string(), "someone is still recorded on A");

    assert!(director.orders(0, &AT_A).unwrap().overdue_halts.is_empty());
    assert_eq!(director.orders(30, &AT_A).unwrap().overdue_halts, ["A"]);
}

#[test]
fn a_number_outside_its_range_is_rejected() {
    assert!(matches!(Director::new(&farm(0), &["Ana".into()]), Err(stet::Error::Call(_))));
}

#[test]
fn the_record_survives_planning_that_runs_out_of_memory() {
    let names: Vec<String> = (0..12).map(|number| number.to_string()).collect();
    let farm = Farm { turbines: names.iter().map(|name| (name.clone(), AT_A)).collect(), ..farm(6) };
    let mut director = Director::new(&farm, &names).unwrap();
    for name in &names {
        director.report_transfer(0, name, &Place::Ashore, &Place::OnTurbine(name.clone())).unwrap();
    }

    let error = stet::Limits::new().memory(200_000).run(|| director.orders(0, &HARBOR)).unwrap_err();
    assert!(!error.handles_closed);
    assert_eq!(director.orders(0, &HARBOR).unwrap().stops.len(), 12);
}
