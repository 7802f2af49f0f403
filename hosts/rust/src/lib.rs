//! An operator's program in miniature. It plays the boat, the teams and the control room a minute at a
//! time, does what the director says, and reports what happens.

use std::collections::BTreeMap;
use stet_crewboat::{Command, Director, Farm, Orders, Place, Point, SeaState, Stock, Stop, Task};

pub type Result<T> = std::result::Result<T, Box<dyn std::error::Error>>;

#[derive(Clone, Default)]
pub struct Job {
    pub team: Vec<String>,
    pub estimate: i64,
    /// Extra work, which the team discovers halfway through.
    pub overrun: i64,
    /// Where the part is that the team finds it needs at the same time.
    pub part: Option<Stock>,
    /// If the job is cut short, its team leaves the turbine fit to run.
    pub can_run_unfinished: bool,
}

pub struct Scenario {
    pub farm: Farm,
    pub technicians: Vec<String>,
    pub starts_at: i64,
    pub jobs: BTreeMap<String, Job>,
    /// Each forecast, by the minute when it arrives.
    pub forecasts: BTreeMap<i64, Vec<SeaState>>,
    /// Technicians and the ends of their shifts, by the minute when the director is told.
    pub shift_ends: BTreeMap<i64, Vec<(String, i64)>>,
}

#[derive(Default)]
pub struct Outcome {
    pub log: Vec<String>,
    pub jobs_finished: usize,
    /// When each technician's last collection ended.
    pub collected_at: BTreeMap<String, i64>,
    /// When each technician was first named as at risk.
    pub alarms: BTreeMap<String, i64>,
    /// When each technician was first named as over hours.
    pub over_hours: BTreeMap<String, i64>,
    /// When everyone went ashore.
    pub home_at: i64,
}

/// What's really going on at a turbine with a job.
#[derive(Default)]
struct Site {
    job: Job,
    worked: i64,
    is_halted: bool,
    is_manned: bool,
    is_finished: bool,
    awaited_part: Option<Stock>,
    minutes_packing: i64,
}

struct Day<'a> {
    scenario: &'a Scenario,
    director: Director,
    now: i64,
    boat: (f64, f64),
    stop: Option<Stop>,
    due_home: Option<i64>,
    sites: BTreeMap<String, Site>,
    outcome: Outcome,
}

/// Runs until the boat is back in the harbor with nothing to do. It panics if anyone comes to harm.
pub fn run(scenario: &Scenario) -> Result<Outcome> {
    let mut day = Day::new(scenario)?;
    loop {
        day.make_reports()?;
        let mut orders = day.director.orders(day.now, &day.position())?;
        day.pass_on(&orders)?;
        if day.stop.is_none() {
            match orders.stops.first().cloned() {
                Some(next) if next.position == day.position() && next.start <= day.now => {
                    orders = day.director.begin_stop(day.now, &next.task)?;
                    day.pass_on(&orders)?;
                    day.begin(&orders);
                }
                Some(next) => day.sail_toward(next.position),
                None if day.position() == scenario.farm.harbor => return day.go_ashore(),
                None => day.sail_toward(scenario.farm.harbor),
            }
        }
        day.work_or_pack(&orders);
        day.now += 1;
    }
}

fn clock(minute: i64) -> String {
    format!("{:02}:{:02}", minute / 60, minute % 60)
}

impl<'a> Day<'a> {
    fn new(scenario: &'a Scenario) -> Result<Self> {
        let now = scenario.starts_at;
        let mut director = Director::new(&scenario.farm, &scenario.technicians)?;
        for name in &scenario.technicians {
            director.report_transfer(now, name, &Place::Ashore, &Place::Aboard)?;
        }
        let mut sites = BTreeMap::new();
        for (turbine, job) in &scenario.jobs {
            director.assign_job(now, turbine, &job.team, job.estimate)?;
            sites.insert(turbine.clone(), Site { job: job.clone(), ..Site::default() });
        }
        let boat = (scenario.farm.harbor.east as f64, scenario.farm.harbor.north as f64);
        Ok(Day { scenario, director, now, boat, stop: None, due_home: None, sites, outcome: Outcome::default() })
    }

    fn log(&mut self, line: String) {
        self.outcome.log.push(format!("{} {line}", clock(self.now)));
    }

    fn position(&self) -> Point {
        Point { east: self.boat.0.round() as i64, north: self.boat.1.round() as i64 }
    }

    fn sail_toward(&mut self, target: Point) {
        let (east, north) = (target.east as f64 - self.boat.0, target.north as f64 - self.boat.1);
        let meters_a_minute = self.scenario.farm.boat.knots as f64 * 1852.0 / 60.0;
        let share = (meters_a_minute / east.hypot(north)).min(1.0);
        self.boat = (self.boat.0 + east * share, self.boat.1 + north * share);
    }

    /// Tells the director what has come in over the radio.
    fn make_reports(&mut self) -> Result<()> {
        if let Some(forecast) = self.scenario.forecasts.get(&self.now) {
            self.director.set_forecast(forecast)?;
            self.log("new forecast".into());
        }
        for (name, end) in self.scenario.shift_ends.get(&self.now).into_iter().flatten() {
            self.director.set_shift_end(name, Some(*end))?;
        }
        if let Some(stop) = self.stop.take_if(|stop| stop.end <= self.now) {
            self.finish(&stop.task)?;
            if let Task::Collect(turbine) = &stop.task {
                self.mark_if_fit(turbine)?;
            }
            self.director.end_stop(self.now)?;
        }
        let mut lines = vec![];
        for (turbine, site) in self.sites.iter_mut().filter(|(_, site)| site.is_manned && !site.is_finished) {
            let job = &mut site.job;
            if site.worked >= job.estimate / 2 && job.overrun > 0 {
                lines.push(format!("{turbine} needs {} more minutes than planned", job.overrun));
                job.estimate += std::mem::take(&mut job.overrun);
                self.director.report_progress(self.now, turbine, job.estimate - site.worked)?;
            }
            if let Some(stock) = job.part.take_if(|_| site.worked >= job.estimate / 2) {
                lines.push(format!("{turbine} asks for a part from the {}", format!("{stock:?}").to_lowercase()));
                self.director.request_parts(self.now, turbine, stock)?;
                site.awaited_part = Some(stock);
            }
            if site.worked == job.estimate {
                lines.push(format!("{turbine} is finished"));
                self.director.close_job(turbine)?;
                site.is_finished = true;
                self.outcome.jobs_finished += 1;
            }
        }
        lines.into_iter().for_each(|line| self.log(line));
        Ok(())
    }

    /// Gives the control room its commands, and raises any alarm.
    fn pass_on(&mut self, orders: &Orders) -> Result<()> {
        assert!(orders.head_counts.is_empty(), "every transfer was reported, so no head count is needed");
        assert!(orders.overdue_halts.is_empty(), "every halt was reported at once, so none is overdue");
        if orders.due_home != self.due_home {
            self.due_home = orders.due_home;
            self.log(format!("due home at {}", orders.due_home.map_or("any time".into(), clock)));
        }
        for turbine in &orders.canceled_drop_offs {
            self.log(format!("the drop-off at {turbine} is canceled"));
        }
        for name in &orders.at_risk {
            if !self.outcome.alarms.contains_key(name) {
                self.outcome.alarms.insert(name.clone(), self.now);
                self.log(format!("ALARM: {name} can't be collected by {}", clock(orders.window_end)));
            }
        }
        for name in &orders.over_hours {
            if !self.outcome.over_hours.contains_key(name) {
                self.outcome.over_hours.insert(name.clone(), self.now);
                self.log(format!("{name} is over hours, and will be home at {}", clock(orders.home_at)));
            }
        }
        for (turbine, command) in &orders.turbines {
            let Some(site) = self.sites.get_mut(turbine) else { continue };
            match command {
                Command::Halt => {
                    site.is_halted = true;
                    self.director.report_halted(turbine)?;
                    self.log(format!("halt {turbine}"));
                }
                Command::Restart => {
                    assert!(!site.is_manned, "{turbine} was restarted with a team on it");
                    let is_fit = site.worked == 0 || site.is_finished || site.job.can_run_unfinished;
                    assert!(is_fit, "{turbine} was restarted while it was half taken apart");
                    site.is_halted = false;
                    self.director.report_running(turbine)?;
                    self.log(format!("restart {turbine}"));
                }
                Command::NotNeeded => panic!("{turbine} was only halted on the director's orders"),
                Command::KeepRunning | Command::HaltAt(_) | Command::StayHalted => {}
            }
        }
        Ok(())
    }

    fn begin(&mut self, orders: &Orders) {
        let stop = orders.under_way.clone().expect("a stop was just begun");
        match &stop.task {
            Task::DropOff(turbine) => {
                let site = self.sites.get_mut(turbine).expect("drop-offs are for jobs");
                assert!(site.is_halted, "a team was sent up {turbine} while it was turning");
                (site.is_manned, site.minutes_packing) = (true, 0);
            }
            Task::Collect(turbine) => {
                let needed = self.scenario.farm.boat.pack_up_minutes;
                assert!(self.sites[turbine].minutes_packing >= needed, "{turbine} had too little notice");
            }
            Task::DeliverParts(_) | Task::LoadParts => {}
        }
        self.log(stop.task.to_string());
        self.stop = Some(stop);
    }

    /// Reports the people and parts that moved at a stop.
    fn finish(&mut self, task: &Task) -> Result<()> {
        for (turbine, site) in &mut self.sites {
            let on_turbine = Place::OnTurbine(turbine.clone());
            match task {
                Task::DropOff(at) if at == turbine => {
                    for name in &site.job.team {
                        self.director.report_transfer(self.now, name, &Place::Aboard, &on_turbine)?;
                    }
                }
                Task::Collect(at) if at == turbine => {
                    for name in &site.job.team {
                        self.director.report_transfer(self.now, name, &on_turbine, &Place::Aboard)?;
                        self.outcome.collected_at.insert(name.clone(), self.now);
                    }
                    site.is_manned = false;
                }
                Task::LoadParts if site.awaited_part == Some(Stock::Harbor) => {
                    self.director.report_parts_loaded(turbine)?;
                    site.awaited_part = Some(Stock::Boat);
                }
                _ => {}
            }
            let is_unloading = matches!(task, Task::DropOff(at) | Task::DeliverParts(at) if at == turbine);
            if is_unloading && site.awaited_part == Some(Stock::Boat) {
                self.director.report_parts_delivered(self.now, turbine)?;
                site.awaited_part = None;
            }
        }
        Ok(())
    }

    /// Lets a turbine run until its team comes back, if they've left their unfinished job fit for that.
    fn mark_if_fit(&mut self, turbine: &str) -> Result<()> {
        let site = &self.sites[turbine];
        if !site.is_finished && site.job.can_run_unfinished {
            self.director.set_fit_to_run(turbine, true)?;
            self.log(format!("{turbine} is unfinished, but fit to run"));
        }
        Ok(())
    }

    /// Has each team spend this minute as its notice says.
    fn work_or_pack(&mut self, orders: &Orders) {
        for (turbine, notice) in &orders.notices {
            let site = self.sites.get_mut(turbine).expect("teams are only at jobs");
            if notice.pack_up_at > self.now {
                site.minutes_packing = 0;
                site.worked += i64::from(site.awaited_part.is_none() && !site.is_finished);
            } else {
                site.minutes_packing += 1;
                if site.minutes_packing == 1 {
                    self.log(format!("{turbine} packs up for {}", clock(notice.collect_at)));
                }
            }
        }
    }

    fn go_ashore(mut self) -> Result<Outcome> {
        for name in &self.scenario.technicians {
            self.director.report_transfer(self.now, name, &Place::Aboard, &Place::Ashore)?;
        }
        self.log("everyone is ashore".into());
        self.outcome.home_at = self.now;
        Ok(self.outcome)
    }
}

#[cfg(doctest)]
#[doc = include_str!("../../../README.md")]
struct ReadmeExample;
