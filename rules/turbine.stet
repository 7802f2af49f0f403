// A turbine's job, and the rule for when it may turn.

must only panic explicitly

import ./units { Minute, Minutes }

pub type Rotor =
  | running
  | halted
  // It was cleared to restart, so it may be turning even though that hasn't been reported.
  | released

pub data Job {
  team: List<Text>,
  minutes_left: Minutes,
  // Someone has been on the turbine for this job, so it may be half taken apart.
  is_started: Bool = false,
}

pub data Turbine {
  rotor: Rotor = :running,
  job: Job? = none,
  // When the latest notice told its team to begin packing up.
  pack_up_at: Int? = none,
}

// Notes that someone has stepped on. They haven't heard any earlier notice.
pub fn Turbine.welcome(edit self) {
  @pack_up_at = none
  if edit @job is some(job) { job.is_started = true }
}

pub fn Turbine.is_packing(self, now: Minute) -> Bool {
  @pack_up_at is some(minute) and minute <= now
}

// Counts a team's time on the turbine against its job, up to when it was told to pack up.
pub fn Turbine.count_work(edit self, from: Minute, until: Minute) {
  stopped_at = min(@pack_up_at else until, until)
  if stopped_at > from and edit @job is some(job) {
    job.minutes_left = max(job.minutes_left - (stopped_at - from), 0)
  }
}

// What to do with a turbine.
pub type Command =
  | keep_running
  // Halt it now, and report when it has stopped.
  | halt
  | stay_halted
  // It's clear to restart. Report when it's running.
  | restart

pub spec fn forbids_turning(command: Command) -> Bool { command is :halt | :stay_halted }

pub fn Turbine.command(self, is_manned: Bool) -> Command {
  claim if is_manned { forbids_turning(result) }

  is_needed_still = is_manned or (@job is some(job) and job.is_started)
  command_for(@rotor, is_needed_still)
}

table command_for(rotor: Rotor, is_needed_still: Bool) -> Command {
  :halted               | true  => :stay_halted
  :running or :released | true  => :halt
  :halted or :released  | false => :restart
  :running              | false => :keep_running
}
