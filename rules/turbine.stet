// A turbine's job, and the rule for when it may turn.

must only panic explicitly

import ./units { Minute, Minutes }

pub type Rotor =
  | running
  | halted
  // It was cleared to restart or left to the control room, so it may be turning even though that
  // hasn't been reported.
  | released
  // It was released, and has since been told to halt. It's not yet known to have done so.
  | recalled

pub data Job {
  team: List<Text>,
  minutes_left: Minutes,
  // Someone has been on the turbine for this job, so it may be half taken apart.
  is_started: Bool = false,
  // The operator has marked its work as no bar to running, and nobody has stepped on since.
  is_fit_to_run: Bool = false,
  // The job can't go on while it has parts in either place.
  has_parts_at_harbor: Bool = false,
  has_parts_aboard: Bool = false,
}

// Where the parts that a team has asked for are now.
pub type Stock = harbor | boat

pub fn Job.needs_parts(self) -> Bool { @has_parts_at_harbor or @has_parts_aboard }

pub data Turbine {
  rotor: Rotor = :running,
  // Its latest command since it was last reported running.
  last_command: Command? = none,
  // When the orders first told it to halt, if it has had no other command and reported no halt
  // since.
  told_to_halt_at: Minute? = none,
  // The director didn't ask for its halt, so it may have a fault.
  is_halted_by_others: Bool = false,
  // Nobody has been recorded on it since its halt became someone else's.
  awaits_visit: Bool = false,
  job: Job? = none,
  // When the latest notice told its team to begin packing up.
  pack_up_at: Int? = none,
  // A drop-off ended without its whole team recorded here, so the record may be missing someone.
  needs_head_count: Bool = false,
}

// Notes that someone has stepped on. They haven't heard any earlier notice, and no earlier mark
// speaks for what they'll do.
pub fn Turbine.welcome(edit self) {
  (@pack_up_at, @awaits_visit) = (none, false)
  if edit @job is some(job) { (job.is_started, job.is_fit_to_run) = (true, false) }
}

pub fn Turbine.is_packing(self, now: Minute) -> Bool {
  @pack_up_at is some(minute) and minute <= now
}

// Counts a team's time on the turbine against its job, up to when it was told to pack up.
pub fn Turbine.count_work(edit self, from: Minute, until: Minute) {
  stopped_at = min(@pack_up_at else until, until)
  if stopped_at > from and edit @job is some(job) and not job.needs_parts() {
    job.minutes_left = max(job.minutes_left - (stopped_at - from), 0)
  }
}

// What to do with a turbine.
pub type Command =
  | keep_running
  // It may run until this minute, when it'll be told to halt for a drop-off.
  | halt_at(Int)
  // Halt it now, and report when it has stopped.
  | halt
  | stay_halted
  // It's clear to restart. Report when it's running.
  | restart
  // The director has no need of its halt, but can't say that it's fit to run, since someone else
  // halted it. The control room decides. Report if it's started.
  | not_needed

pub spec fn forbids_turning(command: Command) -> Bool { command is :halt | :stay_halted }

pub spec fn frees_to_start(command: Command?) -> Bool {
  command == :restart or command == :not_needed
}

// `halt_by` is when it has to halt for a drop-off, if one is planned.
pub fn Turbine.command(
  self,
  now: Minute,
  is_manned: Bool,
  halt_by: Int?,
  is_overdue: Bool,
) -> Command {
  claim if is_manned or @needs_head_count { forbids_turning(result) }
  claim if @is_halted_by_others { forbids_turning(result) or result == :not_needed }

  is_unfit = @job is some(job) and job.is_started and not job.is_fit_to_run
  is_due = halt_by is some(minute) and (minute <= now or @rotor == :halted or @is_halted_by_others)

  // Any other command would end an overdue halt, and send the boat back to wait for the next one.
  is_awaited = is_overdue and @job is not none
  if is_manned or @needs_head_count or is_unfit or is_due or is_awaited {
    return if @rotor == :halted { :stay_halted } else { :halt }
  }

  if halt_by is some(minute) { return :halt_at(minute) }
  if @is_halted_by_others { return :not_needed }
  if @rotor == :running { :keep_running } else { :restart }
}
