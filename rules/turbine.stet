// A turbine's job, and the rule for when it may turn.

must only panic explicitly

import ./halt { Command, Halt, forbids_turning }
import ./units { Minute, Minutes }

pub data Job {
  team: List<Text>,
  minutes_left: Minutes,
  // Someone has been on the turbine for this job, so it may be half taken apart.
  is_started: Bool = false,
  // The operator has marked its work as no bar to running, and nobody has stepped on since.
  is_fit_to_run: Bool = false,
  // The job can't go on while it has parts in either place.
  has_parts_at_harbor: Bool = false,
  has_parts_aboard: Bool = false,
}

// Where the parts that a team has asked for are now.
pub type Stock = harbor | boat

pub fn Job.needs_parts(self) -> Bool { @has_parts_at_harbor or @has_parts_aboard }

// No earlier mark speaks for what someone who has just stepped on will do.
fn Job.start_and_unmark(edit self) { (@is_started, @is_fit_to_run) = (true, false) }

pub data Turbine {
  halt: Halt = Halt.new(),
  job: Job? = none,
  // When the latest notice told its team to begin packing up.
  pack_up_at: Int? = none,
  // A drop-off ended without its whole team recorded here, so the record may be missing someone.
  needs_head_count: Bool = false,
}

// Someone has stepped on, which starts the job and ends its mark. They haven't heard any notice.
pub fn Turbine.note_step_on(edit self) {
  @pack_up_at = none
  @halt.note_visit()
  if edit @job is some(job) { job.start_and_unmark() }
}

pub fn Turbine.close_job(edit self) {
  @job = none
  @halt.note_job_closed()
}

pub fn Turbine.is_packing(self, now: Minute) -> Bool {
  @pack_up_at is some(minute) and minute <= now
}

// Counts a team's time on the turbine against its job, up to when it was told to pack up.
pub fn Turbine.count_work(edit self, from: Minute, until: Minute) {
  stopped_at = min(@pack_up_at else until, until)
  if stopped_at > from and edit @job is some(job) and not job.needs_parts() {
    job.minutes_left = max(job.minutes_left - (stopped_at - from), 0)
  }
}

// `halt_by` is when it has to halt for a drop-off, if one is planned.
pub fn Turbine.command(
  self,
  now: Minute,
  is_occupied: Bool,
  halt_by: Int?,
  is_halt_overdue: Bool,
) -> Command {
  claim if is_occupied or @needs_head_count { forbids_turning(result) }
  claim if @halt.owner != :director { forbids_turning(result) or result == :not_needed }

  is_unfit = @job is some(job) and job.is_started and not job.is_fit_to_run
  is_due =
    halt_by is some(minute) and (minute <= now or @halt.rotor == :halted or @halt.is_by_others())

  // Any other command would end an overdue halt, and send the boat back to wait for the next one.
  is_awaited = is_halt_overdue and @job is not none
  if is_occupied or @needs_head_count or is_unfit or is_due or is_awaited {
    return if @halt.rotor == :halted { :stay_halted } else { :halt }
  }

  if halt_by is some(minute) { return :halt_at(minute) }
  if @halt.is_by_others() { return :not_needed }
  if @halt.rotor == :running { :keep_running } else { :restart }
}
