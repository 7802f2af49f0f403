// The life of a turbine's halt: who asked for it, whether it has happened, and what ends it.

must only panic explicitly

import ./units { Minute }

// What to do with a turbine.
pub type Command =
  | keep_running
  // It may run until this minute, when it'll be told to halt for a drop-off.
  | halt_at(Int)
  // Halt it now, and report when it has stopped.
  | halt
  | stay_halted
  // It's clear to restart. Report when it's running.
  | restart
  // The director has no need of its halt, but can't say that it's fit to run, since someone else
  // halted it. The control room decides. Report if it's started.
  | not_needed

pub spec fn forbids_turning(command: Command) -> Bool { command is :halt | :stay_halted }

pub spec fn frees_to_start(command: Command?) -> Bool {
  command == :restart or command == :not_needed
}

pub type Rotor =
  | running
  | halted
  // It was cleared to restart or left to the control room, so it may be turning even though that
  // hasn't been reported.
  | released
  // It was released, and has since been told to halt. It's not yet known to have done so.
  | recalled

// Whose halt it is. If the director didn't ask for it, the turbine may have a fault.
pub type Owner =
  // Any halt is the director's to end.
  | director
  // It's someone else's, and nobody has been recorded on the turbine since it became theirs.
  | others_before_visit
  // It's someone else's until a job on the turbine is closed.
  | others_after_visit

pub type Halt {
  pub readonly rotor: Rotor = :running,
  pub readonly owner: Owner = :director,
  // The turbine's latest command since it was last reported running.
  pub readonly last_command: Command? = none,
  // When the orders first told it to halt, if it has had no other command and reported no halt
  // since.
  pub readonly told_at: Minute? = none,
}

pub fn Halt.new() -> Halt { Halt {} }

pub fn Halt.is_by_others(self) -> Bool { @owner != :director }

// `is_set_back` says that the orders with this command set the director's clock back.
pub fn Halt.note_command(edit self, command: Command?, now: Minute, is_set_back: Bool) {
  @last_command = command
  if command == :restart or command == :not_needed { @rotor = :released }
  if command == :halt and @rotor == :released { @rotor = :recalled }

  // One wrong time far in the future mustn't keep a halt from ever being overdue.
  first_told_at = @told_at else now
  since = if is_set_back { first_told_at } else { min(first_told_at, now) }
  @told_at = if command == :halt { since } else { none }
}

pub fn Halt.note_halted(edit self, is_manned: Bool) {
  @told_at = none
  if @rotor != :released { @rotor = :halted }
  if @owner == :director and @last_command is not some(:halt | :stay_halted) {
    @owner = if is_manned { :others_after_visit } else { :others_before_visit }
  }
}

pub fn Halt.note_visit(edit self) {
  if @owner == :others_before_visit { @owner = :others_after_visit }
}

// Closing a job only shows that the turbine is fit to run if someone has been up to look.
pub fn Halt.note_job_closed(edit self) {
  if @owner == :others_after_visit { @owner = :director }
}

// This doesn't answer a command to halt, so it leaves the wait for that as it is.
pub fn Halt.note_running(edit self) {
  (@rotor, @owner, @last_command) = (:running, :director, none)
}
