# Notes

## Open questions
- **Does rule 10 cover what follows from a mark's commands?** It's taken to be about the orders that
  come next, and no mark ends a halt that's already overdue. But a mark can end a command to halt
  before it's overdue, and so keep a drop-off that would later have been canceled. Ruling that out
  would mean planning drop-offs at turbines whose halts are overdue.

## Rules that must always hold
1. A team is dropped off only if a plan exists to collect everyone within the current weather window
   and get them home by their shift ends.
2. No turbine is cleared to restart, or left to the control room, while anyone is on it or it needs
   a head count.
3. Each technician is always recorded in exactly one place.
4. Nobody is left out silently: everyone who's on a turbine, or unaccounted for at one, is due to be
   collected within the window or is named as at risk.
5. Nobody is cleared to step onto a turbine that isn't known to be halted, or that the control room
   is free to start.
6. A team gets its time to pack up before the boat is due to collect it.
7. One wrong time in the past never shortens a team's time to pack up.
8. Everyone who isn't ashore is either due home by the end of their shift, or named as over hours.
9. A shift never puts anyone at risk from the weather, or causes a collection to be refused.
10. Marking a job as fit to run changes no stop and no notice, and loses nothing of the job.
11. A mark never outlasts the next time that someone steps onto its turbine.
12. No job is marked as fit to run while anyone is recorded on its turbine.
13. A turbine that someone else halted is never cleared to restart unless someone has been on it
    since, or it has been reported running.

## Other rules
- The window runs from now to the first minute that the forecast puts over the wave limit, or doesn't
  cover. Where entries overlap, the rougher counts. A later calm spell isn't used until it begins.
- The window limits transfers at turbines, and not sailing, so the trip home needn't fit in it.
- When not everyone can be collected in time, the boat fetches as many people as it can inside the
  window, and the other collections are still listed. A collection is never refused for weather.
- Plans aim to end the margin before the window does. Inside the margin the boat only collects, and
  the alarm is raised only for collections that would end after the window itself.
- A technician has no shift end until one is set. Any minute will do, even a past one, and it stands
  until it's changed or cleared, even if they go ashore and come back.
- The boat is due home at the earliest shift end of anyone who isn't ashore, whether or not they
  have a job. It's home when it has sailed straight to the harbor from its last stop, planned or
  under way, or else from where it is. Anyone who isn't ashore and whose shift ends before then is
  over hours. The very minute is in time, and the margin is for weather only.
- The boat comes home once, with everybody. It plans no run to land someone early, and doesn't count
  on anyone going ashore when it loads parts.
- A drop-off or a stop for parts is only ordered or cleared along with stops that keep the margin and
  get the boat home when due. If the weather alone would refuse it, that's the reason given.
- If no order of collection keeps the margin, shifts change no stop. Otherwise only those that keep
  it are considered, and if none of them is home when due, the boat takes one that's home soonest.
- While anyone is at risk or over hours, the boat only collects, and only waits for packing up. Every
  team that has a notice is told to pack up at once. One that has already begun keeps its earlier
  time.
- The boat sails in straight lines at one speed, every stop takes the same time, and each technician
  keeps a seat all day.
- A turbine has one job at a time. A technician may be on several jobs' teams. A job isn't planned
  while any of its team is ashore, or if it has no minutes left.
- Plans favor finishing started jobs, then finishing new ones, then minutes worked, and then
  collecting early. So on a full day a team that has finished may wait hours for the boat.
- Once a plan has 24 drop-offs, a job is only added if none of its team is in any of them. The rest
  are planned as those are made, so a long calm spell isn't planned to its end.
- A job that the window or a shift leaves no time to finish is still begun if there's time for
  `least_work_minutes` of it. `begin_stop` doesn't ask whether a stop is worthwhile.
- A team is taken to work from the end of its drop-off until its notice says to pack up, except while
  it waits for parts or the boat is making a stop there. With no new estimate, it's told to pack up
  once the old one has run out. A team that's packing is sent back to work only if that's worthwhile.
- A job goes on while any of its team is on the turbine. If only other people are, they're collected
  without doing any of it, and its drop-off is planned once their collection has begun.
- With no shift ends, only the weather limits a team's time on a turbine, so it may work all night.
- A job that was cut short keeps its turbine halted until the operator closes it, or marks it as fit
  to run. A marked job's turbine is commanded as if nobody had begun the job, but plans still count
  it as started.
- Any open job may be marked, even one that isn't started, unless someone is recorded on its
  turbine. That reason comes after the others, and a mark may be cleared whoever is there. The mark
  speaks only for the job's own work. So it frees no turbine that has a stop under way or need of a
  head count, and someone else's halt stays theirs.
- A mark ends when it's cleared, when its job is closed, or when anyone is next reported onto its
  turbine, whatever time that report gives. Nothing else ends it, not even a new team or a drop-off
  at which nobody is recorded as going up.
- A team whose parts can't be fitted in is collected without waiting for them.
- A halted turbine stays halted while a drop-off there is planned. Otherwise, unless someone else
  halted it, it's cleared to restart once it's empty, with no stop under way, no started job that's
  unmarked, no open job whose halt is overdue and no head count needed.
- A turbine needs a head count once a drop-off there ends, even a canceled one, without all of the
  team that it was cleared for recorded on it. Only a later count that matches the record ends the
  need. A count may be given at any time.
- Those of that team who aren't then recorded on the turbine are unaccounted for there, until a
  count there is accepted, any transfer of theirs is recorded, or a collection there ends. For
  collections, notices, alarms and the way home, the turbine holds one more person for each, who
  isn't on its job's team. Its time to pack up starts afresh, as when someone steps on.
- Someone who's unaccounted for keeps their recorded place. So they do none of the job's work, don't
  start it and don't end or prevent a mark. They may still be planned and cleared for a drop-off
  elsewhere, and may then be unaccounted for at both turbines.
- A drop-off that's under way is listed as canceled for as long as no order of collection both
  keeps the margin and is home when due, or its turbine has no open job or isn't known to be halted.
  Its collection is still planned. Its team is only named as at risk once they're reported on the
  turbine, or are unaccounted for there.
- A collection is cleared even if it's early. Its team is told to pack up at once, and the stop's
  usual time only begins when they've done so or have all been reported off, whichever is sooner. A
  count that accounts for the last of them does the same, at the time on the director's clock.
- A halt is someone else's unless the turbine's latest command since it was last reported running
  was to halt or to stay halted. "May run until" is neither. It stays so until the turbine is
  reported running, or a job on it is closed after a visit. Until then it's told "not needed"
  wherever it would have been cleared to restart, and it's held halted as soon as a drop-off is
  planned there.
- A visit means that anyone was recorded on the turbine at some time since the halt became someone
  else's, even if they were there already. Being unaccounted for there isn't one. Another report of
  a halt that's already theirs doesn't call for a new visit.
- After "restart" or "not needed" the control room is free to start the turbine. A report that it
  has halted is then taken as someone else's halt, but doesn't make it known to be halted, until it
  has been reported running or told to halt again.
- A report of a halt doesn't name the command that it answers, so one that was sent before the
  latest command to halt is believed.
- Plans don't wait for a turbine to halt. A drop-off may be ordered for this minute at one that's
  still turning, and slips until it's reported halted or its halt is overdue.
- A halt is overdue once `halt_minutes` and 20 more have passed since the orders first told the
  turbine to halt, for whatever reason. A report that it has halted, or any other command, ends
  that, and the next command to halt counts afresh. A report that it's running doesn't. No drop-off
  is planned there meanwhile, and it's told to halt for as long as it has an open job, even a marked
  one. Collections and deliveries of parts there go on.
- If the first command to halt turns out to have had a time in the future, the halt is timed from
  the next orders that don't set the clock back.
- A transfer is recorded even if it wasn't ordered, and may be between any two places.
- A stop under way is expected to end after its usual time, or at once if it has overrun. While its
  start is later than the time of the call, it's taken to have only just begun. The same goes for
  the time when a collection's team was reported off.
- When there's no window, everyone who's recorded on a turbine or unaccounted for at one is at risk,
  even during their collection.
- A report or an assignment with a time before the director's clock, including the end of a stop, is
  taken as made at the clock's time.
- Any stop but a collection is refused if its time is before the director's clock, and the reason
  gives the clock's time. Every other reason comes first, apart from the weather and the shift.
- Only `orders` and the start of a collection may set the clock back. When one does, no work is
  counted until the next call for orders or for a stop, and its notices never make a team count as
  packing sooner than it did. So a team that had no notice still counts as having none. Work that
  was counted stays counted.
