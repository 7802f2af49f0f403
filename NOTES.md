# Notes
README.md explains the words that are used here.

## Rules that must always hold
1. A team is dropped off only if a plan exists to collect everyone within the current weather window
   and get them home by their shift ends.
2. No turbine is cleared to restart, or left to the control room, while anyone is on it or it needs
   a head count.
3. Each technician is always recorded in exactly one place.
4. Nobody is left out silently: everyone who's on a turbine, or unaccounted for at one, is due to be
   collected within the window or is named as at risk.
5. Nobody is cleared to step onto a turbine that isn't known to be halted, or that the control room
   is free to start.
6. A team gets its time to pack up before the boat is due to collect it.
7. One wrong time that's before the director's clock never shortens a team's time to pack up.
8. Everyone who isn't ashore is either due home by the end of their shift, or named as over hours.
9. A shift never puts anyone at risk from the weather, or causes a collection to be refused.
10. Marking a job as fit to run changes no stop and no notice in the next orders, and loses nothing
    of the job. No job is marked while anyone is recorded on its turbine, so a mark never outlasts
    the next time that someone steps on.
11. A turbine that someone else halted is never cleared to restart unless someone has been on it
    since, or it has been reported running.

## Other rules
### Weather and shifts
- The window ends at the first minute that the forecast puts over the wave limit, or doesn't cover.
  Where entries overlap, the rougher counts. A later calm spell isn't used until it begins. The
  window limits transfers at turbines, and not sailing, so the trip home needn't fit in it.
- When no plan keeps the margin, the boat only collects. It fetches as many people as it can inside
  the window, and the other collections are still listed. With no window, everyone who's on a
  turbine or unaccounted for at one is at risk, even during their collection.
- A technician has no shift end until one is set. Any minute will do, even a past one, and it stands
  even if they go ashore and come back. It counts whether or not they have a job.
- The boat is home when it has sailed straight to the harbor from its last stop, planned or under
  way, or else from where it is. It plans no run to land someone early, and doesn't count on anyone
  going ashore when it loads parts.

### Jobs and plans
- The boat sails in straight lines at one speed, and every stop takes the same time. Sailing times
  are rounded up to a whole minute.
- A turbine has one job at a time. A technician may be on several jobs' teams. A job isn't planned
  while any of its team is ashore, or if it has no minutes left.
- Plans favor finishing started jobs, then finishing new ones, then minutes worked, and then
  collecting early. So on a full day a team that has finished may wait hours for the boat.
- Once a plan has 24 drop-offs, a job is only added if none of its team is in any of them. The rest
  are planned as those are made, so a long calm spell isn't planned to its end.
- A job that the window or a shift leaves no time to finish is still begun if there's time for
  `least_work_minutes` of it. `begin_stop` doesn't ask whether a stop is worthwhile.
- A team is taken to work from the end of its drop-off until its notice says to pack up, except while
  it waits for parts or the boat is making a stop there. With no new estimate, it's told to pack up
  once the old one has run out. A team that's packing is sent back to work only if that's worthwhile.
- A job goes on while any of its team is on the turbine. If only other people are, they're collected
  without doing any of it, and its drop-off is planned once their collection has begun.
- A team whose parts can't be fitted in is collected without waiting for them.

### Stops and transfers
- When a stop could be refused for several reasons, the last three to be given are the clock, the
  weather and a shift, in that order. A refusal for the clock says what time that shows.
- A stop under way is expected to end after its usual time, or at once if it has overrun.
- A collection is cleared even if it's early. Its team is told to pack up at once, and the stop's
  usual time only begins when they've done so, or a transfer or a count shows the last of them to be
  off, whichever is sooner.
- A drop-off that's under way is only listed as canceled for as long as the cause lasts, and its
  collection is still planned. Its team is only named as at risk once they're recorded on the
  turbine, or are unaccounted for there.
- A transfer is recorded even if it wasn't ordered, and may be between any two places.
- A head count may be given at any time, but only one after the drop-off has ended settles it. Even
  a canceled drop-off calls for one, unless its whole team went up.
- Someone who's unaccounted for is fetched as one more person on that turbine, who isn't on its
  job's team, but keeps their recorded place. So they do none of the job's work, don't end or
  prevent a mark, and don't count as having been on the turbine. They may still be planned and
  cleared for a drop-off elsewhere, and may then be unaccounted for at both turbines.

### Marks
- Any open job may be marked, even one that isn't started. Someone being on the turbine is the last
  reason to be given for refusing that, and a mark may be cleared whoever is there.
- A marked job's turbine is commanded as if nobody had begun the job. So whatever else would hold it
  halted still does, and someone else's halt stays theirs. The mark ends when it's cleared, when its
  job is closed, or when anyone is next reported onto the turbine, whatever time that report gives.
  Nothing else ends it.

### Halts
- A halt is someone else's unless the turbine's latest command since it was last reported running
  was to halt or to stay halted. "May run until" is neither. The turbine is then told "not needed"
  wherever it would have been cleared to restart, and is held halted as soon as a drop-off is
  planned there. Closing a job ends that if anyone has been recorded on the turbine since the halt
  became someone else's, even if they were there already or the halt has been reported again.
- After "restart" or "not needed" the control room is free to start the turbine. A report of a halt
  is then taken as someone else's, and no such report makes the turbine known to be halted until it
  has been reported running or told to halt again.
- Plans don't wait for a turbine to halt. A drop-off may be ordered for this minute at one that's
  still turning, and slips until it's reported halted or its halt is overdue.
- A halt is timed from when the orders first told the turbine to halt, for whatever reason. A report
  that it has halted, or any other command, ends that, and the next command to halt counts afresh. A
  report that it's running doesn't. While the halt is overdue, the turbine is told to halt for as
  long as it has an open job, even a marked one, and collections and deliveries there go on.

### The clock
- A call that sets the clock back is answered for the time that it gives. No work is then counted
  until the next call for orders or for a stop, and no work that was counted is taken back. Its
  notices can only put off a team's packing, so a team that had no notice still counts as having
  none.
- Once the clock has been set back, a stop's start or the time when its team was reported off counts
  as now for as long as it's in the future. A halt that was first ordered in the future is timed
  from the next orders that don't set the clock back.
