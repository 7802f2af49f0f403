// Fits as much work as it can around the collections that have to be made.

import ./puzzle { Puzzle, Site }
import ./timetable { Step, Timetable, time_route }

// The search costs about the cube of a route's length, so it doesn't fill a long calm spell. This
// many drop-offs are a full day's work for one boat, and more are planned as they're made.
const enough_drop_offs = 24

// Takes each site's steps out of the route and puts them back where they do most good, until that
// stops helping. A tie changes nothing, so the boat isn't diverted without a reason.
pub fn add_work(puzzle: Puzzle, take first: Timetable) -> Timetable {
  // Started jobs go in first, and then short ones, since more of those can be finished.
  places = List<Size>.filled_by(puzzle.sites.size, place => place).sorted_by(place => {
    site = puzzle.sites[place]
    (not site.is_started, site.work?.minutes_left else 0)
  })

  var best = first
  loop {
    score_before = best.score
    for place in places { replan_site(puzzle, place, edit best) }
    if best.score == score_before { return best }
  }
}

fn replan_site(puzzle: Puzzle, place: Size, edit best: Timetable) {
  site = puzzle.sites[place]
  if not site.awaits_collection() and can_wait(site, place, best.route) { return }

  others = without_needless_load(puzzle, best.route.filter(step => step.place != place))
  if site.awaits_collection() {
    for at in 0..=others.size {
      consider(puzzle, others[..at] + [Step { action: :collect, place }] + others[at..], edit best)
    }

    if not site.needs_delivery() { return }
  } else {
    consider(puzzle, others, edit best)
  }

  opener = Step { action: if site.awaits_collection() { :deliver } else { :drop_off }, place }
  try_visit(puzzle, others, [opener], place, edit best)
  if site.needs_load() {
    // One call at the harbor loads every job's parts, so this one replaces any other.
    load = Step { action: :load, place: puzzle.harbor() }
    try_visit(puzzle, others.filter(step => step != load), [load, opener], place, edit best)
  }
}

// A job is left for a later plan if this one is long enough, and has another for some of its team.
fn can_wait(site: Site, place: Size, route: [Step]) -> Bool {
  planned = route.filter(step => step.action == :drop_off).map(step => step.place)
  planned.size >= enough_drop_offs
    and not planned.has(place)
    and planned.any(other => site.rivals.has(other))
}

pub fn without_needless_load(puzzle: Puzzle, route: [Step]) -> List<Step> {
  is_needed = route.any(step => {
    step.action is :drop_off | :deliver and puzzle.sites[step.place].needs_load()
  })

  route.filter(step => is_needed or step.action != :load)
}

// Tries `opening` at each point in the route, with the site's collection at each later one.
fn try_visit(puzzle: Puzzle, others: [Step], opening: [Step], place: Size, edit best: Timetable) {
  collection = Step { action: :collect, place }
  for opens_at in 0..=others.size {
    var route = others[..opens_at] + opening + [collection] + others[opens_at..]
    consider(puzzle, route, edit best)
    for at in opens_at + opening.size + 1..route.size {
      route.swap(at - 1, at)
      consider(puzzle, route, edit best)
    }
  }
}

fn consider(puzzle: Puzzle, route: [Step], edit best: Timetable) {
  if is_too_long(puzzle, route) { return }
  timetable = time_route(puzzle, route) else return
  if timetable.is_on_time and timetable.score > best.score { best = timetable }
}

// On a full day most routes are late even with no waiting, which is much quicker to see.
fn is_too_long(puzzle: Puzzle, route: [Step]) -> Bool {
  var here = puzzle.start(), clock = puzzle.free_at
  for step in route {
    clock += puzzle.sailing[here][step.place] + puzzle.boat.stop_minutes
    if clock > puzzle.deadline(step.place) { return true }
    here = step.place
  }

  false
}
