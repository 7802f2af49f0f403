// Fits as much work as it can around the collections that have to be made.

import ./puzzle { Puzzle }
import ./timetable { Step, Timetable, time_route }

// Takes each site's steps out of the route and puts them back where they do most good, until that
// stops helping. A tie changes nothing, so the boat isn't diverted without a reason.
pub fn add_work(puzzle: Puzzle, take first: Timetable) -> Timetable {
  // Short jobs go in first, since more of them can be finished.
  places = List<Size>
    .filled_by(puzzle.sites.size, place => place)
    .sorted_by(place => puzzle.sites[place].minutes_left)

  var best = first
  loop {
    score_before = best.score
    for place in places { replan_site(puzzle, place, edit best) }
    if best.score == score_before { return best }
  }
}

fn replan_site(puzzle: Puzzle, place: Size, edit best: Timetable) {
  others = best.route.filter(step => step.place != place)
  if puzzle.sites[place].is_manned() {
    for at in 0..=others.size {
      consider(puzzle, others[..at] + [Step { action: :collect, place }] + others[at..], edit best)
    }
  } else {
    consider(puzzle, others, edit best)
    try_visit(puzzle, others, [Step { action: :drop_off, place }], place, edit best)
  }
}

// Tries `opening` at each point in the route, with the site's collection at each later one.
fn try_visit(puzzle: Puzzle, others: [Step], opening: [Step], place: Size, edit best: Timetable) {
  collection = Step { action: :collect, place }
  for opens_at in 0..=others.size {
    var route = others[..opens_at] + opening + [collection] + others[opens_at..]
    consider(puzzle, route, edit best)
    for at in opens_at + opening.size + 1..route.size {
      route.swap(at - 1, at)
      consider(puzzle, route, edit best)
    }
  }
}

fn consider(puzzle: Puzzle, route: [Step], edit best: Timetable) {
  timetable = time_route(puzzle, route) else return
  if timetable.is_on_time and timetable.score > best.score { best = timetable }
}
