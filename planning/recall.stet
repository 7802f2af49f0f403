// Finds the order in which to collect everyone when there's no time to lose.

import ./puzzle { Puzzle }

// Up to this many turbines every order is considered, which covers a 24-seat boat with teams of
// two. Each one more would double the time.
const exact_limit = 12

// The first field matters most.
data Cost {
  people_at_risk: Int,
  misses_margin: Bool,
  // This is 0 if the margin is missed, so that a shift has no say among such orders.
  minutes_late_home: Int,
  ends_at: Int,
}

Cost is Ordered

// `previous` has the sites that await collection. Returns them in the order that collects the most
// people inside the window, and as soon as possible. If some orders keep the margin, it takes one
// of those that's least late home. It keeps to `previous` unless it finds a better one.
pub fn recall_order(puzzle: Puzzle, previous: [Size]) -> List<Size> {
  var fresh = if previous.size <= exact_limit { most_in_window(puzzle, previous) } else { [] }
  add_soonest_first(edit fresh, puzzle, previous)
  improve(puzzle, if cost(puzzle, fresh) < cost(puzzle, previous) { fresh } else { copy previous })
}

// Returns when a collection ends, if the boat leaves the place `from` at `leaves_at`.
fn collected_at(puzzle: Puzzle, from: Size, leaves_at: Int, site: Size) -> Int {
  arrival = leaves_at + puzzle.sailing[from][site]
  stay = puzzle.sites[site].stay else panic("the site awaits collection")
  max(arrival, stay.ready_at) + puzzle.boat.stop_minutes
}

fn cost(puzzle: Puzzle, order: [Size]) -> Cost {
  var here = puzzle.start(), clock = puzzle.free_at, people_at_risk = 0
  for site in order {
    (here, clock) = (site, collected_at(puzzle, here, clock, site))
    if clock > puzzle.window_end { people_at_risk += puzzle.sites[site].people_to_fetch }
  }

  misses_margin = clock > puzzle.weather_deadline()
  minutes_late_home = if misses_margin { 0 } else { late_home_by(puzzle, here, clock) }
  Cost { people_at_risk, misses_margin, minutes_late_home, ends_at: clock }
}

// Returns how late the boat gets home, if it leaves the place `from` at `leaves_at`.
fn late_home_by(puzzle: Puzzle, from: Size, leaves_at: Int) -> Int {
  due = puzzle.due_home else return 0
  max(leaves_at + puzzle.sailing[from][puzzle.harbor()] - due, 0)
}

// The quickest way to collect some set of sites, ending at a certain one. It's kept in a table at
// `set * sites.size + last`, where bit i of `set` stands for `sites[i]`.
data Path { ends_at: Int, people: Int, last: Size, before: Size? }

// Returns the best of the orders that fit the most people into the window. It leaves out the sites
// that don't fit.
fn most_in_window(puzzle: Puzzle, sites: [Size]) -> List<Size> {
  paths = quickest_paths(puzzle, sites)
  var order = List<Size>()
  var next = best_for_home(puzzle, paths.last_items(sites.size))
    else paths.filter_map(path => path).min_by(path => (-path.people, path.ends_at))
  while next is some(path) {
    order.push(path.last)
    next = if path.before is some(entry) { paths[entry] } else { none }
  }

  order.reversed()
}

// `complete` has the quickest way to collect everyone, for each site that could come last. Returns
// none if no shift limits the day, or none of those keeps the margin.
fn best_for_home(puzzle: Puzzle, complete: [Path?]) -> Path? {
  if puzzle.due_home is none { return none }
  complete
    .filter_map(path => path)
    .filter(path => path.ends_at <= puzzle.weather_deadline())
    .min_by(path => (late_home_by(puzzle, path.last, path.ends_at), path.ends_at))
}

// This is the Held-Karp algorithm, cut off at the end of the window.
fn quickest_paths(puzzle: Puzzle, sites: [Size]) -> List<Path?> {
  var paths = List<Path?>.filled(sites.size << sites.size, none)
  for set in 1..(1 << sites.size) {
    for bit, site in sites {
      rest = set & ~(1 << bit)
      if rest == set { continue }

      people = puzzle.sites[site].people_to_fetch
      var best: Path? = none
      if rest == 0 {
        ends_at = collected_at(puzzle, puzzle.start(), puzzle.free_at, site)
        best = Path { ends_at, people, last: site, before: none }
      }

      for entry in rest * sites.size..(rest + 1) * sites.size {
        before = paths[entry] else continue
        ends_at = collected_at(puzzle, before.last, before.ends_at, site)
        if best is some(path) and path.ends_at <= ends_at { continue }
        best = Path { ends_at, people: before.people + people, last: site, before: entry }
      }

      if best is some(path) and path.ends_at <= puzzle.window_end {
        paths[set * sites.size + bit] = path
      }
    }
  }

  paths
}

// Adds the sites that the order lacks, always going to the one that can be collected soonest.
fn add_soonest_first(edit order: List<Size>, puzzle: Puzzle, sites: [Size]) {
  var left = sites.filter(site => not order.has(site))
  var here = order.last() else puzzle.start(), clock = cost(puzzle, order).ends_at
  while left.find_min_by(site => collected_at(puzzle, here, clock, site)) is some(at) {
    site = left.remove(at)
    (here, clock) = (site, collected_at(puzzle, here, clock, site))
    order.push(site)
  }
}

// Moves one site at a time, for as long as that helps.
fn improve(puzzle: Puzzle, take order: List<Size>) -> List<Size> {
  var best = order, best_cost = cost(puzzle, best)
  loop {
    cost_before = best_cost
    for from in 0..best.size {
      for to in 0..best.size {
        var trial = copy best
        trial.insert(to, trial.remove(from))
        trial_cost = cost(puzzle, trial)
        if trial_cost < best_cost { (best, best_cost) = (trial, trial_cost) }
      }
    }

    if best_cost == cost_before { return best }
  }
}
