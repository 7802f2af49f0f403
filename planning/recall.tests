import /rules/farm { Boat, Point }
import ./puzzle { Stay, Site }

type Coordinate = Int where 0 <= it <= 12
type TeamSize = Int where 1 <= it <= 4
data Team { east: Coordinate, north: Coordinate, size: TeamSize, ready_at: Coordinate }

// The boat starts at the origin at minute 0, and takes ten minutes for each unit.
fn puzzle_of(teams: [Team], window_end: Int) -> Puzzle {
  boat = Boat { seats: 100, knots: 6, wave_limit: 150 }
  sites = teams.map(team => Site {
    turbine: "",
    position: Point { east: team.east * 1852, north: team.north * 1852 },
    people_to_fetch: team.size,
    stay: Stay { ready_at: team.ready_at * 10 },
  })

  stays = sites.map(site => site.stay)
  positions = sites.map(site => site.position) + List.filled(2, Point { east: 0, north: 0 })
  sailing = positions.map(from => positions.map(to => boat.sailing_minutes(from, to)))
  Puzzle { sites, stays, positions, sailing, free_at: 0, window_end, due_home: none, boat }
}

fn team_at(east: Coordinate, north: Coordinate, size: TeamSize = 2) -> Team {
  Team { east, north, size, ready_at: 0 }
}

fn orders_of(sites: [Size]) -> List<List<Size>> {
  if sites.is_empty() { return [[]] }
  sites.flat_map(first => {
    orders_of(sites.filter(site => site != first)).map(rest => [first] + rest)
  })
}

// Returns the people who are collected too late, and when the last stop ends.
fn sail(puzzle: Puzzle, order: [Size]) -> (Int, Int) {
  var position = Point { east: 0, north: 0 }, clock = 0, late = 0
  for at in order {
    site = puzzle.sites[at]
    clock += puzzle.boat.sailing_minutes(position, site.position)
    if site.stay is some(stay) and clock < stay.ready_at { clock = stay.ready_at }
    clock += 10
    position = site.position
    if clock > puzzle.window_end { late += site.people_to_fetch }
  }

  (late, clock)
}

test "no order saves more people, or collects them all sooner" (teams: List<Team>, window: u8) {
  puzzle = puzzle_of(teams.first_items(6), Int(window) * 2)
  sites = List<Size>.filled_by(puzzle.sites.size, at => at)
  order = recall_order(puzzle, sites)
  best = orders_of(sites).map(other => sail(puzzle, other)).min() else panic("there's an order")

  expect order.sorted() == sites
  expect sail(puzzle, order).0 == best.0
  if best.0 == 0 { expect sail(puzzle, order) == best }
}

// The harbor is where the boat starts.
fn home_at(puzzle: Puzzle, order: [Size]) -> Int {
  last = order.last() else return 0
  harbor = Point { east: 0, north: 0 }
  sail(puzzle, order).1 + puzzle.boat.sailing_minutes(puzzle.sites[last].position, harbor)
}

test "no order that keeps the margin is less late home" (teams: List<Team>, window: u8, due: u8) {
  (window_end, due_home) = (Int(window) * 3, Int(due) * 2)
  no_shifts = puzzle_of(teams.first_items(6), window_end)
  puzzle = Puzzle { ..no_shifts, due_home }
  sites = List<Size>.filled_by(puzzle.sites.size, at => at)
  order = recall_order(puzzle, sites)
  with_margin = orders_of(sites).filter(other => sail(puzzle, other).1 + 30 <= window_end)

  if with_margin.map(other => home_at(puzzle, other)).min() is some(soonest) {
    expect with_margin.has(order) and home_at(puzzle, order) <= max(soonest, due_home)
  } else {
    expect order == recall_order(no_shifts, sites)
  }
}

test "beyond the exact limit a shift still only changes an order that keeps the margin" (
  teams: [Team; 14],
  window: u8,
  due: u8,
) {
  (window_end, due_home) = (Int(window) * 4, Int(due) * 3)
  puzzle = puzzle_of(teams, window_end)
  sites = List<Size>.filled_by(teams.size, at => at)
  for_weather = recall_order(puzzle, sites)
  order = recall_order(Puzzle { ..puzzle, due_home }, sites)

  if sail(puzzle, for_weather).1 + 30 <= window_end {
    expect order.sorted() == sites and sail(puzzle, order).1 + 30 <= window_end
  } else {
    expect order == for_weather
  }
}

test "when only one team can be reached in time, it's the larger" {
  expect recall_order(puzzle_of([team_at(2, 0, 1), team_at(0, 3, 4)], 45), [0, 1]) == [1, 0]
}

test "a tie keeps the previous order" {
  puzzle = puzzle_of([team_at(2, 0), team_at(0, 2)], 500)
  expect recall_order(puzzle, [0, 1]) == [0, 1]
  expect recall_order(puzzle, [1, 0]) == [1, 0]
}

test "teams in a line are collected along it, on either side of the exact limit" {
  count = each(12, 13)
  puzzle = puzzle_of(List.filled_by(count, at => team_at(at * 5 % 13, 0)), 500)
  order = recall_order(puzzle, List<Size>.filled_by(count, at => at))
  expect order.size == count
  expect order.map(at => puzzle.sites[at].position.east).is_sorted()
}
