// Chooses which block sides each run sweeps, and the ways between them.

import graph { Network, Search, ShortestPath, ShortestPaths, Step }
import ./blocks { Move, Place }

// One move of a route, as a position in the drives or the sweeps that the Router was given.
pub type Choice = drive(Size) | sweep(Size)

// A sweep that no route has taken. `to_finish` is the distance through its block and then home.
data Job { sweep: Size, end: Place, distance: Int, to_finish: Int }

// A job, where it starts and how far away that is.
data Found { job: Job, start: Place, distance: Int }

pub type Router {
  yard: Place,
  max_distance: Int,
  // Its nodes are the places, and its edges are the drives.
  network: Network,
  distances: List<u32>,
  // The shortest way from each place to the yard. Each path is backward.
  homeward: ShortestPaths,
  // The jobs that start at each place, in the order of their sweeps.
  waiting: List<List<Job>>,
  search: Search,
}

// Of sweeps that are equally near, a route takes the one that's first in the list.
pub fn Router.new(
  place_limit: Size,
  drives: [Move],
  sweeps: [Move],
  yard: Place,
  max_distance: Int,
) -> Router {
  edges = drives.map(drive => (Int(drive.start), Int(drive.end)))
  network = Network.from_edges(place_limit, edges) else panic("each drive joins two places")
  distances = drives.map(drive => u32(drive.leg.distance()))

  // allow(slow-guard): there's only one start to test.
  homeward = network.reversed().shortest_paths([yard], distances)

  var waiting = List.filled(place_limit, List<Job>())
  for sweep, Move { leg, start, end } in sweeps {
    way_home = homeward.cost(end) else continue
    distance = leg.distance()
    waiting[start].push(Job { sweep, end, distance, to_finish: distance + way_home })
  }

  Router { yard, max_distance, network, distances, homeward, waiting, search: Search(place_limit) }
}

// Returns the next run's route from the yard and back, or none if it would sweep nothing.
pub fn Router.next_route(edit self) -> List<Choice>? {
  var route = List<Choice>(), place = @yard, range = @max_distance
  while @nearest_job(place, range) is some(Found { job, start, distance }) {
    for drive in path_to(start, @search.paths).edges { route.push(:drive(drive)) }

    route.push(:sweep(job.sweep))
    @waiting[start].retain(other => other.sweep != job.sweep)
    range -= distance + job.distance
    place = job.end
  }

  if route.is_empty() { return none }
  for drive in path_to(place, @homeward).edges.reversed() { route.push(:drive(drive)) }

  route
}

fn path_to(place: Place, paths: ShortestPaths) -> ShortestPath {
  paths.path(place) else panic("a route only goes where a search has been")
}

// Finds the nearest job that can be done on the way home, if `range` is all that's left to drive.
fn Router.nearest_job(edit self, from: Place, range: Int) -> Found? {
  var nearest: Found? = none

  // allow(slow-guard): there's only one start to test.
  @search.start([Step { to: from, cost: 0 }])
  while @search.next() is some((place, distance)) {
    if nearest is some(found) and distance > found.distance { break }

    if @waiting[place].first_where(job => job.to_finish <= range - distance) is some(job)
        and (nearest is none or nearest is some(found) and job.sweep < found.job.sweep) {
      nearest = Found { job, start: place, distance }
    }

    // No block is empty, so any other place that's this near has been reached already.
    if nearest is none { @search_onward(place, range - distance) }
  }

  nearest
}

// Leaves out the places from which home is out of range, since no job beyond them can be done.
fn Router.search_onward(edit self, place: Place, range: Int) {
  drives = @network.out_edges(place)
  for index, next in @network.successors(place) {
    step = Step { to: next, cost: @distances[drives[index]], edge: drives[index] }
    if @homeward.cost(next) is some(way_home) and way_home <= range - step.cost {
      _ = @search.relax(step)
    }
  }
}
