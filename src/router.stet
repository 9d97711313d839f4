// Chooses which block sides each run sweeps, and the ways between them.

import graph { Network, Search, ShortestPath, ShortestPaths, Step }
import ./blocks { Move, Place }

// One move of a route, as a position in the drives or the sweeps that the Router was given.
pub type Choice = drive(Size) | sweep(Size)

// A sweep that a route could do by itself, within the limit.
data Job {
  sweep: Size,
  start: Place,
  end: Place,
  distance: Int,
  // The distance from the yard to its start, and from there through its block and home.
  from_yard: Int,
  to_finish: Int,
}

fn Job.round_trip(self) -> Int { @from_yard + @to_finish }

// A job, and how far away it starts.
data Found { job: Job, distance: Int }

pub type Router {
  max_distance: Int,
  // Its nodes are the places, and its edges are the drives.
  network: Network,
  distances: List<u32>,
  // The shortest ways from the yard to each place, and back. A homeward path is listed backward.
  outward: ShortestPaths,
  homeward: ShortestPaths,
  // The jobs that start at each place, in the order of their sweeps.
  jobs_at: List<List<Job>>,
  // These save each route from searching all that earlier ones have swept. The least is last.
  by_nearness: List<Job>,
  by_round_trip: List<Job>,
  // Whether a route has each sweep.
  is_taken: List<Bool>,
  search: Search,
}

// Of sweeps that are equally near, a route takes the one that's first in the list.
pub fn Router.new(
  place_limit: Size,
  drives: [Move],
  sweeps: [Move],
  yard: Place,
  max_distance: Int,
) -> Router {
  edges = drives.map(drive => (Int(drive.start), Int(drive.end)))
  network = Network.from_edges(place_limit, edges) else panic("each drive joins two places")
  distances = drives.map(drive => u32(drive.leg.distance()))
  outward = paths_from(yard, network, distances)
  homeward = paths_from(yard, network.reversed(), distances)

  var jobs = List<Job>(), jobs_at = List.filled(place_limit, List<Job>())
  for sweep, Move { leg, start, end } in sweeps {
    (some(from_yard), some(way_home)) = (outward.cost(start), homeward.cost(end)) else continue
    distance = leg.distance()
    job = Job { sweep, start, end, distance, from_yard, to_finish: distance + way_home }
    if job.round_trip() > max_distance { continue }

    jobs.push(job)
    jobs_at[start].push(job)
  }

  Router {
    max_distance,
    network,
    distances,
    outward,
    homeward,
    jobs_at,
    by_nearness: jobs.sorted_by(job => (-job.from_yard, -job.sweep)),
    by_round_trip: jobs.sorted_by(job => -job.round_trip()),
    is_taken: List.filled(sweeps.size, false),
    search: Search(place_limit),
  }
}

fn paths_from(yard: Place, network: Network, distances: [u32]) -> ShortestPaths {
  // allow(slow-guard): there's only one start to test.
  network.shortest_paths([yard], distances)
}

// Returns the next run's route from the yard and back, or none if it would sweep nothing.
pub fn Router.next_route(edit self) -> List<Choice>? {
  var job = try last_untaken(edit @by_nearness, @is_taken)
  var way = path_to(job.start, @outward), route = List<Choice>(), range = @max_distance
  loop {
    for drive in way.edges { route.push(:drive(drive)) }

    route.push(:sweep(job.sweep))
    @is_taken[job.sweep] = true
    range -= way.cost + job.distance
    job = @nearest_job(job.end, range) else break
    way = path_to(job.start, @search.paths)
  }

  for drive in path_to(job.end, @homeward).edges.reversed() { route.push(:drive(drive)) }

  route
}

// Drops the taken jobs from the end of the list.
fn last_untaken(edit jobs: List<Job>, is_taken: [Bool]) -> Job? {
  while jobs.last() is some(last) and is_taken[last.sweep] { _ = jobs.pop() }
  jobs.last()
}

fn path_to(place: Place, paths: ShortestPaths) -> ShortestPath {
  paths.path(place) else panic("a route only goes where a search has been")
}

// Finds the nearest job that can be done on the way home, if `range` is all that's left to drive.
fn Router.nearest_job(edit self, from: Place, range: Int) -> Job? {
  least_round_trip = (try last_untaken(edit @by_round_trip, @is_taken)).round_trip()
  var nearest: Found? = none

  // allow(slow-guard): there's only one start to test.
  @search.start([Step { to: from, cost: 0 }])
  while @search.next() is some((place, distance)) {
    if nearest is some(found) and distance > found.distance { break }

    // If a job could be done from here, then coming here from the yard would make a round trip of
    // it.
    from_yard = @outward.cost(place) else panic("the route came from the yard")
    if range - distance < least_round_trip - from_yard { continue }

    if @first_job_at(place, range - distance) is some(job)
        and (nearest is none or nearest is some(found) and job.sweep < found.job.sweep) {
      nearest = Found { job, distance }
    }

    // No block is empty, so any other place that's this near has been reached already.
    if nearest is none { @search_onward(place, range - distance) }
  }

  nearest?.job
}

fn Router.first_job_at(self, place: Place, range: Int) -> Job? {
  @jobs_at[place].first_where(job => not @is_taken[job.sweep] and job.to_finish <= range)
}

// Leaves out the places from which home is out of range, since no job beyond them can be done.
fn Router.search_onward(edit self, place: Place, range: Int) {
  drives = @network.out_edges(place)
  for index, next in @network.successors(place) {
    step = Step { to: next, cost: @distances[drives[index]], edge: drives[index] }
    if @homeward.cost(next) is some(way_home) and way_home <= range - step.cost {
      _ = @search.relax(step)
    }
  }
}
