// Groups overdue curb into return trips, by distance along the streets.

import graph { Network, UnionFind }
import ./places { JunctionId, Side, StreetId }
import ./street { Section, Street, times_listed }

pub data TripOptions {
  // Stretches share a trip if they're at most this many centimeters apart along the streets.
  // Crossing to the opposite curb counts as no distance.
  max_gap: Int,
  // A trip is worthwhile if it has at least this many centimeters of overdue curb.
  min_length: Int,
}

pub data Trip {
  // These are in order of street, side and distance, which isn't an order to drive them in.
  sections: List<Section>,
  // Their total length, in centimeters.
  length: Int,
}

pub spec fn Trip.adds_up(self) -> Bool {
  @length == @sections.sum(section => section.stretch.to - section.stretch.from)
}

// How many of the trips' sections include a centimeter.
pub spec fn times_visited(trips: [Trip], id: StreetId, side: Side, at: Int) -> Int {
  trips.sum(trip => times_listed(trip.sections, id, side, at))
}

// Returns the worthwhile trips, the longest first.
pub fn plan_trips(
  overdue: [Section],
  streets: Map<StreetId, Street>,
  options: TripOptions,
) -> List<Trip> {
  claim every trip in result {
    trip.adds_up()
      and trip.length >= options.min_length
      and every section in trip.sections { overdue.has(section) }
  }

  claim every id: StreetId, side: Side, at: Int {
    times_visited(result, id, side, at) <= times_listed(overdue, id, side, at)
  }

  claim every id: StreetId, side: Side, at: Int {
    if options.min_length == 0
        and every section in overdue { section.stretch.from <= section.stretch.to } {
      times_visited(result, id, side, at) == times_listed(overdue, id, side, at)
    }
  }

  labels = RoadGraph.of(overdue, streets).group_sections(options.max_gap)
  var worthwhile = grouped(overdue, labels)
  worthwhile.retain(trip => trip.length >= options.min_length)
  worthwhile.sort_by(trip => -trip.length)
  worthwhile
}

// Makes a trip of the sections that have each label.
fn grouped(sections: [Section], labels: [Size]) -> List<Trip> {
  claim every trip in result {
    trip.adds_up() and every section in trip.sections { sections.has(section) }
  }

  claim every id: StreetId, side: Side, at: Int {
    times_visited(result, id, side, at) == times_listed(sections, id, side, at)
  }

  var trips = Map<Size, Trip>()
  for index, section in sections {
    invariant every _, trip in trips {
      trip.adds_up() and every member in trip.sections { sections.has(member) }
    }

    invariant every id: StreetId, side: Side, at: Int {
      times_visited(trips.values(), id, side, at) == times_listed(sections[..index], id, side, at)
    }

    edit trip = trips.get_or_insert(labels[index], Trip { sections: [], length: 0 })
    trip.sections.push(section)
    trip.length += section.stretch.to - section.stretch.from
  }

  trips.values()
}

// The first nodes are the overdue sections, and the rest are junctions.
type RoadGraph {
  section_count: Size,
  junction_nodes: Map<JunctionId, Size> = Map(),
  edges: List<(Int, Int)> = [],
  distances: List<u32> = [],
}

// Where a node lies along one street.
data Stop { node: Size, from: Int, to: Int }

fn RoadGraph.of(overdue: [Section], streets: Map<StreetId, Street>) -> RoadGraph {
  var roads = RoadGraph { section_count: overdue.size }
  var stops = Map<StreetId, List<Stop>>()
  for id, street in streets {
    stops[id] = street.junctions().map(crossing => {
      Stop { node: roads.junction_node(crossing.junction), from: crossing.at, to: crossing.at }
    })
  }

  for node, Section { stretch, .. } in overdue {
    stops[stretch.street].push(Stop { node, from: stretch.from, to: stretch.to })
  }

  for _, along_street in stops { roads.connect(along_street.sorted_by(stop => stop.from)) }

  roads
}

fn RoadGraph.node_count(self) -> Size { @section_count + @junction_nodes.size }

fn RoadGraph.junction_node(edit self, junction: JunctionId) -> Size {
  @junction_nodes.get_or_insert(junction, @node_count())
}

// Links each of a street's stops, in order, to the earlier one that reaches farthest.
fn RoadGraph.connect(edit self, stops: [Stop]) {
  var farthest = stops[0]
  for stop in stops[1..] {
    @edges.push((farthest.node, stop.node))
    @distances.push(u32(max(stop.from - farthest.to, 0)))
    if stop.to > farthest.to { farthest = stop }
  }
}

// Gives two sections the same label if a chain of gaps of at most `max_gap` connects them.
//
// One search finds each node's nearest section. Wherever an edge joins nodes with different ones,
// there's a path between those two, and such paths are enough to connect all that are near.
fn RoadGraph.group_sections(self, max_gap: Int) -> List<Size> {
  network = Network.undirected(@node_count(), @edges) else panic("each edge joins two nodes")
  paths = network.shortest_paths(List.filled_by(@section_count, node => Int(node)), @distances)
  nearest = paths.starts()

  var groups = UnionFind.new()
  for edge, (a, b) in @edges {
    // A part of the map that has nothing overdue isn't reached.
    (some(section_a), some(section_b)) = (nearest[a], nearest[b]) else continue
    (some(to_a), some(to_b)) = (paths.cost(a), paths.cost(b)) else panic("both were reached")
    if to_a + @distances[edge] + to_b <= max_gap { _ = groups.union(section_a, section_b) }
  }

  groups.labels(@section_count)
}
