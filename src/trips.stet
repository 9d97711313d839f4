// Groups overdue curb into return trips, by distance along the streets.

import graph { Network, UnionFind }
import ./places { JunctionId, StreetId }
import ./street { Section, Street }

pub data TripOptions {
  // Stretches share a trip if they're at most this many centimeters apart along the streets.
  // Crossing to the opposite curb counts as no distance.
  max_gap: Int,
  // A trip is worthwhile if it has at least this many centimeters of overdue curb.
  min_length: Int,
}

pub data Trip {
  // These are in order of street, side and distance, which isn't an order to drive them in.
  sections: List<Section>,
  // Their total length, in centimeters.
  length: Int,
}

// Returns the worthwhile trips, the longest first.
pub fn plan_trips(
  overdue: [Section],
  streets: Map<StreetId, Street>,
  options: TripOptions,
) -> List<Trip> {
  labels = RoadGraph.of(overdue, streets).group_sections(options.max_gap)
  var trips = Map<Size, Trip>()
  for index, section in overdue {
    edit trip = trips.get_or_insert(labels[index], Trip { sections: [], length: 0 })
    trip.sections.push(section)
    trip.length += section.stretch.to - section.stretch.from
  }

  var worthwhile = trips.values()
  worthwhile.retain(trip => trip.length >= options.min_length)
  worthwhile.sort_by(trip => -trip.length)
  worthwhile
}

// The first nodes are the overdue sections, and the rest are junctions.
type RoadGraph {
  section_count: Size,
  junction_nodes: Map<JunctionId, Size> = Map(),
  edges: List<(Int, Int)> = [],
  distances: List<u32> = [],
}

// Where a node lies along one street.
data Stop { node: Size, from: Int, to: Int }

fn RoadGraph.of(overdue: [Section], streets: Map<StreetId, Street>) -> RoadGraph {
  var roads = RoadGraph { section_count: overdue.size }
  var stops = Map<StreetId, List<Stop>>()
  for id, street in streets {
    stops[id] = street.junctions().map(crossing => {
      Stop { node: roads.junction_node(crossing.junction), from: crossing.at, to: crossing.at }
    })
  }

  for node, Section { stretch, .. } in overdue {
    stops[stretch.street].push(Stop { node, from: stretch.from, to: stretch.to })
  }

  for _, along_street in stops { roads.connect(along_street.sorted_by(stop => stop.from)) }

  roads
}

fn RoadGraph.node_count(self) -> Size { @section_count + @junction_nodes.size }

fn RoadGraph.junction_node(edit self, junction: JunctionId) -> Size {
  @junction_nodes.get_or_insert(junction, @node_count())
}

// Links each of a street's stops, in order, to the earlier one that reaches farthest.
fn RoadGraph.connect(edit self, stops: [Stop]) {
  var farthest = stops[0]
  for stop in stops[1..] {
    @edges.push((farthest.node, stop.node))
    @distances.push(u32(max(stop.from - farthest.to, 0)))
    if stop.to > farthest.to { farthest = stop }
  }
}

// Gives two sections the same label if a chain of gaps of at most `max_gap` connects them.
//
// One search finds each node's nearest section. Wherever an edge joins nodes with different ones,
// there's a path between those two, and such paths are enough to connect all that are near.
fn RoadGraph.group_sections(self, max_gap: Int) -> List<Size> {
  network = Network.undirected(@node_count(), @edges) else panic("each edge joins two nodes")
  paths = network.shortest_paths(List.filled_by(@section_count, node => Int(node)), @distances)
  nearest = paths.starts()

  var groups = UnionFind.new()
  for edge, (a, b) in @edges {
    // A part of the map that has nothing overdue isn't reached.
    (some(section_a), some(section_b)) = (nearest[a], nearest[b]) else continue
    (some(to_a), some(to_b)) = (paths.cost(a), paths.cost(b)) else panic("both were reached")
    if to_a + @distances[edge] + to_b <= max_gap { _ = groups.union(section_a, section_b) }
  }

  groups.labels(@section_count)
}
