// Cuts the streets into blocks, and lists the ways to drive and to sweep those.

import graph { UnionFind }
import ./places { JunctionId, Side, StreetId, Stretch }
import ./street { Crossing, Section, Street, times_listed }
import ./traffic { Traffic }

// Where blocks meet. Junctions at the same point of a street are one place.
pub type Place = Size

// One drive through a whole block.
pub data Leg {
  street: StreetId,
  // These are distances along the street, so the first is the greater on a drive toward its start.
  enters_at: Int,
  leaves_at: Int,
  // The overdue stretches that it sweeps, in the order met. They're all on one side.
  sections: List<Section> = [],
}

pub fn Leg.distance(self) -> Int { (@leaves_at - @enters_at).abs() }

// A block and a direction, as a street and the distances at which a leg enters and leaves it.
pub type Course = (StreetId, Int, Int)

pub fn Leg.course(self) -> Course { (@street, @enters_at, @leaves_at) }

// How many centimeters of curb it sweeps.
pub fn Leg.length(self) -> Int {
  @sections.sum(section => section.stretch.to - section.stretch.from)
}

// Whether it's one whole block, goes with the traffic, and only sweeps curb that it can reach.
pub spec fn Leg.can_be_driven(self, streets: Map<StreetId, Street>) -> Bool {
  street = streets.get(@street) else return false
  (low, high) = (min(@enters_at, @leaves_at), max(@enters_at, @leaves_at))
  on_its_right: Side = if @enters_at < @leaves_at { :right } else { :left }
  street.has_block(low, high)
    and street.traffic.allows(@enters_at, @leaves_at)
    and every section in @sections {
      section.stretch.street == @street
        and low <= section.stretch.from < section.stretch.to <= high
        and (section.stretch.side == on_its_right or street.traffic is not :two_way)
        and every other in @sections { other.stretch.side == section.stretch.side }
    }
}

pub spec fn Leg.is_sound(self, streets: Map<StreetId, Street>) -> Bool {
  @can_be_driven(streets) and every section in @sections { section.is_true_of(streets) }
}

// A leg, and the places at which it starts and ends.
pub data Move { leg: Leg, start: Place, end: Place }

// How many of the moves' sections include a centimeter.
pub spec fn times_swept(moves: [Move], id: StreetId, side: Side, at: Int) -> Int {
  moves.sum(move => times_listed(move.leg.sections, id, side, at))
}

// The part of a street between neighboring junctions. It's at the place `start` at `from`.
data Block { street: StreetId, traffic: Traffic, from: Size, to: Size, start: Place, end: Place }

spec fn Block.lies_on(self, street: Street) -> Bool {
  street.has_block(@from, @to) and @traffic == street.traffic
}

// Whether they're blocks of that street, and run end to end from its start.
spec fn are_blocks_of(blocks: [Block], id: StreetId, street: Street) -> Bool {
  every index, block in blocks {
    block.street == id
      and block.lies_on(street)
      and block.from == if index == 0 { 0 } else { blocks[index - 1].to }
  }
}

fn Block.forward(self) -> Move {
  Move { leg: Leg { street: @street, enters_at: @from, leaves_at: @to }, start: @start, end: @end }
}

fn Block.backward(self) -> Move {
  Move { leg: Leg { street: @street, enters_at: @to, leaves_at: @from }, start: @end, end: @start }
}

// Returns the drive on which a sweeper can reach one side.
fn Block.drive_along(self, side: Side) -> Move {
  match @traffic {
    :two_way => if side is :right { @forward() } else { @backward() }
    :start_to_end => @forward()
    :end_to_start => @backward()
  }
}

// Streets are in order of id, so that no answer depends on the order that they were added in.
pub type BlockMap {
  places: Map<JunctionId, Place>,
  blocks: Map<StreetId, List<Block>>,
  pub readonly streets: ProofOnly<Map<StreetId, Street>>,
}
  claim every id, blocks in @blocks {
    @streets.get(id) is some(street) and are_blocks_of(blocks, id, street)
  }

pub fn BlockMap.of(streets: Map<StreetId, Street>) -> BlockMap {
  claim identical(result.streets, streets)
  claim every junction: JunctionId {
    (result.place_of(junction) is not none)
      == any _, street in streets { street.has_junction(junction) }
  }

  ids = streets.keys().sorted()
  junctions = ids.map(id => junctions_in_order(streets[id]))
  places = number_places(junctions)
  prove every junction: JunctionId {
    every index, id in ids {
      if streets[id].has_junction(junction) { places.has(junction) }
    }
  } by {
    prove if streets[id].has_junction(junction) {
      any crossing in junctions[index] { crossing.junction == junction }
    }
  }

  var blocks = Map<StreetId, List<Block>>()
  for id in ids { blocks[id] = blocks_of(id, streets[id], places) }

  BlockMap { places, blocks, streets: proof_only(streets) }
}

fn junctions_in_order(street: Street) -> List<Crossing> {
  claim every junction: JunctionId {
    street.has_junction(junction) == any crossing in result { crossing.junction == junction }
  }

  street.junctions().sorted_by(crossing => (crossing.at, crossing.junction))
}

// Takes the junctions of each street, in order along it.
fn number_places(streets: [List<Crossing>]) -> Map<JunctionId, Place> {
  claim every junction: JunctionId {
    result.has(junction) == any crossings in streets {
      any crossing in crossings { crossing.junction == junction }
    }
  }

  var numbers = Map<JunctionId, Place>(), same_place = UnionFind.new()
  for crossings in streets {
    for index, crossing in crossings {
      number: Place = numbers.get_or_insert(crossing.junction, numbers.size)
      if crossings.get(index - 1) is some(previous) and previous.at == crossing.at {
        _ = same_place.union(numbers[previous.junction], number)
      }
    }
  }

  for _, edit number in numbers { number = same_place.find(number) }

  numbers
}

fn blocks_of(id: StreetId, street: Street, places: Map<JunctionId, Place>) -> List<Block> {
  claim are_blocks_of(result, id, street)

  crossings = junctions_in_order(street)
  var blocks = List<Block>()
  for index in 1..crossings.size {
    invariant are_blocks_of(blocks, id, street)
    invariant crossings[index - 1].at == (blocks.last()?.to else 0)

    (near, far) = (crossings[index - 1], crossings[index])
    if near.at == far.at { continue }

    (start, end) = (places[near.junction], places[far.junction])
    blocks.push(Block {
      street: id,
      traffic: street.traffic,
      from: near.at,
      to: far.at,
      start,
      end,
    })
  }

  blocks
}

// Every place has a number below this.
pub fn BlockMap.place_limit(self) -> Size { @places.size }

pub fn BlockMap.place_of(self, junction: JunctionId) -> Place? { @places.get(junction) }

// Lists each way that a block can be driven without sweeping it.
pub fn BlockMap.drives(self) -> List<Move> {
  claim every drive in result {
    drive.leg.sections.is_empty() and drive.leg.is_sound(@streets)
  }

  var drives = List<Move>()
  for _, blocks in @blocks {
    for block in blocks {
      if block.traffic is not :end_to_start { drives.push(block.forward()) }
      if block.traffic is not :start_to_end { drives.push(block.backward()) }
    }
  }

  drives
}

// Returns a move for each block side that the sections touch, which sweeps its part of them. Both
// lists are in order of street, side and distance.
pub fn BlockMap.sweeps(self, sections: [Section]) -> List<Move> {
  proved require every section in sections { section.is_true_of(@streets) }
  claim every sweep in result { sweep.leg.is_sound(@streets) }
  claim every id: StreetId, side: Side, at: Int {
    times_swept(result, id, side, at) == times_listed(sections, id, side, at)
  }

  pieces = @pieces(sections)
  var by_side = Map<Stretch, Move>()
  for index, Piece { block, section } in pieces {
    invariant every block_side, sweep in by_side {
      sweep.leg.is_sound(@streets) and sweep.leg.is_along(block_side, @streets)
    }

    invariant every id: StreetId, side: Side, at: Int {
      times_swept(by_side.values(), id, side, at) == times_cut(pieces[..index], id, side, at)
    }

    block_side = Stretch { ..section.stretch, from: block.from, to: block.to }
    edit sweep = by_side.get_or_insert(block_side, block.drive_along(block_side.side))
    sweep.leg.sections.push(section)
  }

  var sweeps = by_side.values()
  for edit sweep in sweeps {
    // Putting a leg's sections in the order met loses none of them.
    invariant every id: StreetId, side: Side, at: Int {
      times_swept(sweeps, id, side, at) == times_listed(sections, id, side, at)
    }

    if sweep.leg.enters_at > sweep.leg.leaves_at { sweep.leg.sections.reverse() }
  }

  sweeps
}

// Whether it's the drive for that side of a block.
spec fn Leg.is_along(self, curb: Stretch, streets: Map<StreetId, Street>) -> Bool {
  @street == curb.street
    and min(@enters_at, @leaves_at) == curb.from
    and max(@enters_at, @leaves_at) == curb.to
    and (streets.get(@street)?.traffic != :two_way
      or (curb.side is :right) == (@enters_at < @leaves_at))
    and every section in @sections { section.stretch.side == curb.side }
}

// A section that lies inside one block.
data Piece { block: Block, section: Section }

spec fn Piece.is_sound(self, streets: Map<StreetId, Street>) -> Bool {
  Stretch { street, from, to, .. } = @section.stretch
  @section.is_true_of(streets)
    and @block.street == street
    and @block.lies_on(streets[street])
    and @block.from <= from < to <= @block.to
}

spec fn times_cut(pieces: [Piece], id: StreetId, side: Side, at: Int) -> Int {
  pieces.count(piece => piece.section.stretch.covers(id, side, at))
}

// Cuts the sections at the ends of blocks.
fn BlockMap.pieces(self, sections: [Section]) -> List<Piece> {
  proved require every section in sections { section.is_true_of(@streets) }
  claim every piece in result { piece.is_sound(@streets) }
  claim every id: StreetId, side: Side, at: Int {
    times_cut(result, id, side, at) == times_listed(sections, id, side, at)
  }

  var pieces = List<Piece>()
  for index, Section { stretch, status } in sections {
    var from = stretch.from
    while from < stretch.to {
      invariant stretch.from <= from <= stretch.to
      invariant every id: StreetId, side: Side, at: Int {
        times_cut(pieces, id, side, at)
          == times_listed(sections[..index], id, side, at)
            + Int(Stretch { ..stretch, to: from }.covers(id, side, at))
      }

      block = @block_at(stretch.street, from)
      to = min(block.to, stretch.to)
      pieces.push(Piece {
        block,
        section: Section { stretch: Stretch { ..stretch, from, to }, status },
      })

      from = to
    }
  }

  pieces
}

// Returns the block that has the centimeter that begins at `at`.
fn BlockMap.block_at(self, street: StreetId, at: Size) -> Block {
  claim result.street == street and result.from <= at < result.to
  claim @streets.get(street) is some(whole) and result.lies_on(whole)

  blocks = @blocks[street]
  blocks[blocks.partition_point(block => block.to <= at)]
}
