// Changes to several blocks of one street at once. The blocks may have been drawn in different
// directions, so they're given as lanes.
import ./town { Block, BlockId, Curb, Lane, Side, Town, Traffic }

// Each block of the same name that's joined to this one through others of that name. They point the
// way that it does, unless the street forks.
pub fn street_through(town: Town, block: BlockId) -> List<Lane> {
  street = town.block(block).street
  var lanes: List<Lane> = [Lane { block, is_forward: true }], followed = 0
  while followed < lanes.size {
    line = town.line_of(lanes[followed])
    for id in town.blocks_at(line.from) + town.blocks_at(line.to) {
      if lanes.any(lane => lane.block == id) or not town.block(id).is_on(street) { continue }
      next = town.block(id).line
      lanes.push(Lane { block: id, is_forward: next.from == line.to or next.to == line.from })
    }

    followed += 1
  }

  lanes
}

// Whether three or more of these meet at a corner, so that they have no one direction or side.
pub fn forks(town: Town, lanes: [Lane]) -> Bool {
  ends = lanes.flat_map(lane => [town.line_of(lane).from, town.line_of(lane).to])
  ends.any(corner => ends.count(end => end == corner) >= 3)
}

// The curb that's on this side of someone who's going along the lane.
pub fn curb_on(lane: Lane, hand: Side) -> Curb {
  Curb { block: lane.block, side: if (hand == :right) == lane.is_forward { :right } else { :left } }
}

pub fn set_traffic(edit town: Town, lane: Lane, traffic: Traffic) {
  town.block(lane.block).traffic = match traffic {
    :forward_only if not lane.is_forward => :backward_only
    :backward_only if not lane.is_forward => :forward_only
    else => traffic
  }
}

// Nothing else changes, so reopening a block gives back the very town that it was closed in.
pub fn set_closed(edit town: Town, block: BlockId, is_closed: Bool) {
  claim identical(town, Town { ..old town, blocks: town.blocks })
  claim town.blocks.keys() == (old town).blocks.keys()
  claim every id, was in (old town).blocks {
    town.blocks.get(id) == if id == block { Block { ..was, is_closed } } else { was }
  }

  town.block(block).is_closed = is_closed
}
