// Changes to several blocks of one street at once. The blocks may have been drawn in different
// directions, so they're given as lanes that all point the same way.
import ./town { Block, BlockId, Curb, Lane, Side, Town, Traffic, Turn }

// The blocks of the same name that continue this one at either end, pointing the way that it does.
pub fn street_through(town: Town, block: BlockId) -> List<Lane> {
  first = Lane { block, is_forward: true }
  var behind: List<Lane> = [first.reversed()]
  follow(town, edit behind)

  var lanes = behind.reversed().map(lane => lane.reversed())
  follow(town, edit lanes)
  lanes
}

fn follow(town: Town, edit lanes: List<Lane>) {
  while lanes.last() is some(last) {
    (corner, street) = (town.line_of(last).to, town.block(last.block).street)
    block = town.blocks_at(corner).first_where(id => {
      town.block(id).is_on(street) and not lanes.any(lane => lane.block == id)
    }) else return

    lanes.push(Lane { block, is_forward: town.block(block).line.from == corner })
  }
}

// The curb that's on this side of someone who's going along the lane.
pub fn curb_on(lane: Lane, hand: Side) -> Curb {
  Curb { block: lane.block, side: if (hand == :right) == lane.is_forward { :right } else { :left } }
}

pub fn set_traffic(edit town: Town, lane: Lane, traffic: Traffic) {
  town.block(lane.block).traffic = match traffic {
    :forward_only if not lane.is_forward => :backward_only
    :backward_only if not lane.is_forward => :forward_only
    else => traffic
  }
}

// Nothing else changes, so reopening a block gives back the very town that it was closed in.
pub fn set_closed(edit town: Town, block: BlockId, is_closed: Bool) {
  claim identical(town, Town { ..old town, blocks: town.blocks })
  claim town.blocks.keys() == (old town).blocks.keys()
  claim every id, was in (old town).blocks {
    town.blocks.get(id) == if id == block { Block { ..was, is_closed } } else { was }
  }

  town.block(block).is_closed = is_closed
}
