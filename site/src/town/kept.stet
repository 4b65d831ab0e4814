// What a change to the town's shape has to keep. Routes are proved against the town as it stands,
// so their proofs wouldn't notice a sign, a one-way, a closure or a forbidden turn that an edit had
// lost.
import ./geometry { Point }
import ./town { Block, Lane, Town }

spec fn has_same_rules(a: Block, b: Block) -> Bool {
  a.street == b.street
    and a.traffic == b.traffic
    and a.left_sign == b.left_sign
    and a.right_sign == b.right_sign
    and a.is_leafy == b.is_leafy
    and a.is_closed == b.is_closed
}

// Blocks may have been added or split, but all that was there still is. Only a town's first street
// may place the yard.
pub spec fn keeps_the_rest(before: Town, after: Town) -> Bool {
  keeps_blocks(before, after)
    and keeps_blocks_unbroken(before, after)
    and keeps_turns(before, after)
    and after.sweepers == before.sweepers
    and (after.yard == before.yard or (before.yard is none and before.blocks.is_empty()))
}

// A block still starts at the same corner, so its sides and its one-way mean what they did.
spec fn keeps_blocks(before: Town, after: Town) -> Bool {
  every id, was in before.blocks {
    after.blocks.get(id) is some(now)
      and has_same_rules(was, now)
      and now.line.from == was.line.from
  }
}

// Each block still leads from its start to its end, though perhaps in several pieces. That's so if,
// whichever other corners are fenced in with its start, a block with its rules leads out.
spec fn keeps_blocks_unbroken(before: Town, after: Town) -> Bool {
  every fenced: Set<Point> {
    every _, was in before.blocks {
      if leads_out(was, fenced) {
        any _, now in after.blocks { has_same_rules(was, now) and leads_out(now, fenced) }
      }
    }
  }
}

spec fn leads_out(block: Block, fenced: Set<Point>) -> Bool {
  fenced.has(block.line.from) and not fenced.has(block.line.to)
}

// No forbidden turn is lost or added. Each is at the same corner, between the same streets.
spec fn keeps_turns(before: Town, after: Town) -> Bool {
  after.forbidden_turns.size == before.forbidden_turns.size
    and every i, was in before.forbidden_turns {
      now = after.forbidden_turns[i]
      keeps_lane(before, was.from, after, now.from, :arriving)
        and keeps_lane(before, was.into, after, now.into, :leaving)
    }
}

type PartOfTurn = arriving | leaving

spec fn keeps_lane(before: Town, was: Lane, after: Town, now: Lane, part: PartOfTurn) -> Bool {
  block = before.blocks.get(was.block) else return true
  piece = after.blocks.get(now.block) else return false
  is_at_same_corner = if was.is_forward == (part == :arriving) {
    piece.line.to == block.line.to
  } else {
    piece.line.from == block.line.from
  }

  is_at_same_corner and has_same_rules(block, piece) and now.is_forward == was.is_forward
}

// Whatever was at `corner` is now at `to`, and nothing else has changed.
pub spec fn only_moves(before: Town, after: Town, corner: Point, to: Point) -> Bool {
  blocks_follow = every id, was in before.blocks {
    after.blocks.get(id) is some(now)
      and has_same_rules(was, now)
      and now.line.from == (if was.line.from == corner { to } else { was.line.from })
      and now.line.to == (if was.line.to == corner { to } else { was.line.to })
  }

  blocks_follow
    and after.blocks.size == before.blocks.size
    and after.yard == (if before.yard == corner { some(to) } else { before.yard })
    and after.forbidden_turns == before.forbidden_turns
    and after.pins == before.pins
    and after.sweepers == before.sweepers
}
