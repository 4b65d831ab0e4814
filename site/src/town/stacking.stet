// Finds blocks that lie on one another, which would let a route past a one-way, a closure or a
// forbidden turn.
//
// Open refuses a town that has any, and so does loading a save. So nothing here may ever get
// stricter, or a town that's already saved would stop opening. A rule that's only for new edits
// belongs in ./clearance.
import ./geometry { Line, Point }
import ./town { BlockId, Town }

// A block lies along another if both its ends are this near it.
const along_feet = 25

// Two blocks overlap in part if each has an end this near the other. That allows for rounding and
// no more, since saved towns can have blocks that are side by side and 3 feet apart.
const overlap_feet = 2

pub spec fn has_no_stacked_blocks(town: Town) -> Bool {
  every id, block in town.blocks {
    every other_id, other in town.blocks {
      id == other_id
        or not (lies_along(block.line, other.line) or overlaps_in_part(block.line, other.line))
    }
  }
}

// The blocks that lie on another, or under one, for all or part of their length.
pub fn stacked_blocks(town: Town) -> List<BlockId> {
  claim result.is_empty() == has_no_stacked_blocks(town)

  town.blocks.keys().filter(id => {
    line = town.block(id).line
    town.blocks.any((other_id, other) => other_id != id and are_stacked(line, other.line))
  })
}

fn are_stacked(a: Line, b: Line) -> Bool {
  lies_along(a, b) or lies_along(b, a) or overlaps_in_part(a, b)
}

// Whether all of the line is on the longer one. Saved towns passed this with the rounded distance,
// so the exact one could refuse some that are right at the limit.
pub fn lies_along(line: Line, longer: Line) -> Bool {
  could_reach(longer, line.from)
    and longer.rounded_distance_to(line.from) <= leeway(along_feet, line)
    and longer.rounded_distance_to(line.to) <= leeway(along_feet, line)
}

// Whether each line ends on the other, so that they share the stretch between those two ends.
fn overlaps_in_part(a: Line, b: Line) -> Bool {
  overlaps_from(a.from, a, b) or overlaps_from(a.to, a, b)
}

// This takes the exact distance, since rounding would use up much of so small a limit.
fn overlaps_from(end: Point, a: Line, b: Line) -> Bool {
  could_reach(b, end) and not a.shares_end(b) and [b.from, b.to].any(other_end => {
    apart = max(b.exact_distance_to(end), a.exact_distance_to(other_end))
    apart <= leeway(overlap_feet, Line { from: end, to: other_end })
  })
}

// Lines that part by more than a foot in ten are a fork, so a short stretch gets less than the
// limit.
fn leeway(limit: Int, stretch: Line) -> F64 { min(F64(limit), stretch.length() / 10.0) }

// Each edit compares every pair of blocks, and this rules out nearly all of them without measuring.
fn could_reach(line: Line, point: Point) -> Bool {
  is_about_between(point.x, line.from.x, line.to.x)
    and is_about_between(point.y, line.from.y, line.to.y)
}

fn is_about_between(at: Int, a: Int, b: Int) -> Bool {
  min(a, b) - along_feet <= at <= max(a, b) + along_feet
}
