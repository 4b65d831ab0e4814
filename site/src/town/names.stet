// What places in the town are called.
import ./geometry { Point }
import ./town { BlockId, Curb, Town }

// What a driver on this block would call one of its corners, which is by the street that crosses
// it.
pub fn end_name(town: Town, id: BlockId, corner: Point) -> Text {
  block = town.block(id)
  arriving = block.line.toward(corner)
  others = town.blocks_at(corner).filter(other => town.block(other).street != block.street)
  crossing = others.first_where(other => {
    arriving.bend_into(town.block(other).line.toward(corner).reversed()) != :straight
  })

  if (crossing else others.first()) is some(other) { return town.block(other).street }
  if corner == town.yard { return "the yard" }
  if town.blocks_at(corner).size == 1 { "the dead end" } else { "the bend" }
}

// The ends of a block, such as "1st Ave to 2nd Ave".
pub fn block_span(town: Town, id: BlockId) -> Text {
  line = town.block(id).line
  "{end_name(town, id, line.from)} to {end_name(town, id, line.to)}"
}

pub fn curb_name(town: Town, curb: Curb) -> Text {
  block = town.block(curb.block)
  "{block.street}, {block.compass_side(curb.side).name} side, {block_span(town, curb.block)}"
}
