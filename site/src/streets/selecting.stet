// What's selected on the town's map.
import ../map/pointing
import ../store
import ../town/geometry { Point }
import ../town/streets { street_through }
import ../town/town { BlockId, Lane, Town }

pub type Selection = nothing | block(BlockId) | corner(Point)

var chosen = Selection.nothing

// Whether a change to the selected block is made to the rest of its street too.
pub var is_whole_street = false

// What was chosen may have been deleted since, or undone.
pub live selection: Selection = match @chosen {
  :block(id) if not store.town.blocks.has(id) => :nothing
  :corner(corner) if store.town.blocks_at(corner).is_empty() => :nothing
  else => @chosen
}

pub live lanes: List<Lane> = match @selection {
  :block(block) if @is_whole_street => street_through(store.town, block)
  :block(block) => [Lane { block, is_forward: true }]
  else => []
}

pub fn select(next: Selection) { (@chosen, @is_whole_street) = (next, false) }
pub fn set_whole_street(is_whole: Bool) { @is_whole_street = is_whole }

pub fn select_at(point: Point) { select(selection_at(store.town, point)) }

fn selection_at(town: Town, point: Point) -> Selection {
  match (pointing.corner_under(town, point), pointing.block_near(town, point)) {
    (some(corner), _) => :corner(corner)
    (_, some(id)) => :block(id)
    else => :nothing
  }
}
