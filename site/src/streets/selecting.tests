import random
import ../town/scribbles { winding_town }

test "each block is chosen at its middle and each corner near it, however short" (seed: u32) {
  var rng = random.new(seed)
  town = winding_town(edit rng)
  for id, block in town.blocks {
    expect selection_at(town, block.line.point_at(0.5)) == :block(id)
    for line in [block.line, block.line.reversed()] {
      expect selection_at(town, line.point_at(25.0 / line.length())) == :corner(line.from)
    }
  }
}
