// Steps that the tests of planning share.
import ../town/fixtures { left, right }
import ../town/town { BlockId }
import ./problem { Stop }

// Sweeps each block's right side and then its left, as a sweeper does along a dead end.
pub fn out_and_back(blocks: [BlockId]) -> List<Stop> {
  blocks.flat_map(id => [Stop.curb(right(id)), Stop.curb(left(id))])
}
