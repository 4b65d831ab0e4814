// Everything that the supervisor enters, and the traffic rules that follow from it.
import ./fleet { Fleet }
import ./geometry { Bend, Compass, Line, Point, right_of }
import ./pins { Pin }
import ./signs { Day, Hours, Sign }
import ./spelling { name_key }
import ./sweeper { Load, Sweeper }

// A leafy block fills the hopper this many times as fast as an ordinary one.
pub const leafy_factor = 3

pub type BlockId = Int

// Sides and directions are as seen along a block's line.
pub type Side = left | right
pub type Traffic = two_way | forward_only | backward_only

// A piece of a street between two corners. Blocks meet wherever their ends are at the same point.
// One that's closed for road works keeps its signs and other rules, for when it reopens.
pub data Block {
  street: Text,
  line: Line,
  traffic: Traffic = :two_way,
  left_sign: Sign? = none,
  right_sign: Sign? = none,
  is_leafy: Bool = false,
  is_closed: Bool = false,
} where line.from != line.to

pub data Curb { block: BlockId, side: Side }

// A block, as it's driven in one direction.
pub data Lane { block: BlockId, is_forward: Bool }
pub data Turn { from: Lane, into: Lane }

pub data Town {
  name: Text = "My town",
  blocks: Map<BlockId, Block> = Map(),
  forbidden_turns: List<Turn> = [],
  yard: Point? = none,
  sweepers: Fleet = [Sweeper {}],
  pins: List<Pin> = [],
}

pub fn Lane.reversed(self) -> Lane { Lane { block: @block, is_forward: not @is_forward } }

pub fn Block.is_on(self, street: Str) -> Bool { name_key(@street) == name_key(street) }

pub fn Block.sign(self, side: Side) -> Sign? {
  if side == :left { @left_sign } else { @right_sign }
}

pub fn Block.compass_side(self, side: Side) -> Compass {
  right_of(if side == :right { @line.heading() } else { @line.reversed().heading() })
}

// What it takes to sweep one side.
pub fn Block.load(self) -> Load {
  feet = @line.feet()
  Load { debris: if @is_leafy { feet * leafy_factor } else { feet }, water: feet }
}

table allows(traffic: Traffic, is_forward: Bool) -> Bool {
  :forward_only  | false => false
  :backward_only | true  => false
  _              | _     => true
}

pub fn Town.block(self, id: BlockId) -> edit Block {
  @blocks.get(id) else panic("no block has this id")
}

pub fn Town.line_of(self, lane: Lane) -> Line {
  claim if @blocks.get(lane.block) is some(block) {
    (from, to) = (block.line.from, block.line.to)
    (result.from, result.to) == if lane.is_forward { (from, to) } else { (to, from) }
  }

  line = @block(lane.block).line
  if lane.is_forward { line } else { line.reversed() }
}

// Whether a sweeper may drive this way, which road works or a one-way would stop.
pub fn Town.is_passable(self, lane: Lane) -> Bool {
  @blocks.get(lane.block) is some(block)
    and not block.is_closed
    and allows(block.traffic, lane.is_forward)
}

pub fn Town.has_road_works(self) -> Bool { @blocks.any((_, block) => block.is_closed) }

pub fn Town.passable_lanes(self) -> List<Lane> {
  forward = @blocks.keys().map(block => Lane { block, is_forward: true })
  forward.flat_map(lane => [lane, lane.reversed()]).filter(lane => @is_passable(lane))
}

pub fn Town.corners(self) -> List<Point> {
  var found = Set<Point>()
  for _, block in @blocks {
    found.add(block.line.from)
    found.add(block.line.to)
  }

  found.keys()
}

pub fn Town.blocks_at(self, corner: Point) -> List<BlockId> {
  var found = List<BlockId>()
  for id, block in @blocks {
    if block.line.has_end(corner) { found.push(id) }
  }

  found
}

// Whether a block runs from one of these corners to the other.
pub fn Town.links(self, a: Point, b: Point) -> Bool {
  @blocks.any(
    (_, block) => block.line == Line { from: a, to: b } or block.line == Line { from: b, to: a }
  )
}

// A corner whose other blocks are all closed counts as one.
fn Town.is_dead_end(self, lane: Lane) -> Bool {
  corner = @line_of(lane).to
  @blocks.all((id, block) => id == lane.block or block.is_closed or not block.line.has_end(corner))
}

// Whether any of the sweepers could make this turn if no sign forbade it.
pub fn Town.is_possible(self, turn: Turn) -> Bool {
  @can_be_made(turn, @sweepers.any(sweeper => sweeper.settings.can_u_turn))
}

fn Town.can_be_made(self, turn: Turn, can_u_turn: Bool) -> Bool {
  if @line_of(turn.from).to != @line_of(turn.into).from { return false }
  turn.into != turn.from.reversed() or can_u_turn or @is_dead_end(turn.from)
}

pub fn Town.is_allowed(self, turn: Turn, can_u_turn: Bool) -> Bool {
  @can_be_made(turn, can_u_turn) and not @forbidden_turns.has(turn)
}

// The turns that are possible at a corner, including those that are forbidden.
pub fn Town.turns_at(self, corner: Point) -> List<Turn> {
  lanes = @passable_lanes()
  leaving = lanes.filter(lane => @line_of(lane).from == corner)
  arriving = lanes.filter(lane => @line_of(lane).to == corner)
  arriving
    .flat_map(from => leaving.map(into => Turn { from, into }))
    .filter(turn => @is_possible(turn))
}

pub fn Town.bend_of(self, turn: Turn) -> Bend { @line_of(turn.from).bend_into(@line_of(turn.into)) }

// The sweeper keeps to the right, except on a one-way block, where it takes each side in turn.
pub fn Town.lane_beside(self, curb: Curb) -> Lane {
  is_forward = match @block(curb.block).traffic {
    :two_way => curb.side == :right
    :forward_only => true
    :backward_only => false
  }

  Lane { block: curb.block, is_forward }
}

pub fn Town.sign_at(self, curb: Curb) -> Sign? { (try @blocks.get(curb.block)).sign(curb.side) }

pub fn Town.post(edit self, curb: Curb, take sign: Sign?) {
  claim every other: Curb {
    @sign_at(other) == if other == curb { sign } else { (old self).sign_at(other) }
  }

  edit block = @block(curb.block)
  if curb.side == :left { block.left_sign = sign } else { block.right_sign = sign }
  pins.prune(edit self)
}

// A curb has to be swept on just those days for which it has hours.
pub fn Town.hours_at(self, curb: Curb, day: Day) -> Hours? {
  sign = try @sign_at(curb)
  if sign.days.has(day) { sign.hours } else { none }
}

pub fn Town.set_fleet(edit self, take sweepers: Fleet) {
  @sweepers = sweepers
  pins.prune(edit self)
}

pub fn Town.working_on(self, day: Day) -> List<Sweeper> {
  @sweepers.filter(sweeper => sweeper.works_on(day))
}

pub fn Town.pins_on(self, day: Day) -> List<Pin> { @pins.filter(pin => pin.day == day) }

pub fn curbs_of(block: BlockId) -> List<Curb> {
  [Curb { block, side: :left }, Curb { block, side: :right }]
}

pub fn Town.curbs(self) -> List<Curb> { @blocks.keys().flat_map(curbs_of) }

pub fn Town.curbs_due(self, day: Day) -> List<Curb> {
  claim every curb: Curb {
    result.count(it => it == curb) == if @hours_at(curb, day) is none { 0 } else { 1 }
  }

  var due = List<Curb>()
  for block, _ in @blocks {
    invariant every curb: Curb {
      is_listed = not _rest.has(curb.block) and @hours_at(curb, day) is not none
      due.count(it => it == curb) == if is_listed { 1 } else { 0 }
    }

    (left, right) = (Curb { block, side: :left }, Curb { block, side: :right })
    if @hours_at(left, day) is not none { due.push(left) }
    if @hours_at(right, day) is not none { due.push(right) }
  }

  due
}
