// What places in the town are called.
import ./geometry { Line, Point, right_of }
import ./spelling { name_key }
import ./town { BlockId, Curb, Lane, Town, Turn, curbs_of }

// The streets that these blocks are on, each named once.
pub fn street_names(town: Town, blocks: [BlockId]) -> List<Text> {
  var seen = Set<Text>()
  blocks.map(id => town.block(id).street).filter(street => seen.add(name_key(street)))
}

// A line that carries straight on from a street takes its name. Any other gets a number.
pub fn name_for_new_street(town: Town, line: Line) -> Text {
  for id in town.blocks_at(line.from) {
    block = town.block(id)
    if block.line.toward(line.from).bend_into(line) == :straight { return block.street }
  }

  kind = if line.heading() is :north | :south { "Avenue" } else { "Street" }
  taken = Set.of(town.blocks.map((_, block) => name_key(block.street)))
  var number = 1
  while taken.has(name_key("{kind} {number}")) { number += 1 }
  "{kind} {number}"
}

pub type Landmark = street(Text) | yard | dead_end | fork | bend

pub fn Landmark.label(self) -> Text {
  match self {
    :street(name) => name
    :yard => "the yard"
    :dead_end => "the dead end"
    :fork => "the fork"
    :bend => "the bend"
  }
}

pub fn Landmark.is_at(self, town: Town, corner: Point) -> Bool {
  streets = town.blocks_at(corner).map(id => name_key(town.block(id).street))
  is_one_street = streets.all(street => street == streets[0])
  match self {
    :street(name) => streets.has(name_key(name))
    :yard => corner == town.yard
    :dead_end => streets.size == 1
    :fork => is_one_street and streets.size > 2
    :bend => is_one_street and streets.size == 2
  }
}

// How a driver on this block would know one of its corners, which is by the street that crosses it.
pub fn landmark_at(town: Town, id: BlockId, corner: Point) -> Landmark {
  (block, meeting) = (town.block(id), town.blocks_at(corner))
  arriving = block.line.toward(corner)
  others = meeting.filter(other => not town.block(other).is_on(block.street))
  crossing = others.first_where(other => {
    arriving.bend_into(town.block(other).line.toward(corner).reversed()) != :straight
  })

  if (crossing else others.first()) is some(other) { return :street(town.block(other).street) }
  if corner == town.yard { return :yard }
  match meeting.size {
    1 => :dead_end
    2 => :bend
    else => :fork
  }
}

// Which fork a lane is, among the ways out of its corner that have its name and that `look_alike`.
// Those that aren't passable count too. Returns none if there's no other.
// `left` and `right` are the words for its two sides.
pub fn fork_name(
  town: Town,
  lane: Lane,
  look_alike: fn(Line) -> Bool,
  left: Str = "left",
  right: Str = "right",
) -> Text? {
  line = town.line_of(lane)
  others = town.blocks_at(line.from)
    .filter(id => id != lane.block and town.block(id).is_on(town.block(lane.block).street))
    .map(id => town.block(id).line.toward(line.from).reversed())
    .filter(way => look_alike(way))

  if others.is_empty() { return none }
  match others.count(way => way.has_on_right(line.to)) {
    0 => "{left} fork"
    on_left if on_left < others.size => "{ordinal_text(on_left + 1)} fork from the {left}"
    else => "{right} fork"
  }
}

pub fn fork_of(town: Town, turn: Turn) -> Text? {
  fork_name(town, turn.into, way => town.line_of(turn.from).could_bend(way, town.bend_of(turn)))
}

pub fn with_fork(words: Str, fork: Text?) -> Text {
  if fork is some(name) { "{words}, {name}" } else { words }
}

pub fn ordinal_text(number: Int) -> Text {
  match (number / 10 % 10, number % 10) {
    (1, _) => "{number}th"
    (_, 1) => "{number}st"
    (_, 2) => "{number}nd"
    (_, 3) => "{number}rd"
    else => "{number}th"
  }
}

expect [2, 3, 4, 12, 21].map(ordinal_text) == ["2nd", "3rd", "4th", "12th", "21st"]

// A way into a corner, such as "east on Main St". Forks that merge there go by the compass, since
// left and right would depend on which way one faces.
pub fn approach_name(town: Town, lane: Lane) -> Text {
  (inward, outward) = (town.line_of(lane).heading(), town.line_of(lane.reversed()).heading())
  fork = fork_name(
    town,
    lane.reversed(),
    way => way.heading() == outward,
    left: right_of(inward).name,
    right: right_of(outward).name,
  )

  with_fork("{inward.name} on {town.block(lane.block).street}", fork.map(name => "from its {name}"))
}

// A way on from there, such as "left turn onto 2nd Ave".
pub fn turn_name(town: Town, turn: Turn) -> Text {
  street = town.block(turn.into.block).street
  with_fork("{town.bend_of(turn).move} onto {street}", fork_of(town, turn))
}

// The ends of a block, such as "1st Ave to 2nd Ave".
pub fn block_span(town: Town, id: BlockId) -> Text {
  line = town.block(id).line
  "{landmark_at(town, id, line.from).label()} to {landmark_at(town, id, line.to).label()}"
}

pub data CurbName { street: Text, side: Text, span: Text }

pub fn CurbName.label(self) -> Text { "{@street}, {@side} side, {@span}" }

// Every curb's name. Where several would be alike, each span ends in a number. Curbs with no sign
// count too, so that a curb has the same number in every list.
pub type CurbNames { names: Map<Curb, CurbName> }

pub fn CurbNames.new(town: Town) -> CurbNames {
  var names = Map<Curb, CurbName>(), alike = Map<Text, List<Curb>>()
  for id, block in town.blocks {
    span = block_span(town, id)
    for curb in curbs_of(id) {
      name = CurbName { street: block.street, side: block.compass_side(curb.side).name, span }
      alike.get_or_insert(name_key(name.label()), []).push(curb)
      names[curb] = name
    }
  }

  var all = CurbNames { names }
  for _, curbs in alike {
    if curbs.size == 1 { continue }
    for i, curb in curbs { all.of(curb).span += " ({i + 1})" }
  }

  all
}

pub fn CurbNames.of(self, curb: Curb) -> edit CurbName {
  @names.get(curb) else panic("the town has no such curb")
}
