// Towns that are drawn at random, with the editor's own functions. They have forks, loops, bridges
// and very short blocks, and their streets share a few names.
import random { Rng }
import ./drawing { draw_street, move_corner, remove_block }
import ./geometry { Line, Point }
import ./pins { Pin }
import ./signs { Day, Hours, Sign }
import ./stacking { stacked_blocks }
import ./sweeper { Sweeper }
import ./town { Block, BlockId, Town, Traffic }

pub type Stroke = draw(line: Line, street: Text) | drag(from: Point, to: Point) | delete(BlockId)

const street_names: List<Text> = ["Oak Loop", "oak  loop", "Elm St", "Mill Rd"]

// A name as it would be read aloud.
pub fn plain_spelling(name: Str) -> Text { name.lower_ascii().words().list().join(" ") }

pub fn one_of<T: Copy>(choices: [T], edit rng: Rng) -> T { choices[rng.below(choices.size)] }

// Most points are on a coarse grid or just off it, so that streets often meet, or nearly do.
fn any_point(edit rng: Rng) -> Point {
  stray = one_of([1, 1, 1, 40, 400], edit rng)
  Point { x: rng.below(6) * 400 + rng.below(stray), y: rng.below(5) * 400 + rng.below(stray) }
}

pub fn any_stroke(town: Town, edit rng: Rng) -> Stroke {
  match rng.below(8) {
    0 if not town.blocks.is_empty() => :delete(one_of(town.blocks.keys(), edit rng))
    1 | 2 if not town.blocks.is_empty() =>
      :drag(one_of(town.corners(), edit rng), any_point(edit rng))
    else => {
      line = Line { from: any_point(edit rng), to: any_point(edit rng) }
      :draw(line, one_of(street_names, edit rng))
    }
  }
}

// Returns false if the editor refuses.
pub fn Stroke.apply(self, edit town: Town) -> Bool {
  match self {
    :draw(line, street) => return draw_street(edit town, line, street)
    :drag(from, to) => return move_corner(edit town, from, to)
    :delete(id) => remove_block(edit town, id)
  }

  true
}

// Links two corners without joining the streets between them, as an older save may have.
pub fn add_bridge(edit town: Town, edit rng: Rng) {
  corners = town.corners()
  line = Line { from: rng.choice(corners) else return, to: one_of(corners, edit rng) }
  if corners.count(corner => line.rounded_distance_to(corner) <= 25.0) != 2
      or line.length() < 100.0 {
    return
  }

  id = (town.blocks.keys().max() else 0) + 1
  town.blocks[id] = Block { street: one_of(street_names, edit rng), line }
  if not stacked_blocks(town).is_empty() { remove_block(edit town, id) }
}

// The hours are short and close together, so a day seldom has time for every curb.
pub fn any_sign(edit rng: Rng) -> Sign {
  days: List<List<Day>> = [[:monday], [:monday], [:monday, :tuesday], [:tuesday]]
  from = 6 * 60 + rng.below(8) * 15
  Sign { days: one_of(days, edit rng), hours: Hours { from, until: from + 5 + rng.below(60) } }
}

// Gives the town new signs, one-ways, trees, forbidden turns and a pin.
pub fn furnish(edit town: Town, edit rng: Rng) {
  for _, edit block in town.blocks {
    block.left_sign = if rng.below(4) == 0 { none } else { any_sign(edit rng) }
    block.right_sign = if rng.below(4) == 0 { none } else { any_sign(edit rng) }
    block.traffic = if rng.below(4) == 0 { one_of(Traffic.all, edit rng) } else { :two_way }
    block.is_leafy = rng.below(5) == 0
  }

  turns = town.corners().flat_map(corner => town.turns_at(corner))
  town.forbidden_turns = turns.filter(_ => rng.below(8) == 0)

  var due = town.curbs_due(:monday)
  rng.shuffle(edit due)
  town.pins = [Pin { day: :monday, curbs: due[..min(rng.below(4), due.size)] }]
  pins.prune(edit town)
}

// Closes about one block in four, and opens the rest.
pub fn close_some(edit town: Town, edit rng: Rng) {
  for _, edit block in town.blocks { block.is_closed = rng.below(4) == 0 }
}

// Blocks 1 to 8 wind eastward, and are 100 to 400 feet long. Streets cross at some of their
// corners.
pub fn winding_town(edit rng: Rng) -> Town {
  var town = Town {}, corner = Point { x: 0, y: 0 }
  for _ in 1..=8 {
    across = 100 + rng.below(one_of([20, 120, 300], edit rng))
    next = Point { x: corner.x + across, y: corner.y + across * (rng.below(61) - 30) / 100 }
    draw_street(edit town, Line { from: corner, to: next }, "Winding Way")
    corner = next
  }

  for at in town.corners().filter(_ => rng.below(3) == 0) {
    line = Line { from: Point { ..at, y: at.y - 400 }, to: Point { ..at, y: at.y + 400 } }
    draw_street(edit town, line, "Cross St")
  }

  town
}

pub fn scribbled_town(edit rng: Rng, strokes: Int) -> Town {
  var town = Town {}
  for _ in 0..strokes {
    stroke = any_stroke(town, edit rng)
    _ = stroke.apply(edit town)

    // A town with no yard has no routes to test, so few are left that way.
    if stroke is :draw(_, _) and town.yard is none { town.yard = town.corners().first() }
  }

  if rng.below(2) == 0 { add_bridge(edit town, edit rng) }
  town.sweepers[0].settings.can_u_turn = rng.below(3) == 0
  if rng.below(2) == 0 { town.sweepers[0].settings.water_miles = 1.0 }
  if rng.below(2) == 0 { town.sweepers[0].settings.hopper_miles = 1.5 }
  town.sweepers[0].settings.yard_minutes = 1 + rng.below(15)
  furnish(edit town, edit rng)
  town
}

// Half of these are just like `last`. The rest differ in one or two ways, and some have days off.
pub fn any_sweeper(last: Sweeper, edit rng: Rng) -> Sweeper {
  var settings = copy last.settings
  for _ in 0..one_of([0, 0, 1, 2], edit rng) {
    match rng.below(7) {
      0 => settings.sweeping_mph = 1 + rng.below(4)
      1 => settings.driving_mph = one_of([5, 15, 30], edit rng)
      2 => settings.water_miles = one_of([0.2, 1.0, 5.0], edit rng)
      3 => settings.hopper_miles = one_of([0.3, 1.5, 6.0], edit rng)
      4 => settings.yard_minutes = 1 + rng.below(15)
      5 => settings.shift = Hours { from: 360 + rng.below(70), until: 440 + rng.below(120) }
      else => settings.can_u_turn = not settings.can_u_turn
    }
  }

  days = Day.all.filter(_ => rng.below(5) > 0)
  Sweeper { id: last.id + 1, name: "Sweeper {last.id + 1}", days, settings }
}

// Makes a fleet of two to four, and gives some of the pins to one of them.
pub fn add_sweepers(edit town: Town, edit rng: Rng) {
  for last in 0..=rng.below(3) {
    town.sweepers.push(any_sweeper(town.sweepers[last], edit rng))
  }

  if rng.below(5) == 0 { town.sweepers[0].days = [:tuesday] }
  for edit pin in town.pins {
    if rng.below(2) == 0 { pin.sweeper = 1 + rng.below(town.sweepers.size) }
  }
}
