import random
import ./fixtures { at }
import ./sample { sample_town }
import ./scribbles { plain_spelling, scribbled_town }

// Adds any block of the name that touches one that's been found, until there are no more.
fn joined_by_name(town: Town, first: BlockId) -> List<BlockId> {
  name = plain_spelling(town.block(first).street)
  var found: List<BlockId> = [first]
  loop {
    ends = found.flat_map(id => [town.block(id).line.from, town.block(id).line.to])
    found.push(
      town.blocks.keys().first_where(id => {
        block = town.block(id)
        not found.has(id)
          and plain_spelling(block.street) == name
          and ends.any(end => block.line.has_end(end))
      }) else return found
    )
  }
}

test "a street is every block that's joined by its name, and runs one way unless it forks" (
  seed: u32,
) {
  var rng = random.new(seed)
  town = scribbled_town(edit rng, 3 + Int(seed % 10))
  for id in town.blocks.keys() {
    (lanes, blocks) = (street_through(town, id), joined_by_name(town, id))
    expect lanes.map(lane => lane.block).sorted() == blocks.sorted()

    is_fork = town.corners().any(end => blocks.count(it => town.block(it).line.has_end(end)) >= 3)
    expect forks(town, lanes) == is_fork
    if is_fork { continue }

    // No two of its lanes lead into one corner, or out of one.
    lines = lanes.map(lane => town.line_of(lane))
    expect lanes.has(Lane { block: id, is_forward: true })
    expect Set.of(lines.map(line => line.from)).size == lines.size
    expect Set.of(lines.map(line => line.to)).size == lines.size
  }
}

test "a gap ends a street, as it does the sample's 3rd Ave" {
  town = sample_town()
  block = town.blocks_at(at(1320, 1120)).first_where(id => town.block(id).is_on("3rd Ave"))
  expect street_through(town, block else panic("it's there")).size == 4
}
