import random
import ./scribbles { scribbled_town }

test "in any town, the words for a turn mean no other at its corner" (seed: u32) {
  var rng = random.new(seed)
  town = scribbled_town(edit rng, 3 + Int(seed % 10))
  for corner in town.corners() {
    turns = town.turns_at(corner)
    for turn in turns {
      alike =
        turns.filter(other => approach_name(town, other.from) == approach_name(town, turn.from))
      expect alike.all(other => other.from == turn.from)
      expect alike.filter(other => turn_name(town, other) == turn_name(town, turn)) == [turn]
    }
  }
}
