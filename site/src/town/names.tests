import random
import ./scribbles { plain_spelling, scribbled_town }

fn words_for(town: Town, turn: Turn) -> (Text, Text) {
  (plain_spelling(approach_name(town, turn.from)), plain_spelling(turn_name(town, turn)))
}

test "in any town, the words for a turn mean no other at its corner" (seed: u32) {
  var rng = random.new(seed)
  town = scribbled_town(edit rng, 3 + Int(seed % 10))
  for corner in town.corners() {
    turns = town.turns_at(corner)
    for turn in turns {
      (coming, going) = words_for(town, turn)
      alike = turns.filter(other => words_for(town, other).0 == coming)
      expect alike.all(other => other.from == turn.from)
      expect alike.filter(other => words_for(town, other).1 == going) == [turn]
    }
  }
}
