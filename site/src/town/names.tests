import random
import ./fixtures { at, square_town }
import ./scribbles { close_some, furnish, plain_spelling, scribbled_town, winding_town }

fn words_for(town: Town, turn: Turn) -> (Text, Text) {
  (plain_spelling(approach_name(town, turn.from)), plain_spelling(turn_name(town, turn)))
}

test "in any town, the words for a turn mean no other at its corner" (seed: u32) {
  var rng = random.new(seed)
  town = scribbled_town(edit rng, 3 + Int(seed % 10))
  for corner in town.corners() {
    turns = town.turns_at(corner)
    for turn in turns {
      (coming, going) = words_for(town, turn)
      alike = turns.filter(other => words_for(town, other).0 == coming)
      expect alike.all(other => other.from == turn.from)
      expect alike.filter(other => words_for(town, other).1 == going) == [turn]
    }
  }
}

fn labels_in(town: Town) -> List<Text> {
  all = CurbNames(town)
  town.curbs().map(curb => plain_spelling(all.of(curb).label()))
}

test "each curb has a name of its own, with a number only if it needs one" (seed: u32) {
  var rng = random.new(seed)
  var town = if seed % 2 == 0 { winding_town(edit rng) } else { scribbled_town(edit rng, 10) }
  labels = labels_in(town)
  for label in labels {
    name = label.cut_text(" (").0
    alike = labels.filter(other => other.cut_text(" (").0 == name)
    expect alike == List.filled_by(alike.size, i => {
      if alike.size == 1 { "{name}" } else { "{name} ({i + 1})" }
    })
  }

  // Were signs, pins or closures to count, a curb could have another name on another day's sheet.
  furnish(edit town, edit rng)
  close_some(edit town, edit rng)
  expect labels_in(town) == labels
}

test "a line that carries straight on takes the street's name" {
  expect name_for_new_street(square_town(), Line { from: at(5280, 0), to: at(6000, 50) })
    == "Spur Ct"
  expect name_for_new_street(square_town(), Line { from: at(5280, 0), to: at(5280, 900) })
    == "Avenue 1"
}

test "a new street doesn't get a number that's taken in another spelling" {
  var town = square_town()
  town.block(2).street = "AVENUE  1"
  expect name_for_new_street(town, Line { from: at(5280, 0), to: at(5280, 900) }) == "Avenue 2"
}
