// How a street's name is capitalized or spaced may show, but may decide nothing.
import random
import ./map/shapes { street_labels }
import ./plan/advice { advice_for }
import ./plan/project { Project }
import ./plan/week { plan_week }
import ./town/fixtures { sign }
import ./town/names { approach_name, block_span, street_names, turn_name }
import ./town/scribbles { one_of, plain_spelling, scribbled_town }
import ./town/streets { street_through }
import ./town/town { Town }

// All that the page says or does that rests on a street's name.
fn words_about(town: Town) -> List<Text> {
  var words = street_labels(town).map(label => "{label.text} at {label.at.x}, {label.at.y}")
  for id, _ in town.blocks {
    words.push("{block_span(town, id)}, one of {street_through(town, id).size}")
  }

  for corner in town.corners() {
    words.extend(street_names(town, town.blocks_at(corner)))
    for turn in town.turns_at(corner) {
      words.push("{turn_name(town, turn)}, going {approach_name(town, turn.from)}")
    }
  }

  planned = plan_week(Project { town }, effort: 0)
  for plan in planned.days {
    words.extend(plan.directions[0].map(line => "{line.title}: {line.detail}"))
  }

  for advice in advice_for(planned) {
    words.extend(advice.curbs.map(curb => "{curb.block} {curb.side.name}"))
  }

  words.map(it => plain_spelling(it))
}

test "respelling blocks changes nothing but their spelling" (seed: u32) {
  var rng = random.new(seed)
  var plain = scribbled_town(edit rng, 3 + Int(seed % 3))
  for _, edit block in plain.blocks {
    block.street = plain_spelling(block.street)

    // Advice is by the street where signs agree.
    block.right_sign = sign(8, 10, day: one_of([:monday, :friday], edit rng))
  }

  var mixed = copy plain
  for _, edit block in mixed.blocks {
    name = if rng.below(2) == 0 { block.street.upper_ascii() } else { block.street }
    block.street = name.replace(" ", " ".repeat(1 + rng.below(3)))
  }

  expect words_about(mixed) == words_about(plain)
}
