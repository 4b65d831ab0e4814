import random
import ../town/fixtures { backward, forward, square_town }
import ../town/scribbles { add_sweepers, close_some, one_of, scribbled_town }
import ./atlas { Drive, atlas_of }

fn path_between(town: Town, from: Lane, to: Lane) -> List<Lane>? {
  network = Network(town, town.sweepers[0].settings)
  _ = try network.leg(network.place_of(from), network.place_of(to))
  network.path(network.place_of(from), network.place_of(to))
}

test "to come back along a block, the sweeper turns round in the dead end" {
  expect path_between(square_town(), forward(1), backward(1)) == some([forward(5), backward(5)])

  network = Network(square_town(), square_town().sweepers[0].settings)
  leg = network.leg(network.place_of(forward(1)), network.place_of(backward(1)))
  expect leg?.feet == 5280 and leg?.seconds == 240
}

test "to drive a block again, the sweeper goes round the square" {
  expect path_between(square_town(), forward(1), forward(1))
    == some([forward(2), forward(3), forward(4)])
}

test "a forbidden turn is replaced by a detour" {
  var town = square_town()
  expect path_between(town, forward(1), forward(2)) == some([])
  town.forbidden_turns.push(Turn { from: forward(1), into: forward(2) })
  expect path_between(town, forward(1), forward(2)) == some([forward(5), backward(5)])
}

test "there's no way out of a one-way dead end" {
  var town = square_town()
  town.block(5).traffic = :forward_only
  network = Network(town, town.sweepers[0].settings)
  expect network.leg(yard, network.place_of(forward(5)))?.feet == 2640
  expect network.leg(network.place_of(forward(5)), yard) is none
}

fn expect_best_legs(town: Town, sweeper: Sweeper) {
  networks = Networks(town)
  (network, model) = (networks.of(sweeper), atlas_of(town, sweeper.settings))
  places = town.passable_lanes().map(lane => (some(lane), network.place_of(lane))) + [(none, yard)]

  var drives = Map<(Lane?, Lane?), Drive>()
  for (start, from) in places {
    for (end, to) in places {
      leg = network.leg(from, to) else continue
      drives[(start, end)] = Drive { cost: leg.cost(), seconds: leg.seconds }
      expect drives.get((start, end)) == model.drives.get((start, end))
    }
  }

  expect drives.size == model.drives.size
}

test "every leg is the best legal drive, and is missing only if there's none" (seed: u32) {
  var rng = random.new(seed)
  var town = scribbled_town(edit rng, 3 + Int(seed % 10))
  add_sweepers(edit town, edit rng)
  sweeper = one_of(town.sweepers, edit rng)
  expect_best_legs(town, sweeper)

  close_some(edit town, edit rng)
  expect_best_legs(town, sweeper)
}
