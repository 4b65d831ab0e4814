// Days that are planned round blocks that are closed for road works.
import ../town/fixtures {
  at, backward, bridge_town, bypass_town, draw_through, forward, left, long_town, right,
  with_closed,
}
import ../town/pins { Pin }
import ../town/town { BlockId, Town, Turn }
import ./helpers { after, monday_in, out_and_back }
import ./lineup { alone }
import ./missed { Miss }
import ./project { Project }
import ./rank { Rank }
import ./week { Week, plan_week }

fn with_only_closed(planned: Week, closed: [BlockId]) -> Week {
  after(planned, town => for id, edit block in town.blocks { block.is_closed = closed.has(id) })
}

fn misses_in(town: Town) -> List<Miss> { plan_week(Project { town }).on(:monday).misses }

fn blocks_driven(planned: Week) -> List<BlockId> {
  planned.on(:monday).dispatch.routes.flat_map(route => route.steps.map(step => step.lane.block))
}

test "a route goes round a closed block, and through it again once it's reopened" {
  closed = with_only_closed(plan_week(Project { town: bypass_town() }), [2])
  expect blocks_driven(closed) == [1, 4, 6, 5, 3, 3, 5, 6, 4, 1]
  expect blocks_driven(with_only_closed(closed, [])) == [1, 2, 3, 3, 2, 1]
}

test "a closed block's corners stay open to the other blocks" {
  expect blocks_driven(plan_week(Project { town: with_closed(bypass_town(), [4]) }))
    == [1, 2, 3, 3, 2, 1]
}

test "a closed block's curbs are missed, even if a saved order that's up to date has them" {
  var project = Project { town: with_closed(long_town(), [1]) }
  project.settle(:monday, alone(out_and_back([1])))
  monday = plan_week(project).on(:monday)
  expect monday.dispatch.swept() == [right(2), left(2)]
  expect monday.misses.map(miss => (miss.curb, miss.reason))
    == [(left(1), :closed), (right(1), :closed)]
}

test "nobody goes out if the yard is shut in, or if every block is closed" {
  expect misses_in(with_closed(bypass_town(), [1])).map(miss => miss.reason)
    == [:no_way_there, :no_way_there]
  expect monday_in(with_closed(long_town(sweepers: 2), [1, 2])).rank() == Rank { missed: 4 }
}

test "a pin that has a closed curb is set aside, and is kept again once the block reopens" {
  var town = long_town(sweepers: 2)
  town.pins = [Pin { day: :monday, curbs: [left(2), left(1), right(2)], sweeper: 2 }]
  closed = with_only_closed(plan_week(Project { town }), [1])
  expect closed.on(:monday).dispatch.rank() == Rank { broken_pins: 1, missed: 2, sent_out: 1 }

  reopened = with_only_closed(closed, [])
  expect reopened.project.town == town and reopened.on(:monday).dispatch.keeps(town.pins[0])
}

test "a sweeper turns around at a barrier only where just one block is left open" {
  var town = bridge_town()
  draw_through(edit town, "Ash Ct", [at(2640, 0), at(2640, 2640)])
  var week = plan_week(Project { town })
  expect blocks_driven(week) == [1, 2, 2, 1]
  week = with_only_closed(week, [2])
  expect blocks_driven(week) == [1, 3, 3, 1]
  week = with_only_closed(week, [2, 3])
  expect blocks_driven(week) == [1, 1]
  expect blocks_driven(with_only_closed(week, [])) == [1, 2, 2, 1]
}

test "a sweeper doesn't turn around at a barrier against a one-way, or if that's forbidden" {
  var town = with_closed(bridge_town(), [2])
  if each(true, false) {
    town.block(1).traffic = :forward_only
  } else {
    town.forbidden_turns = [Turn { from: forward(1), into: backward(1) }]
  }

  expect monday_in(town).sent_out() == 0
  expect misses_in(town).any(miss => miss.curb == right(1) and miss.reason == :no_way_back)
}
