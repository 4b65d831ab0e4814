import json
import random
import ../town/scribbles { scribbled_town }
import ./project { read_project }

test "a redone day comes back from its saved text, with the other days unchanged" (seed: u32) {
  var rng = random.new(seed)
  var idle = Project { town: scribbled_town(edit rng, 4) }
  can_sweep = not plan_week(idle, effort: 0).on(:tuesday).route.steps.is_empty()
  idle.settle(:tuesday, [])
  before = plan_week(idle, effort: 0)

  found = redo_day(before, :tuesday, seed)
  expect (found is not none) == can_sweep
  redone = found else return
  after = plan_week(read_project(json.encode(redone.project)) else panic("it can't be read back"))
  expect after.project.town == idle.town
  for day in Day.all {
    expect after.on(day).route == if day == :tuesday { redone.route } else { before.on(day).route }
  }
}
