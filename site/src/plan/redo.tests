import json
import random
import ./lineup { alone }
import ../town/scribbles { scribbled_town }
import ./problem { Stop }
import ./project { read_project }

test "a redone day comes back from its saved text, with the other days unchanged" (seed: u32) {
  var rng = random.new(seed)
  planned = plan_week(Project { town: scribbled_town(edit rng, 4) }, effort: 0)

  // Going back to the yard after every curb is wasteful, if the day has time for it.
  var wasteful = copy planned.project
  swept = planned.on(:tuesday).dispatch.swept()
  wasteful.settle(:tuesday, alone(swept.flat_map(curb => [Stop.curb(curb), :yard])))
  before = plan_week(wasteful, effort: 0)

  found = redo_day(before, :tuesday, seed)
  if swept.is_empty() { expect found is none }
  if planned.on(:tuesday).dispatch.rank() < before.on(:tuesday).dispatch.rank() {
    expect found is not none
  }

  redone = found else return
  after = plan_week(read_project(json.encode(redone.project)) else panic("it can't be read back"))
  expect after.project.town == wasteful.town
  for day in Day.all {
    expect after.on(day).dispatch
      == if day == :tuesday { redone.dispatch } else { before.on(day).dispatch }
  }
}
