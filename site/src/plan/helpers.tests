// Steps that the tests of planning share.
import ../town/fixtures { left, right }
import ../town/town { BlockId, Town }
import ./dispatch { Dispatch }
import ./problem { Stop }
import ./project { Project }
import ./week { Week, plan_week, usual_effort }

pub fn monday_in(town: Town) -> Dispatch { plan_week(Project { town }).on(:monday).dispatch }

// Plans again after a change, as the page does.
pub fn after(planned: Week, change: fn(edit Town), effort: Int = usual_effort) -> Week {
  var project = copy planned.project, town = copy planned.project.town
  change(edit town)
  project.set_town(town)
  plan_week(project, effort: effort)
}

// Sweeps each block's right side and then its left, as a sweeper does along a dead end.
pub fn out_and_back(blocks: [BlockId]) -> List<Stop> {
  blocks.flat_map(id => [Stop.curb(right(id)), Stop.curb(left(id))])
}
