// What's saved: the town, and the order of each day's stops. Keeping the orders means that a route
// is the same tomorrow as on the sheet that was printed today.
import json { Json }
import ../town/fleet { fault_in }
import ../town/names { street_names }
import ../town/pins { Pin }
import ../town/signs { Day, Sign }
import ../town/stacking { has_no_stacked_blocks, stacked_blocks }
import ../town/sweeper { Settings, Sweeper, SweeperId }
import ../town/town { Curb, Town }
import ./lineup { Lineup }
import ./old_saves { ProjectV1 }

// An order is stale once the town has changed in a way that bears on its day.
pub data Order { lineup: Lineup = Lineup {}, is_stale: Bool = true }

pub data Project { town: Town, orders: Map<Day, Order> = Map() }

pub Project is Json {
  is_saved = true
  version = 2
  fn upgrade(take old: ProjectV1) -> Project { old.with_fleet() }
}

pub type Refusal = not_a_town | stacked(streets: List<Text>)

// Text that was edited by hand may pin curbs that aren't there.
pub fn parse_project(text: Str) -> Project {
  claim if succeeds { has_no_stacked_blocks(result.town) }

  var project = json.try_decode<Project>(text) else fail Refusal.not_a_town
  if fault_in(project.town.sweepers) is not none { fail Refusal.not_a_town }
  pins.prune(edit project.town)
  stacked = stacked_blocks(project.town)
  if not stacked.is_empty() { fail Refusal.stacked(street_names(project.town, stacked)) }
  project
}

pub fn read_project(text: Str) -> Project? {
  claim if result is some(opened) { has_no_stacked_blocks(opened.town) }

  parse_project(text) catch _ { return none }
}

pub fn Project.order_on(self, day: Day) -> Order { @orders.get(day) else Order {} }

pub fn Project.settle(edit self, day: Day, take lineup: Lineup) {
  @orders[day] = Order { lineup, is_stale: false }
}

pub fn Project.set_town(edit self, take town: Town) {
  claim identical(@town, town)

  // A day is searched again if any of its signs has changed.
  claim every day: Day {
    @order_on(day).is_stale
      or every curb: Curb { town.hours_at(curb, day) == (old @town).hours_at(curb, day) }
  }

  // So is one whose working sweepers have, or their settings.
  claim every day: Day {
    @order_on(day).is_stale or crew_on(town, day) == crew_on(old @town, day)
  }

  for day, edit order in @orders {
    if as_planned_on(copy town, day) != as_planned_on(copy @town, day)
        or crew_on(town, day) != crew_on(@town, day) {
      order.is_stale = true
    }
  }

  @town = town
}

// Who works that day, without their names and other days.
fn crew_on(town: Town, day: Day) -> List<(SweeperId, Settings)> {
  town.working_on(day).map(sweeper => (sweeper.id, sweeper.settings))
}

// The town without its sweepers, its names, or other days' signs and pins.
fn as_planned_on(take town: Town, day: Day) -> Town {
  claim every curb: Curb { result.hours_at(curb, day) == (old town).hours_at(curb, day) }

  town.name = ""
  town.sweepers = [Sweeper {}]
  town.pins = town.pins_on(day).map(pin => Pin { ..pin, note: "" })
  for _, edit block in town.blocks {
    block.street = ""
    block.left_sign = only_on(block.left_sign, day)
    block.right_sign = only_on(block.right_sign, day)
  }

  town
}

fn only_on(sign: Sign?, day: Day) -> Sign? {
  posted = try sign
  if posted.days.has(day) { Sign { days: [day], hours: posted.hours } } else { none }
}
