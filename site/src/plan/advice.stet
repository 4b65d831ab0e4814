// Finds the signs whose hours cause detours or misses, by trying their neighbors' hours on them.
import ../town/spelling { name_key }
import ./crews { search_day }
import ./lineup { Lineup }
import ../town/geometry { feet_per_mile }
import ../town/signs { Day, Sign, minutes_per_day }
import ../town/town { BlockId, Curb, Town, curbs_of }
import ./network { Networks }
import ./project { Project }
import ./week { Week }

// A shorter detour isn't worth changing a sign for.
const long_detour_feet = feet_per_mile / 4

// A larger patch of signs that agree is a neighborhood, and not something out of step with one.
const largest_patch = 12

// The effort of the search that measures a gain, once a quick try has shown that there is one.
const closer_look = 5

// What would be gained each week if these curbs had the `proposed` sign. `orders` has the routes
// that gain it, so taking the advice saves just what it says. `more_sent_out` counts a sweeper once
// for each day that it goes out.
pub data Advice {
  curbs: List<Curb>,
  posted: Sign,
  proposed: Sign,
  feet_saved: Int = 0,
  misses_saved: Int = 0,
  more_sent_out: Int = 0,
  orders: List<(Day, Lineup)> = [],
}

pub fn Advice.applied_to(self, take project: Project) -> Project {
  claim every curb: Curb {
    result.town.sign_at(curb) == @sign_after((old project).town, curb)
  }

  for curb in @curbs { project.town.post(curb, copy @proposed) }
  for (day, lineup) in @orders { project.settle(day, lineup) }
  project
}

spec fn Advice.sign_after(self, town: Town, curb: Curb) -> Sign? {
  if @curbs.has(curb) { @proposed } else { town.sign_at(curb) }
}

// A block that always had a side free still has one.
spec fn Advice.leaves_parking(self, town: Town) -> Bool {
  every block: BlockId {
    (left, right) = (Curb { block, side: :left }, Curb { block, side: :right })
    if has_a_side_free(town.sign_at(left), town.sign_at(right)) {
      has_a_side_free(@sign_after(town, left), @sign_after(town, right))
    }
  }
}

spec fn has_a_side_free(left: Sign?, right: Sign?) -> Bool {
  every day: Day {
    every minute in 0..minutes_per_day {
      may_park(left, day, minute) or may_park(right, day, minute)
    }
  }
}

spec fn may_park(posted: Sign?, day: Day, minute: Int) -> Bool {
  sign = posted else return true
  not sign.days.has(day) or minute < sign.hours.from or minute >= sign.hours.until
}

// The best comes first, and no curb is in more than one.
pub fn advice_for(planned: Week) -> List<Advice> {
  claim every advice in result { advice.leaves_parking(planned.project.town) }
  claim every advice in result { advice.more_sent_out <= 0 or advice.misses_saved > 0 }

  town = planned.project.town
  networks = Networks(town)
  var found = List<Advice>()
  for (posted, curbs) in groups_of(town) {
    for proposed in alternatives(town, curbs, posted) {
      advice = tried(planned, networks, Advice { curbs, posted, proposed }) else continue
      if (advice.misses_saved, advice.feet_saved) >= (0, long_detour_feet) { found.push(advice) }
    }
  }

  best_of(town, best_of(town, found).flat_map(advice => {
    change = Advice { curbs: advice.curbs, posted: advice.posted, proposed: advice.proposed }
    [advice, tried(planned, networks, change, effort: closer_look) else advice]
  }))
}

fn best_of(town: Town, found: [Advice]) -> List<Advice> {
  claim every advice in result { found.has(advice) }

  var chosen = List<Advice>()
  for advice in found.sorted_by(it => (-it.misses_saved, -it.feet_saved, it.curbs.size)) {
    if not chosen.any(better => better.replaces(advice, town)) { chosen.push(advice) }
  }

  chosen
}

// Two signs that disagree could each be changed to match the other, and one of those is enough.
fn Advice.replaces(self, other: Advice, town: Town) -> Bool {
  is_opposite = @posted == other.proposed and @proposed == other.posted
  covered = if is_opposite { surroundings(town, @curbs, @posted) } else { @curbs }
  covered.any(curb => other.curbs.has(curb))
}

// Works out what the change gains, or returns none if it would disturb a pin, take a block's last
// parking or send out more sweepers without saving a miss. With no effort only these curbs are
// moved, so that any gain is down to the sign and not to a luckier search.
fn tried(planned: Week, networks: Networks, take advice: Advice, effort: Int = 0) -> Advice? {
  claim if result is some(found) { found.leaves_parking(planned.project.town) }
  claim if result is some(found) { found.more_sent_out <= 0 or found.misses_saved > 0 }

  town = advice.applied_to(Project { town: planned.project.town }).town
  if town.pins != planned.project.town.pins { return none }
  takes_parking = advice.curbs.any(curb => {
    posts_both_sides(town, curb.block) and not posts_both_sides(planned.project.town, curb.block)
  })

  if takes_parking { return none }
  for day in Day.all {
    if not advice.posted.days.has(day) and not advice.proposed.days.has(day) { continue }
    rest = planned.project.order_on(day).lineup.without(advice.curbs)
    found = try search_day(town, networks, day, rest, effort)
    (before, after) = (planned.on(day).dispatch, found.dispatch)
    if after.broken_pins() > before.broken_pins() { return none }
    advice.feet_saved += before.brushes_up_feet() - after.brushes_up_feet()
    advice.misses_saved += before.missed.size - after.missed.size
    advice.more_sent_out += after.sent_out() - before.sent_out()
    advice.orders.push((day, found.lineup))
  }

  if advice.more_sent_out > 0 and advice.misses_saved <= 0 { none } else { advice }
}

// Whether there's a moment when neither side of the block may be parked on.
fn posts_both_sides(town: Town, block: BlockId) -> Bool {
  spec sides = (Curb { block, side: :left }, Curb { block, side: :right })
  claim result != has_a_side_free(town.sign_at(sides.0), town.sign_at(sides.1))

  left = town.sign_at(Curb { block, side: :left }) else return false
  right = town.sign_at(Curb { block, side: :right }) else return false
  day = left.days.first_where(it => right.days.has(it)) else return false
  start = max(left.hours.from, right.hours.from)
  if start >= min(left.hours.until, right.hours.until) { return false }

  prove not may_park(left, day, start) and not may_park(right, day, start)
  prove not has_a_side_free(left, right)
  true
}

// Curbs that would be re-signed together: those with the same sign on one street, or in a small
// patch.
fn groups_of(town: Town) -> List<(Sign, List<Curb>)> {
  var groups = List<(Sign, List<Curb>)>(), seen = Set<Curb>()
  for first in town.curbs() {
    sign = town.sign_at(first) else continue
    if not seen.add(first) { continue }

    patch = patch_from(town, first, edit seen)
    var streets = Map<Text, List<Curb>>()
    for curb in patch {
      streets.get_or_insert(name_key(town.block(curb.block).street), []).push(curb)
    }

    for _, curbs in streets { groups.push((sign, curbs)) }
    if streets.size > 1 and patch.size <= largest_patch { groups.push((sign, patch)) }
  }

  groups
}

// The curbs that can be reached from `first` through neighbors that have the same sign.
fn patch_from(town: Town, first: Curb, edit seen: Set<Curb>) -> List<Curb> {
  var patch = List<Curb>(), waiting: List<Curb> = [first]
  while waiting.pop() is some(curb) {
    patch.push(curb)
    for next in neighbors_of(town, curb) {
      if town.sign_at(next) == town.sign_at(first) and seen.add(next) { waiting.push(next) }
    }
  }

  patch
}

fn neighbors_of(town: Town, curb: Curb) -> List<Curb> {
  line = town.block(curb.block).line
  (town.blocks_at(line.from) + town.blocks_at(line.to)).flat_map(curbs_of)
}

// The curbs round these, out as far as the nearest other sign. Only blocks that have no signs are
// looked past.
fn surroundings(town: Town, curbs: [Curb], posted: Sign) -> List<Curb> {
  var found = Set.of(curbs.flat_map(curb => curbs_of(curb.block))), edge: List<Curb> = curbs
  while not edge.is_empty() {
    var ring = List<Curb>()
    for next in edge.flat_map(curb => neighbors_of(town, curb)) {
      if found.add(next) { ring.push(next) }
    }

    if ring.any(curb => town.sign_at(curb) is some(sign) and sign != posted) { break }
    edge = ring.filter(curb => curbs_of(curb.block).all(side => town.sign_at(side) is none))
  }

  found.keys()
}

// The neighbors' hours, on the same days or on theirs. A curb is never swept less often than now.
fn alternatives(town: Town, curbs: [Curb], posted: Sign) -> List<Sign> {
  var found = Set<Sign>()
  for neighbor in surroundings(town, curbs, posted) {
    near = town.sign_at(neighbor) else continue
    found.add(Sign { ..near, days: copy posted.days })
    if near.days.size >= posted.days.size {
      found.add(Sign { ..near, days: near.days[..posted.days.size] })
    }
  }

  found.keys().filter(sign => sign != posted)
}
