// Sequences that drivers prefer.
import ./signs { Day }
import ./sweeper { SweeperId }
import ./town { BlockId, Curb, Town }

// Curbs to be swept one straight after another. Only a trip to the yard may come between them.
// Any one sweeper may do them, unless a `sweeper` is chosen.
pub data Pin { day: Day, curbs: List<Curb>, note: Text = "", sweeper: SweeperId? = none }

pub fn Pin.is_open_to(self, sweeper: SweeperId) -> Bool { @sweeper is none or @sweeper == sweeper }

pub fn is_pinned(town: Town, curb: Curb, day: Day) -> Bool {
  town.pins.any(pin => pin.day == day and pin.curbs.has(curb))
}

// Whether the pin's curbs come together, and in its order, among those that this sweeper `swept`.
pub fn Pin.is_kept_by(self, sweeper: SweeperId, swept: [Curb]) -> Bool {
  @is_open_to(sweeper) and is_stretch_of(@curbs, swept)
}

fn is_stretch_of(curbs: [Curb], swept: [Curb]) -> Bool {
  first = curbs.first() else return true
  swept.find(first) is some(at) and swept[at..].starts_with(curbs)
}

// Adds a run of curbs to a sequence. If that's a stretch of the day's route, so is the result,
// which takes in whatever is `swept` between the two.
pub fn extended(sequence: [Curb], run: [Curb], swept: [Curb]) -> List<Curb> {
  both = sequence + run.filter(curb => not sequence.has(curb))
  first = swept.find_where(curb => both.has(curb)) else return both
  last = swept.find_last_where(curb => both.has(curb)) else return both
  if is_stretch_of(sequence, swept) { swept[first..=last] } else { both }
}

// A pin loses the curbs that are no longer due on its day, and goes once it has no order to keep.
// If its sweeper is gone, it's for any.
pub fn prune(edit town: Town) {
  trimmed = town.pins.map(pin => {
    due = pin.curbs.filter(curb => town.hours_at(curb, pin.day) is not none)
    is_there = town.sweepers.any(sweeper => sweeper.id == pin.sweeper)
    Pin { ..pin, curbs: Set.of(due).keys(), sweeper: if is_there { pin.sweeper } else { none } }
  })

  town.pins = trimmed.filter(pin => pin.curbs.size >= 2)
}

// When a block is split, a pin takes both halves, in the order that they're driven.
pub fn follow_split(edit town: Town, first: BlockId, second: BlockId) {
  town.pins = town.pins.map(pin => {
    Pin { ..pin, curbs: pin.curbs.flat_map(curb => halves_of(town, curb, first, second)) }
  })
}

fn halves_of(town: Town, curb: Curb, first: BlockId, second: BlockId) -> List<Curb> {
  if curb.block != first { return [curb] }
  other = Curb { ..curb, block: second }
  if town.lane_beside(curb).is_forward { [curb, other] } else { [other, curb] }
}
