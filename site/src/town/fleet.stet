// The town's sweepers, as a list.
import ./spelling { name_key }
import ./sweeper { Sweeper, SweeperId }

pub const most_sweepers = 4

pub type Fleet = List<Sweeper> where 1 <= it.size <= most_sweepers

pub type Fault = no_sweeper | too_many | blank_name | same_name(Text) | same_id

// Returns what's wrong with the list, unless it will do for a town.
pub fn fault_in(sweepers: [Sweeper]) -> Fault? {
  if sweepers.is_empty() { return :no_sweeper }
  if sweepers.size > most_sweepers { return :too_many }
  for i, sweeper in sweepers {
    if name_key(sweeper.name).is_empty() { return :blank_name }
    if named(sweepers[..i], sweeper.name) is some(other) { return :same_name(other.name) }
    if sweepers[..i].any(other => other.id == sweeper.id) { return :same_id }
  }

  none
}

fn named(sweepers: [Sweeper], name: Str) -> Sweeper? {
  sweepers.first_where(sweeper => name_key(sweeper.name) == name_key(name))
}

pub fn with_id(sweepers: [Sweeper], id: SweeperId) -> Sweeper? {
  sweepers.first_where(sweeper => sweeper.id == id)
}

// A copy of the last sweeper, with a name that's free.
pub fn next_sweeper(sweepers: [Sweeper], id: SweeperId) -> Sweeper {
  require not sweepers.is_empty()

  var number = sweepers.size + 1
  while named(sweepers, "Sweeper {number}") is not none { number += 1 }
  Sweeper { ..sweepers[sweepers.size - 1], id, name: "Sweeper {number}" }
}

// The sweepers that there are `now`, with just what was changed between `before` and `after`.
pub fn with_changes(now: [Sweeper], before: [Sweeper], after: [Sweeper]) -> List<Sweeper> {
  // A sweeper that has been removed, here or elsewhere, isn't brought back.
  claim every sweeper in result {
    not has_id(before, sweeper.id) or (has_id(now, sweeper.id) and has_id(after, sweeper.id))
  }

  // No other sweeper is lost.
  claim every sweeper in now {
    has_id(result, sweeper.id) or (has_id(before, sweeper.id) and not has_id(after, sweeper.id))
  }

  var merged = List<Sweeper>()
  for sweeper in now {
    match (with_id(before, sweeper.id), with_id(after, sweeper.id)) {
      (none, _) => merged.push(sweeper)
      (some(was), some(changed)) => merged.push(sweeper.with_changes(was, changed))
      (some(_), none) => {}
    }
  }

  merged + after.filter(sweeper => with_id(before, sweeper.id) is none)
}

spec fn has_id(sweepers: [Sweeper], id: SweeperId) -> Bool {
  any sweeper in sweepers { sweeper.id == id }
}
