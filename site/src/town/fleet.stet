// The town's sweepers, as a list.
import ./sweeper { Sweeper }
import ./town { street_key }

pub const most_sweepers = 4

pub type Fleet = List<Sweeper> where 1 <= it.size <= most_sweepers

pub type Fault = no_sweeper | too_many | blank_name | same_name(Text) | same_id

// Returns what's wrong with the list, unless it will do for a town.
pub fn fault_in(sweepers: [Sweeper]) -> Fault? {
  if sweepers.is_empty() { return :no_sweeper }
  if sweepers.size > most_sweepers { return :too_many }
  for i, sweeper in sweepers {
    if street_key(sweeper.name).is_empty() { return :blank_name }
    if named(sweepers[..i], sweeper.name) is some(other) { return :same_name(other.name) }
    if sweepers[..i].any(other => other.id == sweeper.id) { return :same_id }
  }

  none
}

fn named(sweepers: [Sweeper], name: Str) -> Sweeper? {
  sweepers.first_where(sweeper => street_key(sweeper.name) == street_key(name))
}
