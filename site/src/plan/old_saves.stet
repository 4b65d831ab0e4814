// What the page saved while a town had just one sweeper.
import json { Json }
import ../town/geometry { Point }
import ../town/pins { Pin }
import ../town/signs { Day }
import ../town/sweeper { Settings, Sweeper }
import ../town/town { Block, BlockId, Town, Turn }
import ./lineup { alone }
import ./problem { Stop }
import ./project { Order, Project }

pub data ProjectV1 { town: TownV1, orders: Map<Day, OrderV1> = Map() }
pub ProjectV1 is Json

pub data OrderV1 { stops: List<Stop> = [], is_stale: Bool = true }

pub data TownV1 {
  name: Text = "My town",
  blocks: Map<BlockId, Block> = Map(),
  forbidden_turns: List<Turn> = [],
  yard: Point? = none,
  sweeper: Settings = Settings {},
  pins: List<Pin> = [],
}

// The sweeper becomes "Sweeper 1", and works every day.
pub fn ProjectV1.with_fleet(take self) -> Project {
  TownV1 { name, blocks, forbidden_turns, yard, sweeper, pins } = take @town
  only = Sweeper { settings: sweeper }
  var orders = Map<Day, Order>()
  for day, order in @orders {
    orders[day] = Order { lineup: alone(order.stops, only.id), is_stale: order.is_stale }
  }

  Project { town: Town { name, blocks, forbidden_turns, yard, sweepers: [only], pins }, orders }
}
