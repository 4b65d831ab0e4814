// One sweeper's part of a day, as it's shown or printed by itself.
import ../plan/directions { Instruction }
import ../plan/route { Route }
import ../plan/week { DayPlan }

// `place` is the sweeper's in the town's list, and `lines` are the route's directions.
pub data Itinerary { place: Size, route: Route, lines: List<Instruction> }

pub fn itinerary_at(plan: DayPlan, place: Size) -> Itinerary {
  Itinerary { place, route: plan.dispatch.routes[place], lines: plan.directions[place] }
}

// A town's only sweeper has the whole day, so it's shown with the day's heading and figures.
pub fn Itinerary.is_one_of_several(self) -> Bool { @route.town.sweepers.size > 1 }
