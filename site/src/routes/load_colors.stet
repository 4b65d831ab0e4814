// Each load has a color on the map, the timeline and the directions, by the class `load-N`.
import ../plan/directions { Instruction }
import ../plan/route { Route }

// The styles have this many colors, which then repeat.
pub const color_count = 4

pub type LoadColors { by_step: List<Int> }

pub fn LoadColors.new(route: Route) -> LoadColors {
  var by_step = List<Int>(), load = -1
  for step in route.steps {
    if step.leaves_yard { load += 1 }
    by_step.push(load % color_count)
  }

  LoadColors { by_step }
}

pub fn LoadColors.of_step(self, step: Size) -> Int { @by_step[step] }

// The line that ends the day comes after every step, and has the first color.
pub fn LoadColors.of_line(self, line: Instruction) -> Int { @by_step.get(line.first_step) else 0 }
