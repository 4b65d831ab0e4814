// The part of the town that a map shows.
import extra/gestures { Motion }
import ../town/geometry { Point }

const margin = 260.0
const least_width = 600.0
const most_width = 200_000.0

// A middle and a size, in feet. A map of another shape shows all of this, and more at two sides.
pub data Frame { x: F64 = 0.0, y: F64 = 0.0, width: F64 = 4800.0, height: F64 = 3200.0 }

// The size of a map on the screen, in pixels.
pub data Screen { width: F64, height: F64 }

pub fn Frame.around(points: [Point]) -> Frame {
  (xs, ys) = (points.map(point => F64(point.x)), points.map(point => F64(point.y)))
  (some(west), some(east), some(north), some(south)) = (xs.min(), xs.max(), ys.min(), ys.max())
    else return Frame {}

  Frame {
    x: (west + east) / 2.0,
    y: (north + south) / 2.0,
    width: max(east - west + 2.0 * margin, 2400.0),
    height: max(south - north + 2.0 * margin, 1600.0),
  }
}

pub fn Frame.left(self) -> F64 { @x - @width / 2.0 }
pub fn Frame.top(self) -> F64 { @y - @height / 2.0 }
pub fn Frame.can_zoom_in(self) -> Bool { @width > least_width }

fn Frame.feet_per_pixel(self, screen: Screen) -> F64 {
  max(@width / max(screen.width, 1.0), @height / max(screen.height, 1.0))
}

pub fn Frame.point_under(self, x: F64, y: F64, screen: Screen) -> Point {
  scale = @feet_per_pixel(screen)
  Point.nearest(@x + (x - screen.width / 2.0) * scale, @y + (y - screen.height / 2.0) * scale)
}

pub fn Frame.zoomed(self, factor: F64) -> Frame {
  width = (@width / factor).clamp(least_width, most_width)
  Frame { ..self, width, height: @height * width / @width }
}

// What was under the fingers stays under them.
pub fn Frame.following(self, motion: Motion, screen: Screen) -> Frame {
  next = @zoomed(motion.scale)
  (before, after) = (@feet_per_pixel(screen), next.feet_per_pixel(screen))
  (across, down) = (motion.x - screen.width / 2.0, motion.y - screen.height / 2.0)
  Frame {
    ..next,
    x: @x + (across - motion.dx) * before - across * after,
    y: @y + (down - motion.dy) * before - down * after,
  }
}
