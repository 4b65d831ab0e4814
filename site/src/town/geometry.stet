// Points on the map and the directions between them. Distances are in feet, and y grows southward.

pub const feet_per_mile = 5280

// The map reaches this far from its middle each way, which is about 190 miles.
pub const map_reach = 1_000_000

pub type Coordinate = Int where -map_reach <= it <= map_reach
pub data Point { x: Coordinate, y: Coordinate }
pub type Compass = north | east | south | west

pub table Bend | label: Str | move: Str {
  straight     | "Straight" | "driving straight"
  left         | "Left"     | "left turn"
  right        | "Right"    | "right turn"
  back         | "U-turn"   | "U-turn"
}

pub fn Point.nearest(x: F64, y: F64) -> Point {
  Point {
    x: x.round().to_int_clamped(-map_reach, map_reach),
    y: y.round().to_int_clamped(-map_reach, map_reach),
  }
}

pub fn Point.distance_to(self, other: Point) -> F64 {
  (across, down) = (F64(other.x - @x), F64(other.y - @y))
  (across * across + down * down).sqrt()
}

// A straight line that has a direction.
pub data Line { from: Point, to: Point }

fn Line.across(self) -> F64 { F64(@to.x - @from.x) }
fn Line.down(self) -> F64 { F64(@to.y - @from.y) }

pub fn Line.length(self) -> F64 { @from.distance_to(@to) }
pub fn Line.feet(self) -> Int { @length().round().to_int_clamped(0, 3 * map_reach) }
pub fn Line.reversed(self) -> Line { Line { from: @to, to: @from } }

// The same line, turned round if need be so that this end of it comes last.
pub fn Line.toward(self, end: Point) -> Line {
  if @to == end { self } else { @reversed() }
}

pub fn Line.has_end(self, point: Point) -> Bool { @from == point or @to == point }
pub fn Line.shares_end(self, other: Line) -> Bool { @has_end(other.from) or @has_end(other.to) }

// The line's direction, in degrees clockwise from east.
pub fn Line.degrees(self) -> F64 { @down().atan2(@across()).to_degrees() }

pub fn Line.heading(self) -> Compass {
  if @across().abs() >= @down().abs() {
    if @across() > 0.0 { :east } else { :west }
  } else {
    if @down() > 0.0 { :south } else { :north }
  }
}

pub table right_of(heading: Compass) -> Compass {
  :north => :east
  :east  => :south
  :south => :west
  :west  => :north
}

// The point that's `share` of the way along the line, and `aside` feet to its right.
pub fn Line.point_at(self, share: F64, aside: F64 = 0.0) -> Point {
  shift = aside / max(@length(), 1.0)
  Point.nearest(
    F64(@from.x) + @across() * share - @down() * shift,
    F64(@from.y) + @down() * share + @across() * shift,
  )
}

// This is positive if `other` points within a right angle of the way that this line does.
pub fn Line.dot(self, other: Line) -> F64 { other.across() * @across() + other.down() * @down() }

pub fn Line.closest_to(self, point: Point) -> Point {
  along = @dot(Line { from: @from, to: point })
  @point_at((along / max(@length() * @length(), 1.0)).clamp(0.0, 1.0))
}

// How far the point is from the nearest spot on the line that a corner could be put at. That spot
// is rounded to a foot, so this can be out by most of one. Use `exact_distance_to` where that
// matters.
pub fn Line.rounded_distance_to(self, point: Point) -> F64 { @closest_to(point).distance_to(point) }

// Whether the point is beside the line, and not level with an end or beyond one.
pub fn Line.is_alongside(self, point: Point) -> Bool {
  0.0 < @dot(Line { from: @from, to: point }) < @dot(self)
}

pub fn Line.exact_distance_to(self, point: Point) -> F64 {
  if @is_alongside(point) {
    @cross(Line { from: @from, to: point }).abs() / @length()
  } else {
    min(@from.distance_to(point), @to.distance_to(point))
  }
}

// This is positive if `other` points to the right of this line, and zero if they're parallel.
fn Line.cross(self, other: Line) -> F64 { @across() * other.down() - @down() * other.across() }

pub fn Line.has_on_right(self, point: Point) -> Bool {
  @cross(Line { from: @from, to: point }) > 0.0
}

// Whether the line goes at all in this direction.
pub fn Line.bears(self, heading: Compass) -> Bool {
  match heading {
    :north => @to.y < @from.y
    :east => @to.x > @from.x
    :south => @to.y > @from.y
    :west => @to.x < @from.x
  }
}

pub fn Line.crossing(self, other: Line) -> Point? {
  slant = @cross(other)
  if slant == 0.0 { return none }

  gap = Line { from: @from, to: other.from }
  (share, other_share) = (gap.cross(other) / slant, gap.cross(self) / slant)
  if 0.0 <= share <= 1.0 and 0.0 <= other_share <= 1.0 { @point_at(share) } else { none }
}

// Which way a driver steers to go from this line into the next.
pub fn Line.bend_into(self, next: Line) -> Bend {
  if next == @reversed() { return :back }

  angle = (next.degrees() - @degrees() + 180.0).floor_mod(360.0) - 180.0
  if angle.abs() <= 30.0 { :straight } else if angle > 0.0 { :right } else { :left }
}

// Whether someone might call the way into `next` by this name. A slight left may pass for straight.
pub fn Line.could_bend(self, next: Line, bend: Bend) -> Bool {
  match bend {
    :straight => @dot(next) > 0.0
    :left => @cross(next) < 0.0
    :right => @cross(next) > 0.0
    :back => next == @reversed()
  }
}

// A distance such as "1.3 mi".
pub fn miles_text(feet: Int) -> Text { "{(F64(feet) / F64(feet_per_mile)).to_fixed(1)} mi" }

// The same, but in feet if it's too short for tenths of a mile to mean much.
pub fn distance_text(feet: Int) -> Text {
  if feet < feet_per_mile / 4 { "{feet.with_commas()} ft" } else { miles_text(feet) }
}
