fn line(x1: Coordinate, y1: Coordinate, x2: Coordinate, y2: Coordinate) -> Line {
  Line { from: Point { x: x1, y: y1 }, to: Point { x: x2, y: y2 } }
}

test "someone heading east has the south on their right" {
  east = line(0, 0, 100, 0)
  expect east.heading() == :east and right_of(east.heading()) == :south
  expect east.point_at(0.25, aside: 10.0) == Point { x: 25, y: 10 }
  expect east.has_on_right(Point { x: 50, y: 1 }) and not east.has_on_right(Point { x: 50, y: -1 })
}

test "bends are named from the driver's seat" {
  west = line(100, 0, 0, 0)
  expect west.bend_into(line(0, 0, 0, -100)) == :right
  expect west.bend_into(line(0, 0, 0, 100)) == :left
  expect west.bend_into(line(0, 0, -100, -20)) == :straight
  expect west.bend_into(line(0, 0, 100, 0)) == :back
}

test "lines cross only within their ends" {
  east = line(0, 0, 100, 0)
  expect east.crossing(line(30, -10, 30, 10)) == Point { x: 30, y: 0 }
  expect east.crossing(line(30, 5, 30, 10)) is none
  expect east.crossing(line(0, 5, 100, 5)) is none
}

expect line(0, 0, 300, 400).feet() == 500
expect line(0, 0, 100, 0).closest_to(Point { x: 140, y: 30 }) == Point { x: 100, y: 0 }
expect distance_text(1200) == "1,200 ft" and distance_text(7920) == "1.5 mi"
