test "the point under a pinch stays under it" {
  screen = Screen { width: 1200.0, height: 400.0 }
  next = Frame {}.following(Motion { x: 130.0, y: 90.0, dx: 30.0, dy: -10.0, scale: 2.0 }, screen)
  expect Frame {}.point_under(100.0, 100.0, screen) == Point { x: -4000, y: -800 }
  expect next.point_under(130.0, 90.0, screen) == Point { x: -4000, y: -800 }
}

expect Frame.around([]) == Frame {}
