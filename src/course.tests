import ./samples { at_mm }

test "a path that runs along a wall stays on the side that it came from" {
  walls: List<Segment> = [Segment { start: at_mm(0, 10), end: at_mm(90, 10) }]
  expect keep_sides([at_mm(20, 0), at_mm(20, 10), at_mm(50, 10), at_mm(50, 20)], walls)
    == [at_mm(20, 0), at_mm(20, 9), at_mm(50, 9), at_mm(50, 20)]
}

test "a wall at the limit of the coordinates doesn't move a point past it" {
  far = 1_000_000_000
  walls: List<Segment> = [Segment { start: at_mm(far, -far), end: at_mm(-far, -far + 1) }]
  expect keep_sides([at_mm(0, -far), at_mm(far, -far)], walls)
    == [at_mm(0, -far), at_mm(far - 1, -far)]
}
