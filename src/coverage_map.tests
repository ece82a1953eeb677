import ./samples { at, hall, radio, route, row_of_cells, wall }

fn map_of(factory: Factory) -> Text { draw(factory, plan.make_plan(factory)) }

test "squares are painted in runs, by cell and by strength" {
  var factory = hall(10, 1, [radio("A", 0, 0), radio("B", 6, 0)])
  factory.walls = [wall(at(8, -1), at(8, 2), 60)]
  image = map_of(factory)
  expect image.contains("fill='{cell_colors[0]}' d='M0 0h3v1h-3z'")
  expect image.contains("fill='{cell_colors[1]}' d='M3 0h5v1h-5z'")
  expect image.contains("fill='{Band.strong.color}' d='M0 0h8v1h-8z'")
  expect image.count("fill='{uncovered_color}' d='M8 0h2v1h-2z'") == 2
}

test "north is up, and a name can't break the image" {
  image = map_of(hall(110, 50, [radio("<A&B>", 10, 40)]))
  expect image.contains(`translate(100.0 100.0)`) and image.contains(">&lt;A&amp;B&gt;: 1<")
}

test "handovers, lost contact and failed assignments are marked" {
  var factory = Factory { ..hall(200, 4, [radio("A", 0, 0), radio("B", 50, 0)]), pool: [1] }
  factory.routes = [route("Aisle", [at(0, 0), at(200, 0)], is_one_way: true)]
  image = map_of(factory)
  expect image.contains("Aisle, forward, 30.0 m (30.0, 0.0): A to B")
  expect image.contains("Aisle, forward, 151.0 m (151.0, 0.0): contact lost")
  expect image.contains(">B: none<")
}

test "so is a break that only some carts would have" {
  expect map_of(samples.break_for_the_weaker_cell()).contains(
    "fill='{alarm_color}' stroke='{route_color}'><title>Door, forward, 8.0 m (10.0, 2.0): no overlap<"
  )
}

test "neighbors differ in color, even once the colors have all been used" {
  var neighbors = plan.make_plan(row_of_cells(13)).neighbors
  neighbors.link(0, 12)
  colors = choose_colors(neighbors)
  expect colors[12] != colors[0] and colors[12] != colors[11]
}

expect [band_of(0), band_of(4.99), band_of(5), band_of(99)] == [:edge, :edge, :weak, :strong]
