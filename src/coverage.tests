import ./geometry { Outline }
import ./samples { at, hall, radio, wall }

// Draws the squares with north up: a digit for a cell, and a dot where there's none.
fn picture(factory: Factory) -> List<Text> {
  estimate(factory, Estimator(factory)).rows.reversed().map(row => {
    row
      .map(square => match square {
        :outside => " "
        :uncovered => "."
        :covered(strongest) => "{strongest.cell}"
      })
      .join("")
  })
}

test "each square goes to the strongest cell, and a tie to the first" {
  factory = hall(7, 1, [radio("A", 7, 0), radio("B", 0, 0)])
  expect picture(factory) == ["1110000"]
  expect estimate(factory, Estimator(factory)).squares_by_cell(2) == [4, 3]
}

test "a thick wall leaves a shadow, and a notch isn't floor" {
  var factory = hall(6, 3, [radio("A", 0, 0)])
  factory.floor = Outline { corners: [at(0, 0), at(6, 0), at(6, 2), at(2, 2), at(2, 3), at(0, 3)] }
  factory.walls = [wall(at(4, 0), at(4, 1), 60)]
  expect picture(factory) == ["00    ", "000000", "0000.."]
  expect estimate(factory, Estimator(factory)).floor_squares() == 14
}

test "a strip that's narrower than a square still counts" {
  factory = Factory { ..hall(11, 5, [radio("A", 0, 0)]), grid_step: 5000 }
  expect picture(factory) == ["000"]
}

test "a floor with too many squares or none is refused" {
  expect picture(hall(120_000, 60_000, [radio("A", 0, 0)])) fails GridError.too_fine
  expect picture(hall(10, 0, [radio("A", 0, 0)])) fails GridError.too_coarse
  expect picture(Factory {
    ..hall(0, 1_000_000, [radio("A", 0, 0)]),
    grid_step: 1,
  }) fails GridError.too_coarse

  // This has one square, whose center is off the floor.
  sliver = Outline { corners: [at(0, 0), at(9, 0), at(1, 1), at(0, 9)] }
  expect picture(Factory {
    ..hall(9, 9, [radio("A", 0, 0)]),
    floor: sliver,
    grid_step: 9000,
  }) fails GridError.too_coarse
}
