// Divides the floor into squares, and finds the strongest usable cell at the center of each.
import parallel
import ./factory { Cell, Factory, Millimeters }
import ./geometry { Bounds, Outline, Point }
import ./signal { Estimator, Heard }

// This many take gigabytes. A floor with more was most likely not measured in meters.
const max_squares = 100_000_000

pub type GridError = too_fine | too_coarse

pub fn GridError.message(self) -> Text {
  match self {
    :too_fine => "the floor has over {max_squares.with_commas()} squares: check that it's in meters, or raise grid_step_m"
    :too_coarse => "no square has its center on the floor: check the floor, or lower grid_step_m"
  }
}

// Columns count from the west, and rows from the south.
pub data Grid { bounds: Bounds, step: Millimeters, columns: Size, rows: Size }

fn Grid.new(bounds: Bounds, step: Millimeters) -> Grid {
  claim if succeeds {
    result.bounds == bounds
      and result.step == step
      and bounds.low.x + result.columns * step >= bounds.high.x
      and bounds.low.y + result.rows * step >= bounds.high.y
  }

  columns = (bounds.high.x - bounds.low.x).ceil_div(step)
  rows = (bounds.high.y - bounds.low.y).ceil_div(step)
  if columns * rows > max_squares { fail GridError.too_fine }

  // A floor with no width could still have billions of empty rows.
  if columns * rows == 0 { fail GridError.too_coarse }
  Grid { bounds, step, columns, rows }
}

// A square's south-west corner. The last column and row end where the floor does.
pub fn Grid.corner(self, column: Size, row: Size) -> Point {
  Point {
    x: min(@bounds.low.x + column * @step, @bounds.high.x),
    y: min(@bounds.low.y + row * @step, @bounds.high.y),
  }
}

pub fn Grid.center(self, column: Size, row: Size) -> Point {
  claim is_middle(result.x, @bounds.low.x + column * @step, @step, @bounds.high.x)
  claim is_middle(result.y, @bounds.low.y + row * @step, @step, @bounds.high.y)

  (low, high) = (@corner(column, row), @corner(column + 1, row + 1))
  Point { x: (low.x + high.x).floor_div(2), y: (low.y + high.y).floor_div(2) }
}

// To the millimeter, the middle of as much of a side as lies before the limit.
spec fn is_middle(middle: Int, start: Int, side: Int, limit: Int) -> Bool {
  start > limit or 0 <= start + min(start + side, limit) - 2 * middle <= 1
}

// The squares are of the size that was asked for, and leave out no part of the floor.
pub spec fn Grid.spans(self, factory: Factory) -> Bool {
  opaque
  @step == factory.grid_step and every corner in factory.floor.corners {
    @bounds.low.x <= corner.x <= min(@bounds.high.x, @bounds.low.x + @columns * @step)
      and @bounds.low.y <= corner.y <= min(@bounds.high.y, @bounds.low.y + @rows * @step)
  }
}

pub type Square = outside | uncovered | covered(Heard)

pub fn Square.cell(self) -> Cell? {
  if self is :covered(strongest) { strongest.cell } else { none }
}

pub data Coverage { grid: Grid, rows: List<List<Square>> }

pub spec fn Coverage.agrees_with(self, floor: Outline, estimator: Estimator) -> Bool {
  opaque
  @rows.size == @grid.rows and every row, squares in @rows {
    squares.size == @grid.columns and every column, square in squares {
      square.agrees_with(floor, estimator, @grid.center(column, row))
    }
  }
}

spec fn Square.agrees_with(self, floor: Outline, estimator: Estimator, center: Point) -> Bool {
  match self {
    :outside => not floor.surrounds(center)
    :uncovered => floor.surrounds(center) and estimator.is_silent(center)
    :covered(strongest) => floor.surrounds(center)
      and estimator.is_strongest(strongest.cell, center)
      and strongest.dbm.units == estimator.level(strongest.cell, center)
  }
}

pub fn estimate(factory: Factory, estimator: Estimator) -> Coverage {
  claim if succeeds {
    result.grid.spans(factory) and result.agrees_with(factory.floor, estimator)
  }

  grid = Grid(geometry.bounds(factory.floor.corners), factory.grid_step)
  rows = parallel.filled_by(grid.rows, row => {
    List.filled_by(grid.columns, column => square_at(factory, estimator, grid.center(column, row)))
  })

  coverage = Coverage { grid, rows }
  if coverage.floor_squares() == 0 { fail GridError.too_coarse }
  coverage
}

fn square_at(factory: Factory, estimator: Estimator, center: Point) -> Square {
  claim result.agrees_with(factory.floor, estimator, center)

  if not factory.floor.surrounds(center) { return :outside }
  :covered(estimator.strongest_at(center) else return :uncovered)
}

// The strongest cell in a square, or none if it has none or is off the grid.
pub fn Coverage.cell_at(self, column: Int, row: Int) -> Cell? {
  (try (try @rows.get(row)).get(column)).cell()
}

pub fn Coverage.floor_squares(self) -> Int {
  @rows.sum(row => row.count(square => square is not :outside))
}

// The number of squares in which each cell is the strongest.
pub fn Coverage.squares_by_cell(self, cell_count: Size) -> List<Int> {
  var counts = List.filled(cell_count, 0)
  for row in @rows {
    for square in row {
      if square.cell() is some(cell) { counts[cell] += 1 }
    }
  }

  counts
}
