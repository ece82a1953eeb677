// Finds which cells are neighbors, and chooses each one's neighbor list.
import parallel
import ./cell_graph { CellGraph }
import ./coverage { Coverage }
import ./factory { Cell, Factory }
import ./handovers { Event, Trip }
import ./signal { Estimator }

// For pairs of cells, the number of squares in which a cart on one could pass to the other.
pub type Overlaps { squares: Map<(Cell, Cell), Int> = Map() }

fn pair(a: Cell, b: Cell) -> (Cell, Cell) { (min(a, b), max(a, b)) }

pub fn Overlaps.between(self, a: Cell, b: Cell) -> Int { @squares.get(pair(a, b)) else 0 }

pub fn find_overlaps(factory: Factory, estimator: Estimator, coverage: Coverage) -> Overlaps {
  by_row = parallel.filled_by(coverage.grid.rows, row => {
    var squares = Map<(Cell, Cell), Int>()
    for column, square in coverage.rows[row] {
      cell = square.cell() else continue
      for other in contenders(factory, estimator, coverage, column, row) {
        squares.increment(pair(cell, other))
      }
    }

    squares
  })

  var overlaps = Overlaps {}
  for squares in by_row {
    for cells, count in squares { overlaps.squares.get_or_insert(cells, 0) += count }
  }

  overlaps
}

// The other usable cells in a square that are nearly as strong as its own, or that take over in the
// next square. Behind a wall's corner, a cell can take over without ever being nearly as strong.
fn contenders(
  factory: Factory,
  estimator: Estimator,
  coverage: Coverage,
  column: Size,
  row: Size,
) -> List<Cell> {
  :covered(strongest) = coverage.rows[row][column] else return []
  center = coverage.grid.center(column, row)
  var cells = estimator.heard_at(center, strongest.dbm - factory.signal.neighbor_margin_db)
    .map(heard => heard.cell)
  for (east, north) in [(1, 0), (-1, 0), (0, 1), (0, -1)] {
    beside = coverage.cell_at(column + east, row + north) else continue
    if not cells.has(beside) and estimator.usable_dbm(beside, center) is not none {
      cells.push(beside)
    }
  }

  cells.filter(cell => cell != strongest.cell)
}

spec fn hands_over(events: [Event], from: Cell, to: Cell) -> Bool {
  any event in events {
    event.change is :handover(made) | :possible_handover(made)
      and made.from == from
      and made.to == to
  }
}

pub spec fn is_needed(trips: [Trip], from: Cell, to: Cell) -> Bool {
  any trip in trips { hands_over(trip.events, from, to) }
}

// Each handover that a route needs, as the cell that it's from and the one that it's to.
pub fn needed_handovers(trips: [Trip]) -> Set<(Cell, Cell)> {
  claim every from: Cell, to: Cell { result.has((from, to)) == is_needed(trips, from, to) }

  var needed = Set<(Cell, Cell)>()
  for trip in trips { needed.add_all(handovers_in(trip.events)) }

  needed
}

fn handovers_in(events: [Event]) -> Set<(Cell, Cell)> {
  claim every from: Cell, to: Cell { result.has((from, to)) == hands_over(events, from, to) }

  var found = Set<(Cell, Cell)>()
  for event in events {
    if event.change.handover_made() is some(made) { found.add((made.from, made.to)) }
  }

  found
}

// A route's handover makes two cells neighbors even where the grid is too coarse to show it.
pub fn find_neighbors(
  cell_count: Size,
  overlaps: Overlaps,
  needed: Set<(Cell, Cell)>,
) -> CellGraph {
  claim result.size() == cell_count
  claim every from: Cell, to: Cell {
    if needed.has((from, to)) { result.has(from, to) }
  }

  var neighbors = CellGraph(cell_count)
  for (a, b), _ in overlaps.squares { neighbors.link(a, b) }
  for (from, to) in needed { neighbors.link(from, to) }
  neighbors
}

// The neighbors that the routes need, and then those that overlap most, while there's room.
pub fn neighbor_list(
  cell: Cell,
  neighbors: CellGraph,
  overlaps: Overlaps,
  needed: Set<(Cell, Cell)>,
  max_neighbors: Size,
) -> List<Cell> {
  require cell < neighbors.size()
  claim every other in result { neighbors.has(cell, other) }
  claim every other in neighbors.links[cell] {
    if needed.has((cell, other)) { result.has(other) }
  }

  claim result.size <= max_neighbors or every other in result { needed.has((cell, other)) }
  claim result.size >= max_neighbors or every other in neighbors.links[cell] { result.has(other) }

  ranked = neighbors.links[cell].keys().sorted_by(other => (-overlaps.between(cell, other), other))
  var list = ranked.filter(other => needed.has((cell, other)))
  for other in ranked {
    if list.size < max_neighbors and not needed.has((cell, other)) { list.push(other) }
  }

  list
}
