// Finds which cells are neighbors, and chooses each one's neighbor list.
import parallel
import ./cell_graph { CellGraph }
import ./coverage { Coverage, Grid, Square }
import ./factory { Cell, Factory }
import ./geometry { Point }
import ./handovers { Event, Trip }
import ./signal { Estimator }

// For pairs of cells, the number of squares in which a cart on one could pass to the other.
pub type Overlaps { squares: Map<(Cell, Cell), Int> = Map() }

fn pair(a: Cell, b: Cell) -> (Cell, Cell) { (min(a, b), max(a, b)) }

pub fn Overlaps.between(self, a: Cell, b: Cell) -> Int { @squares.get(pair(a, b)) else 0 }

// One cell is the strongest in a square of the floor, and another is usable there, and is either
// within the neighbor margin or the strongest in the next square.
pub spec fn overlap_in(
  factory: Factory,
  estimator: Estimator,
  grid: Grid,
  column: Size,
  row: Size,
  own: Cell,
  other: Cell,
) -> Bool {
  opaque
  center = grid.center(column, row)
  own != other
    and serves(factory, estimator, grid, column, row, own)
    and estimator.is_usable(other, center)
    and (estimator.level(own, center) - estimator.level(other, center)
        <= factory.signal.neighbor_margin_db.units
      or serves(factory, estimator, grid, column + 1, row, other)
      or serves(factory, estimator, grid, column - 1, row, other)
      or serves(factory, estimator, grid, column, row + 1, other)
      or serves(factory, estimator, grid, column, row - 1, other))
}

spec fn serves(
  factory: Factory,
  estimator: Estimator,
  grid: Grid,
  column: Int,
  row: Int,
  cell: Cell,
) -> Bool {
  0 <= column < grid.columns
    and 0 <= row < grid.rows
    and factory.floor.surrounds(grid.center(column, row))
    and estimator.is_strongest(cell, grid.center(column, row))
}

pub spec fn Overlaps.has(self, a: Cell, b: Cell) -> Bool { @squares.has(pair(a, b)) }

pub fn find_overlaps(factory: Factory, estimator: Estimator, coverage: Coverage) -> Overlaps {
  proved require coverage.agrees_with(factory.floor, estimator)
  claim every row in 0..coverage.grid.rows, column in 0..coverage.grid.columns, own: Cell, other: Cell {
    if overlap_in(factory, estimator, coverage.grid, column, row, own, other) {
      result.has(own, other)
    }
  }

  by_row =
    parallel.filled_by(coverage.grid.rows, row => overlaps_along(factory, estimator, coverage, row))
  var overlaps = Overlaps {}
  for done, found in by_row {
    invariant every row in 0..done, a: Cell, b: Cell {
      if by_row[row].has(a, b) { overlaps.has(a, b) }
    }

    overlaps.add(found)
  }

  overlaps
}

fn Overlaps.add(edit self, more: Overlaps) {
  claim every cells: (Cell, Cell) {
    @squares.has(cells) == ((old @squares).has(cells) or more.squares.has(cells))
  }

  for cells, count in more.squares { @squares.get_or_insert(cells, 0) += count }
}

fn overlaps_along(
  factory: Factory,
  estimator: Estimator,
  coverage: Coverage,
  row: Size,
) -> Overlaps {
  proved require coverage.agrees_with(factory.floor, estimator)
  claim every column in 0..coverage.grid.columns, own: Cell, other: Cell {
    if overlap_in(factory, estimator, coverage.grid, column, row, own, other) {
      result.has(own, other)
    }
  }

  by_column = List.filled_by(
    coverage.grid.columns,
    column => contenders(factory, estimator, coverage, column, row),
  )
  count_overlaps(coverage.rows[row], by_column)
}

// Each square counts once for its own cell and each of its contenders.
fn count_overlaps(squares: [Square], by_column: [List<Cell>]) -> Overlaps {
  require by_column.size == squares.size
  claim every column, square in squares {
    if square.cell() is some(own) {
      every other in by_column[column] { result.has(own, other) }
    }
  }

  var found = Overlaps {}
  for column, square in squares {
    found.add_square(square.cell() else continue, by_column[column])
  }

  found
}

fn Overlaps.add_square(edit self, own: Cell, others: [Cell]) {
  claim every a: Cell, b: Cell {
    if (old self).has(a, b) or (a == own and others.has(b)) { @has(a, b) }
  }

  for other in others { @squares.increment(pair(own, other)) }
}

// The other usable cells in a square that are nearly as strong as its own, or that take over in the
// next square. Behind a wall's corner, a cell can take over without ever being nearly as strong.
fn contenders(
  factory: Factory,
  estimator: Estimator,
  coverage: Coverage,
  column: Size,
  row: Size,
) -> List<Cell> {
  proved require coverage.agrees_with(factory.floor, estimator)
  claim every own: Cell, other: Cell {
    if overlap_in(factory, estimator, coverage.grid, column, row, own, other) {
      coverage.rows[row][column].cell() == own and result.has(other)
    }
  }

  // The coverage knows which cell serves each square.
  prove every x: Int, y: Int, cell: Cell {
    if serves(factory, estimator, coverage.grid, x, y, cell) { coverage.cell_at(x, y) == cell }
  }

  :covered(strongest) = coverage.rows[row][column] else return []
  center = coverage.grid.center(column, row)
  var cells = estimator.heard_at(center, strongest.dbm - factory.signal.neighbor_margin_db)
    .map(heard => heard.cell)
  spec nearly_as_strong = cells

  // These are all that are within the margin, so the loop only has to add those that take over.
  prove every other: Cell {
    if estimator.is_usable(other, center)
        and strongest.dbm.units - estimator.level(other, center)
          <= factory.signal.neighbor_margin_db.units {
      cells.has(other)
    }
  }

  sides = [(1, 0), (-1, 0), (0, 1), (0, -1)]
  for done, (east, north) in sides {
    invariant every cell in nearly_as_strong { cells.has(cell) }
    invariant every side in sides[..done], cell: Cell {
      if serves(factory, estimator, coverage.grid, column + side.0, row + side.1, cell)
          and estimator.is_usable(cell, center) {
        cells.has(cell)
      }
    }

    beside = coverage.cell_at(column + east, row + north) else continue
    if not cells.has(beside) and estimator.signal_at(beside, center) is not none {
      cells.push(beside)
    }
  }

  cells.filter(cell => cell != strongest.cell)
}

// A cell is usable at its radio's position, but another is the strongest there.
pub spec fn stands_in(estimator: Estimator, position: Point, cell: Cell, host: Cell) -> Bool {
  opaque
  cell != host and estimator.is_usable(cell, position) and estimator.is_strongest(host, position)
}

// Two radios are in the same place, and both are usable there.
pub spec fn share_a_mast(factory: Factory, estimator: Estimator, a: Cell, b: Cell) -> Bool {
  opaque
  a < factory.radios.size
    and b < factory.radios.size
    and a != b
    and factory.radios[a].at == factory.radios[b].at
    and estimator.is_usable(a, factory.radios[a].at)
    and estimator.is_usable(b, factory.radios[a].at)
}

// For each radio, the other cell that it stands in, if there is one.
pub fn find_hosts(factory: Factory, estimator: Estimator) -> List<Cell?> {
  claim result.size == factory.radios.size
  claim every cell, radio in factory.radios, host: Cell {
    (result[cell] == host) == stands_in(estimator, radio.at, cell, host)
  }

  claim every a in 0..result.size, b in 0..result.size {
    if share_a_mast(factory, estimator, a, b) { (result[a] else a) == (result[b] else b) }
  }

  List.filled_by(factory.radios.size, cell => host_at(estimator, factory.radios[cell].at, cell))
}

fn host_at(estimator: Estimator, position: Point, cell: Cell) -> Cell? {
  claim if estimator.is_usable(cell, position) {
    result != cell and estimator.is_strongest(result else cell, position)
  } else {
    result is none
  }

  if estimator.signal_at(cell, position) is none { return none }
  strongest = estimator.strongest_at(position) else panic("a cell is usable there")
  if strongest.cell == cell { none } else { strongest.cell }
}

spec fn hands_over(events: [Event], from: Cell, to: Cell) -> Bool {
  any event in events {
    event.kind is :handover(made) | :possible_handover(made) and made.from == from and made.to == to
  }
}

pub spec fn is_needed(trips: [Trip], from: Cell, to: Cell) -> Bool {
  any trip in trips { hands_over(trip.events, from, to) }
}

// Each handover that a route needs, as the cell that it's from and the one that it's to.
pub fn needed_handovers(trips: [Trip]) -> Set<(Cell, Cell)> {
  claim every from: Cell, to: Cell { result.has((from, to)) == is_needed(trips, from, to) }

  var needed = Set<(Cell, Cell)>()
  for trip in trips { needed.add_all(handovers_in(trip.events)) }

  needed
}

fn handovers_in(events: [Event]) -> Set<(Cell, Cell)> {
  claim every from: Cell, to: Cell { result.has((from, to)) == hands_over(events, from, to) }

  var found = Set<(Cell, Cell)>()
  for event in events {
    if event.kind.handover_made() is some(made) { found.add((made.from, made.to)) }
  }

  found
}

// A route's handover makes two cells neighbors even where the grid is too coarse to show it. A
// radio's host is its neighbor even if it's so much stronger that the two overlap in no square.
pub fn find_neighbors(hosts: [Cell?], overlaps: Overlaps, needed: Set<(Cell, Cell)>) -> CellGraph {
  claim result.size() == hosts.size
  claim every a: Cell, b: Cell {
    if overlaps.has(a, b) or needed.has((a, b)) or (a < hosts.size and hosts[a] == b) {
      result.has(a, b)
    }
  }

  var neighbors = CellGraph(hosts.size)
  for (a, b), _ in overlaps.squares { neighbors.link(a, b) }
  prove every a: Cell, b: Cell {
    if overlaps.squares.has((a, b)) { neighbors.has(a, b) and neighbors.has(b, a) }
  }

  for (from, to) in needed { neighbors.link(from, to) }
  for cell, host in hosts { neighbors.link(cell, host else continue) }
  neighbors
}

// The neighbors that the routes need, and then those that overlap most, while there's room. One
// that's in `leave_off` is listed only if a route needs it, or a cart would lose contact.
pub fn neighbor_list(
  cell: Cell,
  neighbors: CellGraph,
  overlaps: Overlaps,
  needed: Set<(Cell, Cell)>,
  max_neighbors: Size,
  leave_off: Set<Cell>,
) -> List<Cell> {
  require cell < neighbors.size()
  claim every other in result { neighbors.has(cell, other) }
  claim result.all_distinct(other => other)
  claim every other in neighbors.links[cell] {
    if needed.has((cell, other)) { result.has(other) }
  }

  claim result.size <= max_neighbors or every other in result { needed.has((cell, other)) }
  claim result.size >= max_neighbors
    or every other in neighbors.links[cell] { result.has(other) or leave_off.has(other) }
  claim every other in result {
    if leave_off.has(other) { needed.has((cell, other)) }
  }

  ranked = neighbors.links[cell].keys().sorted_by(other => (-overlaps.between(cell, other), other))
  var list = ranked.filter(other => needed.has((cell, other)))
  for done, other in ranked {
    invariant list.all_distinct(each => each)
    invariant every each in list { needed.has((cell, each)) or ranked[..done].has(each) }

    if list.size < max_neighbors and not needed.has((cell, other)) and not leave_off.has(other) {
      list.push(other)
    }
  }

  list
}
