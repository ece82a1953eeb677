// A relation between cells that goes both ways, such as being neighbors.
import ./factory { Cell }

pub type CellGraph { pub readonly links: List<Set<Cell>> }
  claim every a in 0..@links.size {
    every b in @links[a] { b < @links.size and b != a and @links[b].has(a) }
  }

pub fn CellGraph.new(cell_count: Size) -> CellGraph {
  claim result.size() == cell_count
  claim every a in 0..cell_count { result.links[a].is_empty() }

  CellGraph { links: List.filled(cell_count, Set<Cell>()) }
}

pub fn CellGraph.size(self) -> Size { @links.size }

pub fn CellGraph.has(self, a: Cell, b: Cell) -> Bool { a < @links.size and @links[a].has(b) }

pub fn CellGraph.link(edit self, a: Cell, b: Cell) {
  require a < @size(), b < @size(), a != b
  claim @size() == old @size()
  claim every x: Cell, y: Cell {
    @has(x, y) == ((old self).has(x, y) or (x == a and y == b) or (x == b and y == a))
  }

  @links[a].add(b)
  @links[b].add(a)
}

// Links the cells that are linked here, and those that are linked to the same cell.
pub fn CellGraph.within_two_links(self) -> CellGraph {
  claim result.size() == @size()
  claim every a: Cell, b: Cell {
    if @has(a, b) { result.has(a, b) }
  }

  claim every middle: Cell, a: Cell, b: Cell {
    if @has(middle, a) and @has(middle, b) and a != b { result.has(a, b) }
  }

  claim every a: Cell, b: Cell {
    if result.has(a, b) { @is_within_two_links(a, b) }
  }

  var wider = self
  for done in 0..@size() {
    invariant every a: Cell, b: Cell {
      if wider.has(a, b) { @is_within_two_links(a, b) }
    }

    invariant every middle in 0..done, a: Cell, b: Cell {
      if @has(middle, a) and @has(middle, b) and a != b { wider.has(a, b) }
    }

    wider.link_all(@links[done].keys())
  }

  wider
}

pub spec fn CellGraph.is_within_two_links(self, a: Cell, b: Cell) -> Bool {
  @has(a, b) or (a != b and any middle in 0..@size() { @has(middle, a) and @has(middle, b) })
}

fn CellGraph.link_all(edit self, cells: [Cell]) {
  proved require every cell in cells { cell < @size() }
  claim @size() == old @size() and @includes(old self)
  claim every a in cells, b in cells { a == b or @has(a, b) }
  claim every a: Cell, b: Cell {
    if @has(a, b) { (old self).has(a, b) or (cells.has(a) and cells.has(b)) }
  }

  for i in 0..cells.size {
    for j in 0..cells.size {
      if cells[i] != cells[j] { @link(cells[i], cells[j]) }
    }
  }
}

spec fn CellGraph.includes(self, other: CellGraph) -> Bool {
  every a: Cell, b: Cell {
    if other.has(a, b) { @has(a, b) }
  }
}
