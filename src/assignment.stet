// Identities for some of the cells. Nothing can be done to an Assignment that breaks the rules, so
// a search is free to try what it likes.
import ./cell_graph { CellGraph }
import ./factory { Cell, Identity }

// Rivals are cells that can't share an identity.
pub data Constraints { rivals: CellGraph, installed: List<Identity?>, pool: List<Identity> }
  where installed.size == rivals.links.size

pub fn Constraints.is_installed(self, cell: Cell) -> Bool { @installed[cell] is not none }

// Whether an installed rival has the identity, so that this cell never can.
pub fn Constraints.rules_out(self, cell: Cell, identity: Identity) -> Bool {
  @rivals.links[cell].any(rival => @installed[rival] == identity)
}

// Whether installed rivals have the whole pool.
pub fn Constraints.is_shut_out(self, cell: Cell) -> Bool {
  @pool.all(identity => @rules_out(cell, identity))
}

pub spec fn Constraints.has_clash(self) -> Bool {
  any a in 0..@installed.size, b in 0..a {
    @installed[a] is not none and @installed[a] == @installed[b] and @rivals.has(b, a)
  }
}

pub type Assignment {
  pub readonly constraints: Frozen<Constraints>,
  pub readonly identities: List<Identity?>,
}
  claim @identities.size == @constraints.installed.size
  // An installed identity stays fixed, and any other is from the pool.
  claim every cell in 0..@identities.size {
    if @constraints.installed[cell] is some(fixed) {
      @identities[cell] == fixed
    } else if @identities[cell] is some(given) {
      @constraints.pool.has(given)
    }
  }
  // Rivals share an identity only if both were installed with it.
  claim every a in 0..@identities.size, b in 0..@identities.size {
    if @constraints.rivals.has(a, b)
        and @identities[a] is not none
        and @identities[a] == @identities[b] {
      @constraints.is_installed(a) and @constraints.is_installed(b)
    }
  }

// At first, only the installed cells have identities.
pub fn Assignment.new(constraints: Constraints) -> Assignment {
  claim identical(result.constraints, Frozen.of(constraints))

  Assignment { constraints: Frozen.of(constraints), identities: constraints.installed }
}

// Gives the cell an identity, and takes it from any rivals that had it. Returns those rivals.
pub fn Assignment.give(edit self, cell: Cell, identity: Identity) -> ignorable List<Cell> {
  require cell < @identities.size, not @constraints.is_installed(cell)
  require @constraints.pool.has(identity), not @constraints.rules_out(cell, identity)
  claim identical(@constraints, old @constraints)
  claim @identities[cell] == identity
  claim every other in 0..@identities.size {
    other == cell
      or @identities[other] == if result.has(other) { none } else { (old @identities)[other] }
  }

  claim every other in result {
    @constraints.rivals.has(cell, other) and (old @identities)[other] == identity
  }

  rivals = @constraints.rivals.links[cell].keys()
  var displaced = List<Cell>()
  for done, rival in rivals {
    invariant every other in rivals[..done] { @identities[other] != identity }

    if @identities[rival] == identity {
      @identities[rival] = none
      displaced.push(rival)
    }
  }

  @identities[cell] = identity
  displaced
}

// The identities that a cell's rivals have.
pub fn Assignment.taken_around(self, cell: Cell) -> Set<Identity> {
  claim every rival in @constraints.rivals.links[cell] {
    if @identities[rival] is some(held) { result.has(held) }
  }

  Set.of(@constraints.rivals.links[cell].filter_map(rival => @identities[rival]))
}

// Whether the cell could be given the identity without taking it from a rival.
pub fn Assignment.is_free_for(self, cell: Cell, identity: Identity) -> Bool {
  not @constraints.is_installed(cell)
    and not @constraints.rivals.links[cell].any(rival => @identities[rival] == identity)
    and @constraints.pool.has(identity)
}

pub spec fn Assignment.is_complete(self) -> Bool {
  every identity in @identities { identity is not none }
}

pub fn Assignment.unassigned(self) -> List<Cell> {
  claim result.is_empty() == @is_complete()
  claim every cell in 0..@identities.size { result.has(cell) == (@identities[cell] is none) }

  var cells = List<Cell>()
  for cell, identity in @identities {
    if identity is none { cells.push(cell) }
  }

  cells
}

// The pairs of rivals that share an identity, each with the earlier cell first.
pub fn Assignment.clashes(self) -> List<(Cell, Cell)> {
  claim every a in 0..@identities.size, b in 0..a {
    if @is_clash(b, a) { result.has((b, a)) }
  }

  claim every (a, b) in result { a < b < @identities.size and @is_clash(a, b) }

  var pairs = List<(Cell, Cell)>()
  for later in 0..@identities.size {
    invariant every a in 0..later, b in 0..a {
      if @is_clash(b, a) { pairs.has((b, a)) }
    }

    for earlier in 0..later {
      invariant every a in 0..later, b in 0..a {
        if @is_clash(b, a) { pairs.has((b, a)) }
      }

      if @is_clash(earlier, later) { pairs.push((earlier, later)) }
    }
  }

  pairs
}

pub fn Assignment.has_failure(self) -> Bool {
  claim result == any a in 0..@identities.size {
    @identities[a] is none or any b in 0..a {
      @identities[a] == @identities[b] and @constraints.rivals.has(b, a)
    }
  }

  // Whether any rivals clash doesn't depend on the search.
  claim result == (not @is_complete() or @constraints.has_clash())

  not @unassigned().is_empty() or not @clashes().is_empty()
}

fn Assignment.is_clash(self, a: Cell, b: Cell) -> Bool {
  @identities[a] is not none and @identities[a] == @identities[b] and @constraints.rivals.has(a, b)
}
