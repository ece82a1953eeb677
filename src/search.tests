import ./cell_graph { CellGraph }

fn pool_of(size: Size) -> List<Identity> { List.filled_by(size, index => u16(index)) }

fn none_installed(rivals: CellGraph, pool_size: Size) -> Constraints {
  Constraints {
    rivals,
    installed: List.filled_by(rivals.size(), _ => none),
    pool: pool_of(pool_size),
  }
}

fn in_a_row(count: Size) -> List<Point> { List.filled_by(count, cell => Point { x: cell, y: 0 }) }

fn assign_in_a_row(constraints: Constraints) -> Assignment {
  assign(constraints, in_a_row(constraints.installed.size))
}

fn reassign_in_a_row(constraints: Constraints, previous: [Identity?]) -> Assignment {
  reassign(constraints, in_a_row(previous.size), previous)
}

// Tries everything for the cells from `cell` on, and returns the fewest that have to go without.
fn fewest_without(constraints: Constraints, edit chosen: List<Identity?>, cell: Cell) -> Int {
  if cell == chosen.size { return 0 }
  if chosen[cell] is not none { return fewest_without(constraints, edit chosen, cell + 1) }
  var fewest = 1 + fewest_without(constraints, edit chosen, cell + 1)
  for identity in constraints.pool {
    if constraints.rivals.links[cell].any(rival => chosen[rival] == identity) { continue }
    chosen[cell] = identity
    fewest = min(fewest, fewest_without(constraints, edit chosen, cell + 1))
    chosen[cell] = none
  }

  fewest
}

// Eight cells and a pool of three. Some are installed, even outside the pool.
fn small_plan(edit rng: random.Rng) -> Constraints {
  var rivals = CellGraph(8)
  for a in 0..8 {
    for b in 0..a {
      if rng.below(5) < 2 { rivals.link(a, b) }
    }
  }

  var installed = List<Identity?>()
  for _ in 0..8 {
    installed.push(if rng.below(4) == 0 { u16(rng.below(4)) } else { none })
  }

  Constraints { rivals, installed, pool: pool_of(3) }
}

test "in a small plan, the search does as well as trying everything" {
  var rng = random.new(each(0..100))
  constraints = small_plan(edit rng)
  var installed = copy constraints.installed
  expect assign_in_a_row(constraints).unassigned().size
    == fewest_without(constraints, edit installed, 0)
}

// Cells in rows and columns, where each is a neighbor of those at these offsets.
fn lattice(side: Int, offsets: [(Int, Int)]) -> CellGraph {
  var neighbors = CellGraph(side * side)
  for x in 0..side {
    for y in 0..side {
      for (east, north) in offsets {
        if 0 <= x + east < side and 0 <= y + north < side {
          neighbors.link(y * side + x, (y + north) * side + x + east)
        }
      }
    }
  }

  neighbors
}

test "regular layouts are solved with the smallest pool that could do" {
  (offsets, pool_size): (List<(Int, Int)>, Int) = each(
    ([(1, 0), (0, 1)], 5),
    ([(1, 0), (0, 1), (1, 1)], 7),
    ([(1, 0), (0, 1), (1, 1), (1, -1)], 9),
  )
  rivals = lattice(each(4, 7, 12), offsets).within_two_links()
  expect assign_in_a_row(none_installed(rivals, pool_size)).unassigned() == []
}

test "the repair finds a hidden answer that filling in order usually misses" {
  var misses = 0
  for seed in 0..10 {
    var rng = random.new(seed), rivals = CellGraph(60)
    for a in 0..60 {
      for b in 0..a {
        if a % 5 != b % 5 and rng.below(10) < 3 { rivals.link(a, b) }
      }
    }

    var filled = Assignment(none_installed(rivals, 5))
    fill_hardest_first(edit filled)
    if not filled.unassigned().is_empty() { misses += 1 }
    repair(edit filled, copy filled.constraints.installed)
    expect filled.unassigned() == []
  }

  expect misses > 5
}

test "no identity is reused while the pool has a spare one" {
  constraints = Constraints { ..none_installed(CellGraph(4), 4), installed: [none, none, 0, none] }
  expect assign_in_a_row(constraints).identities == [1, 2, 0, 3]
}

test "an identity is reused as far away as it can be" {
  constraints = Constraints { ..none_installed(CellGraph(4), 3), installed: [none, 0, 1, 2] }
  expect assign_in_a_row(constraints).identities == [2, 0, 1, 2]
}

// Cells in a row, where those side by side are rivals.
fn chain(count: Size, pool_size: Size) -> Constraints {
  var rivals = CellGraph(count)
  for cell in 1..count { rivals.link(cell - 1, cell) }
  none_installed(rivals, pool_size)
}

test "an installed identity comes first, and then the earlier cell's" {
  expect reassign_in_a_row(chain(3, 2), [1, 1, 1]).identities == [1, 0, 1]
  constraints = Constraints { ..chain(3, 2), installed: [none, 1, none] }
  expect reassign_in_a_row(constraints, [1, 0, 1]).identities == [0, 1, 0]
}

test "an identity that has left the pool isn't kept" {
  expect reassign_in_a_row(chain(2, 2), [2, 0]).identities == [1, 0]
}

test "a kept identity stays where it's reused close by, and a new one is reused far away" {
  constraints = none_installed(CellGraph(5), 3)
  expect reassign_in_a_row(constraints, [none, 0, 0, 1, 2]).identities == [2, 0, 0, 1, 2]
}

fn any_previous(edit rng: random.Rng, count: Size) -> List<Identity?> {
  List.filled_by(count, _ => if rng.below(4) == 0 { none } else { u16(rng.below(4)) })
}

// The installed identities and the kept ones, by the first two rules.
fn plainly_kept(constraints: Constraints, previous: [Identity?]) -> List<Identity?> {
  var kept = copy constraints.installed
  for cell, wanted in previous {
    is_taken = constraints.rivals.links[cell].any(rival => kept[rival] == wanted)
    if kept[cell] is none and constraints.pool.any(each => each == wanted) and not is_taken {
      kept[cell] = wanted
    }
  }

  kept
}

test "if there's room, it's as if the kept identities were installed" {
  var rng = random.new(each(0..100))
  constraints = Constraints { ..small_plan(edit rng), pool: pool_of(each(3, 6)) }
  previous = any_previous(edit rng, 8)
  by_hand =
    assign_in_a_row(Constraints { ..constraints, installed: plainly_kept(constraints, previous) })
  if by_hand.unassigned().is_empty() {
    expect reassign_in_a_row(constraints, previous).identities == by_hand.identities
  }
}

test "previous identities leave no more cells without, and none is given up needlessly" {
  var rng = random.new(each(0..100))
  constraints = small_plan(edit rng)
  previous = any_previous(edit rng, 8)
  made = reassign_in_a_row(constraints, previous)
  expect made.unassigned().size <= assign_in_a_row(constraints).unassigned().size
  for cell, wanted in previous {
    identity = wanted else continue
    expect made.identities[cell] == identity
      or constraints.is_installed(cell)
      or not constraints.pool.has(identity)
      or made.taken_around(cell).has(identity)
  }
}

// Tries everything for the cells from `cell` on, and returns the fewest kept cells that have to be
// renumbered, or none if they can't all have an identity.
fn fewest_renumbered(
  constraints: Constraints,
  kept: [Identity?],
  edit chosen: List<Identity?>,
  cell: Cell,
) -> Int? {
  if cell == chosen.size { return 0 }
  if chosen[cell] is not none {
    return fewest_renumbered(constraints, kept, edit chosen, cell + 1)
  }

  var counts = List<Int>()
  for identity in constraints.pool {
    if constraints.rivals.links[cell].any(rival => chosen[rival] == identity) { continue }
    chosen[cell] = identity
    if fewest_renumbered(constraints, kept, edit chosen, cell + 1) is some(rest) {
      counts.push(if kept[cell] is none or kept[cell] == identity { rest } else { rest + 1 })
    }

    chosen[cell] = none
  }

  counts.min()
}

fn count_renumbered(made: Assignment, kept: [Identity?]) -> Int {
  List
    .filled_by(kept.size, cell => kept[cell] is not none and made.identities[cell] != kept[cell])
    .count(is_renumbered => is_renumbered)
}

test "in a small plan, room is made by renumbering as few as trying everything does" {
  var hard_plans = 0
  for seed in 0..400 {
    var rng = random.new(seed)
    constraints = small_plan(edit rng)
    previous = any_previous(edit rng, 8)
    kept = plainly_kept(constraints, previous)
    var chosen = copy constraints.installed
    fewest = fewest_renumbered(constraints, kept, edit chosen, 0) else continue
    made = reassign_in_a_row(constraints, previous)
    expect made.unassigned() == [] and count_renumbered(made, kept) == fewest
    if fewest > 1 { hard_plans += 1 }
  }

  expect hard_plans > 10
}

test "where two rows are joined, only the shorter one is renumbered" {
  (short, long) = (each(1, 4, 9), 40)
  var previous: List<Identity?> = List.filled_by(short + 1 + long, cell => u16(cell % 2))
  previous[short] = none
  for cell in 0..short { previous[cell] = u16((cell + 1) % 2) }
  expect reassign_in_a_row(chain(previous.size, 2), previous).identities
    == List.filled_by(previous.size, cell => some(u16(cell % 2)))
}

test "in a regular hall with no identity to spare, no more than two identities' cells move" {
  rivals = lattice(12, [(1, 0), (0, 1), (1, 1), (1, -1)]).within_two_links()
  var constraints = none_installed(rivals, 9)
  previous = List.filled_by(144, cell => some(u16(cell / 12 % 3 * 3 + cell % 3)))
  constraints.installed[65] = u16(each(0, 4))
  made = reassign_in_a_row(constraints, previous)
  expect made.unassigned() == [] and count_renumbered(made, previous) <= 2 * 144 / 9
}

test "if no room can be made, it's the new cell that goes without" {
  var constraints = chain(3, 2)
  constraints.rivals.link(0, 2)
  expect reassign_in_a_row(constraints, [none, 1, 0]).identities == [none, 1, 0]
}
