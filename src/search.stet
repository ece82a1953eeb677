// Searches for an identity for every cell. That's graph coloring, so the search may miss an answer
// that exists. It always gives the same result for the same input.
import random
import ./assignment { Assignment, Constraints }
import ./factory { Cell, Identity }
import ./geometry { Point }

// The repair gives up once it has weighed a cell's options this often, for each cell in the plan.
const effort_per_cell = 10_000

// Returns an assignment that leaves as few cells without an identity as the search could manage.
pub fn assign(constraints: Constraints, positions: [Point]) -> Assignment {
  require positions.size == constraints.installed.size
  claim identical(result.constraints, Frozen.of(constraints))

  var assignment = Assignment(constraints)
  fill_hardest_first(edit assignment)
  repair(edit assignment, constraints.installed)
  spread(edit assignment, positions, constraints.installed)
  assignment
}

// Works like `assign`, but each cell keeps its previous identity if it can.
pub fn reassign(constraints: Constraints, positions: [Point], previous: [Identity?]) -> Assignment {
  require positions.size == constraints.installed.size, previous.size == positions.size
  claim identical(result.constraints, Frozen.of(constraints))
  claim loses_none_needlessly(result, previous)

  // Previous identities never make it fail, and with none it's just `assign`.
  claim if assign(constraints, positions) returns fresh and fresh.has_failure() returns false {
    not result.has_failure()
  }

  claim if previous.all(identity => identity is none)
      and assign(constraints, positions) returns fresh {
    result.identities == fresh.identities
  }

  var assignment = Assignment(constraints)
  give_back(edit assignment, previous)
  kept = copy assignment.identities

  // The rest are planned as if the kept identities were installed.
  around_kept = assign(Constraints { ..constraints, installed: kept }, positions)
  rest = assignment.unassigned()
  for done, cell in rest {
    invariant identical(assignment.constraints, Frozen.of(constraints))
    invariant every other in 0..kept.size {
      assignment.identities[other]
        == if rest[..done].has(other) { around_kept.identities[other] } else { kept[other] }
    }

    assignment.give(cell, around_kept.identities[cell] else continue)
  }

  prove assignment.identities == around_kept.identities
  if kept != constraints.installed and not assignment.unassigned().is_empty() {
    make_room(edit assignment, kept, assign(constraints, positions))

    // Spreading mustn't take an identity that could be given back, and may free another.
    give_back(edit assignment, previous)
    spread(edit assignment, positions, previous)
    give_back(edit assignment, previous)
  }

  assignment
}

// Unless a cell is installed or has its previous identity, that's outside the pool or a rival's.
pub spec fn loses_none_needlessly(assignment: Assignment, previous: [Identity?]) -> Bool {
  previous.size == assignment.identities.size and every cell, wanted in previous {
    if wanted is some(identity) and assignment.identities[cell] != identity {
      assignment.constraints.installed[cell] is not none
        or not assignment.constraints.pool.has(identity)
        or any rival in assignment.constraints.rivals.links[cell] {
          assignment.identities[rival] == identity
        }
    }
  }
}

// Renumbers as few of the kept cells as it can, to leave no more without than a fresh start does.
fn make_room(edit assignment: Assignment, kept: [Identity?], take fresh: Assignment) {
  proved require identical(fresh.constraints, assignment.constraints)
  claim identical(assignment.constraints, old assignment.constraints)
  claim if (old fresh).is_complete() { assignment.is_complete() }

  repair(edit assignment, kept)
  swap_back(edit assignment, kept)
  swap_back(edit fresh, kept)
  if shortfall(fresh, kept) < shortfall(assignment, kept) {
    assignment = fresh
    repair(edit assignment, kept)
  }
}

// In a regular hall with no identity to spare, a cell can only get its own back if many others move
// too. So this swaps two identities among all the cells that it takes, wherever that does better.
fn swap_back(edit assignment: Assignment, kept: [Identity?]) {
  claim identical(assignment.constraints, old assignment.constraints)
  claim if (old assignment).is_complete() { assignment.is_complete() }

  loop {
    earlier = shortfall(assignment, kept)
    for cell in renumbered_in(assignment, kept) {
      if kept[cell] is some(own)
          and swapped(copy assignment, cell, own) is some(other)
          and shortfall(other, kept) < shortfall(assignment, kept) {
        assignment = other
      }
    }

    if shortfall(assignment, kept) == earlier { return }
  }
}

// The cell takes the identity, the rivals that had it take the cell's, and so on (a Kempe chain).
// Returns none if an installed cell would have to.
fn swapped(take assignment: Assignment, cell: Cell, identity: Identity) -> Assignment? {
  claim if result is some(made) { identical(made.constraints, (old assignment).constraints) }

  given_up = try assignment.identities[cell]
  var moves: List<Move> = [Move { cell, identity }]
  while moves.pop() is some(move) {
    if assignment.constraints.rules_out(move.cell, move.identity) { return none }
    other = if move.identity == identity { given_up } else { identity }
    for rival in assignment.give(move.cell, move.identity) {
      moves.push(Move { cell: rival, identity: other })
    }
  }

  assignment
}

// A cell without an identity is worse than any number that are renumbered.
fn shortfall(assignment: Assignment, kept: [Identity?]) -> (Size, Size) {
  claim (result.0 == 0) == assignment.is_complete()

  (assignment.unassigned().size, renumbered_in(assignment, kept).size)
}

fn renumbered_in(assignment: Assignment, kept: [Identity?]) -> List<Cell> {
  var cells = List<Cell>()
  for cell, identity in kept {
    if identity is not none and assignment.identities[cell] != identity { cells.push(cell) }
  }

  cells
}

// Gives each cell in turn its previous identity, if that's free. One that moves may free another's.
fn give_back(edit assignment: Assignment, previous: [Identity?]) {
  require previous.size == assignment.identities.size
  claim identical(assignment.constraints, old assignment.constraints)
  claim loses_none_needlessly(assignment, previous)
  claim every cell, wanted in previous {
    assignment.identities[cell] == (old assignment).identities[cell]
      or (wanted is not none and assignment.identities[cell] == wanted)
  }

  claim if (old assignment).is_complete() { assignment.is_complete() }

  loop {
    var has_moved = false
    for cell, wanted in previous {
      identity = wanted else continue
      if assignment.identities[cell] != identity and assignment.is_free_for(cell, identity) {
        assignment.give(cell, identity)
        has_moved = true
      }
    }

    if not has_moved { return }
  }
}

// Keeps giving the lowest free identity to the cell that has the fewest left (DSatur).
fn fill_hardest_first(edit assignment: Assignment) {
  claim identical(assignment.constraints, old assignment.constraints)

  constraints = copy assignment.constraints
  var taken = List.filled_by(assignment.identities.size, cell => assignment.taken_around(cell))
  var waiting = assignment.unassigned()
  while waiting.find_max_by(cell => (taken[cell].size, constraints.rivals.links[cell].size))
      is some(index) {
    cell = waiting.remove(index)
    identity = constraints.pool.first_where(each => not taken[cell].has(each)) else continue
    assignment.give(cell, identity)
    for rival in constraints.rivals.links[cell] { taken[rival].add(identity) }
  }
}

// Coverage is only an estimate, so an identity is safest when it's reused far away, or not at all.
// This moves each cell to the free identity whose nearest other user is farthest from it, unless
// the cell has its previous one.
fn spread(edit assignment: Assignment, positions: [Point], previous: [Identity?]) {
  claim identical(assignment.constraints, old assignment.constraints)
  claim if (old assignment).is_complete() { assignment.is_complete() }

  for cell, position in positions {
    invariant if (old assignment).is_complete() { assignment.is_complete() }

    if assignment.constraints.is_installed(cell) { continue }
    if previous[cell] is some(held) and assignment.identities[cell] == held { continue }
    var nearest_user = Map<Identity, Int>()
    for other, identity in assignment.identities {
      if other != cell and identity is some(used) {
        distance = position.squared_distance(positions[other])
        edit nearest = nearest_user.get_or_insert(used, distance)
        nearest = min(nearest, distance)
      }
    }

    taken = assignment.taken_around(cell)
    free = assignment.constraints.pool.filter(identity => not taken.has(identity))
    farthest =
      free.min_by(identity => -(nearest_user.get(identity) else Int.max_value())) else continue
    assignment.give(cell, farthest)
  }
}

data Move { cell: Cell, identity: Identity }

// A tabu search (PartialCol). Each turn, a waiting cell takes the identity that the fewest rivals
// have, and those wait in its place. They may not take it straight back.
//
// Once it has an answer, it looks for one that renumbers fewer of the kept cells: whenever as many
// are renumbered, one of them takes its identity back.
fn repair(edit best: Assignment, kept: [Identity?]) {
  claim identical(best.constraints, old best.constraints)
  claim if (old best).is_complete() { best.is_complete() }

  var current = copy best
  var waiting = best.unassigned().filter(cell => not best.constraints.is_shut_out(cell))
  var renumbered = renumbered_in(best, kept)
  var fewest_waiting = waiting.size, fewest_renumbered = renumbered.size
  var effort_left = effort_per_cell * best.identities.size
  var tabu = Tabu { rng: random.new(1) }

  // Kept cells may move only once a search with none renumbered has failed, so one is the fewest.
  while (fewest_waiting > 0 or fewest_renumbered > 1) and effort_left > 0 {
    invariant if (old best).is_complete() {
      fewest_waiting == 0
        and best.is_complete()
        and every cell, identity in current.identities { identity is not none or waiting.has(cell) }
    }

    tabu.turn += 1
    moves = if fewest_waiting == 0 and renumbered.size >= fewest_renumbered {
      effort_left -= renumbered.size
      best_returns(current, renumbered, kept, tabu)
    } else {
      effort_left -= waiting.size
      best_moves(current, waiting, kept, tabu)
    }

    move = tabu.rng.choice(moves) else continue
    if current.identities[move.cell] is some(left) {
      tabu.ban(Move { cell: move.cell, identity: left }, 0)
    }

    displaced = current.give(move.cell, move.identity)
    waiting.retain(cell => cell != move.cell)
    waiting.extend(displaced)
    if kept[move.cell] == move.identity { renumbered.retain(cell => cell != move.cell) }
    for cell in displaced {
      tabu.ban(Move { cell, identity: move.identity }, waiting.size)
      if kept[cell] == move.identity { renumbered.push(cell) }
    }

    if (waiting.size, renumbered.size) < (fewest_waiting, fewest_renumbered) {
      (fewest_waiting, fewest_renumbered) = (waiting.size, renumbered.size)
      best = copy current
    }
  }
}

// What a move costs for each cell that it leaves waiting, and for each that it renumbers.
const waiting_cost = 2
const renumbering_cost = 1

// The waiting cells' cheapest moves, of those that are allowed.
fn best_moves(
  assignment: Assignment,
  waiting: [Cell],
  kept: [Identity?],
  tabu: Tabu,
) -> List<Move> {
  constraints = assignment.constraints
  var moves = List<Move>(), lowest = Int.max_value()
  for cell in waiting {
    var costs = Map<Identity, Int>()
    if kept[cell] is some(own) { costs[own] = -renumbering_cost }
    for rival in constraints.rivals.links[cell] {
      held = assignment.identities[rival] else continue
      costs.get_or_insert(held, 0) += waiting_cost
        + if kept[rival] == held { renumbering_cost } else { 0 }
    }

    for identity in constraints.pool {
      cost = costs.get(identity) else 0
      move = Move { cell, identity }
      if cost > lowest or tabu.is_banned(move) or constraints.rules_out(cell, identity) { continue }

      if cost < lowest { moves.clear() }
      lowest = cost
      moves.push(move)
    }
  }

  moves
}

// The allowed moves back to a kept identity that leave the fewest cells waiting.
fn best_returns(
  assignment: Assignment,
  renumbered: [Cell],
  kept: [Identity?],
  tabu: Tabu,
) -> List<Move> {
  var moves = List<Move>(), fewest = Int.max_value()
  for cell in renumbered {
    move = Move { cell, identity: kept[cell] else panic("only a kept cell is renumbered") }
    rivals = assignment.constraints.rivals.links[cell]
    displaced = rivals.count(rival => assignment.identities[rival] == move.identity)
    count = if assignment.identities[cell] is none { displaced - 1 } else { displaced }
    if count > fewest or tabu.is_banned(move) { continue }
    if count < fewest { moves.clear() }
    fewest = count
    moves.push(move)
  }

  moves
}

type Tabu { rng: random.Rng, turn: Int = 0, banned_until: Map<Move, Int> = Map() }

fn Tabu.is_banned(self, move: Move) -> Bool {
  @banned_until.get(move) is some(end) and @turn <= end
}

// Now and then a ban is much longer, which breaks the cycles that short ones fall into.
fn Tabu.ban(edit self, move: Move, waiting_count: Size) {
  longest = if @rng.below(20) == 0 { 200 } else { 10 }
  @banned_until[move] = @turn + waiting_count * 6 / 10 + @rng.below(longest)
}
