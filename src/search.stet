// Searches for an identity for every cell. That's graph coloring, so the search may miss an answer
// that exists. It always gives the same result for the same input.
import random
import ./assignment { Assignment, Constraints }
import ./factory { Cell, Identity }
import ./geometry { Point }

// The repair gives up once it has weighed a cell's options this often, for each cell in the plan.
const effort_per_cell = 10_000

// Returns an assignment that leaves as few cells without an identity as the search could manage.
pub fn assign(constraints: Constraints, positions: [Point]) -> Assignment {
  require positions.size == constraints.installed.size
  claim identical(result.constraints, Frozen.of(constraints))

  var assignment = Assignment(constraints)
  fill_hardest_first(edit assignment)
  repair(edit assignment)
  spread(edit assignment, positions)
  assignment
}

// Works like `assign`, but each cell keeps its previous identity if it can.
pub fn reassign(constraints: Constraints, positions: [Point], previous: [Identity?]) -> Assignment {
  require positions.size == constraints.installed.size, previous.size == positions.size
  claim identical(result.constraints, Frozen.of(constraints))

  var assignment = Assignment(constraints)
  give_back(edit assignment, previous)
  kept = copy assignment.identities

  // The rest are planned as if the kept identities were installed.
  around_kept = assign(Constraints { ..constraints, installed: kept }, positions)
  for cell in assignment.unassigned() {
    assignment.give(cell, around_kept.identities[cell] else continue)
  }

  if kept != constraints.installed and not assignment.unassigned().is_empty() {
    fresh = assign(constraints, positions)
    if fresh.unassigned().size < assignment.unassigned().size { assignment = fresh }
    give_back(edit assignment, previous)
  }

  assignment
}

// Gives each cell in turn its previous identity, if that's free. One that moves may free another's.
fn give_back(edit assignment: Assignment, previous: [Identity?]) {
  claim identical(assignment.constraints, old assignment.constraints)

  loop {
    var has_moved = false
    for cell, wanted in previous {
      identity = wanted else continue
      if assignment.identities[cell] != identity and assignment.is_free_for(cell, identity) {
        assignment.give(cell, identity)
        has_moved = true
      }
    }

    if not has_moved { return }
  }
}

// Keeps giving the lowest free identity to the cell that has the fewest left (DSatur).
fn fill_hardest_first(edit assignment: Assignment) {
  claim identical(assignment.constraints, old assignment.constraints)

  constraints = copy assignment.constraints
  var taken = List.filled_by(assignment.identities.size, cell => assignment.taken_around(cell))
  var waiting = assignment.unassigned()
  while waiting.find_max_by(cell => (taken[cell].size, constraints.rivals.links[cell].size))
      is some(index) {
    cell = waiting.remove(index)
    identity = constraints.pool.first_where(each => not taken[cell].has(each)) else continue
    assignment.give(cell, identity)
    for rival in constraints.rivals.links[cell] { taken[rival].add(identity) }
  }
}

// Coverage is only an estimate, so an identity is safest when it's reused far away, or not at all.
// This moves each cell to the free identity whose nearest other user is farthest from it.
fn spread(edit assignment: Assignment, positions: [Point]) {
  claim identical(assignment.constraints, old assignment.constraints)

  for cell, position in positions {
    if assignment.constraints.is_installed(cell) { continue }
    var nearest_user = Map<Identity, Int>()
    for other, identity in assignment.identities {
      if other != cell and identity is some(used) {
        distance = position.squared_distance(positions[other])
        edit nearest = nearest_user.get_or_insert(used, distance)
        nearest = min(nearest, distance)
      }
    }

    taken = assignment.taken_around(cell)
    free = assignment.constraints.pool.filter(identity => not taken.has(identity))
    farthest =
      free.min_by(identity => -(nearest_user.get(identity) else Int.max_value())) else continue
    assignment.give(cell, farthest)
  }
}

data Move { cell: Cell, identity: Identity }

// A tabu search (PartialCol). Each turn, a waiting cell takes the identity that the fewest rivals
// have, and those wait in its place. They may not take it straight back.
fn repair(edit best: Assignment) {
  claim identical(best.constraints, old best.constraints)

  var current = copy best
  var waiting = best.unassigned().filter(cell => not best.constraints.is_shut_out(cell))
  var fewest_waiting = waiting.size, effort_left = effort_per_cell * best.identities.size
  var tabu = Tabu { rng: random.new(1) }
  while not waiting.is_empty() and effort_left > 0 {
    effort_left -= waiting.size
    tabu.turn += 1
    move = tabu.rng.choice(best_moves(current, waiting, tabu)) else continue
    displaced = current.give(move.cell, move.identity)
    waiting.retain(cell => cell != move.cell)
    waiting.extend(displaced)
    for cell in displaced {
      tabu.ban(Move { cell, identity: move.identity }, waiting.size)
    }

    if waiting.size < fewest_waiting {
      fewest_waiting = waiting.size
      best = copy current
    }
  }
}

// The moves that displace the fewest cells, of those that are allowed.
fn best_moves(assignment: Assignment, waiting: [Cell], tabu: Tabu) -> List<Move> {
  constraints = assignment.constraints
  var moves = List<Move>(), fewest = Int.max_value()
  for cell in waiting {
    var holders = Map<Identity, Int>()
    for rival in constraints.rivals.links[cell] {
      if assignment.identities[rival] is some(held) { holders.increment(held) }
    }

    for identity in constraints.pool {
      count = holders.get(identity) else 0
      move = Move { cell, identity }
      if count > fewest or tabu.is_banned(move) or constraints.rules_out(cell, identity) {
        continue
      }

      if count < fewest { moves.clear() }
      fewest = count
      moves.push(move)
    }
  }

  moves
}

type Tabu { rng: random.Rng, turn: Int = 0, banned_until: Map<Move, Int> = Map() }

fn Tabu.is_banned(self, move: Move) -> Bool {
  @banned_until.get(move) is some(end) and @turn <= end
}

// Now and then a ban is much longer, which breaks the cycles that short ones fall into.
fn Tabu.ban(edit self, move: Move, waiting_count: Size) {
  longest = if @rng.below(20) == 0 { 200 } else { 10 }
  @banned_until[move] = @turn + waiting_count * 6 / 10 + @rng.below(longest)
}
