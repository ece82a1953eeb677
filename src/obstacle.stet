// A wall as a signal meets it. Where a wall ends on the floor's edge, a signal along the edge
// passes right by that end. It's taken to pass on the floor's side, so that it can't slip round the
// wall.
import ./factory { Loss, Wall }
import ./geometry { Coordinate, Distance, Outline, Point, Segment, rounding_slack }

pub type Obstacle {
  pub readonly segment: Segment,
  pub readonly loss_db: Loss,
  edge_joints: List<EdgeJoint>,
}

pub fn Obstacle.new(wall: Wall, floor: Outline) -> Obstacle {
  claim result.segment == wall.segment and result.loss_db == wall.loss_db

  Obstacle {
    segment: wall.segment,
    loss_db: wall.loss_db,
    edge_joints: find_joints(wall.segment, floor),
  }
}

// Whether the wall takes its loss from a signal. The source must not be on the wall.
pub fn Obstacle.blocks(self, source: Point, target: Point) -> Bool {
  if not @segment.separates(source, target) { return false }
  match @edge_joints.first_where(joint => joint.is_on_path(source, target)) {
    some(joint) => joint.is_inside
    none => @segment.blocks(source, target)
  }
}

// Whether the wall ends on the floor's edge that near to a point, or nearer.
pub fn Obstacle.meets_edge_within(self, millimeters: Distance, point: Point) -> Bool {
  @edge_joints.any(joint => joint.at.is_within(millimeters, point))
}

// The edge runs with the floor on its left. The wall leaves it on that side, or else the other.
data EdgeJoint { at: Point, edge: Segment, is_inside: Bool }

fn find_joints(wall: Segment, floor: Outline) -> List<EdgeJoint> {
  var joints = List<EdgeJoint>()
  for index in 0..floor.corners.size {
    drawn = floor.edge(index)
    for (at, far_end) in [(wall.start, wall.end), (wall.end, wall.start)] {
      // Once it's rounded, a point on a slanted edge is still less than a millimeter from it.
      if not drawn.is_nearer_than(1, at) or drawn.is_in_line(rounding_slack, far_end) { continue }
      edge = with_floor_on_left(drawn, at, floor) else continue
      joints.push(EdgeJoint {
        at,
        edge,
        is_inside: geometry.turn(edge.start, edge.end, far_end) > 0,
      })
    }
  }

  joints
}

// It's none if the edge has floor on both sides there, as the line to a courtyard has.
fn with_floor_on_left(edge: Segment, at: Point, floor: Outline) -> Segment? {
  // This looks a centimeter along the edge, since at a corner, another edge is beside the point.
  is_near_start = at.squared_distance(edge.start) < at.squared_distance(edge.end)
  along = Segment { start: at, end: if is_near_start { edge.end } else { edge.start } }
  probe = along.point_at(1, max(at.squared_distance(along.end).isqrt() / 10, 2))
  sides = [edge, edge.reversed()].filter(each => has_floor_on_left(each, probe, floor))
  if sides.size == 1 { sides[0] } else { none }
}

fn has_floor_on_left(edge: Segment, point: Point, floor: Outline) -> Bool {
  x = Coordinate.of(point.x - rounding_slack * (edge.end.y - edge.start.y).sign()) else return false
  y = Coordinate.of(point.y + rounding_slack * (edge.end.x - edge.start.x).sign()) else return false
  floor.has(Point { x, y })
}

// Whether a path passes this joint along the edge, or on its way from the floor to the edge.
fn EdgeJoint.is_on_path(self, source: Point, target: Point) -> Bool {
  Segment { start: source, end: target }.is_within(rounding_slack, @at)
    and @edge.is_in_line(rounding_slack, target)
    and (@edge.is_in_line(rounding_slack, source)
      or (geometry.turn(@edge.start, @edge.end, source) > 0 and @edge.is_beside(target)))
}
