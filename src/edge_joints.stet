// Finds where a wall ends on the floor's edge. A signal along the edge passes right by that end,
// and is taken to pass it on the floor's side, so that it can't slip round the wall.
import ./geometry { Coordinate, Outline, Point, Segment, rounding_slack }

// The edge runs with the floor on its left. The wall leaves it on that side, or else the other.
pub data EdgeJoint { at: Point, edge: Segment, is_inside: Bool }

pub fn find(wall: Segment, floor: Outline) -> List<EdgeJoint> {
  var joints = List<EdgeJoint>()
  for index in 0..floor.corners.size {
    drawn = floor.edge(index)
    for (at, far_end) in [(wall.start, wall.end), (wall.end, wall.start)] {
      // Once it's rounded, a point on a slanted edge is still less than a millimeter from it.
      if not drawn.is_nearer_than(1, at) or drawn.is_in_line(rounding_slack, far_end) { continue }
      edge = with_floor_on_left(drawn, at, floor) else continue
      joints.push(EdgeJoint {
        at,
        edge,
        is_inside: geometry.turn(edge.start, edge.end, far_end) > 0,
      })
    }
  }

  joints
}

// It's none if the edge has floor on both sides there, as the line to a courtyard has.
fn with_floor_on_left(edge: Segment, at: Point, floor: Outline) -> Segment? {
  // This looks a centimeter along the edge, since at a corner, another edge is beside the point.
  is_near_start = at.squared_distance(edge.start) < at.squared_distance(edge.end)
  along = Segment { start: at, end: if is_near_start { edge.end } else { edge.start } }
  probe = along.point_at(1, max(at.squared_distance(along.end).isqrt() / 10, 2))
  sides = [edge, edge.reversed()].filter(each => has_floor_on_left(each, probe, floor))
  if sides.size == 1 { sides[0] } else { none }
}

fn has_floor_on_left(edge: Segment, point: Point, floor: Outline) -> Bool {
  x = Coordinate.of(point.x - rounding_slack * (edge.end.y - edge.start.y).sign()) else return false
  y = Coordinate.of(point.y + rounding_slack * (edge.end.x - edge.start.x).sign()) else return false
  floor.has(Point { x, y })
}

// Whether a path passes this joint along the edge, or on its way from the floor to the edge.
pub fn EdgeJoint.is_on_path(self, source: Point, target: Point) -> Bool {
  Segment { start: source, end: target }.is_within(rounding_slack, @at)
    and @edge.is_in_line(rounding_slack, target)
    and (@edge.is_in_line(rounding_slack, source)
      or (geometry.turn(@edge.start, @edge.end, source) > 0 and @edge.is_beside(target)))
}
