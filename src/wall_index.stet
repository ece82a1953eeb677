// Sorts the walls by their direction from one radio, so that an estimate only has to test the few
// that lie its way.
import math { tau }
import ./geometry { Point }
import ./obstacle { Obstacle }

const sector_count = 256

// A wall may also block a path that passes just outside its end on the floor's edge. From this many
// millimeters away, that's less than a sector wide.
const joint_range = 64 * geometry.rounding_slack

// For each sector, counterclockwise from the east, the positions of the walls that may be in it.
pub type WallIndex { source: Point, sectors: List<List<Size>> }
  claim @sectors.size == sector_count

pub fn WallIndex.new(source: Point, walls: [Obstacle]) -> WallIndex {
  var sectors = List.filled(sector_count, List<Size>())
  for position, wall in walls {
    (start, end) = (wall.segment.start, wall.segment.end)
    (right, left) = if geometry.turn(source, start, end) > 0 { (start, end) } else { (end, start) }

    // Angles are rounded, so a wall is also put in the next sector on each side.
    first = sector_of(source, right) - 1
    span = if wall.meets_edge_within(joint_range, source) {
      sector_count - 1
    } else {
      (sector_of(source, left) + 1 - first).floor_mod(sector_count)
    }

    for sector in first..=first + span { sectors[sector.floor_mod(sector_count)].push(position) }
  }

  WallIndex { source, sectors }
}

// The position of every wall that blocks the path to the target, once each, among some that don't.
pub fn WallIndex.toward(self, target: Point) -> [Size] { @sectors[sector_of(@source, target)] }

fn sector_of(source: Point, target: Point) -> Int {
  turns = F64(target.y - source.y).atan2(F64(target.x - source.x)) / tau
  sector = (turns * F64(sector_count)).floor().to_int() else panic("an angle is finite")
  sector.floor_mod(sector_count)
}
