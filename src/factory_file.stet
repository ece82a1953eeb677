// Reads the engineer's JSON file, and refuses one that can't be what they meant.
import json { Json }
import unicode
import ./factory {
  Cell, Factory, Identity, Level, Loss, Millimeters, Radio, Route, SignalModel, Wall,
}
import ./geometry { Outline, Point, Segment }

// In millimeters. Any nearer to a slanted wall, and rounding could have picked a radio's side.
const wall_clearance = 10

// The message says where the mistake is, and what it is.
pub data Mistake { message: Text }

type Position = F64 where -1_000_000.0 <= it <= 1_000_000.0, "must be within 1,000,000 m of 0"
type Height = F64 where 0.0 <= it <= 1_000_000.0, "must be 0 to 1,000,000 m"
type Step = F64 where 0.001 <= it <= 1_000_000.0, "must be 0.001 to 1,000,000 m"
type Corners = List<[Position; 2]> where it.size >= 3, "needs at least three corners"
type Line = List<[Position; 2]> where it.size >= 2, "needs at least two points"

type Name = Text where is_printable(it), "can't be blank, or have control characters"

type RadioName = Text
  where is_file_name(it),
    "names a file, so it needs 1 to 200 printable bytes, with no slash and no dot first"

data WallEntry { kind: Text, points: Line }
data RouteEntry { name: Name, points: Line, one_way: Bool = false }

data PoolEntry { first: Identity, last: Identity }
  where first <= last, "has its first above its last"

data RadioEntry {
  name: RadioName,
  at: [Position; 2],
  power_dbm: Level,
  height_m: Height = 4.0,
  installed_identity: Identity?,
  leave_off: List<Text> = [],
}

data FactoryFile {
  name: Name,
  floor: Corners,
  wall_loss_db: Map<Text, Loss> = Map(),
  walls: List<WallEntry> = [],
  radios: List<RadioEntry>,
  routes: List<RouteEntry> = [],
  identity_pool: List<PoolEntry>,
  max_neighbors: Size = 32,
  signal: SignalModel = SignalModel {},
  grid_step_m: Step = 1.0,
  route_step_m: Step = 0.1,
}

FactoryFile is Json

pub fn read_factory(source: [u8]) -> Factory {
  claim if succeeds and json.decode_strict<FactoryFile>(source) returns file {
    has_radios(result.radios, file.radios)
      and has_routes(result.routes, file.routes)
      and has_pool(result.pool, file.identity_pool)
      and result.max_neighbors == file.max_neighbors
      and identical(result.signal, file.signal)
  }

  // A misspelled field is refused, or a slip in "installed_identity" would renumber a radio.
  file = json.decode_strict<FactoryFile>(source) catch e { fail explain(e, source) }
  floor = Outline { corners: file.floor.map(to_point) }
  if floor.crosses_itself() {
    fail Mistake { message: "floor: the outline crosses itself" }
  }

  walls = read_walls(file)
  Factory {
    name: file.name,
    radios: read_radios(file.radios, floor, walls),
    routes: read_routes(file.routes, floor, walls),
    floor,
    walls,
    pool: read_pool(file.identity_pool),
    max_neighbors: file.max_neighbors,
    signal: file.signal,
    grid_step: Millimeters(to_millimeters(file.grid_step_m)),
    route_step: Millimeters(to_millimeters(file.route_step_m)),
  }
}

spec fn has_radios(radios: [Radio], entries: [RadioEntry]) -> Bool {
  radios.size == entries.size and every cell, entry in entries {
    radios[cell].name == entry.name
      and radios[cell].installed_identity == entry.installed_identity
      and radios[cell].power_dbm == entry.power_dbm
      and has_leave_off(radios[cell].leave_off, entry, entries)
  }
}

// The cells are other radios that the entry names, and there's one for each name.
spec fn has_leave_off(cells: Set<Cell>, entry: RadioEntry, entries: [RadioEntry]) -> Bool {
  opaque
  (every cell in cells {
    cell < entries.size
      and entries[cell].name != entry.name
      and entry.leave_off.has(entries[cell].name)
  })
    and every name in entry.leave_off {
      any cell in cells { cell < entries.size and entries[cell].name == name }
    }
}

spec fn has_routes(routes: [Route], entries: [RouteEntry]) -> Bool {
  routes.size == entries.size and every number, entry in entries {
    routes[number].name == entry.name
      and routes[number].is_one_way == entry.one_way
      and routes[number].points == entry.points.map(to_point)
  }
}

spec fn has_pool(pool: [Identity], entries: [PoolEntry]) -> Bool {
  every identity: Identity { pool.has(identity) == is_in_pool(identity, entries) }
}

spec fn is_in_pool(identity: Identity, entries: [PoolEntry]) -> Bool {
  any entry in entries { entry.first <= identity <= entry.last }
}

fn explain(error: json.Error, source: [u8]) -> Mistake {
  message = error.public_message()
  offset = error.offset else return Mistake { message }
  line = "line {source[..offset].count(byte => byte == '\n') + 1}"

  // Some of the library's messages give the line already.
  Mistake { message: if message.contains(line) { message } else { "{line}: {message}" } }
}

fn read_walls(file: FactoryFile) -> List<Wall> {
  if not file.wall_loss_db.all((kind, _) => is_printable(kind)) {
    fail Mistake { message: "wall_loss_db: a kind can't be blank, or have control characters" }
  }

  var walls = List<Wall>()
  for index, entry in file.walls {
    loss_db = file.wall_loss_db.get(entry.kind)
      else fail Mistake { message: "walls[{index}]: wall_loss_db has no \"{entry.kind}\"" }
    for segment in geometry.segments(entry.points.map(to_point)) {
      walls.push(Wall { segment, kind: entry.kind, loss_db })
    }
  }

  walls
}

fn read_radios(entries: [RadioEntry], floor: Outline, walls: [Wall]) -> List<Radio> {
  claim if succeeds { has_radios(result, entries) }

  if entries.is_empty() { fail Mistake { message: "radios: needs at least one radio" } }
  refuse_repeats("radios", entries.map(entry => entry.name))
  cells_by_name = index_names(entries)
  entries.map(entry => {
    at = to_point(entry.at)
    if not floor.has(at) {
      fail Mistake { message: "radio {entry.name} is outside the floor" }
    }

    if walls.any(wall => wall.segment.is_nearer_than(wall_clearance, at)) {
      fail Mistake {
        message: "radio {entry.name} is on a wall, or less than 1 cm from one: move it to the side that it's mounted on",
      }
    }

    Radio {
      name: entry.name,
      at,
      height_m: entry.height_m,
      power_dbm: entry.power_dbm,
      installed_identity: entry.installed_identity,
      leave_off: read_leave_off(entry, entries, cells_by_name),
    }
  })
}

fn index_names(entries: [RadioEntry]) -> Map<Text, Cell> {
  claim every name, cell in result { cell < entries.size and entries[cell].name == name }

  var cells_by_name = Map<Text, Cell>()
  for cell, entry in entries { cells_by_name[entry.name] = cell }
  cells_by_name
}

fn read_leave_off(
  entry: RadioEntry,
  entries: [RadioEntry],
  cells_by_name: Map<Text, Cell>,
) -> Set<Cell> {
  proved require every name, cell in cells_by_name {
    cell < entries.size and entries[cell].name == name
  }

  claim if succeeds { has_leave_off(result, entry, entries) }

  var cells = Set<Cell>()
  for name in entry.leave_off {
    if name != entry.name and cells_by_name.get(name) is some(cell) {
      cells.add(cell)
    } else {
      fail Mistake {
        message: "radio {entry.name}: leave_off has \"{name}\", which isn't another radio",
      }
    }
  }

  cells
}

fn read_routes(entries: [RouteEntry], floor: Outline, walls: [Wall]) -> List<Route> {
  claim if succeeds { has_routes(result, entries) }

  refuse_repeats("routes", entries.map(entry => entry.name))
  entries.map(entry => {
    points = entry.points.map(to_point)
    if points.find_where(point => not floor.has(point)) is some(index) {
      fail Mistake { message: "route {entry.name}: points[{index}] is outside the floor" }
    }

    for index, leg in geometry.segments(points) {
      if slip_in(leg, floor, walls) is some(slip) {
        fail Mistake {
          message: "route {entry.name}: the leg from points[{index}] to points[{index + 1}] {slip}",
        }
      }
    }

    Route { name: entry.name, points, is_one_way: entry.one_way }
  })
}

fn slip_in(leg: Segment, floor: Outline, walls: [Wall]) -> Text? {
  if not floor.holds(leg) { return "leaves the floor" }
  if walls.any(wall => leg.runs_along(wall.segment)) {
    return "runs along a wall: move it to the side that the carts drive on"
  }

  none
}

fn read_pool(entries: [PoolEntry]) -> List<Identity> {
  claim has_pool(result, entries)

  var pool = Set<Identity>()
  for done, entry in entries {
    invariant every each: Identity { pool.has(each) == is_in_pool(each, entries[..done]) }

    for identity in entry.first..=entry.last {
      invariant every each: Identity {
        pool.has(each) == (is_in_pool(each, entries[..done]) or entry.first <= each < identity)
      }

      pool.add(identity)
    }
  }

  pool.keys().sorted()
}

// Case doesn't count, since two radios' files would be one file on some disks.
fn refuse_repeats(list_name: Str, names: [Text]) {
  var seen = Set<Text>()
  for name in names {
    if not seen.add(unicode.name_key(name)) {
      fail Mistake { message: "two {list_name} are named {name}" }
    }
  }
}

fn is_printable(name: Str) -> Bool {
  not name.is_blank() and not name.char_list().any(char => char.is_unsafe_to_print())
}

fn is_file_name(name: Str) -> Bool {
  has_slash = name.has('/') or name.has('\\')
  is_printable(name) and name.size <= 200 and not has_slash and not name.starts_with(".")
}

fn to_point(position: [Position; 2]) -> Point {
  Point { x: to_millimeters(position[0]), y: to_millimeters(position[1]) }
}

fn to_millimeters(meters: F64) -> Int {
  (meters * 1000.0).round().to_int() else panic("a length's range was checked as it was read")
}
