// Writes a factory's file as an engineer would, with only the optional fields that a test gives.
import server/scenarios { write_file }

// Points are JSON without the outer brackets, such as "[0, 0], [40, 0]".
pub data FactoryText {
  name: Text,
  floor: Text,
  wall: WallText? = none,
  radios: List<Text>,          // each from `radio`
  routes: List<Text>? = none,  // each from `route`
  last_identity: Int = 9,      // The pool begins at 1.
  other_field: Text? = none,   // such as `"max_neighbors": 1`
}

pub data WallText { loss_db: Int, points: Text }

pub fn rectangle(width: Int, depth: Int) -> Text {
  "[0, 0], [{width}, 0], [{width}, {depth}], [0, {depth}]"
}

// Any optional fields follow the power, as in `10, "installed_identity": 1`.
pub fn radio(name: Str, at: Str, power_and_fields: Str = "10") -> Text {
  "\{\"name\": \"{name}\", \"at\": {at}, \"power_dbm\": {power_and_fields}}"
}

// For `radio`: a power of 10 dBm, and this installed identity.
pub fn installed(identity: Int) -> Text { "10, \"installed_identity\": {identity}" }

// For `radio`: a power of 10 dBm, and these one-letter names in its leave_off.
pub fn leaving_off(names: Str) -> Text {
  quoted = names.char_list().map(name => "\"{name}\"")
  "10, \"leave_off\": [{quoted.join(", ")}]"
}

pub fn route(name: Str, points: Str, is_one_way: Bool? = none) -> Text {
  one_way = is_one_way.map(value => ", \"one_way\": {value}") else ""
  "\{\"name\": \"{name}\", \"points\": [{points}]{one_way}}"
}

pub fn FactoryText.write(self, path: Str) {
  var fields: List<Text> = [
    "\"name\": \"{@name}\"",
    "\"floor\": [{@floor}]",
    "\"radios\": [{@radios.join(", ")}]",
    "\"identity_pool\": [\{\"first\": 1, \"last\": {@last_identity}}]",
  ]
  if @wall is some(wall) {
    fields.push("\"wall_loss_db\": \{\"wall\": {wall.loss_db}}")
    fields.push("\"walls\": [\{\"kind\": \"wall\", \"points\": [{wall.points}]}]")
  }

  if @routes is some(routes) { fields.push("\"routes\": [{routes.join(", ")}]") }
  if @other_field is some(field) { fields.push(field) }
  write_file(path, "\{{fields.join(", ")}}")
}

// Plans the factory from "f.json" into "out".
pub fn FactoryText.plan(self) -> scenarios.CommandResult {
  @write("f.json")
  scenarios.run_command("f.json out")
}

// Radios 40 m apart, named A, B and so on, each with its power and fields from `radios`. The pool
// is 1 to 3. Unless the routes are given, an aisle passes them all.
pub fn line_of(radios: [Text], routes: List<Text>? = none) -> FactoryText {
  FactoryText {
    name: "Line",
    floor: rectangle(40 * radios.size, 20),
    radios: List.filled_by(radios.size, cell => {
      radio("{Char(u8(65 + cell))}", "[{20 + 40 * cell}, 10]", radios[cell])
    }),
    routes: routes else [aisle_to(40 * radios.size - 5)],
    last_identity: 3,
  }
}

pub fn aisle_to(end: Int) -> Text { route("Aisle", "[5, 15], [{end}, 15]") }
