// Draws the floor twice as an SVG image: once by serving cell, and once by signal strength.
import markup
import ./cell_graph { CellGraph }
import ./coverage { Coverage }
import ./factory { Decibels, Factory }
import ./geometry { Bounds, Point }
import ./handovers { Event }
import ./plan { Plan }
import ./report { tenths }
import ./signal { Heard }
import ./course

const cell_colors: List<Text> = [
  "#a6cee3", "#b2df8a", "#fdbf6f", "#cab2d6", "#fbb4ae", "#8dd3c7",
  "#ffed8a", "#e5c494", "#f4cae4", "#b3b8f0", "#d9e8a0", "#c7e9f1",
]

// Each band begins this many decibels above the weakest usable signal.
table Band | above_db: Decibels | color: Str {
  edge     | 0                  | "#f4a582"
  weak     | 5                  | "#fee090"
  fair     | 10                 | "#e0f3db"
  good     | 20                 | "#a8ddb5"
  strong   | 30                 | "#67bfc9"
}

const uncovered_color = "#9a9a9a"
const alarm_color = "#d7191c"
const route_color = "#1f4e9e"
const margin = 40.0

// Turns positions on the floor into pixels in a panel, which has north at the top.
data View { bounds: Bounds, pixels_per_mm: F64 }

// The floor fits a screen, unless it needs more room for its radios' labels.
fn View.new(bounds: Bounds, radio_count: Size) -> View {
  (width, depth) = (F64(bounds.high.x - bounds.low.x), F64(bounds.high.y - bounds.low.y))
  to_fit_screen = min(1100.0 / width, 700.0 / depth)
  to_fit_labels = (F64(radio_count) * 12_000.0 / (width * depth)).sqrt()
  View { bounds, pixels_per_mm: max(to_fit_screen, to_fit_labels) }
}

fn View.pixels(self, millimeters: Int) -> F64 { F64(millimeters) * @pixels_per_mm }
fn View.x(self, point: Point) -> Text { tenths(@pixels(point.x - @bounds.low.x)) }
fn View.y(self, point: Point) -> Text { tenths(@pixels(@bounds.high.y - point.y)) }
fn View.width(self) -> F64 { @pixels(@bounds.high.x - @bounds.low.x) }
fn View.height(self) -> F64 { @pixels(@bounds.high.y - @bounds.low.y) }

fn View.points(self, points: [Point]) -> Text {
  points.map(point => "{@x(point)},{@y(point)}").join(" ")
}

// Whether a file is one that `draw` wrote.
pub fn is_map(contents: [u8]) -> Bool {
  contents.starts_with("<svg ") and contents.contains(": strongest cell (")
}

pub fn draw(factory: Factory, made: Plan) -> Text {
  view = View(made.coverage.grid.bounds, factory.radios.size)
  colors = choose_colors(made.neighbors)
  by_cell = paint(view, made.coverage, heard => colors[heard.cell])
  by_signal =
    paint(view, made.coverage, heard => band_of(heard.dbm - factory.signal.usable_dbm).color)
  overlay = Html.join([
    draw_walls(view, factory),
    draw_routes(view, factory, made),
    draw_radios(view, factory, made),
  ])
  panel_height = view.height() + 110.0
  width = tenths(max(view.width(), 900.0) + 2.0 * margin)
  height = tenths(2.0 * panel_height + margin)
  image: Html = """
    <svg xmlns="http://www.w3.org/2000/svg" width="{width}" height="{height}" viewBox="0 0 {width} {height}" font-family="sans-serif" font-size="12">
    <title>{factory.name}</title>
    <clipPath id="floor"><polygon points="{view.points(factory.floor.corners)}"/></clipPath>
    <rect width="{width}" height="{height}" fill="white"/>
    {panel(view, 60.0, "{factory.name}: strongest cell", Html.join([by_cell, overlay]), symbol_legend())}
    {panel(view, 60.0 + panel_height, "{factory.name}: signal strength", Html.join([by_signal, overlay]), band_legend(factory))}
    </svg>

    """
  image.xml()
}

fn panel(view: View, top: F64, title: Str, contents: Html, legend: Html) -> Html {
  size = view.bounds.high.x - view.bounds.low.x
  """
    <g transform="translate({margin} {tenths(top)})">
    <text y="-26" font-size="17" font-weight="bold">{title} ({tenths(geometry.meters(size))} m from west to east)</text>
    {contents}
    <g transform="translate(0 {tenths(view.height() + 30.0)})">{legend}</g>
    </g>
    """
}

// Gives each cell the color that the fewest of its neighbors have so far.
fn choose_colors(neighbors: CellGraph) -> List<Text> {
  var colors = List<Text>()
  for cell, around in neighbors.links {
    first = cell % cell_colors.size
    choices = cell_colors[first..] + cell_colors[..first]
    color =
      choices.min_by(choice => around.count(other => other < cell and colors[other] == choice))
    colors.push(color else panic("there are colors"))
  }

  colors
}

fn band_of(above_db: Decibels) -> Band {
  Band.all.last_where(band => band.above_db <= above_db)
    else panic("a covered square's signal is usable")
}

// Makes one path for each color, with a rectangle for each run of squares that have it.
fn paint(view: View, covered: Coverage, color_of: fn(Heard) -> Text) -> Html {
  var paths = Map<Text, Text>()
  for row, squares in covered.rows {
    colors = squares.map(square => match square {
      :outside => ""
      :uncovered => "{uncovered_color}"
      :covered(strongest) => color_of(strongest)
    })

    var start = 0
    for column, color in colors {
      if colors.get(column + 1) == color { continue }
      length = column + 1 - start
      if color != "" {
        paths.get_or_insert(color, "").add("M{start} {row}h{length}v1h-{length}z")
      }

      start = column + 1
    }
  }

  var shapes = List<Html>()
  for color, path in paths { shapes.push("<path fill='{color}' d='{path}'/>\n") }
  side = view.pixels(covered.grid.step)
  """
    <g clip-path="url(#floor)"><g transform="translate(0 {view.height()}) scale({side} -{side})" shape-rendering="crispEdges">
    {shapes}</g></g>

    """
}

// A wall is thicker the more it takes from a signal.
fn draw_walls(view: View, factory: Factory) -> Html {
  var shapes: List<Html> = [
    "<polygon points='{view.points(factory.floor.corners)}' fill='none' stroke='#555'/>\n",
  ]
  for wall in factory.walls {
    points = view.points([wall.segment.start, wall.segment.end])
    thickness = 1.0 + min(F64(wall.loss_db.units) / 700.0, 4.0)
    shapes.push(
      "<polyline points='{points}' stroke='#222' stroke-width='{tenths(thickness)}'><title>{wall.kind}, {wall.loss_db} dB</title></polyline>\n"
    )
  }

  Html.join(shapes)
}

fn draw_routes(view: View, factory: Factory, made: Plan) -> Html {
  var shapes = List<Html>()
  for trip in made.trips {
    if trip.direction is :back { continue }
    shapes.push(
      "<polyline points='{view.points(trip.points)}' fill='none' stroke='{route_color}' stroke-width='1.5' stroke-dasharray='6 3'><title>{trip.route}</title></polyline>\n"
    )
  }

  for trip in made.trips {
    for event in trip.events_by_distance() {
      (color, meaning) = marker_for(factory, trip.direction, event) else continue
      shapes.push(
        "<circle cx='{view.x(event.spot.at)}' cy='{view.y(event.spot.at)}' r='4' fill='{color}' stroke='{route_color}'><title>{report.trip_name(trip)}, {report.place(event.spot)}: {meaning}</title></circle>\n"
      )
    }
  }

  Html.join(shapes)
}

// The color of an event's marker and its tooltip, or none if it isn't drawn.
fn marker_for(factory: Factory, direction: course.Direction, event: Event) -> (Text, Text)? {
  match event.kind {
    :contact_lost => (alarm_color, "contact lost")
    :contact_regained(cell) => (alarm_color, "contact regained with {factory.name_of(cell)}")
    :handover(handover) | :possible_handover(handover) if not handover.has_overlap =>
      (alarm_color, "no overlap")
    :handover(handover) => {
      color = if direction is :forward { route_color } else { "white" }
      (color, "{factory.name_of(handover.from)} to {factory.name_of(handover.to)}")
    }
    :start(_) | :possible_handover(_) => none
  }
}

fn draw_radios(view: View, factory: Factory, made: Plan) -> Html {
  var shapes = List<Html>()
  clashing = made.assignment.clashes().flat_map(((first, second)) => [first, second])
  for cell, radio in factory.radios {
    identity = made.assignment.identities[cell]
    label = "{radio.name}: {identity.map(number => "{number}") else "none"}"
    color = if identity is none or clashing.has(cell) { alarm_color } else { "black" }
    fill = if radio.installed_identity is none { "white" } else { color }
    shapes.push("""
      <g transform="translate({view.x(radio.at)} {view.y(radio.at)})">{radio_symbol(fill, color)}<text y="-12" text-anchor="middle" font-weight="bold" fill="{color}" stroke="white" stroke-width="3" paint-order="stroke">{label}</text></g>

      """)
  }

  Html.join(shapes)
}

fn radio_symbol(fill: Str, stroke: Str) -> Html {
  "<polygon points='0,-8 7,5 -7,5' fill='{fill}' stroke='{stroke}' stroke-width='1.5'/>"
}

fn dot(color: Str) -> Html { "<circle r='4' fill='{color}' stroke='{route_color}'/>" }

fn swatch(color: Str) -> Html {
  "<rect x='-7' y='-7' width='14' height='14' fill='{color}'/>"
}

fn symbol_legend() -> Html {
  legend_row([
    (radio_symbol("white", "black"), "radio: identity"),
    (radio_symbol("black", "black"), "installed"),
    (dot(route_color), "handover, forward"),
    (dot("white"), "handover, back"),
    (dot(alarm_color), "break in contact"),
    (swatch(uncovered_color), "no coverage"),
  ])
}

fn band_legend(factory: Factory) -> Html {
  var entries: List<(Html, Text)> = [(swatch(uncovered_color), "no coverage")]
  for band in Band.all {
    lowest = (band.above_db + factory.signal.usable_dbm).text().without_trailing_zeros()
    entries.push((swatch(band.color), "from {lowest} dBm"))
  }

  legend_row(entries)
}

fn legend_row(entries: [(Html, Text)]) -> Html {
  var shapes = List<Html>()
  for index, (symbol, meaning) in entries {
    shapes.push(
      "<g transform='translate({8 + 150 * index} 0)'>{symbol}<text x='13' y='4'>{meaning}</text></g>\n"
    )
  }

  Html.join(shapes)
}
