// Lists what happens along every route, for a spreadsheet.
import csv
import ./factory { Factory }
import ./geometry
import ./handovers { EventKind, Handover, Trip }
import ./report { tenths }

data EventColumns { event: Text, from: Text = "", to: Text = "" }

// Whether a file is one that `write` wrote.
pub fn is_sheet(contents: [u8]) -> Bool {
  contents.starts_with("\u{feff}route,direction,distance_m,x_m,y_m,event,from,to\r\n")
}

pub fn write(factory: Factory, trips: [Trip]) -> Text {
  var sheet = csv.Writer.for_people(',')
  sheet.write_row(["route", "direction", "distance_m", "x_m", "y_m", "event", "from", "to"])
  for trip in trips {
    for event in trip.events_by_distance() {
      columns = describe(factory, event.kind)
      sheet.write_row([
        trip.route,
        trip.direction.label,
        tenths(event.spot.distance_m),
        tenths(geometry.meters(event.spot.at.x)),
        tenths(geometry.meters(event.spot.at.y)),
        columns.event,
        columns.from,
        columns.to,
      ])
    }
  }

  // Without the byte-order mark, Excel garbles å, ä and ö.
  "\u{feff}{sheet.take_text()}"
}

fn describe(factory: Factory, kind: EventKind) -> EventColumns {
  match kind {
    :start(cell) => EventColumns { event: "start", to: factory.name_of(cell) }
    :handover(handover) => describe_handover(factory, "handover", handover)
    :possible_handover(handover) => describe_handover(factory, "possible handover", handover)
    :contact_lost => EventColumns { event: "contact lost" }
    :contact_regained(cell) => EventColumns { event: "contact regained", to: factory.name_of(cell) }
  }
}

fn describe_handover(factory: Factory, name: Str, handover: Handover) -> EventColumns {
  EventColumns {
    event: if handover.has_overlap { name } else { "{name} without overlap" },
    from: factory.name_of(handover.from),
    to: factory.name_of(handover.to),
  }
}
