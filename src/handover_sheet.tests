import ./samples { at, hall, radio, route, wall }
import ./signal { Estimator }

test "every kind of event has its row, and a name can't run as a formula" {
  var factory =
    hall(400, 4, [radio("=A", 0, 0), radio("B", 100, 0), radio("C", 150, 0), radio("D", 400, 0)])
  factory.walls = [wall(at(140, -1), at(140, 4), 60)]
  factory.routes = [route("In, out", [at(52, 0), at(400, 0)], is_one_way: true)]
  expect write(factory, handovers.drive_routes(factory, Estimator(factory)))
      .split_text("\r\n")
      .list()
    == [
      "\u{feff}route,direction,distance_m,x_m,y_m,event,from,to",
      `"In, out",forward,0.0,52.0,0.0,start,,B`,
      `"In, out","forward","7.0","59.0","0.0","possible handover","'=A","B"`,
      `"In, out",forward,88.0,140.0,0.0,handover without overlap,B,C`,
      `"In, out",forward,199.0,251.0,0.0,contact lost,,`,
      `"In, out",forward,248.0,300.0,0.0,contact regained,,D`,
      "",
    ]
}

test "a route that's driven back has rows for that too, measured from its far end" {
  var factory = hall(100, 4, [radio("A", 0, 0), radio("B", 100, 0)])
  factory.routes = [route("Aisle", [at(10, 0), at(100, 0)])]
  expect write(factory, handovers.drive_routes(factory, Estimator(factory))).lines()[1..] == [
    "Aisle,forward,0.0,10.0,0.0,start,,A",
    "Aisle,forward,49.0,59.0,0.0,handover,A,B",
    "Aisle,back,0.0,100.0,0.0,start,,B",
    "Aisle,back,59.0,41.0,0.0,handover,B,A",
  ]
}
