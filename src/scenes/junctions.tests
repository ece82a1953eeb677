// Carts that turn from one route onto another.
import server/scenarios { CommandResult, read_file }
import ../main { with_tool }
import ./factory_text { FactoryText, radio, rectangle, route }
import ./results { settings_of, sheet_rows }

// Spur comes south on cell C, and ends near Main, which runs between A and B. Lists hold one cell.
fn plan_junction(main_is_one_way: Bool, spur_end: Str) -> CommandResult {
  FactoryText {
    name: "Junction",
    floor: rectangle(100, 60),
    radios: [
      radio("A", "[20, 20]", "15"),
      radio("B", "[80, 20]", "15"),
      radio("C", "[50, 50]", "15"),
    ],
    routes: [
      route("Main", "[5, 20], [95, 20]", main_is_one_way),
      route("Spur", "[50, 55], [50, {spur_end}]", is_one_way: true),
    ],
    last_identity: 3,
    other_field: `"max_neighbors": 1`,
  }.plan()
}

const junction_title =
  "Cell plan for Junction\n3 radios, 3 identities in use, 100.0% of the floor covered\n\n"

test "a cart that turns onto a route partway keeps its handover" with scenarios {
  with_tool(() => {
    expect plan_junction(true, "20") == CommandResult { stdout: "{junction_title}No problems.\n" }
    expect settings_of("C")
      == `{"radio":"C","identity":3,"power_dbm":15.00,"neighbors":[{"radio":"B","identity":2}]}`
    expect sheet_rows() == [
      "Main,forward,0.0,5.0,20.0,start,,A",
      "Main,forward,49.1,54.1,20.0,handover,A,B",
      "Main,forward,51.7,56.7,20.0,possible handover,C,B",
      "Spur,forward,0.0,50.0,55.0,start,,C",
    ]
    expect read_file("out/report.txt") is some(text)
      and text.ends_with("- Main, forward, 90.0 m: A > B\n- Spur, forward, 35.0 m: C\n")
  })
}

test "it may turn either way, where one route ends on the other or crosses it" with scenarios {
  spur_end = each("20", "15", "20.5")
  with_tool(() => {
    expect plan_junction(false, spur_end) == CommandResult {
      exit_code: 1,
      stdout: "{junction_title}1 problem:\n- C lists 2 neighbors, all needed by routes, but the limit is 1.\n",
    }
  })
}

test "no cart turns from a route that stops over half a meter short" with scenarios {
  spur_end = each("20.6", "20.501")
  with_tool(() => {
    expect plan_junction(false, spur_end)
      == CommandResult { stdout: "{junction_title}No problems.\n" }
    expect sheet_rows() == [
      "Main,forward,0.0,5.0,20.0,start,,A",
      "Main,forward,49.1,54.1,20.0,handover,A,B",
      "Main,back,0.0,95.0,20.0,start,,B",
      "Main,back,49.1,45.9,20.0,handover,B,A",
      "Spur,forward,0.0,50.0,55.0,start,,C",
    ]
  })
}
