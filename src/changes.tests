fn settings(radio: Str, neighbors: [(Text, Identity)]) -> Settings {
  Settings {
    radio,
    identity: 1,
    power_dbm: 10,
    neighbors: neighbors.map(((name, identity)) => Neighbor { radio: name, identity }),
  }
}

test "a list's order, or a repeat in it, is no change" {
  edited = settings("A", [("C", 3), ("B", 2), ("C", 3)])
  expect between([edited], [settings("A", [("B", 2), ("C", 3)])]) == []
}

test "adds and drops come once each, by name in byte order and then by identity" {
  long = settings("A", [("a", 1), ("B", 10), ("Ö", 1), ("B", 9), ("B 2", 1), ("B", 10)])
  sorted = settings("A", [("B", 9), ("B", 10), ("B 2", 1), ("a", 1), ("Ö", 1)]).neighbors
  expect update_between(long, settings("A", []))?.drops == sorted
  expect update_between(settings("A", []), long)?.adds == sorted
}

test "names match exactly, and the removed radios come last, in byte order" {
  in_service = ["Ö", "a", "B 2", "B", "C"].map(radio => settings(radio, []))
  planned = ["Z", "C", "A"].map(radio => settings(radio, []))
  expect between(in_service, planned).map(change => (change.radio, change.action)) == [
    ("Z", :new(1)),
    ("A", :new(1)),
    ("B", :removed),
    ("B 2", :removed),
    ("a", :removed),
    ("Ö", :removed),
  ]
}
