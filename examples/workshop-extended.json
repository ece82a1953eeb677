{
  "name": "Workshop",
  "floor": [[0, 0], [120, 0], [120, 30], [0, 30]],
  "wall_loss_db": {"brick": 10},
  "walls": [{"kind": "brick", "points": [[80, 0], [80, 20]]}],
  "radios": [
    {"name": "Väst", "at": [20, 15], "power_dbm": 10, "installed_identity": 101},
    {"name": "Mitt", "at": [60, 15], "power_dbm": 10},
    {"name": "Öst", "at": [100, 15], "power_dbm": 10},
    {"name": "Port", "at": [115, 25], "power_dbm": 10}
  ],
  "routes": [{"name": "Aisle", "points": [[5, 25], [115, 25]]}],
  "identity_pool": [{"first": 100, "last": 103}]
}
