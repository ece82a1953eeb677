{
  "name": "Monteringshall Västerås",
  "floor": [[0, 0], [220, 0], [220, 70], [150, 70], [150, 110], [0, 110]],
  "wall_loss_db": {"concrete": 20, "sheet metal": 26, "plasterboard": 4, "racking": 7, "fabric door": 2},
  "walls": [
    {"kind": "concrete", "points": [[70, 0], [70, 27]]},
    {"kind": "fabric door", "points": [[70, 27], [70, 33]]},
    {"kind": "concrete", "points": [[70, 33], [70, 77]]},
    {"kind": "fabric door", "points": [[70, 77], [70, 83]]},
    {"kind": "concrete", "points": [[70, 83], [70, 110]]},
    {"kind": "concrete", "points": [[150, 0], [150, 26]]},
    {"kind": "concrete", "points": [[150, 34], [150, 70]]},
    {"kind": "racking", "points": [[10, 42], [55, 42]]},
    {"kind": "racking", "points": [[10, 55], [55, 55]]},
    {"kind": "racking", "points": [[10, 68], [55, 68]]},
    {"kind": "sheet metal", "points": [[100, 48], [120, 48], [120, 62], [100, 62], [100, 48]]},
    {"kind": "plasterboard", "points": [[190, 70], [190, 52], [220, 52]]}
  ],
  "radios": [
    {"name": "Lager-1", "at": [20, 20], "power_dbm": 10, "installed_identity": 101},
    {"name": "Lager-2", "at": [56, 24], "power_dbm": 10, "installed_identity": 102},
    {"name": "Lager-3", "at": [20, 90], "power_dbm": 10},
    {"name": "Lager-4", "at": [56, 86], "power_dbm": 10},
    {"name": "Montering-1", "at": [90, 22], "power_dbm": 10, "height_m": 7},
    {"name": "Montering-2", "at": [134, 36], "power_dbm": 10, "height_m": 7},
    {"name": "Montering-3", "at": [88, 88], "power_dbm": 10, "height_m": 7},
    {"name": "Montering-4", "at": [132, 90], "power_dbm": 10, "height_m": 7},
    {"name": "Måleri", "at": [168, 22], "power_dbm": 10},
    {"name": "Utlastning", "at": [204, 36], "power_dbm": 10}
  ],
  "routes": [
    {"name": "Slingan", "one_way": true, "points": [[5, 30], [140, 30], [140, 80], [5, 80], [5, 30]]},
    {"name": "Leverans", "points": [[140, 30], [200, 30], [212, 10]]}
  ],
  "identity_pool": [{"first": 100, "last": 108}],
  "max_neighbors": 4,
  "grid_step_m": 0.5
}
