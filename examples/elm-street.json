{
  "structures": [
    {"name": "I1", "kind": {"inlet": 35}, "at": {"east": 0, "north": 0}, "ground": 101.2, "drains_to": "M1"},
    {"name": "I2", "kind": {"inlet": 42.5}, "at": {"east": 60, "north": 50}, "ground": 101.6, "drains_to": "M1"},
    {"name": "M1", "kind": "manhole", "at": {"east": 60, "north": 0}, "ground": 100.8, "drains_to": "M2"},
    {"name": "I3", "kind": {"inlet": 55}, "at": {"east": 140, "north": 50}, "ground": 100.9, "drains_to": "M2"},
    {"name": "I4", "kind": {"inlet": 28}, "at": {"east": 120, "north": -20}, "ground": 100.3, "drains_to": "M2"},
    {"name": "M2", "kind": "manhole", "at": {"east": 140, "north": 0}, "ground": 100.4, "drains_to": "O1"},
    {"name": "O1", "kind": {"outlet": 97.9}, "at": {"east": 200, "north": 0}, "ground": 100.1}
  ],
  "mains": [
    {"name": "W1", "route": {"from": {"east": 30, "north": -20}, "to": {"east": 30, "north": 20}}, "top": 99.1, "diameter": 150},
    {"name": "W2", "route": {"from": {"east": 100, "north": -20}, "to": {"east": 100, "north": 30}}, "top": 99.1, "diameter": 300}
  ],
  "spots": [
    {"name": "G1", "at": {"east": 170, "north": 0}, "ground": 99.8}
  ],
  "streets": [
    {"name": "Elm Street", "route": {"from": {"east": -10, "north": 0}, "to": {"east": 200, "north": 0}}},
    {"name": "Oak", "route": {"from": {"east": 60, "north": 70}, "to": {"east": 60, "north": 0}}},
    {"name": "Ash", "route": {"from": {"east": 140, "north": 70}, "to": {"east": 140, "north": 0}}}
  ],
  "sizes": {"rows": [
    {"diameter": 300, "capacity": 64, "min_slope": 0.44},
    {"diameter": 375, "capacity": 99, "min_slope": 0.32},
    {"diameter": 450, "capacity": 145, "min_slope": 0.26},
    {"diameter": 525, "capacity": 197, "min_slope": 0.21},
    {"diameter": 600, "capacity": 253, "min_slope": 0.17}
  ]},
  "cover": 1,
  "clearance": 0.3
}
