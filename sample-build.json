{
  "label": "example",
  "assets": [
    {"path": "room", "bytes": 10},
    {"path": "wall", "bytes": 200},
    {"path": "painting", "bytes": 20},
    {"path": "forest", "bytes": 100},
    {"path": "oak", "bytes": 3000},
    {"path": "pine", "bytes": 4000},
    {"path": "bark", "bytes": 50000},
    {"path": "stone", "bytes": 500}
  ],
  "references": [
    {"from": "room", "to": "wall", "essential": true},
    {"from": "room", "to": "painting"},
    {"from": "painting", "to": "forest"},
    {"from": "forest", "to": "oak"},
    {"from": "forest", "to": "pine"},
    {"from": "oak", "to": "bark"},
    {"from": "pine", "to": "bark"},
    {"from": "forest", "to": "stone"},
    {"from": "wall", "to": "stone"}
  ],
  "levels": [
    {"name": "cellar", "roots": ["room"]},
    {"name": "meadow", "roots": ["forest"]}
  ]
}
