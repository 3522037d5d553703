[
  {"id": "SO-1", "ban_substitutes": false, "lines": [
    {"slot": "DIMM_A1", "model": "RAM-16"},
    {"slot": "DIMM_B1", "model": "RAM-16"},
    {"slot": "M2_1", "model": "SSD-2T"}
  ]},
  {"id": "SO-2", "ban_substitutes": true, "lines": [
    {"slot": "CPU", "model": "CPU-8C"},
    {"slot": "M2_1", "model": "SSD-1T"}
  ]}
]
