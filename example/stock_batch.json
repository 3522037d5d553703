[
  {"id": "PC-7", "order": "SO-1", "parts": [
    {"slot": "DIMM_A1", "model": "RAM-16", "serial": "R07", "lot": "K2"},
    {"slot": "M2_1", "model": "SSD-2T", "serial": "D07"}
  ]},
  {"id": "PC-8", "order": "SO-1", "parts": [
    {"slot": "DIMM_A1", "model": "RAM-16", "serial": "R08", "lot": "K1"},
    {"slot": "DIMM_B1", "model": "RAM-16", "serial": "R09", "lot": "K1"}
  ], "empty_slots": ["M2_1", "M2_2"]},
  {"id": "PC-9", "order": "SO-2", "parts": [
    {"slot": "M2_1", "model": "SSD-1T", "serial": "D08"}
  ]}
]
