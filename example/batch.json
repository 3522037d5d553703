[
  {"id": "PC-1", "order": "SO-1", "parts": [
    {"slot": "DIMM_A2", "model": "RAM-16", "serial": "R01", "lot": "K1"},
    {"slot": "DIMM_B2", "model": "RAM-16", "serial": "R02", "lot": "K1"},
    {"slot": "M2_1", "model": "SSD-1T", "serial": "D01"},
    {"slot": "M2_2", "model": "SSD-1T", "serial": "D02"}
  ]},
  {"id": "PC-2", "order": "SO-1", "parts": [
    {"slot": "DIMM_A1", "model": "RAM-16", "serial": "R03", "lot": "K2"},
    {"slot": "DIMM_B1", "model": "RAM-16", "serial": "R06", "lot": "K3"}
  ], "empty_slots": ["M2_1", "M2_2"]},
  {"id": "PC-3", "order": "SO-1", "parts": [
    {"slot": "DIMM_A1", "model": "RAM-16", "serial": "R05", "lot": "K3"},
    {"slot": "DIMM_B1", "model": "RAM-16", "serial": "R04", "lot": "K2"},
    {"slot": "M2_1", "model": "SSD-2T", "serial": "D03"}
  ]},
  {"id": "PC-4", "order": "SO-2", "parts": [
    {"slot": "CPU", "model": "CPU-8C"},
    {"slot": "M2_1", "model": "SSD-1T-PRO", "serial": "D04"},
    {"slot": "M2_2", "model": "SSD-2T", "serial": "D05"}
  ]},
  {"id": "PC-5", "order": "SO-2", "parts": [
    {"slot": "CPU", "model": "CPU-8C"},
    {"slot": "M2_1", "model": "SSD-1T", "serial": "D06"}
  ]},
  {"id": "PC-6", "order": "SO-2", "parts": [
    {"slot": "CPU", "model": "CPU-8C"},
    {"slot": "M2_1", "model": "SSD-1T", "serial": "D06"}
  ]}
]
