[
  {"model": "RAM-16", "lot": "K1", "count": 20},
  {"model": "RAM-16", "lot": "K2", "count": 6},
  {"model": "SSD-1T", "count": 3},
  {"model": "SSD-2T", "count": 0}
]
