PC-7 (order SO-1): REWORK
  missing: a matched set of 2 x RAM-16 in DIMM_A1, DIMM_B1
  left over: RAM-16 #R07 (lot K2) in DIMM_A1
PC-8 (order SO-1): REWORK
  missing: SSD-2T in M2_1
PC-9 (order SO-2): REWORK
  missing: CPU-8C in CPU

Rework list
  1. Fetch RAM-16 (lot K2) for PC-7 DIMM_B1
  2. Fetch SSD-1T for PC-8 M2_1 (substitute for SSD-2T)
  3. Fetch SSD-1T for PC-8 M2_2 (substitute for SSD-2T)

Pick list
  1 x RAM-16 (lot K2)
  2 x SSD-1T

Short
  PC-9: CPU-8C in CPU

0 passed, 3 for rework, 0 on hold
