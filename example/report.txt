PC-1 (order SO-1): PASS
  substitute for SSD-2T in M2_1: SSD-1T #D01 in M2_1 and SSD-1T #D02 in M2_2
PC-2 (order SO-1): REWORK
  missing: a matched set of 2 x RAM-16 in DIMM_A1, DIMM_B1
  missing: SSD-2T in M2_1
  left over: RAM-16 #R03 (lot K2) in DIMM_A1
  left over: RAM-16 #R06 (lot K3) in DIMM_B1
PC-3 (order SO-1): REWORK
  missing: a matched set of 2 x RAM-16 in DIMM_A1, DIMM_B1
  left over: RAM-16 #R05 (lot K3) in DIMM_A1
  left over: RAM-16 #R04 (lot K2) in DIMM_B1
PC-4 (order SO-2): REWORK
  missing: SSD-1T in M2_1
  left over: SSD-1T-PRO #D04 in M2_1
  left over: SSD-2T #D05 in M2_2
PC-5 (order SO-2): HOLD
  serial number D06 is also reported by PC-6
PC-6 (order SO-2): HOLD
  serial number D06 is also reported by PC-5

Rework list
  1. Return SSD-1T-PRO #D04 from PC-4 M2_1 to stores
  2. Swap RAM-16 #R03 (lot K2) from PC-2 DIMM_A1 with RAM-16 #R05 (lot K3) from PC-3 DIMM_A1 (neighbors)
  3. Move SSD-2T #D05 from PC-4 M2_2 to PC-2 M2_1
  4. Fetch SSD-1T for PC-4 M2_1

1 passed, 3 for rework, 2 on hold
