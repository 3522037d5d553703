{
  "equivalent_slots": [["DIMM_A1", "DIMM_A2"], ["DIMM_B1", "DIMM_B2"], ["M2_1", "M2_2"]],
  "substitutes": [
    {"for": "SSD-1T", "use": ["SSD-1T-PRO"]},
    {"for": "SSD-2T", "use": ["SSD-1T", "SSD-1T"]}
  ],
  "matched_sets": ["RAM-16"]
}
