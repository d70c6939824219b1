{
  "name": "Garment factory, Narayanganj (made-up figures)",
  "soil": {
    "drainage": "top_and_bottom",
    "layers": [
      {
        "name": "Firm crust",
        "thickness_m": 1.5,
        "mv_m2_per_mn": 0.3,
        "cv_m2_per_year": 5,
        "strength_kpa": 30,
        "strength_gain": 0
      },
      {
        "name": "Soft grey clay",
        "thickness_m": 6,
        "mv_m2_per_mn": 1.1,
        "cv_m2_per_year": 1.5,
        "ch_m2_per_year": 3,
        "strength_kpa": 11,
        "strength_gain": 0.25
      },
      {
        "name": "Silty clay",
        "thickness_m": 4.5,
        "mv_m2_per_mn": 0.5,
        "cv_m2_per_year": 3,
        "ch_m2_per_year": 5,
        "strength_kpa": 20,
        "strength_gain": 0.22
      }
    ],
    "drains": {
      "pattern": "triangular",
      "spacing_m": 1.2,
      "diameter_m": 0.06,
      "depth_m": 12,
      "smear_diameter_ratio": 2,
      "smear_permeability_ratio": 2
    }
  },
  "fill": {
    "lifts_m": [1.5, 1.0, 1.0, 0.75, 0.5],
    "unit_weight_kn_m3": 18,
    "area_m2": 6000,
    "sand_m3": 30000,
    "safety_factor": 1.5,
    "min_gap_days": 7
  },
  "calendar": {
    "start": "2027-02-01",
    "deadline": "2028-03-31",
    "weekend": ["friday"],
    "holidays": ["2027-02-21", "2027-03-26", "2027-04-14", "2027-05-01", "2027-12-16"]
  },
  "target_settlement_mm": 650,
  "final_load_kpa": 70
}
