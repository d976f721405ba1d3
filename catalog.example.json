{
  "batches": {
    "merino-2417": {"stitches": 60, "rows": 80, "washed_width_mm": 200, "washed_height_mm": 200},
    "cotton-0932": {"stitches": 60, "rows": 80, "washed_width_mm": 214.5, "washed_height_mm": 187}
  },
  "machines": {
    "flat-7": {"needles": 350, "max_increase": 1, "max_decrease": 3, "max_cast_off": 40, "shaping_interval": 2},
    "flat-12": {"needles": 600, "max_increase": 4, "max_decrease": 4, "shaping_interval": 1}
  }
}
