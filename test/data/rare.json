{
  "house": {"x": -25, "y": 2},
  "radio": {"whisper_range": 5},
  "costs": {"sense": 20, "whisper": 30, "whisper_per_item": 2, "listen": 5, "upload": 5000, "upload_per_square_meter": 10, "upload_per_reading": 100},
  "upload_every": 200,
  "sensors": [
    {"name": "basil", "x": 0, "y": 0, "charge": 2000000},
    {"name": "chard", "x": 0, "y": 3, "charge": 1900000},
    {"name": "chili", "x": 2, "y": 0, "charge": 2200000},
    {"name": "dill", "x": 2, "y": 3, "charge": 1400000},
    {"name": "fig", "x": 4, "y": 0, "charge": 2000000},
    {"name": "kale", "x": 4, "y": 3, "charge": 1800000, "breaks_in_round": 900},
    {"name": "lemon", "x": 8, "y": 0, "charge": 2000000},
    {"name": "melon", "x": 8, "y": 3, "charge": 1700000},
    {"name": "mint", "x": 10, "y": 0, "charge": 2100000},
    {"name": "okra", "x": 10, "y": 3, "charge": 2000000},
    {"name": "pepper", "x": 12, "y": 0, "charge": 1900000},
    {"name": "tomato", "x": 11.5, "y": 3, "charge": 2000000}
  ]
}
