{
  "house": {"x": -25, "y": 2},
  "radio": {"whisper_range": 1},
  "costs": {"sense": 20, "whisper": 30, "whisper_per_item": 2, "listen": 5, "upload": 5000, "upload_per_square_meter": 0, "upload_per_reading": 100},
  "upload_every": 1,
  "margin_percent": 1,
  "sensors": [
    {"name": "a", "x": 3.56, "y": -0.73, "charge": 1500000000},
    {"name": "b", "x": 3.8, "y": 0.58, "charge": 4400000000},
    {"name": "c", "x": 3.23, "y": 0.34, "charge": 27200000000},
    {"name": "d", "x": 3.01, "y": -1.01, "charge": 28800000000},
    {"name": "e", "x": 2.7, "y": -0.07, "charge": 30400000000},
    {"name": "f", "x": 2.95, "y": 0.02, "charge": 30400000000},
    {"name": "g", "x": 2.55, "y": 0.3, "charge": 35200000000},
    {"name": "h", "x": 2.28, "y": -0.11, "charge": 38400000000},
    {"name": "i", "x": 1.33, "y": -0.15, "charge": 48000000000},
    {"name": "j", "x": 1.0, "y": 0.75, "charge": 54400000000},
    {"name": "k", "x": 3.98, "y": 0.57, "charge": 3000}
  ]
}
