{
  "house": {"x": -25, "y": 2},
  "radio": {"whisper_range": 5},
  "costs": {"sense": 20, "whisper": 30, "whisper_per_item": 2, "listen": 5, "upload": 5000, "upload_per_square_meter": 10, "upload_per_reading": 100},
  "sensors": [
    {"name": "a", "x": 0, "y": 0, "charge": 1900000000},
    {"name": "b", "x": 4, "y": 0, "charge": 1300000000},
    {"name": "c", "x": 8, "y": 0, "charge": 900000000},
    {"name": "d", "x": 10, "y": 0, "charge": 800000000},
    {"name": "e", "x": 12, "y": 0, "charge": 900000000},
    {"name": "f", "x": 16, "y": 0, "charge": 1100000000},
    {"name": "g", "x": 20, "y": 0, "charge": 1900000000}
  ]
}
