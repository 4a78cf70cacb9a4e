{
  "house": {"x": -25, "y": 2},
  "radio": {"whisper_range": 5},
  "costs": {"sense": 20, "whisper": 30, "whisper_per_item": 2, "listen": 5, "upload": 5000, "upload_per_square_meter": 10, "upload_per_reading": 100},
  "upload_every": 86400,
  "sensors": [
    {"name": "a", "x": 0, "y": 0, "charge": 2000000000},
    {"name": "b", "x": 4, "y": 0, "charge": 1500000000},
    {"name": "c", "x": 8, "y": 0, "charge": 1000000000}
  ]
}
