{
  "house": {"x": 0, "y": 0},
  "radio": {"whisper_range": 5},
  "costs": {"sense": 20, "whisper": 30, "whisper_per_item": 2, "listen": 5, "upload": 5000, "upload_per_square_meter": 0, "upload_per_reading": 100},
  "sensors": [
    {"name": "basil", "x": 0, "y": 0, "charge": 30000},
    {"name": "basil", "x": 1, "y": 0, "charge": 25000}
  ]
}
