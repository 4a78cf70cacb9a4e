{
  "house": {"x": 0, "y": 0},
  "radio": {"whisper_range": 5},
  "upload_every": 4,
  "costs": {"sense": 1, "whisper": 2, "whisper_per_item": 1, "listen": 0, "upload": 50, "upload_per_square_meter": 0, "upload_per_reading": 20},
  "sensors": [
    {"name": "mint", "x": 10, "y": 0, "charge": 1000},
    {"name": "sage", "x": 12, "y": 0, "charge": 900}
  ]
}
