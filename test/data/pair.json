{
  "house": {"x": 0, "y": 0},
  "radio": {"whisper_range": 5},
  "costs": {
    "sense": 10,
    "whisper": 10,
    "whisper_per_item": 1,
    "listen": 2,
    "upload": 1000,
    "upload_per_square_meter": 10,
    "upload_per_reading": 10
  },
  "sensors": [
    {"name": "basil", "x": 10, "y": 0, "charge": 100000},
    {"name": "mint", "x": 10, "y": 1, "charge": 90000}
  ]
}
