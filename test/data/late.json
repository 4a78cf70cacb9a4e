{
  "house": {"x": 0, "y": 0},
  "radio": {"whisper_range": 1},
  "costs": {
    "sense": 10,
    "whisper": 10,
    "whisper_per_item": 1,
    "listen": 2,
    "upload": 10000,
    "upload_per_square_meter": 10,
    "upload_per_reading": 10
  },
  "sensors": [
    {"name": "basil", "x": 10, "y": 0, "charge": 200000},
    {"name": "mint", "x": 11, "y": 0, "charge": 150000},
    {"name": "sage", "x": 12, "y": 0, "charge": 19000}
  ],
  "margin_percent": 50,
  "upload_every": 16
}
