{
  "house": {"x": 0, "y": 0},
  "radio": {"whisper_range": 1},
  "costs": {
    "sense": 20,
    "whisper": 1,
    "whisper_per_item": 1,
    "listen": 20,
    "upload": 50,
    "upload_per_square_meter": 0,
    "upload_per_reading": 10
  },
  "upload_every": 2,
  "margin_percent": 100,
  "sensors": [
    {"name": "basil", "x": 0, "y": 0, "charge": 1500},
    {"name": "mint", "x": 1, "y": 0, "charge": 1900},
    {"name": "sage", "x": 2, "y": 0, "charge": 1100},
    {"name": "thyme", "x": 3, "y": 0, "charge": 1100}
  ]
}
