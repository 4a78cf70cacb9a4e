{
  "house": {"x": 0, "y": 0},
  "radio": {"whisper_range": 5},
  "costs": {
    "sense": 100,
    "whisper": 0,
    "whisper_per_item": 0,
    "listen": 0,
    "upload": 0,
    "upload_per_square_meter": 0,
    "upload_per_reading": 0
  },
  "upload_every": 2,
  "sensors": [
    {"name": "fern", "x": 0, "y": 0, "charge": 1000}
  ]
}
