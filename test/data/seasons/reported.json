{
  "house": {"x": 0, "y": 0},
  "radio": {"whisper_range": 5},
  "costs": {
    "sense": 4,
    "whisper": 2,
    "whisper_per_item": 1,
    "listen": 1,
    "upload": 100,
    "upload_per_square_meter": 0,
    "upload_per_reading": 3
  },
  "upload_every": 2,
  "sensors": [
    {"name": "fern", "x": 0, "y": 0, "charge": 900},
    {"name": "ivy", "x": 3, "y": 0, "charge": 200}
  ]
}
