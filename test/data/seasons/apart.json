{
  "house": {"x": 0, "y": 0},
  "radio": {"whisper_range": 5},
  "costs": {
    "sense": 20,
    "whisper": 10,
    "whisper_per_item": 1,
    "listen": 2,
    "upload": 60,
    "upload_per_square_meter": 0,
    "upload_per_reading": 0
  },
  "upload_every": 4,
  "sensors": [
    {"name": "fern", "x": 0, "y": 0, "charge": 1000},
    {"name": "ivy", "x": 50, "y": 0, "charge": 998}
  ]
}
