{
  "house": {"x": 0, "y": 0},
  "radio": {"whisper_range": 5},
  "costs": {
    "sense": 10,
    "whisper": 5,
    "whisper_per_item": 1,
    "listen": 2,
    "upload": 100,
    "upload_per_square_meter": 0,
    "upload_per_reading": 3
  },
  "upload_every": 2,
  "sensors": [
    {"name": "fern", "x": 0, "y": 0, "charge": 2000},
    {"name": "ivy", "x": 3, "y": 0, "charge": 1500}
  ]
}
