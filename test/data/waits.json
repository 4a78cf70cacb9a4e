{
  "house": {"x": -25, "y": 2},
  "radio": {"whisper_range": 1, "whisper_loss_percent": 40},
  "costs": {"sense": 20, "whisper": 30, "whisper_per_item": 2, "listen": 5, "upload": 5000, "upload_per_square_meter": 0, "upload_per_reading": 100},
  "sensors": [
    {"name": "a", "x": 0, "y": 0, "charge": 5000000},
    {"name": "b", "x": 1, "y": 0, "charge": 6000000},
    {"name": "c", "x": 2, "y": 0, "charge": 6000000},
    {"name": "d", "x": 3, "y": 0, "charge": 5000000},
    {"name": "e", "x": 4, "y": 0, "charge": 4000000},
    {"name": "f", "x": 5, "y": 0, "charge": 2000000}
  ]
}
