{
  "house": {"x": -25, "y": 2},
  "radio": {"whisper_range": 1},
  "costs": {"sense": 20, "whisper": 30, "whisper_per_item": 2, "listen": 5, "upload": 5000, "upload_per_square_meter": 0, "upload_per_reading": 100},
  "sensors": [
    {"name": "a", "x": 2.42, "y": -0.36, "charge": 1800000000},
    {"name": "b", "x": 3.0, "y": -0.16, "charge": 3800000000},
    {"name": "c", "x": 1.71, "y": -0.13, "charge": 5600000000},
    {"name": "d", "x": 2.45, "y": 0.45, "charge": 8000000000},
    {"name": "e", "x": 1.82, "y": 0.17, "charge": 9600000000},
    {"name": "f", "x": 2.8, "y": 0.65, "charge": 20800000000},
    {"name": "g", "x": 1.59, "y": 0.33, "charge": 24000000000},
    {"name": "h", "x": 1.92, "y": 0.8, "charge": 24000000000},
    {"name": "i", "x": 1.26, "y": 0.89, "charge": 35200000000},
    {"name": "j", "x": 2.88, "y": 1.04, "charge": 38400000000},
    {"name": "k", "x": 0.45, "y": 0.65, "charge": 48000000000},
    {"name": "l", "x": 3.3, "y": 1.05, "charge": 48000000000}
  ]
}
