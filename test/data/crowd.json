{
  "house": {"x": -25, "y": 2},
  "radio": {"whisper_range": 5},
  "costs": {"sense": 20, "whisper": 30, "whisper_per_item": 2, "listen": 5, "upload": 5000, "upload_per_square_meter": 10, "upload_per_reading": 100},
  "sensors": [
    {"name": "s1", "x": 0.0, "y": 0.0, "charge": 200000},
    {"name": "s2", "x": 0.5, "y": 0.0, "charge": 200000},
    {"name": "s3", "x": 1.0, "y": 0.0, "charge": 200000},
    {"name": "s4", "x": 1.5, "y": 0.0, "charge": 200000},
    {"name": "s5", "x": 2.0, "y": 0.0, "charge": 200000},
    {"name": "s6", "x": 0.0, "y": 0.5, "charge": 200000},
    {"name": "s7", "x": 0.5, "y": 0.5, "charge": 200000},
    {"name": "s8", "x": 1.0, "y": 0.5, "charge": 200000},
    {"name": "s9", "x": 1.5, "y": 0.5, "charge": 200000},
    {"name": "s10", "x": 2.0, "y": 0.5, "charge": 200000},
    {"name": "s11", "x": 0.0, "y": 1.0, "charge": 200000},
    {"name": "s12", "x": 0.5, "y": 1.0, "charge": 200000},
    {"name": "s13", "x": 1.0, "y": 1.0, "charge": 200000},
    {"name": "s14", "x": 1.5, "y": 1.0, "charge": 200000},
    {"name": "s15", "x": 2.0, "y": 1.0, "charge": 200000},
    {"name": "s16", "x": 0.0, "y": 1.5, "charge": 200000},
    {"name": "s17", "x": 0.5, "y": 1.5, "charge": 200000},
    {"name": "s18", "x": 1.0, "y": 1.5, "charge": 200000},
    {"name": "s19", "x": 1.5, "y": 1.5, "charge": 200000},
    {"name": "s20", "x": 2.0, "y": 1.5, "charge": 200000}
  ]
}
