{
  "latitude": 30.25, "longitude": -90.5, "can_liters": 10, "stations": ["KAAA", "KBBB"],
  "beds": [
    {"name": "Tomatoes", "crop": "tomato", "planted": "2026-12-01", "soil": "loam", "area_m2": 2,
     "watered": []},
    {"name": "Peas", "crop": "pea", "planted": "2026-12-01", "soil": "clay", "area_m2": 1,
     "watered": [{"on": "2027-02-26", "cans": 5}]},
    {"name": "Salad", "crop": "lettuce", "planted": "2027-02-10", "soil": "sand", "area_m2": 4,
     "depth_cm": 20, "watered": [{"on": "2027-02-26", "at": "18:00", "cans": 4}]},
    {"name": "Beans", "crop": "bean", "planted": "2027-03-02", "soil": "loam", "area_m2": 3}
  ]
}
