{
  "tolerance": { "speed": 0.5, "alpha": 0.1, "beta": 0.1 },
  "wind_off_speed": 0.3,
  "channels": {
    "lift": { "drift": 0.5, "offset": 5 },
    "drag": { "drift": 0.2 }
  },
  "minutes": { "zero": 5, "speed": 3, "point": 1.5, "between_zeros": 45 },
  "parts": {
    "flap-0": { "fit": 35, "remove": 25 },
    "flap-20": { "fit": 35, "remove": 25 },
    "gear": { "fit": 15, "remove": 10 }
  },
  "configurations": {
    "cruise": ["flap-0"],
    "takeoff": ["flap-20"],
    "landing": ["flap-20", "gear"],
    "gear-down": ["flap-0", "gear"]
  }
}
