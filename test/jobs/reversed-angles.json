{
  "wind": {"from": 60, "speed_kn": 30},
  "current": {"from": 20, "speed_kn": 0.7},
  "tugs": [
    {"name": "Atlas", "pull_t": 45, "attachments": [{"station": "Port quarter"}]},
    {"name": "Brage", "pull_t": 40, "attachments": [{"station": "Port shoulder"}]}
  ],
  "ship": {
    "name": "Sea Finch",
    "length_m": 200,
    "thrusters": [
      {"name": "Bow thruster", "kind": "tunnel", "at": {"x_m": 88}, "thrust_t": 12},
      {
        "name": "Main engine",
        "kind": "propeller",
        "at": {"x_m": -95},
        "thrust_t": 25,
        "astern_t": 18
      }
    ],
    "stations": [
      {
        "name": "Bow",
        "at": {"x_m": 96},
        "pull": {"angles": {"from": 100, "to": 260}, "rating_t": 50}
      },
      {
        "name": "Port shoulder",
        "at": {"x_m": 55, "y_m": -15},
        "pull": {"angles": {"from": 280, "to": 280}, "rating_t": 35},
        "push": {"angles": {"from": 90, "to": 90}, "rating_t": 70}
      },
      {
        "name": "Port quarter",
        "at": {"x_m": -60, "y_m": -15},
        "pull": {"angles": {"from": 275, "to": 275}, "rating_t": 35},
        "push": {"angles": {"from": 85, "to": 85}, "rating_t": 70}
      },
      {
        "name": "Stern",
        "at": {"x_m": -97},
        "pull": {"angles": {"from": 1, "to": 359}, "rating_t": 50}
      },
      {
        "name": "Midships",
        "at": {"x_m": 0},
        "pull": {"angles": {"from": 0, "to": 360}, "rating_t": 50}
      },
      {
        "name": "Starboard shoulder",
        "at": {"x_m": 55, "y_m": 15},
        "pull": {"angles": {"from": 45, "to": 194}, "rating_t": 50},
        "push": {"angles": {"from": 250, "to": 14}, "rating_t": 50}
      },
      {
        "name": "Starboard quarter",
        "at": {"x_m": -60, "y_m": 15},
        "push": {"angles": {"from": 290, "to": 250}, "rating_t": 50},
        "pull": {"angles": {"from": 346, "to": 135}, "rating_t": 50}
      }
    ],
    "above_water": {
      "front_area_m2": 900,
      "side_area_m2": 5200,
      "coefficients": [
        {"from": 0, "cx": -0.7, "cy": 0, "cn": 0},
        {"from": 45, "cx": -0.5, "cy": -0.65, "cn": -0.07},
        {"from": 83, "cx": -0.1, "cy": -1, "cn": -0.01},
        {"from": 135, "cx": 0.5, "cy": -0.6, "cn": 0.07},
        {"from": 180, "cx": 0.6, "cy": 0, "cn": 0}
      ]
    },
    "below_water": {
      "front_area_m2": 280,
      "side_area_m2": 1800,
      "coefficients": [
        {"from": 0, "cx": -0.3, "cy": 0, "cn": 0},
        {"from": 90, "cx": 0, "cy": -1.5, "cn": 0},
        {"from": 180, "cx": 0.3, "cy": 0, "cn": 0}
      ]
    }
  }
}
