{
  "wind": {"from": 156, "speed_kn": 32},
  "current": {"from": 297, "speed_kn": 0.7},
  "tugs": [
    {
      "name": "T0",
      "pull_t": 60,
      "attachments": [
        {"station": "Stern", "angles": {"from": 179, "to": 281}},
        {"station": "Stern", "only": "pull"}
      ]
    }
  ],
  "ship": {
    "name": "S",
    "length_m": 311,
    "thrusters": [{"name": "BT", "kind": "tunnel", "at": {"x_m": 137}, "thrust_t": 28}],
    "stations": [
      {
        "name": "Stern",
        "at": {"x_m": -152, "y_m": 0},
        "pull": {"angles": {"from": 229, "to": 124}, "rating_t": 88}
      },
      {
        "name": "SS",
        "at": {"x_m": 93, "y_m": 22},
        "pull": {"angles": {"from": 63, "to": 117}, "rating_t": 30},
        "push": {"angles": {"from": 0, "to": 360}, "rating_t": 88}
      }
    ],
    "above_water": {
      "front_area_m2": 1244,
      "side_area_m2": 7775,
      "coefficients": [
        {"from": 0, "cx": -0.6, "cy": -0.0, "cn": -0.0},
        {"from": 30, "cx": -0.52, "cy": -0.45, "cn": -0.123},
        {"from": 60, "cx": -0.3, "cy": -0.779, "cn": -0.127},
        {"from": 90, "cx": -0.0, "cy": -0.9, "cn": -0.01},
        {"from": 120, "cx": 0.3, "cy": -0.779, "cn": 0.11},
        {"from": 150, "cx": 0.52, "cy": -0.45, "cn": 0.114},
        {"from": 180, "cx": 0.6, "cy": -0.0, "cn": 0.0}
      ]
    },
    "below_water": {
      "front_area_m2": 311,
      "side_area_m2": 3110,
      "coefficients": [
        {"from": 0, "cx": -0.6, "cy": -0.0, "cn": 0.0},
        {"from": 30, "cx": -0.52, "cy": -0.75, "cn": -0.018},
        {"from": 60, "cx": -0.3, "cy": -1.299, "cn": -0.013},
        {"from": 90, "cx": -0.0, "cy": -1.5, "cn": 0.014},
        {"from": 120, "cx": 0.3, "cy": -1.299, "cn": 0.037},
        {"from": 150, "cx": 0.52, "cy": -0.75, "cn": 0.032},
        {"from": 180, "cx": 0.6, "cy": -0.0, "cn": 0.0}
      ]
    }
  }
}
