{
  "wind": { "from": 70, "speed_kn": 28 },
  "current": { "from": 20, "speed_kn": 0.8 },
  "tugs": [
    { "name": "Atlas", "pull_t": 70 },
    { "name": "Brage", "pull_t": 60 },
    { "name": "Castor", "pull_t": 60 },
    {
      "name": "Dolly",
      "pull_t": 40,
      "attachments": [
        { "station": "Bow", "angles": { "from": 315, "to": 45 } },
        { "station": "Port shoulder", "only": "push" },
        { "station": "Port quarter", "only": "push" }
      ]
    }
  ],
  "ship": {
    "name": "Northern Star",
    "length_m": 290,
    "thrusters": [
      { "name": "Bow thruster", "kind": "tunnel", "at": { "x_m": 128 }, "thrust_t": 22 },
      { "name": "Main engine", "kind": "propeller", "at": { "x_m": -138 }, "thrust_t": 30, "astern_t": 20 }
    ],
    "stations": [
      {
        "name": "Bow",
        "at": { "x_m": 143 },
        "pull": { "angles": { "from": 260, "to": 100 }, "rating_t": 64 }
      },
      {
        "name": "Port shoulder",
        "at": { "x_m": 85, "y_m": -16 },
        "pull": { "angles": { "from": 225, "to": 315 }, "rating_t": 45 },
        "push": { "angles": { "from": 70, "to": 110 }, "rating_t": 80 }
      },
      {
        "name": "Starboard shoulder",
        "at": { "x_m": 85, "y_m": 16 },
        "pull": { "angles": { "from": 45, "to": 135 }, "rating_t": 45 },
        "push": { "angles": { "from": 250, "to": 290 }, "rating_t": 80 }
      },
      {
        "name": "Port quarter",
        "at": { "x_m": -90, "y_m": -16 },
        "pull": { "angles": { "from": 225, "to": 315 }, "rating_t": 45 },
        "push": { "angles": { "from": 70, "to": 110 }, "rating_t": 80 }
      },
      {
        "name": "Starboard quarter",
        "at": { "x_m": -90, "y_m": 16 },
        "pull": { "angles": { "from": 45, "to": 135 }, "rating_t": 45 },
        "push": { "angles": { "from": 250, "to": 290 }, "rating_t": 80 }
      },
      {
        "name": "Stern",
        "at": { "x_m": -145 },
        "pull": { "angles": { "from": 80, "to": 280 }, "rating_t": 64 }
      }
    ],
    "above_water": {
      "front_area_m2": 1400,
      "side_area_m2": 9000,
      "coefficients": [
        { "from": 0, "cx": -0.65, "cy": 0, "cn": 0 },
        { "from": 30, "cx": -0.62, "cy": -0.48, "cn": -0.075 },
        { "from": 60, "cx": -0.35, "cy": -0.82, "cn": -0.05 },
        { "from": 90, "cx": 0, "cy": -0.9, "cn": 0.01 },
        { "from": 120, "cx": 0.35, "cy": -0.82, "cn": 0.07 },
        { "from": 150, "cx": 0.6, "cy": -0.48, "cn": 0.09 },
        { "from": 180, "cx": 0.58, "cy": 0, "cn": 0 }
      ]
    },
    "below_water": {
      "front_area_m2": 385,
      "side_area_m2": 3480,
      "coefficients": [
        { "from": 0, "cx": -0.3, "cy": 0, "cn": 0 },
        { "from": 30, "cx": -0.25, "cy": -0.85, "cn": -0.14 },
        { "from": 60, "cx": -0.1, "cy": -1.45, "cn": -0.13 },
        { "from": 90, "cx": 0, "cy": -1.65, "cn": 0 },
        { "from": 120, "cx": 0.1, "cy": -1.45, "cn": 0.14 },
        { "from": 150, "cx": 0.25, "cy": -0.85, "cn": 0.16 },
        { "from": 180, "cx": 0.3, "cy": 0, "cn": 0 }
      ]
    }
  }
}
