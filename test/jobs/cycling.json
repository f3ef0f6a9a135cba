{
  "wind": {"from": 180, "speed_kn": 17},
  "current": {"from": 0, "speed_kn": 0},
  "tugs": [
    {"name": "T0", "pull_t": 80},
    {"name": "T1", "pull_t": 60, "attachments": [{"station": "S4"}]},
    {"name": "T2", "pull_t": 19.4}
  ],
  "ship": {
    "name": "Generated",
    "length_m": 290,
    "thrusters": [
      {"name": "H0", "kind": "propeller", "at": {"x_m": -145.0, "y_m": -18.125}, "thrust_t": 20},
      {"name": "H1", "kind": "tunnel", "at": {"x_m": -93.52757693476906, "y_m": 7.83792993976877}, "thrust_t": 20},
      {"name": "H2", "kind": "propeller", "at": {"x_m": 13.035018479088333, "y_m": 4.343370563092251}, "thrust_t": 20}
    ],
    "stations": [
      {"name": "S0", "at": {"x_m": -145.0, "y_m": 0.0}, "pull": {"angles": {"from": 0, "to": 360}, "rating_t": 40}},
      {"name": "S1", "at": {"x_m": 72.5, "y_m": 0.0}, "pull": {"angles": {"from": 30, "to": 270}, "rating_t": 60}, "push": {"angles": {"from": 176, "to": 202}, "rating_t": 60}},
      {"name": "S2", "at": {"x_m": 145.0, "y_m": 0.0}, "pull": {"angles": {"from": 268, "to": 150}, "rating_t": 30.3}, "push": {"angles": {"from": 330, "to": 240}, "rating_t": 80}},
      {"name": "S3", "at": {"x_m": 116.20236557449627, "y_m": -0.18825450521709503}, "pull": {"angles": {"from": 150, "to": 360}, "rating_t": 60}},
      {"name": "S4", "at": {"x_m": 65.89953839633431, "y_m": 8.788919612001148}, "push": {"angles": {"from": 120, "to": 320}, "rating_t": 65.8}}
    ],
    "above_water": {"front_area_m2": 1400, "side_area_m2": 9000, "coefficients": [
      {"from": 0, "cx": -0.65, "cy": 0, "cn": 0},
      {"from": 30, "cx": -0.62, "cy": -0.48, "cn": -0.075},
      {"from": 60, "cx": -0.35, "cy": -0.82, "cn": -0.05},
      {"from": 90, "cx": 0, "cy": -0.9, "cn": 0.01},
      {"from": 120, "cx": 0.35, "cy": -0.82, "cn": 0.07},
      {"from": 150, "cx": 0.6, "cy": -0.48, "cn": 0.09},
      {"from": 180, "cx": 0.58, "cy": 0, "cn": 0}
    ]},
    "below_water": {"front_area_m2": 385, "side_area_m2": 3480, "coefficients": [
      {"from": 0, "cx": -0.3, "cy": 0, "cn": 0},
      {"from": 30, "cx": -0.25, "cy": -0.85, "cn": -0.14},
      {"from": 60, "cx": -0.1, "cy": -1.45, "cn": -0.13},
      {"from": 90, "cx": 0, "cy": -1.65, "cn": 0},
      {"from": 120, "cx": 0.1, "cy": -1.45, "cn": 0.14},
      {"from": 150, "cx": 0.25, "cy": -0.85, "cn": 0.16},
      {"from": 180, "cx": 0.3, "cy": 0, "cn": 0}
    ]}
  }
}
