{
  "wind": {"from": 159, "speed_kn": 0.001},
  "current": {"from": 90, "speed_kn": 0.6843888545681174},
  "tugs": [
    {"name": "T0", "pull_t": 10000},
    {"name": "T1", "pull_t": 1},
    {"name": "T2", "pull_t": 60, "attachments": [{"station": "S0"}, {"station": "S2"}, {"station": "S3"}]},
    {"name": "T3", "pull_t": 1},
    {"name": "T4", "pull_t": 99.018, "attachments": [{"station": "S0"}, {"station": "S3"}, {"station": "S4"}]}
  ],
  "ship": {
    "name": "Generated",
    "length_m": 1,
    "thrusters": [
      {"name": "H0", "kind": "propeller", "at": {"x_m": 0.25, "y_m": -0.0625}, "thrust_t": 1}
    ],
    "stations": [
      {"name": "S0", "at": {"x_m": 0.15341678785473511, "y_m": 0.016315420073174394}, "pull": {"angles": {"from": 0, "to": 0}, "rating_t": 1}, "push": {"angles": {"from": 348, "to": 55}, "rating_t": 2.898}},
      {"name": "S1", "at": {"x_m": -0.486499319854125, "y_m": -0.03188870169279273}, "pull": {"angles": {"from": 275, "to": 148}, "rating_t": 60}, "push": {"angles": {"from": 105, "to": 151}, "rating_t": 0.001}},
      {"name": "S2", "at": {"x_m": -0.1836864062525284, "y_m": -0.05566324854714506}, "push": {"angles": {"from": 360, "to": 300}, "rating_t": 13.451}},
      {"name": "S3", "at": {"x_m": 0.25, "y_m": -0.0625}, "pull": {"angles": {"from": 132, "to": 119}, "rating_t": 1}},
      {"name": "S4", "at": {"x_m": 1.1681533012602585e-05, "y_m": 0}, "pull": {"angles": {"from": 0, "to": 120}, "rating_t": 60}}
    ],
    "above_water": {"front_area_m2": 1400, "side_area_m2": 9000, "coefficients": [
      {"from": 0, "cx": -0.65, "cy": 0, "cn": 0},
      {"from": 30, "cx": -0.62, "cy": -0.48, "cn": -0.075},
      {"from": 60, "cx": -0.35, "cy": -0.82, "cn": -0.05},
      {"from": 90, "cx": 0, "cy": -0.9, "cn": 0.01},
      {"from": 120, "cx": 0.35, "cy": -0.82, "cn": 0.07},
      {"from": 150, "cx": 0.6, "cy": -0.48, "cn": 0.09},
      {"from": 180, "cx": 0.58, "cy": 0, "cn": 0}
    ]},
    "below_water": {"front_area_m2": 0, "side_area_m2": 3480, "coefficients": [
      {"from": 0, "cx": -0.3, "cy": 0, "cn": 0},
      {"from": 30, "cx": -0.25, "cy": -0.85, "cn": -0.14},
      {"from": 60, "cx": -0.1, "cy": -1.45, "cn": -0.13},
      {"from": 90, "cx": 0, "cy": -1.65, "cn": 0},
      {"from": 120, "cx": 0.1, "cy": -1.45, "cn": 0.14},
      {"from": 150, "cx": 0.25, "cy": -0.85, "cn": 0.16},
      {"from": 180, "cx": 0.3, "cy": 0, "cn": 0}
    ]}
  }
}
