import json

const half_table = `
  [{"from": 0, "cx": -0.8, "cy": 0, "cn": 0},
   {"from": 90, "cx": 0, "cy": -1.0, "cn": -0.1},
   {"from": 180, "cx": 0.6, "cy": 0, "cn": 0}]
  `

fn profile_of(rows: Str) -> Profile {
  Profile { front_area_m2: 1000.0, side_area_m2: 5000.0, coefficients: json.decode<Table>(rows) }
}

fn wind_load(rows: Str, from: Degrees, speed_kn: Knots) -> Load {
  profile_of(rows).load(Flow { from, speed_kn }, 1.225, 200.0)
}

fn Load.rounded(self) -> (F64, F64, F64) {
  (@forward.round_to(1), @starboard.round_to(1), @moment.round_to(0))
}

// By hand, 30 knots is 15.433 m/s, and its pressure is 145.89 Pa, or 14.877 kg on a square metre.
test "a wind's load matches a calculation by hand" {
  expect wind_load(half_table, 90, 30.0).rounded() == (0.0, -74.4, -1488.0)
  expect wind_load(half_table, each(0, 360), 30.0).rounded() == (-11.9, 0.0, 0.0)
  expect wind_load(half_table, 180, 30.0).rounded() == (8.9, 0.0, 0.0)
  expect wind_load(half_table, 90, 15.0).rounded() == (0.0, -18.6, -372.0)
}

test "coefficients are interpolated, and mirrored for the port side" {
  expect wind_load(half_table, 30, 30.0).rounded() == (-7.9, -24.8, -496.0)
  expect wind_load(half_table, 330, 30.0).rounded() == (-7.9, 24.8, 496.0)
}

test "a table that goes all round isn't mirrored" {
  rest =
    `, {"from": 270, "cx": 0, "cy": 0.5, "cn": 0}, {"from": 360, "cx": -0.8, "cy": 0, "cn": 0}]`
  expect wind_load(half_table.replace("]", rest), 270, 30.0).rounded() == (0.0, 37.2, 0.0)
}

test "a table that's incomplete or out of order is refused" {
  rows = each(
    copy "[]",
    half_table.replace(`"from": 0,`, `"from": 5,`),
    half_table.replace("180", "170"),
    half_table.replace(`"from": 90`, `"from": 0`),
  )
  expect json.decode<Table>(rows) fails json.Error { .. }
}

test "a row of the wrong sign is found" {
  expect profile_of(half_table).find_upstream_row() is none
  expect profile_of(half_table.replace("-0.8", "0.8")).find_upstream_row() == 0
  expect profile_of(half_table.replace("-1.0", "1.0")).find_upstream_row() == 1
}

test "a force turns the ship by where it acts" {
  expect force_at(Point { x_m: 100.0 }, 90.0, 10.0).rounded() == (0.0, 10.0, 1000.0)
  expect force_at(Point { x_m: -100.0 }, 90.0, 10.0).rounded() == (0.0, 10.0, -1000.0)
  expect force_at(Point { x_m: 50.0, y_m: 20.0 }, 0.0, 10.0).rounded() == (10.0, 0.0, -200.0)
}

expect Load { forward: -1.0, starboard: 2.0, moment: -400.0 }.tonnes(200.0) == 7.0
