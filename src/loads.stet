// Forces on the ship, and what wind and current contribute to them.
import json { Json }
import ./angles { Degrees }

// Forces in tonnes, and a moment about midships in tonne-metres that turns the bow to starboard.
pub data Load { forward: F64 = 0.0, starboard: F64 = 0.0, moment: F64 = 0.0 }

pub fn Load.plus(self, other: Load) -> Load {
  Load {
    forward: @forward + other.forward,
    starboard: @starboard + other.starboard,
    moment: @moment + other.moment,
  }
}

pub fn Load.times(self, factor: F64) -> Load {
  Load { forward: @forward * factor, starboard: @starboard * factor, moment: @moment * factor }
}

// One figure in tonnes for comparing loads. The moment counts as the two opposite forces that would
// make it at the ship's ends.
pub fn Load.tonnes(self, length_m: F64) -> F64 {
  @forward.abs() + @starboard.abs() + @moment.abs() / (length_m / 2.0)
}

// Metres forward of midships, and to starboard of the centerline.
pub data Point is Json { x_m: F64, y_m: F64 = 0.0 }

pub fn force_at(point: Point, degrees: F64, tonnes: F64) -> Load {
  forward = tonnes * degrees.to_radians().cos()
  starboard = tonnes * degrees.to_radians().sin()
  Load { forward, starboard, moment: point.x_m * starboard - point.y_m * forward }
}

pub const top_speed_kn = 200.0

pub type Knots = F64 where 0.0 <= it <= top_speed_kn, "must be 0 to 200"

// A wind or a current, named by where it comes from.
pub data Flow is Json { from: Degrees, speed_kn: Knots }

pub type Coefficient = F64 where -100.0 <= it <= 100.0, "must be -100 to 100"

pub data Coefficients is Json { from: Degrees, cx: Coefficient, cy: Coefficient, cn: Coefficient }

pub type Table = List<Coefficients>
  where is_complete(it), "must rise from 0 to 180, or from 0 to 360"

fn is_complete(rows: [Coefficients]) -> Bool {
  [first, .., last] = rows else return false
  first.from == 0
    and (last.from == 180 or last.from == 360)
    and every i in 1..rows.size { rows[i - 1].from < rows[i].from }
}

pub type Area = F64 where 0.0 <= it <= 1e6, "must be 0 to 1000000"

// The part of the ship that's in the air, or the part that's in the water.
pub data Profile is Json { front_area_m2: Area, side_area_m2: Area, coefficients: Table }

const metres_per_second_per_knot = 1852.0 / 3600.0
const newtons_per_tonne = 9806.65

pub fn Profile.load(self, flow: Flow, density: F64, length_m: F64) -> Load {
  (cx, cy, cn) = interpolate(@coefficients, flow.from % 360)
  speed = flow.speed_kn * metres_per_second_per_knot
  pressure = 0.5 * density * speed * speed / newtons_per_tonne
  Load {
    forward: pressure * @front_area_m2 * cx,
    starboard: pressure * @side_area_m2 * cy,
    moment: pressure * @side_area_m2 * length_m * cn,
  }
}

// Returns the position of the first row whose force has a part against its own flow.
pub fn Profile.find_upstream_row(self) -> Size? {
  @coefficients.find_where(row => {
    angle = F64(row.from).to_radians()
    @front_area_m2 * row.cx * angle.cos() + @side_area_m2 * row.cy * angle.sin() > 1e-6
  })
}

// A table that ends at 180 is mirrored for the port side.
fn interpolate(rows: Table, from: Degrees) -> (F64, F64, F64) {
  is_mirrored = from > rows[rows.size - 1].from
  angle = if is_mirrored { 360 - from } else { from }
  side = if is_mirrored { -1.0 } else { 1.0 }
  next = max(rows.partition_point(row => row.from < angle), 1)
  (low, high) = (rows[next - 1], rows[next])
  share = F64(angle - low.from) / F64(high.from - low.from)
  (
    low.cx + (high.cx - low.cx) * share,
    (low.cy + (high.cy - low.cy) * share) * side,
    (low.cn + (high.cn - low.cn) * share) * side,
  )
}
