// A slow judge of whether a ship can be held, which has no search and no linear program.
//
// With the tugs placed, the loads that they and the thrusters can leave on the ship fill a convex
// body, and she can be held if it contains zero. The Gilbert-Johnson-Keerthi method walks through
// that body towards zero. It ends with evidence either way: a mix of forces that holds her, or a
// way to move that the weather wins even if every tug and thruster does its best against it.
import vectors { Vec3, vec3 }
import ./job { Job, Thruster }
import ./loads { Flow, Load, Point, force_at }
import ./posts { Post }
import ./samples { barge, every_lineup, line, tugs_of }

// No tug may use more than `max_load` of its pull, and `slack_t` may be left unbalanced.
pub fn can_hold(
  sample: Job,
  lineups: [List<Post>],
  wind: Flow,
  max_load: F64 = 1.0,
  slack_t: F64 = 0.0,
) -> Bool {
  weather = sample.weather_load(wind)
  lineups.any(lineup => Body { sample, lineup, weather, max_load, slack_t }.contains_zero())
}

// A load in tonnes: forward, to starboard, and the moment divided by half the ship's length.
type Vector = Vec3<F64>

type Body { sample: read Job, lineup: [Post], weather: Load, max_load: F64, slack_t: F64 }

fn Body.contains_zero(self) -> Bool {
  var nearest = Mix { point: @vector(@weather), corners: [@vector(@weather)] }
  for _ in 0..10_000 {
    if nearest.point.length() < 1e-5 { return true }
    corner = @furthest(nearest.point * -1.0)
    if corner.dot(nearest.point) > 0.0 { return false }
    nearest = nearest_to_zero(nearest.corners + [corner])
  }

  panic("the model couldn't decide")
}

fn Body.vector(self, load: Load) -> Vector {
  vec3(load.forward, load.starboard, load.moment / (@sample.ship.length_m / 2.0))
}

// Returns what's left on the ship when everything works as hard as it can in one direction.
fn Body.furthest(self, way: Vector) -> Vector {
  var total = @vector(@weather)
  for post in @lineup {
    tonnes = min(post.capacity_t, F64(@sample.tugs[post.tug].pull_t) * @max_load)
    at = @sample.ship.stations[post.station].at
    total += @best_tonne(at, post.sector.start, post.sector.end, way) * tonnes
  }

  for Thruster { kind, at, thrust_t, astern_t, .. } in @sample.ship.thrusters {
    tonne = match kind {
      :azimuth => @best_tonne(at, 0, 360, way)
      :tunnel => @best_tonne(at, 90, 90, way) + @best_tonne(at, 270, 270, way)
      :propeller => @best_tonne(at, 0, 0, way)
    }

    total += tonne * F64(thrust_t)
    if astern_t is some(astern) { total += @best_tonne(at, 180, 180, way) * F64(astern) }
  }

  axes = [vec3(way.x, 0.0, 0.0), vec3(0.0, way.y, 0.0), vec3(0.0, 0.0, way.z)]
  longest = axes.max_by(axis => axis.length()) else panic("there are three")
  total + longest.normalize_or_zero() * @slack_t
}

// Returns the load of the tonne within these angles that goes furthest this way, or zero if none
// helps.
fn Body.best_tonne(self, at: Point, start: Int, end: Int, way: Vector) -> Vector {
  forward = @vector(force_at(at, 0.0, 1.0)).dot(way)
  ideal = @vector(force_at(at, 90.0, 1.0)).dot(way).atan2(forward).to_degrees()
  var best = Vector.zero()
  for degrees in [F64(start), F64(end), ideal, ideal + 360.0, ideal + 720.0] {
    if not (F64(start) <= degrees <= F64(end)) { continue }
    load = @vector(force_at(at, degrees, 1.0))
    if load.dot(way) > best.dot(way) { best = load }
  }

  best
}

// A weighted average of some corners.
data Mix { point: Vector, corners: List<Vector> }

fn nearest_to_zero(corners: [Vector]) -> Mix {
  weights = weights_nearest_zero(corners)
  total = weights.sum()
  if weights.all(weight => weight * total > 0.0) {
    var point = Vector.zero()
    for index, corner in corners { point += corner * (weights[index] / total) }

    // The weights of a very thin triangle are rough, so put the point back on its normal.
    if corners is [a, b, c] and (b - a).cross(c - a).normalize() is some(normal) {
      point = normal * normal.dot(point)
    }

    return Mix { point, corners: copy corners }
  }

  // The last corner is the new one, so the nearest side has it.
  sides =
    List.filled_by(corners.size - 1, out => nearest_to_zero(corners[..out] + corners[out + 1..]))
  sides.min_by(side => side.point.length()) else panic("a single corner has a weight of 1")
}

// Weighs the corners to give the point nearest to zero on the line, plane or space through them.
fn weights_nearest_zero(corners: [Vector]) -> List<F64> {
  match corners {
    [_] => [1.0]
    [a, b] => [b.dot(b - a), a.dot(a - b)]
    [a, b, c] => {
      normal = (b - a).cross(c - a)
      [b.cross(c).dot(normal), c.cross(a).dot(normal), a.cross(b).dot(normal)]
    }
    [a, b, c, d] => [b.cross(c).dot(d), c.cross(a).dot(d), a.cross(b).dot(d), b.cross(a).dot(c)]
    else => panic("four corners are only all kept if they surround zero")
  }
}

test "the model finds the load that a lever gives by hand" {
  sample = barge([line(50.0, 0, 180), line(-100.0, 0, 180)], tugs_of([50, 50]))
  expect can_hold(sample, every_lineup(sample), sample.wind, max_load: 0.8001)
  expect not can_hold(sample, every_lineup(sample), sample.wind, max_load: 0.7999)
}

test "the model finds what a weak fitting leaves unbalanced" {
  sample = barge([line(0.0, 0, 180, 25)], tugs_of([100]))
  expect can_hold(sample, every_lineup(sample), sample.wind, slack_t: 35.001)
  expect not can_hold(sample, every_lineup(sample), sample.wind, slack_t: 34.999)
}

test "in the model, only a thruster that can drive sideways helps against a beam wind" {
  var sample = barge([line(-100.0, 90, 90)], tugs_of([60]))
  kind = each(job.ThrusterKind.all)
  thrust_t: job.Capacity = each(29.99, 30.01)
  sample.ship.thrusters = [
    Thruster { name: "Bow", kind, at: Point { x_m: 100.0 }, thrust_t, astern_t: none },
  ]
  expect can_hold(sample, every_lineup(sample), sample.wind)
    == (kind != :propeller and thrust_t > 30)
}
