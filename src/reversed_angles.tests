// Sets a report's warnings of reversed angles against where its stations are.
import random
import ./angles { Arc }
import ./job { Fitting, Job, Station }
import ./loads { Point }
import ./printed
import ./samples { barge, line }
import ./sections { usual_report_of }

fn warnings_for(sample: Job) -> List<Text> {
  usual_report_of(sample).heading.lines()[2..].map(one => copy one)
}

fn warning(work: Str, station: Str) -> Text {
  "WARNING: check the {work} angles at {station}, which may be the wrong way round."
}

// Tries every heading, for the one that puts the tug furthest inboard. `side` is 1 for a tug that
// lies along its heading, as one on a line does, and -1 for one that pushes from behind.
fn most_inboard(at: Point, side: F64) -> Int {
  headings = List.filled_by(360, degrees => F64(degrees).to_radians())
  headings.find_min_by(angle => side * (at.x_m * angle.cos() + at.y_m * angle.sin()))
    else panic("there are 360")
}

// The angles often end within a degree of `near`.
fn drawn_fitting(edit rng: random.Rng, near: Int) -> Fitting {
  ends = List.filled_by(2, _ => {
    if rng.chance(0.5) { rng.between(0, 360) } else { (near + rng.between(359, 361)) % 360 }
  })

  Fitting { angles: Arc { from: ends[0], to: ends[1] }, rating_t: 50 }
}

test "each fitting that would put a tug on the way to midships is warned of, and no other" (
  seed: Int,
) {
  var rng = random.new(seed), stations = List<Station>(), expected = List<Text>()
  for name in ["C", "A", "B"] {
    at = Point { x_m: F64(rng.between(-4, 4)) * 23.0, y_m: F64(rng.between(-2, 2)) * 7.5 }
    (pulling, pushing) = (most_inboard(at, 1.0), most_inboard(at, -1.0))
    (pull, push) = (drawn_fitting(edit rng, pulling), drawn_fitting(edit rng, pushing))
    stations.push(Station { name, at, pull, push })
    if at == Point { x_m: 0.0 } { continue }
    if printed.is_inside(pull.angles, F64(pulling)) { expected.push(warning("pull", name)) }
    if printed.is_inside(push.angles, F64(pushing)) { expected.push(warning("push", name)) }
  }

  expect warnings_for(barge(stations, [])) == expected
}

test "a heading of 10.4997° to midships counts as 10°, and the bow is both 0° and 360°" {
  (y_m, from, to, count) = each(
    (-100.0 * F64(10.4997).to_radians().tan(), 10, 10, 1),
    (-100.0 * F64(10.4997).to_radians().tan(), 11, 9, 0),
    (0.5, 350, 360, 1),
    (0.5, 0, 10, 1),
    (0.5, 1, 359, 0),
  )
  station = Station { ..line(-100.0, from, to), at: Point { x_m: -100.0, y_m } }
  expect warnings_for(barge([station], [])).size == count
}

test "angles that are merely very wide are warned of too" {
  expect warnings_for(samples.with_gap_below_forecast())
    == [warning("pull", "Stern"), warning("push", "SS")]
}

test "a tug's own angles get no warning, even if they're reversed" {
  swapped = samples.example_text.replace(`"from": 315, "to": 45`, `"from": 45, "to": 315`)
  expect warnings_for(job.read(swapped)).is_empty()
}
