import random
import ./angles { Degrees }
import ./loads { Flow, Knots }
import ./samples { barge, drawn, drawn_light, line, off_center, pieces, tugs_of }

fn speeds(row: Row) -> [F64; 2] { [row.limit else -1.0, row.limit_after_loss() else -1.0] }

fn expect_near(lowered: Row, found: Row) {
  for index, speed in speeds(found) { expect speed - 0.03 <= speeds(lowered)[index] <= speed }
}

// Lowering the limits could hide a search that's wrong, so this compares each with the search's
// own.
fn expect_agreement(sample: Job) {
  found = make(sample, 360)
  station_posts = plan.posts_on_station(sample, found.plan.orders.tugs)
  for index, moved in found.moved {
    stayed = found.on_station[index]
    expect_near(moved, chart.row(sample, posts.all_posts(sample), moved.from))
    expect_near(stayed, chart.row(sample, station_posts, moved.from))
    if sample.is_forecast_from(moved.from) and found.teams[sample.tugs.size] is some(whole) {
      expect speeds(whole.limits) == speeds(stayed)
      expect whole.hardest_load == found.plan.orders.hardest_load(sample)
    }
  }

  var fewer_load = 1.0
  for team in found.teams.filter_map(team => team) {
    expect team.hardest_load <= fewer_load + 0.0011
    fewer_load = team.hardest_load
  }
}

test "the parts of a report agree" (seed: Int, is_light: Bool) {
  expect_agreement(if is_light { drawn_light(seed, 4, 5) } else { drawn(seed, 4, 5) })
}

// Only a current can leave a gap below a wind that's held.
test "with no current, each team that holds has a limit of at least the forecast" (
  seed: Int,
  is_light: Bool,
) {
  var sample = if is_light { drawn_light(seed, 4, 5) } else { drawn(seed, 4, 5) }
  sample.current.speed_kn = 0.0
  for team in make(sample, 360).teams.filter_map(team => team) {
    expect team.limits.limit is some(limit) and limit >= sample.wind.speed_kn
  }
}

test "a light head wind on an engine off the centerline is held, with or without a tug" {
  (speed_kn, fewest): (Knots, Int) = each((0.0, 0), (0.4, 0), (0.6, 1), (1.0, 1), (2.0, 1))
  found = make(off_center(speed_kn), 360)
  expect found.plan.is_held and found.teams.find_where(team => team is not none) == fewest
  expect_agreement(off_center(speed_kn))
}

test "a forecast in a narrow gap is above the limits" {
  found = make(samples.with_narrow_gap(), 90)
  expect not found.plan.is_held and speeds(found.moved[1])[0].is_near(29.9975, 0.0001)
}

test "a report's parts agree on both sides of the very wind at which its verdict turns" (
  seed: Int,
) {
  var sample = drawn(seed, 3, 4), held = 0.0, lost = loads.top_speed_kn
  for _ in 0..45 {
    sample.wind.speed_kn = (held + lost) / 2.0
    is_held = plan.holding_answer(sample, posts.all_posts(sample)) is not none
    if is_held { held = sample.wind.speed_kn } else { lost = sample.wind.speed_kn }
  }

  for speed_kn in [held, lost] {
    sample.wind.speed_kn = speed_kn
    expect_agreement(sample)
  }
}

// Three tugs that can each hold 70 t against the beam wind, and list the same angles in three
// pieces, two and one.
fn equal_tugs_in_pieces() -> Job {
  stations = ["A", "B", "C"].map(name => job.Station { ..line(0.0), name })
  var sample = barge(stations, tugs_of([70, 70, 70]))
  sample.tugs[0].attachments = stations.flat_map(station => pieces(station, [70, 80, 100, 110]))
  sample.tugs[1].attachments = stations.flat_map(station => pieces(station, [70, 90, 110]))
  sample.tugs[2].attachments = stations.flat_map(station => pieces(station, [70, 110]))
  sample
}

test "losing one of three equal tugs lowers the limit, however their angles are listed" {
  beam = make(equal_tugs_in_pieces(), 90).moved[1]
  expect speeds(beam).map(speed => speed.round_to(1)) == [56.1, 45.8]
}

test "one of three equal tugs is enough, however their angles are listed" {
  expect make(equal_tugs_in_pieces(), 90).teams.find_where(team => team is not none) == 1
}

// Tugs and teams are skipped by comparing the tugs' angles, which mustn't depend on their form.
test "listing a tug's angles in pieces changes no limit, and no team's load" (seed: Int) {
  var whole = samples.example(), rng = random.new(seed)
  whole.wind = Flow { from: rng.below(360), speed_kn: F64(rng.below(30)) }
  whole.tugs = tugs_of([60, 60, 60, if rng.chance(0.5) { 60 } else { 40 }])

  var cut = copy whole
  for edit tug in cut.tugs {
    first = rng.between(1, 60)
    cuts: List<Degrees> = [0, first, 2 * first, 360 - 2 * first, 360 - first, 360]
    kept = cuts.filter(angle => angle % 360 == 0 or rng.chance(0.5))
    tug.attachments = whole.ship.stations.flat_map(station => pieces(station, kept))
  }

  (expected, found) = (make(whole, 180), make(cut, 180))
  for index, row in expected.moved {
    for at, speed in speeds(row) { expect speeds(found.moved[index])[at].is_near(speed, 0.03) }
  }

  for count, team in expected.teams {
    expect (found.teams[count]?.hardest_load else -1.0).is_near(
      team?.hardest_load else -1.0,
      0.0011,
    )
  }
}
