import random
import ./job { Thruster }
import ./posts { all_posts }
import ./samples { barge, line, tugs_of }

// Answers with the first tug at the first station, the second at the second, and so on.
fn in_line(sample: Job, goal: Goal, wind: Flow) -> Answer {
  solve(sample, all_posts(sample).filter(post => post.tug == post.station), Question { goal, wind })
}

fn Answer.forces(self) -> List<(F64, F64)> {
  @work.map(one => (one.force.x.round_to(3), one.force.y.round_to(3)))
}

const gale = Flow { from: 90, speed_kn: 200.0 }

fn lever() -> Job {
  barge([line(50.0, 0, 180), line(-100.0, 0, 180)], tugs_of([50, 50]))
}

test "the tug nearer to midships takes more of a beam wind" {
  sample = lever()
  lightest = in_line(sample, :lightest_load, sample.wind)
  expect lightest.is_held() and lightest.load.is_near(0.8, 1e-6)
  expect in_line(sample, :least_effort, sample.wind).forces() == [(0.0, 40.0), (0.0, 20.0)]
}

test "the wind's force grows with the square of its speed" {
  strongest = in_line(lever(), :strongest_wind, gale)
  expect strongest.wind.speed_kn.is_near(30.0 * (50.0 / 40.0).sqrt(), 1e-6)
  expect in_line(lever(), :weakest_wind, gale).wind.speed_kn < 0.001
}

test "a fitting's rating leaves a force unbalanced" {
  sample = barge([line(100.0, 0, 180, 20), line(-100.0, 0, 180, 20)], tugs_of([50, 50]))
  answer = in_line(sample, :least_unbalanced, sample.wind)
  expect not answer.is_held() and answer.unbalanced_t.is_near(20.0, 1e-6)
}

test "lines that can't lead abeam pull against each other" {
  sample = barge([line(100.0, 330, 30), line(-100.0, 150, 210)], tugs_of([75, 75]))
  answer = in_line(sample, :lightest_load, sample.wind)
  expect answer.load.is_near(0.8, 1e-6) and answer.forces() == [(51.962, 30.0), (-51.962, 30.0)]
}

test "a thruster can stand in for a tug" {
  var sample = barge([line(-100.0, 0, 180)], tugs_of([60]))
  kind = each(job.ThrusterKind.tunnel, :azimuth)
  sample.ship.thrusters.push(Thruster {
    name: "Bow",
    kind,
    at: Point { x_m: 100.0 },
    thrust_t: 35,
    astern_t: none,
  })

  answer = in_line(sample, :lightest_load, sample.wind)
  expect answer.load.is_near(0.5, 1e-6) and answer.thrusts[0].y.is_near(30.0, 1e-6)
}

// The solver stops when the column that it's offered gains nothing, so that has to be the best one.
// The choice is closest where the prices point along an end of the sector, or square to it.
test "no force in a sector gains more than the one that's offered" (seed: Int) {
  var rng = random.new(seed)
  start = rng.below(360)
  end = start + if rng.chance(0.5) { 180 } else { rng.below(180) }
  sample = barge([line(0.0, start, end % 360)], tugs_of([50]))
  available = all_posts(sample)
  program = Program.new(sample, available, Question { goal: :least_unbalanced, wind: sample.wind })

  past_start = if rng.chance(0.5) { rng.below(4) * 90 } else { rng.below(360) }
  direction = (F64(start + past_start) + rng.float() * 2.0 - 1.0).to_radians()
  var prices = Prices { rows: [direction.cos(), direction.sin()], cost_weight: 0.0 }
  prices.rows.grow_to(program.targets().size, 0.0)

  offered = program.best_column(prices)?.gain(prices) else 0.0
  for degrees in start..=end {
    expect program.column(:tug(0, compass[degrees] * 50.0)).gain(prices) <= offered + 1e-12
  }
}

test "each post and drive is said to gain what its column does, with or without a quota" (
  seed: Int,
) {
  var sample = samples.drawn(seed, 4, 6), rng = random.stream(seed, 1)
  sample.ship.thrusters = job.ThrusterKind.all.map(kind => samples.drawn_thruster(edit rng, kind))
  available = all_posts(sample)
  quota: Quota? = each(none, Quota { tugs: 2 }, Quota { tugs: 2, manned: [0] })
  question = Question { goal: each(Goal.all), wind: sample.wind, max_load: rng.float(), quota }
  program = Program.new(sample, available, question)
  prices = Prices { rows: program.targets().map(_ => rng.float() - 0.5), cost_weight: 1.0 }

  for index, post in available {
    worth = program.worth_at(sample.ship.stations[post.station].at, prices)
    (force, gain) = program.post_gain(post, worth, prices)
    expect program.column(:tug(index, force)).gain(prices).is_near(gain, 1e-12)
  }

  for (index, drive) in program.drives {
    (force, gain) = program.drive_gain(index, drive, prices)
    expect program.column(:thruster(index, force)).gain(prices).is_near(gain, 1e-12)
  }
}
