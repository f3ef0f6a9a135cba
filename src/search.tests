import ./posts { all_posts }
import ./samples { barge, drawn, every_lineup, line, tugs_of }

test "the strongest tug goes where the most force is needed" {
  sample = barge([line(-100.0), line(50.0)], tugs_of([80, 40]))
  answer = lightest_load(sample, all_posts(sample), sample.wind) else panic("she can be held")
  expect answer.load.is_near(0.5, 1e-6)
  expect answer.work.map(one => (one.post.tug, one.post.station)) == [(0, 1), (1, 0)]
}

test "one tug can't be at both ends, and two can't share a station" {
  sample =
    each(barge([line(100.0), line(-100.0)], tugs_of([200])), barge([line(0.0)], tugs_of([40, 40])))
  expect lightest_load(sample, all_posts(sample), sample.wind) is none
}

test "a line that can lead to either side of a gap can't pull through it" {
  sample = barge([line(0.0, 100, 80)], tugs_of([100]))
  expect lightest_load(sample, all_posts(sample), sample.wind) is none
  expect least_unbalanced(sample, all_posts(sample)).unbalanced_t.is_near(10.58, 0.01)
}

fn expect_best_lineup(sample: Job) {
  question = Question { goal: :lightest_load, wind: sample.wind }
  answers = every_lineup(sample).map(lineup => balance.solve(sample, lineup, question))
  lightest = answers.filter(one => one.is_held()).min_by(one => one.load)
  found = lightest_load(sample, all_posts(sample), sample.wind)
  expect (found is none) == (lightest is none)
  if found is some(answer) and lightest is some(expected) {
    expect answer.load.is_near(expected.load, 0.0005)
  }

  for tugs in 1..=sample.tugs.size {
    allowed = answers.filter(one => one.is_held() and one.work.size <= tugs)
    team = lightest_team(sample, all_posts(sample), tugs, none)
    expect (team?.work.size else 0) <= tugs
    expect (team?.load else -1.0).is_near(allowed.min_by(one => one.load)?.load else -1.0, 0.0005)
  }

  closest = answers.min_by(one => one.unbalanced_t) else panic("no tugs is a lineup too")
  expect least_unbalanced(sample, all_posts(sample)).unbalanced_t
    .is_near(closest.unbalanced_t, 0.02)
}

test "the search does as well as trying every lineup" (seed: Int) {
  expect_best_lineup(drawn(seed, 3, 4))
}

test "with more tugs than stations, the search does as well as trying every lineup" (seed: Int) {
  expect_best_lineup(samples.drawn_fleet(seed, 5, 3))
}

test "a search that has run out of patience still comes within a hundredth" (seed: Int) {
  sample = drawn(seed, 4, 6)
  available = all_posts(sample)
  question = each(
    Question { goal: :lightest_load, wind: sample.wind },
    Question { goal: :least_unbalanced, wind: sample.wind },
    Question { goal: :strongest_wind, wind: Flow { ..sample.wind, speed_kn: 200.0 } },
  )
  var hurried = Search { job: sample, question, steps: patience }
  hurried.explore(available)
  exact = best(sample, available, question)
  expect (hurried.best is none) == (exact is none)
  if hurried.best is some(settled) and exact is some(answer) {
    expect settled.load <= answer.load + 0.01
    expect settled.unbalanced_t <= answer.unbalanced_t + 1.0
    expect settled.wind.speed_kn * 1.01 + 0.02 >= answer.wind.speed_kn
  }
}
