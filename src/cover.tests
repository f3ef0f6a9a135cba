import ./placing { Place }
import ./samples { barge, drawn, every_choice_of_stations, line, tugs_of }

test "a swing takes in every whole degree, across the bow too" {
  var sample = barge([], [])
  sample.wind.from = each(0, 360)
  expect Cover { gust_kn: 30.0 }.directions(sample) == [0]
  expect Cover { gust_kn: 30.0, swing: 2 }.directions(sample) == [0, 1, 2, 358, 359]
  expect Set.of(Cover { gust_kn: 30.0, swing: 180 }.directions(sample)).size == 360
}

test "a limit covers a gust that it equals, and a dash doesn't even cover a calm" {
  expect Cover { gust_kn: 26.55 }.is_met_by(26.55)
  expect not Cover { gust_kn: 26.55 }.is_met_by(26.549)
  expect not Cover { gust_kn: 0.0 }.is_met_by(none)
}

test "a placing's limit is from its worst direction, and after its worst loss" {
  stations = ["A", "B"].map(name => job.Station { ..line(0.0), name })
  var sample = barge(stations, tugs_of([60, 180]))
  sample.wind.from = 77
  placed = placing.apply(sample, [Place { tug: 0, station: 1 }, Place { tug: 1, station: 0 }])
  (has_spare, expected) = each((false, 60.0), (true, 30.0))
  found = Cover { gust_kn: 30.0, swing: 20, has_spare }.weakest(placed)
  expect found.from == 90 and found.limit?.round_to(3) == expected
}

test "a placing's row is the usual chart's" (seed: Int) {
  sample = drawn(seed, 3, 3)
  for chosen in every_choice_of_stations(sample) {
    placed = placing.apply(sample, chosen)
    found = Cover { gust_kn: 0.0 }.row(placed, sample.wind.from)
    usual = chart.row(placed, posts.all_posts(placed), sample.wind.from)
    expect found.limit == usual.limit and (found.loss is none) == (usual.loss is none)
    expect rank(found.limit_after_loss()).is_near(rank(usual.limit_after_loss()), 0.02)
  }
}
