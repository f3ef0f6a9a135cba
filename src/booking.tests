import ./samples { barge, line, tugs_of }

test "if every limit is 0.0, the placing shown is the one that holds the forecast" {
  sample = barge([line(100.0), line(-100.0)], tugs_of([40, 40]))
  booked = make(sample, Cover { gust_kn: 30.0, has_spare: true }, 360)
  expect not booked.is_covered and booked.verdict.plan.is_held
}

test "NOT COVERED shows the placing with the highest limit, even if it loses the forecast" {
  weak = job.Station { ..line(0.0, rating_t: 20), name: "Weak" }
  sample = barge([line(0.0, 80, 100), weak], tugs_of([70]))
  booked = make(sample, Cover { gust_kn: 30.0, swing: 180 }, 360)
  expect not booked.is_covered and not booked.verdict.plan.is_held
  expect booked.verdict.plan.orders.tugs.map(order => order.station) == [1]
}

test "each verdict warns of a lull by its own tugs" {
  var sample = barge(["A", "B"].map(name => job.Station { ..line(0.0), name }), tugs_of([70, 40]))
  samples.add_current(edit sample, 50.0)
  booked = make(sample, Cover { gust_kn: 30.0, has_spare: true }, 360)
  expect ([booked.verdict] + booked.losses).map(one => one.warns_of_a_lull())
    == [false, true, false]
}
