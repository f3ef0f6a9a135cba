import ./samples { barge, example, line, tugs_of }

const idle = Effort { heading: 0, force: 0 }

fn order(tug: Size, station: Size, action: Action, heading: Heading, force: Tonnes) -> TugOrder {
  TugOrder { tug, station, action, effort: Effort { heading, force } }
}

fn allows(tugs: [TugOrder], thrusters: [Effort] = [idle, idle]) -> Bool {
  Orders { tugs: copy tugs, thrusters: copy thrusters }.are_safe(example())
}

test "a tug takes one station, and a station holds one tug" {
  at_bow = order(0, 0, :pull, 90_000, 10)
  expect allows([at_bow, order(1, 5, :pull, 90_000, 10)])
  expect not allows([at_bow, order(0, 5, :pull, 90_000, 10)])
  expect not allows([at_bow, order(1, 0, :pull, 90_000, 10)])
}

test "a towline may work up to its limits, and no further" {
  expect allows([order(0, 0, :pull, 100_000, 64)])
  expect not allows([order(0, 0, :pull, 100_001, 64)])
  expect not allows([order(0, 0, :pull, 100_000, 64.001)])
  expect not allows([order(1, 0, :pull, 100_000, 60.001)])
  expect not allows([order(0, 0, :pull, 90_000, -0.001)])
  expect not allows([order(0, 0, :push, 90_000, 1)])
}

test "a tug's own attachments restrict it further" {
  expect allows([order(3, 0, :pull, 45_000, 40)]) and allows([order(3, 1, :push, 90_000, 40)])
  expect not allows([order(3, 0, :pull, 46_000, 1)])
  expect not allows([order(3, 1, :pull, 270_000, 1)])
  expect not allows([order(3, 5, :pull, 180_000, 1)])
}

test "a thruster drives only along its axis, and within its thrust" {
  expect allows([], [Effort { heading: 270_000, force: 22 }, Effort { heading: 0, force: 30 }])
  expect not allows([], [Effort { heading: 270_000, force: 22.001 }, idle])
  expect not allows([], [Effort { heading: 0, force: 1 }, idle])
  expect not allows([], [idle, Effort { heading: 180_000, force: 20.001 }])
  expect not allows([], [idle])
}

test "the ship is held only if both forces and the moment balance" {
  sample = barge([line(100.0), line(-100.0)], tugs_of([50, 40]))
  (bow, stern, heading, is_held): (Tonnes, Tonnes, Heading, Bool) = each(
    (30, 30, 90_000, true),
    (29.99, 29.99, 90_000, false),
    (30.01, 29.99, 90_000, false),
    (30, 30, 90_100, false),
  )
  tugs = [order(0, 0, :pull, heading, bow), order(1, 1, :pull, 90_000, stern)]
  orders = Orders { tugs: copy tugs, thrusters: [] }
  expect orders.hold_the_ship(sample, sample.wind) == is_held
  expect orders.hardest_load(sample).is_near(0.75, 0.001)
}
