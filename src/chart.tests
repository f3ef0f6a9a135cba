import ./plan
import ./posts { all_posts }
import ./samples { example }

test "the chart goes round in steps, and includes the job's wind" {
  expect make(example(), [], 90).map(one => one.from) == [0, 70, 90, 180, 270]
  expect make(example(), [], 70).map(one => one.from) == [0, 70, 140, 210, 280, 350]
}

test "neither losing a tug nor keeping tugs on station raises a limit" {
  sample = example()
  on_station = make(sample, plan.posts_on_station(sample, plan.make(sample).orders.tugs), 180)
  for index, moved in make(sample, all_posts(sample), 180) {
    for one in [moved, on_station[index]] {
      loss = one.loss else panic("there are tugs")
      expect (loss.limit else 0.0) <= (one.limit else 0.0)
    }

    expect (on_station[index].limit else 0.0) <= (moved.limit else 0.0) + 0.02
  }
}

expect Row { from: 0, limit: 29.99, loss: Loss { tug: 0, limit: 30.0 } }.limit_after_loss() == 29.99
