import ./angles { Heading }
import ./job { Tonnes }
import ./orders { Effort, TugOrder }
import ./posts { all_posts }
import ./samples { add_current, barge, line, tugs_of }

// The current sets her to starboard with 60 t, which a wind of 30 knots cancels. The tug's first
// post pulls to starboard, and its second to port.
fn in_a_current() -> Job {
  var sample = barge([line(0.0)], tugs_of([180]))
  add_current(edit sample, 60.0)
  sample
}

fn hold(speed_kn: Knots, heading: Heading, force: Tonnes) -> Hold {
  order = TugOrder { tug: 0, station: 0, action: :pull, effort: Effort { heading, force } }
  Hold { speed_kn, orders: Orders { tugs: [order], thrusters: [] } }
}

test "a range must balance and keep the limits at both ends" {
  sample = in_a_current()
  available = all_posts(sample)
  case = Case { job: sample, posts: available, from: 90 }
  good = Range {
    posts: [available[0]],
    lowest: hold(30.0, 90_000, 0),
    highest: hold(60.0, 90_000, 180),
  }

  expect good.is_safe(case)
  expect not Range { ..good, lowest: hold(29.99, 90_000, 0) }.is_safe(case)
  expect not Range { ..good, lowest: hold(0.0, 90_000, -60) }.is_safe(case)
  expect not Range { ..good, highest: hold(60.01, 90_000, 180) }.is_safe(case)
  expect not Range { ..good, highest: hold(90.0, 90_000, 480) }.is_safe(case)
  expect not good.is_safe(Case { ..case, posts: available[1..] })
}

test "a tug may not change its post within a range" {
  sample = in_a_current()
  available = all_posts(sample)
  case = Case { job: sample, posts: available, from: 90 }
  lowest = hold(0.0, 270_000, 60)
  expect Range { posts: [available[1]], lowest, highest: hold(30.0, 270_000, 0) }.is_safe(case)

  chosen = each(available[..1], available[1..], available[..])
  expect not Range { posts: copy chosen, lowest, highest: hold(60.0, 90_000, 180) }.is_safe(case)
}
