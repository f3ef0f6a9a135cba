// What the pilot says to a tug on the radio: its order, in round figures that are safe to obey.
import ./angles { Degrees }
import ./job { Job }
import ./orders { TugOrder }
import ./rounding { Rounded, Tenths, rounded }

pub fn call_text(job: Job, order: TugOrder) -> Text {
  name = job.tugs[order.tug].name
  if order.effort.force == 0 { return "{name}, stand by." }
  call = called(job, order)
  force = if call.force == 0 { "gently" } else { "{call.force.units / 10} tonnes" }
  "{name}, {order.action.name} {force}, heading {call.degrees.zero_pad(3)}."
}

// Rounds a row's figures to 5 t and 5°. A tug's master does what's called, so the nearest figure is
// passed over if it's beyond a rating, the tug's pull or a working angle.
fn called(job: Job, order: TugOrder) -> Rounded {
  // A tug that does just what's called keeps every limit that its order does.
  claim if orders.tug_keeps_limits(job, order) { is_safe_with(job, order, result) }

  claim if orders.tug_keeps_limits(job, order) { is_close(result, rounded(order.effort)) }
  claim result.force.units % 50 == 0 and result.degrees < 360

  // The call has the nearest figures whenever they're safe.
  claim every call: Rounded {
    if orders.tug_keeps_limits(job, order)
        and is_nearest(call, rounded(order.effort))
        and is_safe_with(job, order, call) {
      result == call
    }
  }

  row = rounded(order.effort)
  Rounded { degrees: called_degrees(job, order, row), force: called_force(job, order, row) }
}

spec fn is_safe_with(job: Job, order: TugOrder, call: Rounded) -> Bool {
  orders.tug_keeps_limits(job, TugOrder { ..order, effort: call.as_obeyed() })
}

spec fn is_close(call: Rounded, row: Rounded) -> Bool {
  row.force - 5 < call.force < row.force + 5 and degrees_apart(call.degrees, row.degrees) < 5
}

spec fn is_nearest(call: Rounded, row: Rounded) -> Bool {
  call.force.units % 50 == 0
    and row.force - 2.5 < call.force <= row.force + 2.5
    and call.degrees % 5 == 0
    and call.degrees < 360
    and degrees_apart(call.degrees, row.degrees) <= 2
}

spec fn degrees_apart(a: Degrees, b: Degrees) -> Int { min((a - b).abs(), 360 - (a - b).abs()) }

fn called_force(job: Job, order: TugOrder, row: Rounded) -> Tenths {
  nearest = Tenths.units((row.force.units + 25) / 50 * 50)
  if can_obey(job, order, Rounded { ..row, force: nearest }) { nearest } else { nearest - 5 }
}

fn called_degrees(job: Job, order: TugOrder, row: Rounded) -> Degrees {
  nearest = (row.degrees + 2) / 5 * 5
  other_side = if nearest > row.degrees { nearest - 5 } else { nearest + 5 }
  for degrees in [nearest % 360, other_side % 360] {
    if can_obey(job, order, Rounded { ..row, degrees }) { return degrees }
  }

  row.degrees
}

// Is true if the tug could do the same work at the same station with these figures.
fn can_obey(job: Job, order: TugOrder, figures: Rounded) -> Bool {
  orders.can_work(job, TugOrder { ..order, effort: figures.as_obeyed() })
}
