// Rounds forces, headings and limits for print. A pilot acts on the printed figures, so these have
// to keep the rules that the exact ones do.
import ./angles { Degrees, degrees_text }
import ./job { Job, Thruster, Tonnes }
import ./loads { Knots }
import ./orders { Effort, TugOrder }

pub type Tenths = Decimal(1)

// An effort as it's printed, in a row or in a call.
pub data Rounded { degrees: Degrees, force: Tenths }

pub fn rounded(effort: Effort) -> Rounded {
  // Rounding never takes a tug or a thruster outside its angles, or past a limit.
  claim every job: Job {
    every order: TugOrder {
      if order.effort == effort and orders.tug_keeps_limits(job, order) {
        orders.tug_keeps_limits(job, TugOrder { ..order, effort: result.as_obeyed() })
      }
    }
  }

  claim every thruster: Thruster {
    if orders.thruster_keeps_limits(thruster, effort) {
      orders.thruster_keeps_limits(thruster, result.as_obeyed())
    }
  }

  Rounded { degrees: angles.nearest_degree(effort.heading), force: printed_force(effort.force) }
}

// What a tug or a thruster does if it follows the printed figures exactly.
pub fn Rounded.as_obeyed(self) -> Effort {
  Effort { heading: @degrees * 1000, force: Tonnes.units(@force.units * 100) }
}

pub fn Rounded.heading_text(self) -> Text { degrees_text(@degrees) }
pub fn Rounded.force_text(self) -> Text { "{@force} t" }

// Rounding up could print more than a fitting's rating.
fn printed_force(force: Tonnes) -> Tenths {
  require force >= 0

  claim result >= 0 and force.units - 100 < result.units * 100 <= force.units

  Tenths.units(force.units / 100)
}

// Rounds down, so that a limit isn't overstated.
pub fn printed_limit(speed: Knots) -> Tenths {
  claim F64(result.units) <= speed * 10.0 < F64(result.units) + 1.0

  Tenths.units((speed * 10.0).floor().to_int() else panic("a speed is finite"))
}
