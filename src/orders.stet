// What the tugs and thrusters are told to do, and the rules that any such orders must keep. This
// module judges the solver's answers, so it shares none of the solver's code.
import ./angles { Heading }
import ./job { Action, Job, Thruster, Tonnes }
import ./loads { Flow, Load, Point }

// The heading is the direction of the force on the ship.
pub data Effort { heading: Heading, force: Tonnes }

// The tug and the station are positions in the job's lists.
pub data TugOrder { tug: Size, station: Size, action: Action, effort: Effort }

// There's an effort for each of the ship's thrusters, and a tug with no order has no station.
pub data Orders { tugs: List<TugOrder>, thrusters: List<Effort> }

pub spec fn nobody_shares(orders: [TugOrder]) -> Bool {
  every i, a in orders {
    every j, b in orders {
      if i != j { a.tug != b.tug and a.station != b.station }
    }
  }
}

pub spec fn tug_keeps_limits(job: Job, order: TugOrder) -> Bool {
  tug = job.tugs.get(order.tug) else return false
  station = job.ship.stations.get(order.station) else return false
  fitting = (if order.action == :pull { station.pull } else { station.push }) else return false
  Effort { heading, force } = order.effort
  is_its_work = if tug.attachments is some(listed) {
    any one in listed {
      one.station == station.name
        and (one.only is none or one.only == order.action)
        and one.angles.allows(heading)
    }
  } else {
    true
  }

  // A negative force would be a towline that pushes.
  force >= 0
    and force <= fitting.rating_t
    and force <= tug.pull_t
    and fitting.angles.allows(heading)
    and is_its_work
}

pub spec fn thruster_keeps_limits(thruster: Thruster, effort: Effort) -> Bool {
  Effort { heading, force } = effort
  has_thrust = 0 <= force <= thruster.thrust_t
  force == 0 or match thruster.kind {
    :tunnel => has_thrust and (heading == 90_000 or heading == 270_000)
    :azimuth => has_thrust
    :propeller => (has_thrust and heading == 0)
      or (thruster.astern_t is some(astern) and 0 <= force <= astern and heading == 180_000)
  }
}

pub spec fn keeps_rules(job: Job, orders: Orders) -> Bool {
  nobody_shares(orders.tugs)
    and (every order in orders.tugs { tug_keeps_limits(job, order) })
    and orders.thrusters.size == job.ship.thrusters.size
    and every i, effort in orders.thrusters { thruster_keeps_limits(job.ship.thrusters[i], effort) }
}

pub fn Orders.are_safe(self, job: Job) -> Bool {
  claim result == keeps_rules(job, self)

  if @thrusters.size != job.ship.thrusters.size { return false }
  for i, effort in @thrusters {
    if not can_drive(job.ship.thrusters[i], effort) { return false }
  }

  for i, order in @tugs {
    if @tugs[..i].any(other => other.tug == order.tug or other.station == order.station) {
      return false
    }

    if not can_work(job, order) { return false }
  }

  true
}

pub fn can_work(job: Job, order: TugOrder) -> Bool {
  claim result == tug_keeps_limits(job, order)

  tug = job.tugs.get(order.tug) else return false
  station = job.ship.stations.get(order.station) else return false
  fitting = station.fitting(order.action) else return false
  0 <= order.effort.force <= min(tug.pull_t, fitting.rating_t)
    and fitting.angles.allows(order.effort.heading)
    and tug.arcs_at(station, order.action).any(arc => arc.allows(order.effort.heading))
}

fn can_drive(thruster: Thruster, effort: Effort) -> Bool {
  claim result == thruster_keeps_limits(thruster, effort)

  effort.force == 0
    or thruster.ranges()
      .any(((arc, most)) => arc.allows(effort.heading) and 0 <= effort.force <= most)
}

fn Effort.load_at(self, point: Point) -> Load {
  loads.force_at(point, F64(@heading) / 1000.0, F64(@force))
}

// Adds these orders to the weather, and returns what's left to move the ship.
pub fn Orders.unbalanced(self, job: Job, wind: Flow) -> Load {
  var left = job.weather_load(wind)
  for order in @tugs {
    left = left.plus(order.effort.load_at(job.ship.stations[order.station].at))
  }

  for i, effort in @thrusters { left = left.plus(effort.load_at(job.ship.thrusters[i].at)) }
  left
}

// Allows for each effort's rounding, to a kilogram and to a thousandth of a degree.
pub fn Orders.hold_the_ship(self, job: Job, wind: Flow) -> Bool {
  efforts = @tugs.map(order => order.effort) + @thrusters
  rounding = 0.001 + efforts.sum(effort => 0.002 + 0.00005 * F64(effort.force))
  @unbalanced(job, wind).tonnes(job.ship.length_m) <= rounding
}

pub fn Orders.have_tugs_working(self) -> Bool { @tugs.any(order => order.effort.force > 0) }

// Returns the share of its pull that the order asks of its tug.
pub fn TugOrder.load(self, job: Job) -> F64 { F64(@effort.force) / F64(job.tugs[@tug].pull_t) }

pub fn Orders.hardest_load(self, job: Job) -> F64 {
  var hardest = 0.0
  for order in @tugs { hardest = max(hardest, order.load(job)) }
  hardest
}
