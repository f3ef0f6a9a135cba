// Turns the search's answer into orders, which are checked before anyone sees them.
import ./angles
import ./balance { Answer, Force, Question }
import ./job { Job, Tonnes }
import ./loads { Flow }
import ./orders { Effort, Orders, TugOrder }
import ./posts
import ./search

// If the ship isn't held, the orders are the ones that come closest.
pub data Plan { orders: Orders, is_held: Bool }

pub fn make(job: Job) -> Plan {
  claim orders.keeps_rules(job, result.orders)
  claim if result.is_held { result.orders.hold_the_ship(job, job.wind) }

  available = posts.all_posts(job)
  found = search.lightest_load(job, available) else search.least_unbalanced(job, available)
  checked(job, job.wind, without_waste(job, found))
}

// The search only cares about the hardest-worked tug, so the others may be fighting each other.
fn without_waste(job: Job, found: Answer) -> Answer {
  chosen = found.work.map(one => one.post)
  lightest = balance.solve(job, chosen, Question { goal: :lightest_load, wind: job.wind })
  max_load = min(lightest.load, 1.0)
  balance.solve(job, chosen, Question { goal: :least_effort, wind: job.wind, max_load })
}

// It's better to stop than to give a pilot an answer that breaks a rule.
pub fn checked(job: Job, wind: Flow, answer: Answer) -> Plan {
  claim orders.keeps_rules(job, result.orders)
  claim if result.is_held { result.orders.hold_the_ship(job, wind) }

  plan = Plan { orders: orders_of(answer), is_held: answer.is_held() }
  if not plan.orders.are_safe(job) { panic("the solver's answer breaks a limit") }
  if plan.is_held and not plan.orders.hold_the_ship(job, wind) {
    panic("the solver's answer doesn't balance")
  }

  plan
}

fn orders_of(answer: Answer) -> Orders {
  tugs = answer.work.map(one => {
    posts.Post { tug, station, action, .. } = one.post
    TugOrder { tug, station, action, effort: effort_of(one.force) }
  })

  Orders { tugs, thrusters: answer.thrusts.map(effort_of) }
}

fn effort_of(force: Force) -> Effort {
  Effort {
    heading: angles.heading_of(force.x, force.y),
    force: Tonnes.from_float(force.length(), :half_even) else panic("a force is within its limit"),
  }
}
