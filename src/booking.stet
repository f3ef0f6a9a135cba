// All that a booking's report says.
import parallel
import ./chart { Row }
import ./choice { Choice }
import ./cover { Cover }
import ./job { Job }
import ./limits
import ./loads { Knots }
import ./orders
import ./placing { Place, Placing }
import ./plan { Plan }
import ./posts

// How some placed tugs fare in the forecast. `row` has their limit from its direction.
pub data Verdict { placed: Job, plan: Plan, row: Row }

pub fn Verdict.warns_of_a_lull(self) -> Bool {
  @plan.is_held and @row.falls_short_of(@placed.wind.speed_kn)
}

spec fn Verdict.is_clear(self) -> Bool { @plan.is_held and not @warns_of_a_lull() }

spec fn Verdict.is_sound(self) -> Bool {
  forecast = @placed.wind
  orders.keeps_rules(@placed, @plan.orders)
    and (if @plan.is_held { @plan.orders.hold_the_ship(@placed, forecast) })
    and if @is_clear() {
      limits.withstands(@placed, posts.all_posts(@placed), forecast.from % 360, forecast.speed_kn)
    }
}

// `limits` has the highest with no tugs, with at most one, and so on. If a spare was asked for,
// `losses` has a verdict for the loss of each placed tug. `is_held_elsewhere` means that only some
// other placing holds the forecast.
pub data Booking {
  is_covered: Bool,
  relies_on_current: Bool,
  limits: List<Knots?>,
  verdict: Verdict,
  is_held_elsewhere: Bool,
  losses: List<Verdict>,
  chart: List<Row>,
}

pub fn make(job: Job, asked: Cover, step: chart.Step) -> Booking {
  require asked.gust_kn >= job.wind.speed_kn

  // The verdicts are for this ship and weather, and with a spare there's one for each loss.
  claim identical(result.verdict.placed, Job { ..job, tugs: result.verdict.placed.tugs })
  claim result.losses.size == if asked.has_spare { result.verdict.placed.tugs.size } else { 0 }
  claim every lost, left in result.losses {
    identical(left.placed, placing.without(result.verdict.placed, lost))
  }

  // If she's called covered, the tugs shown withstand all that was asked.
  claim if result.is_covered { withstands_all(result.verdict.placed, asked) }

  // Unless she's warned of it, they do so at slack water too.
  claim if result.is_covered and not result.relies_on_current {
    withstands_all(result.verdict.placed.at_slack_water(), asked)
  }

  claim result.is_covered or not result.relies_on_current
  claim every row in result.chart { identical(row, asked.row(result.verdict.placed, row.from)) }

  // NOT HELD points to another placing just when `plan.make` would call the whole job held.
  claim result.is_held_elsewhere
    == (not result.verdict.plan.is_held
      and plan.holding_answer(job, posts.all_posts(job)) is not none)

  // Every set of orders keeps the rules, and none contradicts COVERED.
  claim result.verdict.is_sound() and every left in result.losses { left.is_sound() }
  claim if result.is_covered {
    result.verdict.is_clear() and every left in result.losses { left.is_clear() }
  }

  choices = choice.best_by_count(job, asked)
  best = choices.last() else panic("no tugs is always a choice")
  shown = if asked.is_met_by(best.limit) { best.placing } else { fallback(job, asked, best) }
  placed = placing.apply(job, shown)
  is_covered = covers(placed, asked)
  verdict = verdict_for(placed, asked)
  Booking {
    is_covered,
    relies_on_current: is_covered and not covers(placed.at_slack_water(), asked),
    limits: choices.map(one => one.limit),
    verdict,
    is_held_elsewhere: not verdict.plan.is_held
      and plan.holding_answer(job, posts.all_posts(job)) is not none,
    losses: if asked.has_spare { verdicts_for_losses(placed, asked) } else { [] },
    chart: parallel.map(chart.directions(job, step), from => asked.row(placed, from)),
  }
}

spec fn withstands_all(placed: Job, asked: Cover) -> Bool {
  every from in 0..360 {
    if asked.asks_for(placed, from) {
      asked.is_withstood(placed, from)
        and if asked.has_spare {
          every lost in 0..placed.tugs.size {
            asked.is_withstood(placing.without(placed, lost), from)
          }
        }
    }
  }
}

// This judges the placing afresh, so that COVERED rests on nothing in the search.
fn covers(placed: Job, asked: Cover) -> Bool {
  claim if result { withstands_all(placed, asked) }
  claim if result { asked.is_met_by(forecast_row(placed, asked).limit) }
  claim if result and asked.has_spare {
    every lost in 0..placed.tugs.size {
      asked.is_met_by(forecast_row(placing.without(placed, lost), asked).limit)
    }
  }

  prove asked.directions(placed).has(placed.wind.from % 360)
  lowest = asked.weakest(placed).limit
  prove limits.is_at_most(lowest, asked.limit_from(placed, placed.wind.from % 360))
  prove every from in 0..360 {
    if asked.is_met_by(lowest) and asked.asks_for(placed, from) {
      asked.is_met_by(asked.limit_from(placed, from))
    }
  }

  asked.is_met_by(lowest)
}

// Returns the placing to show when nothing covers. If every limit is a dash or 0.0, `best` may have
// no tugs at all, so a tie goes to the placing that suits the forecast.
fn fallback(job: Job, asked: Cover, best: Choice) -> Placing {
  usual = plan.make(job).orders.tugs.map(order => Place { tug: order.tug, station: order.station })
  highest = best.limit else return usual
  is_tied = asked.weakest(placing.apply(job, usual)).limit is some(limit)
    and (limit * 100.0).floor() == (highest * 100.0).floor()
  if is_tied { usual } else { best.placing }
}

fn verdicts_for_losses(placed: Job, asked: Cover) -> List<Verdict> {
  claim result.size == placed.tugs.size and every lost, left in result {
    identical(left.placed, placing.without(placed, lost)) and left.is_sound()
  }

  claim every lost, left in result {
    if asked.gust_kn >= placed.wind.speed_kn
        and asked.is_met_by(forecast_row(placing.without(placed, lost), asked).limit) {
      left.is_clear()
    }
  }

  List.filled_by(placed.tugs.size, lost => verdict_for(placing.without(placed, lost), asked))
}

fn verdict_for(placed: Job, asked: Cover) -> Verdict {
  claim identical(result.placed, placed) and result.is_sound()
  claim if asked.gust_kn >= placed.wind.speed_kn
      and asked.is_met_by(forecast_row(placed, asked).limit) {
    result.is_clear()
  }

  Verdict { placed, plan: plan.make(placed), row: forecast_row(placed, asked) }
}

fn forecast_row(placed: Job, asked: Cover) -> Row { asked.all_tugs(placed, placed.wind.from % 360) }
