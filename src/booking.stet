// All that a booking's report says.
import parallel
import ./chart { Row }
import ./choice { Choice }
import ./cover { Cover }
import ./job { Job }
import ./loads { Knots }
import ./placing { Place, Placing }
import ./plan { Plan }

// How some placed tugs fare in the forecast. `row` has their limit from its direction.
pub data Verdict { placed: Job, plan: Plan, row: Row }

pub fn Verdict.warns_of_a_lull(self) -> Bool {
  @plan.is_held and @row.falls_short_of(@placed.wind.speed_kn)
}

// `limits` has the highest with no tugs, with at most one, and so on. If a spare was asked for,
// `losses` has a verdict for the loss of each placed tug.
pub data Booking {
  is_covered: Bool,
  limits: List<Knots?>,
  verdict: Verdict,
  losses: List<Verdict>,
  chart: List<Row>,
}

pub fn make(job: Job, asked: Cover, step: chart.Step) -> Booking {
  require asked.gust_kn >= job.wind.speed_kn

  choices = choice.best_by_count(job, asked)
  best = choices.last() else panic("no tugs is always a choice")
  is_covered = asked.is_met_by(best.limit)
  placed = placing.apply(job, if is_covered { best.placing } else { fallback(job, asked, best) })
  Booking {
    is_covered,
    limits: choices.map(one => one.limit),
    verdict: verdict_for(placed, asked),
    losses: if asked.has_spare { verdicts_for_losses(placed, asked) } else { [] },
    chart: parallel.map(chart.directions(job, step), from => asked.row(placed, from)),
  }
}

// Returns the placing to show when nothing covers. If every limit is a dash or 0.0, `best` may have
// no tugs at all, so a tie goes to the placing that suits the forecast.
fn fallback(job: Job, asked: Cover, best: Choice) -> Placing {
  usual = plan.make(job).orders.tugs.map(order => Place { tug: order.tug, station: order.station })
  highest = best.limit else return usual
  is_tied = asked.weakest(placing.apply(job, usual)).limit is some(limit)
    and (limit * 100.0).floor() == (highest * 100.0).floor()
  if is_tied { usual } else { best.placing }
}

fn verdicts_for_losses(placed: Job, asked: Cover) -> List<Verdict> {
  List.filled_by(placed.tugs.size, lost => verdict_for(placing.without(placed, lost), asked))
}

fn verdict_for(placed: Job, asked: Cover) -> Verdict {
  Verdict { placed, plan: plan.make(placed), row: asked.all_tugs(placed, placed.wind.from % 360) }
}
