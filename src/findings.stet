// All that a report says. Its parts come from separate searches, each with its own tolerance, so
// where they might contradict each other the limiting wind is lowered.
import ./chart { Row, agrees_with_not_held, short_of_forecast }
import ./fleet { Team }
import ./job { Job }
import ./limits
import ./orders
import ./plan { Plan }
import ./posts

// In `on_station` the tugs keep the plan's stations, and in `moved` they may take any.
pub data Findings { plan: Plan, teams: List<Team?>, on_station: List<Row>, moved: List<Row> }

// Is true if she's held in the forecast, but with the tugs as placed her limit falls short of it.
pub fn Findings.warns_of_a_lull(self, job: Job) -> Bool {
  claim result
    == (@plan.is_held and any row in @on_station {
      row.from % 360 == job.wind.from % 360 and not limits.is_at_most(job.wind.speed_kn, row.limit)
    })

  @plan.is_held
    and @on_station.any(
      row => job.is_forecast_from(row.from) and row.falls_short_of(job.wind.speed_kn)
    )
}

pub fn make(job: Job, step: chart.Step) -> Findings {
  claim orders.keeps_rules(job, result.plan.orders)
  claim if result.plan.is_held { result.plan.orders.hold_the_ship(job, job.wind) }
  claim fleet.agrees_with(result.plan, result.teams)

  // No chart tells a pilot that she withstands a forecast that isn't held.
  claim result.plan.is_held or every row in result.moved { agrees_with_not_held(job, row) }
  claim result.plan.is_held or every row in result.on_station { agrees_with_not_held(job, row) }

  // Being free to move never seems to make the tugs weaker.
  claim result.on_station.size == result.moved.size and every i, row in result.on_station {
    row.from == result.moved[i].from and row.is_within(result.moved[i])
  }

  claim every row in result.moved { chart.is_backed(job, posts.all_posts(job), row) }
  claim every row in result.on_station {
    chart.is_backed(job, plan.posts_on_station(job, result.plan.orders.tugs), row)
  }

  // If she's called held with no warning, the tugs as placed hold every lighter wind too.
  claim if result.plan.is_held and not result.warns_of_a_lull(job) {
    station_posts = plan.posts_on_station(job, result.plan.orders.tugs)
    any row in result.on_station {
      row.from % 360 == job.wind.from % 360
        and limits.withstands(job, station_posts, row.from, job.wind.speed_kn)
    }
  }

  best = plan.make(job)
  moved = chart_for_verdict(job, posts.all_posts(job), step, best.is_held)
  on_station = chart.make_within(job, plan.posts_on_station(job, best.orders.tugs), moved)
  ceiling =
    moved.first_where(row => job.is_forecast_from(row.from)) else panic("a chart has the forecast")
  prove every row in on_station {
    if not row.falls_short_of(job.wind.speed_kn) {
      limits.withstands(
        job,
        plan.posts_on_station(job, best.orders.tugs),
        row.from,
        job.wind.speed_kn,
      )
    }
  }

  teams = fleet.best_teams(job, best).map(team => team_within(team, ceiling))
  Findings { plan: best, teams, on_station, moved }
}

fn team_within(best: Team?, ceiling: Row) -> Team? {
  team = try best
  Team { ..team, limits: team.limits.within(ceiling) }
}

fn chart_for_verdict(
  job: Job,
  available: [posts.Post],
  step: chart.Step,
  is_held: Bool,
) -> List<Row> {
  claim every row in result { chart.is_backed(job, available, row) }
  claim is_held or every row in result { agrees_with_not_held(job, row) }

  rows = chart.make(job, available, step)
  if is_held { return rows }
  prove every row in rows { chart.is_backed(job, available, short_of_forecast(job, row)) } by {
    chart.lower_is_backed(job, available, short_of_forecast(job, row), row)
  }

  rows.map(row => short_of_forecast(job, row))
}
