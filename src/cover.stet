// The weather that a booking is asked to cover, and how much of it a placing withstands. Here
// `placed` is a job whose tugs are each kept to one station.
import parallel
import ./angles { Degrees }
import ./chart { Row }
import ./job { Job }
import ./limits { Loss, rank, reaches }
import ./loads { Knots }
import ./placing
import ./plan
import ./posts

pub type Swing = Int where 0 <= it <= 180

pub data Cover { gust_kn: Knots, swing: Swing = 0, has_spare: Bool = false }

pub spec fn Cover.asks_for(self, job: Job, from: Int) -> Bool {
  apart = (from - job.wind.from).abs()
  min(apart, 360 - apart) <= @swing
}

pub fn Cover.directions(self, job: Job) -> List<Degrees> {
  claim every from in 0..360 { result.has(from) == @asks_for(job, from) }

  first = job.wind.from - @swing
  List
    .filled_by(360, from => Degrees(from))
    .filter(from => (from - first).floor_mod(360) <= 2 * @swing)
}

pub fn Cover.is_met_by(self, limit: Knots?) -> Bool { reaches(limit, @gust_kn) }

// These tugs hold every wind from a calm to the gust, from this direction.
pub spec fn Cover.is_withstood(self, placed: Job, from: Degrees) -> Bool {
  limits.withstands(placed, posts.all_posts(placed), from, @gust_kn)
}

// A placing's limit, and the direction that sets it.
pub data Weakest { from: Degrees, limit: Knots? }

pub fn Cover.weakest(self, placed: Job) -> Weakest {
  claim every from in @directions(placed) {
    limits.is_at_most(result.limit, @limit_from(placed, from))
  }

  found =
    parallel.map(@directions(placed), from => Weakest { from, limit: @limit_from(placed, from) })
  found.min_by(one => rank(one.limit)) else panic("the forecast's direction is always asked")
}

pub fn Cover.limit_from(self, placed: Job, from: Degrees) -> Knots? {
  claim limits.is_at_most(result, @all_tugs(placed, from).limit)
  claim if @has_spare {
    every lost in 0..placed.tugs.size {
      limits.is_at_most(result, @all_tugs(placing.without(placed, lost), from).limit)
    }
  }

  // If this limit meets the gust, the tugs withstand all that's asked from this direction.
  claim if @is_met_by(result) { @is_withstood(placed, from) }
  claim if @is_met_by(result) and @has_spare {
    every lost in 0..placed.tugs.size { @is_withstood(placing.without(placed, lost), from) }
  }

  if @has_spare { @row(placed, from).limit_after_loss() } else { @all_tugs(placed, from).limit }
}

// A booking prints a verdict for each loss too. So unlike `chart.row`, this takes each loss's limit
// from the very job that its verdict is for, and the two can't disagree.
pub fn Cover.row(self, placed: Job, from: Degrees) -> Row {
  claim result.from == from and result.limit == @all_tugs(placed, from).limit
  claim every lost in 0..placed.tugs.size {
    limits.is_at_most(
      result.limit_after_loss(),
      @all_tugs(placing.without(placed, lost), from).limit,
    )
  }

  whole = @all_tugs(placed, from)
  if whole.limit is none { return whole }
  losses = List.filled_by(placed.tugs.size, tug => {
    Loss { tug, limit: @all_tugs(placing.without(placed, tug), from).limit }
  })

  Row { ..whole, loss: losses.min_by(loss => rank(loss.limit)) }
}

// Returns a row that has no loss, and that's below the forecast if these tugs don't hold it.
pub fn Cover.all_tugs(self, placed: Job, from: Degrees) -> Row {
  claim if @is_met_by(result.limit) { @is_withstood(placed, from) }
  claim limits.withstands(placed, posts.all_posts(placed), from, result.limit)
  claim if placed.is_forecast_from(from) and not result.falls_short_of(placed.wind.speed_kn) {
    plan.holding_answer(placed, posts.all_posts(placed)) is not none
  }

  available = posts.all_posts(placed)
  found = Row { from, limit: limits.limit_for_gust(placed, available, from, @gust_kn), loss: none }
  if placed.is_forecast_from(from) and plan.holding_answer(placed, available) is none {
    chart.short_of_forecast(placed, found)
  } else {
    found
  }
}
