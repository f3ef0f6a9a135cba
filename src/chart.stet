// The limiting winds from all round the ship.
import parallel
import ./angles { Degrees }
import ./job { Job }
import ./limits { Loss, lower, reaches }
import ./loads { Knots }
import ./posts { Post }
import ./search

// A limit is none if the current can't be held in a calm. There's no loss if there's no tug to
// lose.
pub data Row { from: Degrees, limit: Knots?, loss: Loss? }

pub fn Row.limit_after_loss(self) -> Knots? {
  loss = @loss else return @limit

  // The two searches have their own tolerances, but losing a tug should never seem to help.
  lower(loss.limit, @limit)
}

// Is true if the limit is a dash or below the forecast, so that a lighter wind may lose her.
pub fn Row.falls_short_of(self, forecast: Knots) -> Bool { not reaches(@limit, forecast) }

pub spec fn Row.is_within(self, ceiling: Row) -> Bool {
  limits.is_at_most(@limit, ceiling.limit)
    and limits.is_at_most(@limit_after_loss(), ceiling.limit_after_loss())
}

pub fn Row.within(self, ceiling: Row) -> Row {
  claim result.from == @from and result.is_within(self) and result.is_within(ceiling)

  after_loss = ceiling.limit_after_loss()
  loss = @loss else return Row { ..self, limit: lower(@limit, after_loss) }
  Row {
    from: @from,
    limit: lower(@limit, ceiling.limit),
    loss: Loss { ..loss, limit: lower(loss.limit, after_loss) },
  }
}

// The row doesn't say that she withstands the forecast. One for another direction never does.
pub spec fn agrees_with_not_held(job: Job, row: Row) -> Bool {
  if row.from % 360 == job.wind.from % 360 and row.limit is some(limit) {
    limit < job.wind.speed_kn
  }
}

// Lowers a row so that it doesn't contradict a verdict of NOT HELD.
pub fn short_of_forecast(job: Job, row: Row) -> Row {
  claim agrees_with_not_held(job, result) and result.from == row.from and result.is_within(row)

  forecast = job.wind.speed_kn
  if not (job.is_forecast_from(row.from) and row.limit is some(limit) and limit >= forecast) {
    return row
  }

  Row {
    ..row,
    limit: if forecast > 0.0 { max(forecast - search.speed_tolerance_kn, 0.0) } else { none },
  }
}

// Neither of the limits that are printed for this row is overstated.
pub spec fn is_backed(job: Job, posts: [Post], row: Row) -> Bool {
  limits.withstands(job, posts, row.from, row.limit)
    and limits.withstands_a_loss(job, posts, row.from, row.limit_after_loss())
}

pub proof fn lower_is_backed(job: Job, posts: [Post], low: Row, high: Row) {
  require low.from == high.from, low.is_within(high), is_backed(job, posts, high)

  claim is_backed(job, posts, low)

  limits.lower_is_withstood(job, posts, low.from, low.limit_after_loss(), high.limit_after_loss())
}

pub type Step = Int where 1 <= it <= 360

// A chart has a row every `step` degrees, and one for the job's own wind.
pub fn directions(job: Job, step: Step) -> List<Degrees> {
  var listed = List<Degrees>()
  for from in 0..360 {
    if from % step == 0 or job.is_forecast_from(from) { listed.push(from) }
  }

  listed
}

pub fn make(job: Job, posts: [Post], step: Step) -> List<Row> {
  claim every one in result { is_backed(job, posts, one) }

  parallel.map(directions(job, step), from => row(job, posts, from))
}

// Has a row for each of those in `ceiling`, which is a chart for more posts than these.
pub fn make_within(job: Job, posts: [Post], ceiling: [Row]) -> List<Row> {
  claim every one in result { is_backed(job, posts, one) }
  claim result.size == ceiling.size
    and every i, one in result { one.from == ceiling[i].from and one.is_within(ceiling[i]) }

  parallel.map(ceiling, top => row_within(job, posts, top))
}

fn row_within(job: Job, posts: [Post], ceiling: Row) -> Row {
  claim is_backed(job, posts, result) and result.from == ceiling.from and result.is_within(ceiling)

  found = row(job, posts, ceiling.from)
  lowered = found.within(ceiling)

  // The winds that back the row as it was found also back any lower one.
  proof lower_is_backed(job, posts, lowered, found)
  lowered
}

pub fn row(job: Job, posts: [Post], from: Degrees) -> Row {
  claim result.from == from and is_backed(job, posts, result)

  limit = limits.wind_limit(job, posts, from) else return Row { from, limit: none, loss: none }
  found = Row { from, limit, loss: limits.worst_loss(job, posts, from) }
  if found.loss is some(loss) {
    proof limits.lower_is_withstood(job, posts, from, found.limit_after_loss(), loss.limit)
  }

  found
}
