// The evidence that a whole range of winds can be held. Like orders.stet, this judges the solver's
// answers.
//
// Orders that hold at both ends aren't enough: a line that leads to port in a light wind and to
// starboard in a strong one may have no way to lead in between. But if each tug keeps to one post,
// a weighted average of the two ends' forces stays inside each sector and limit. A wind's load
// only changes in size with its speed, so such an average holds each wind between them.
import ./angles { Degrees }
import ./job { Job }
import ./loads { Flow, Knots }
import ./orders { Orders, keeps_rules }
import ./posts { Post, offers }

// A wind speed, and the orders that hold it.
pub data Hold { speed_kn: Knots, orders: Orders }

pub data Range { posts: List<Post>, lowest: Hold, highest: Hold }

// What a limiting wind is asked about: a job and its current, the posts that its tugs may take, and
// the wind's direction.
pub data Case { job: read Job, posts: [Post], from: Degrees }

pub fn Case.wind(self, speed_kn: Knots) -> Flow { Flow { from: @from, speed_kn } }

spec fn is_sound_end(case: Case, chosen: [Post], end: Hold) -> Bool {
  keeps_rules(case.job, end.orders)
    and end.orders.hold_the_ship(case.job, Flow { from: case.from, speed_kn: end.speed_kn })
    and every order in end.orders.tugs { offers(chosen, order) }
}

pub spec fn is_sound(case: Case, range: Range) -> Bool {
  is_one_lineup = every a in range.posts {
    every b in range.posts { a == b or (a.tug != b.tug and a.station != b.station) }
  }

  is_one_lineup
    and (every post in range.posts { case.posts.has(post) })
    and is_sound_end(case, range.posts, range.lowest)
    and is_sound_end(case, range.posts, range.highest)
}

// Every wind from `low` to `high` is inside some sound range.
pub spec fn holds_between(case: Case, low: Knots, high: Knots) -> Bool {
  opaque
  every speed: Knots {
    if low <= speed <= high {
      any range: Range {
        is_sound(case, range) and range.lowest.speed_kn <= speed <= range.highest.speed_kn
      }
    }
  }
}

pub fn Range.is_safe(self, case: Case) -> Bool {
  claim result == is_sound(case, self)

  @posts.all(post => case.posts.has(post) and not @posts.any(other => other.clashes_with(post)))
    and @holds_at(case, @lowest)
    and @holds_at(case, @highest)
}

fn Range.holds_at(self, case: Case, end: Hold) -> Bool {
  claim result == is_sound_end(case, @posts, end)

  end.orders.are_safe(case.job)
    and end.orders.hold_the_ship(case.job, case.wind(end.speed_kn))
    and end.orders.tugs.all(order => @posts.any(post => post.includes(order)))
}
