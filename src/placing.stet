// Some of a job's tugs, each kept to one station. That's put as a job of its own, so that the usual
// plans, limits and checks all apply to it. Throughout the program, `placed` names such a job.
import ./job { Attachment, Job, Name, Tug }
import ./orders { TugOrder, tug_keeps_limits }

// The tug and the station are positions in the job's lists.
pub data Place { tug: Size, station: Size }

pub type Placing = List<Place>
  where every i, a in it {
    every b in it[..i] { a.tug != b.tug and a.station != b.station }
  }

// A placing with `room` for more tugs. `open` has the places left, with each tug's together.
pub data Draft { taken: List<Place> = [], open: List<Place> = [], room: Size = 0 }

pub fn Draft.once_taken(self, next: Place) -> Draft {
  require @room > 0

  taken = @taken + [next]
  if @room == 1 { return Draft { taken } }
  open = @open.filter(place => place.tug != next.tug and place.station != next.station)
  Draft { taken, open, room: @room - 1 }
}

// Is true if too few tugs or stations are left to fill it.
pub fn Draft.is_short(self) -> Bool {
  @open.chunks_by(place => place.tug).size < @room
    or Set.of(@open.map(place => place.station)).size < @room
}

// Returns the job with just the placed tugs, in the file's order.
pub fn apply(job: Job, placing: Placing) -> Job {
  claim identical(result, Job { ..job, tugs: result.tugs }) and result.tugs.size == placing.size

  // An order that's allowed there is allowed in the whole job, and is at that tug's own station.
  claim every order: TugOrder {
    if tug_keeps_limits(result, order) {
      any place in placing {
        result.tugs[order.tug].name == job.tugs[place.tug].name
          and job.ship.stations[order.station].name == job.ship.stations[place.station].name
          and tug_keeps_limits(job, TugOrder { ..order, tug: place.tug })
      }
    }
  }

  tugs = placing
    .sorted_by(place => place.tug)
    .map(place => kept_to(job.tugs[place.tug], job.ship.stations[place.station].name))
  Job { ..job, tugs }
}

fn kept_to(tug: Tug, station: Name) -> Tug {
  listed = tug.attachments else [Attachment { station, only: none }]
  Tug { ..tug, attachments: listed.filter(one => one.station == station) }
}

pub fn without(placed: Job, lost: Size) -> Job {
  require lost < placed.tugs.size

  claim identical(result, Job { ..placed, tugs: result.tugs })
  claim result.tugs.size == placed.tugs.size - 1 and every i, tug in result.tugs {
    tug == placed.tugs[if i < lost { i } else { i + 1 }]
  }

  Job { ..placed, tugs: placed.tugs[..lost] + placed.tugs[lost + 1..] }
}
