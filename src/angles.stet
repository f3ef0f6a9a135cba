// Directions, which all count clockwise from the bow: 90° is to starboard, and 180° is astern.
import json { Json }

// A direction that was entered, in whole degrees. Both 0 and 360 are the bow.
pub type Degrees = Int where 0 <= it <= 360

// A direction that was worked out, in thousandths of a degree.
pub type Heading = Int where 0 <= it < 360_000

// Working angles, which run clockwise and include both ends. From 0 to 360 is all round.
pub data Arc is Json { from: Degrees, to: Degrees }

pub const all_round = Arc { from: 0, to: 360 }

// Counts on past 360 if the arc crosses the bow.
pub fn Arc.end(self) -> Int {
  if @from <= @to { @to } else { @to + 360 }
}

pub fn Arc.allows(self, heading: Heading) -> Bool {
  claim result
    == if @from <= @to {
      @from * 1000 <= heading <= @to * 1000 or (@to == 360 and heading == 0)
    } else {
      heading >= @from * 1000 or heading <= @to * 1000
    }

  (heading - @from * 1000).floor_mod(360_000) <= (@end() - @from) * 1000
}

// An arc of at most a half turn, so that forces inside it add up to a force inside it. That isn't
// so of a wider arc, where two forces could add up to a towline that pushes.
pub data Sector { start: Int, end: Int } where 0 <= start <= end <= 720, end - start <= 180

pub fn Sector.covers(self, heading: Heading) -> Bool {
  @start * 1000 <= heading <= @end * 1000
    or @start * 1000 <= heading + 360_000 <= @end * 1000
    or @start * 1000 <= heading + 720_000 <= @end * 1000
}

pub fn Arc.sectors(self) -> List<Sector> {
  claim every heading: Heading {
    @allows(heading) == any sector in result { sector.covers(heading) }
  }

  sectors_between(@from, @end())
}

// Cuts the directions that both arcs allow into sectors.
pub fn common_sectors(a: Arc, b: Arc) -> List<Sector> {
  claim every heading: Heading {
    (a.allows(heading) and b.allows(heading)) == any sector in result { sector.covers(heading) }
  }

  // Otherwise these would be cut at the bow, and each extra sector slows the search.
  if a == all_round { return b.sectors() }
  if b == all_round { return a.sectors() }

  earlier = sectors_between(max(a.from, b.from - 360), min(a.end(), b.end() - 360))
  level = sectors_between(max(a.from, b.from), min(a.end(), b.end()))
  later = sectors_between(max(a.from, b.from + 360), min(a.end(), b.end() + 360))
  earlier + level + later
}

fn sectors_between(start: Int, end: Int) -> List<Sector> {
  require 0 <= start <= 720, -360 <= end <= 720, end - start <= 360

  if end < start { return [] }
  if end - start <= 180 { return [Sector { start, end }] }
  middle = (start + end) / 2
  [Sector { start, end: middle }, Sector { start: middle, end }]
}

// Returns the whole degree in this sector that's closest to a direction. Don't round the direction
// first, since a fraction of a degree can decide which end is closer.
pub fn Sector.closest_to(self, degrees: F64) -> Int {
  require degrees.is_finite()

  claim @start <= result <= @end

  turns = (degrees - F64(@start)) / 360.0
  past_start = (turns - turns.floor()) * 360.0
  width = @end - @start
  if 360.0 - past_start < past_start - F64(width) { return @start }
  @start + past_start.round().to_int_clamped(0, width)
}

// Returns the direction of a vector in degrees, from -180 to 180.
pub fn direction_of(forward: F64, starboard: F64) -> F64 { starboard.atan2(forward).to_degrees() }

pub fn heading_of(forward: F64, starboard: F64) -> Heading {
  thousandths =
    (direction_of(forward, starboard) * 1000.0).round().to_int() else panic("a force is finite")
  thousandths.floor_mod(360_000)
}

pub fn nearest_degree(heading: Heading) -> Int {
  claim 0 <= result < 360

  // A heading that's printed is inside its working angles if the exact one is.
  claim every arc: Arc {
    if arc.allows(heading) { arc.allows(result * 1000) }
  }

  (heading + 500) / 1000 % 360
}

pub fn degrees_text(degrees: Int) -> Text { "{(degrees % 360).zero_pad(3)}°" }
