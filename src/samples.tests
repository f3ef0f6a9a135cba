// Jobs that the tests of several modules share.
import ./job { Job }

pub const example_text: Str = embed "../examples/container-ship.json"

pub fn example() -> Job {
  job.read(example_text) catch e { panic("{e.message}") }
}
