import ./job { Capacity, Tonnes }
import ./orders { Effort }
import ./samples { barge, line, tugs_of }

fn one_tug(pull_t: Capacity = 100, station: job.Station = line(0.0)) -> Job {
  barge([station], tugs_of([pull_t]))
}

fn call_for(sample: Job, force: Tonnes, degrees: Int, action: job.Action = :pull) -> Text {
  effort = Effort { heading: degrees * 1000, force }
  call_text(sample, TugOrder { tug: 0, station: 0, action, effort })
}

test "a call has the force to the nearest 5 t, and a half goes up" {
  expect call_for(one_tug(), each(7.5, 12.499), 90) == "T1, pull 10 tonnes, heading 090."
  expect call_for(one_tug(), each(2.5, 7.499), 90) == "T1, pull 5 tonnes, heading 090."
}

test "a tug with any work at all is called gently, and not told to stand by" {
  expect call_for(one_tug(), each(0.001, 2.499), 90) == "T1, pull gently, heading 090."
  expect call_for(one_tug(), 0, 90) == "T1, stand by."
}

test "a call has the heading to the nearest 5°, and the bow is 000" {
  expect call_for(one_tug(), 20, each(3, 5, 7)) == "T1, pull 20 tonnes, heading 005."
  expect call_for(one_tug(), 20, each(358, 0, 2)) == "T1, pull 20 tonnes, heading 000."
}

test "a call may reach a rating or a tug's pull, but isn't rounded past it" {
  expect call_for(one_tug(65, line(0.0, rating_t: 65)), 63, 90)
    == "T1, pull 65 tonnes, heading 090."
  expect call_for(each(one_tug(64.999), one_tug(100, line(0.0, rating_t: 64))), 63, 90)
    == "T1, pull 60 tonnes, heading 090."
  expect call_for(one_tug(4), 4, 90) == "T1, pull gently, heading 090."
}

test "a call's heading is rounded the other way, or not at all, to keep to the station's angles" {
  (from, to, row, heading) = each(
    (72, 108, 72, "075"),
    (72, 108, 108, "105"),
    (1, 90, 2, "005"),
    (270, 359, 358, "355"),
    (356, 20, 357, "000"),
    (270, 360, 358, "000"),
    (71, 74, 73, "073"),
    (359, 359, 359, "359"),
  )
  expect call_for(one_tug(100, line(0.0, from, to)), 20, row)
    == "T1, pull 20 tonnes, heading {heading}."
}

test "a call keeps to the tug's own angles, in any of its attachments" {
  var sample = one_tug()
  sample.tugs[0].attachments = samples.pieces(line(0.0), [72, 88, 99])
  expect call_for(sample, 20, 72) == "T1, pull 20 tonnes, heading 075."
  expect call_for(sample, 20, 88) == "T1, pull 20 tonnes, heading 090."
  expect call_for(sample, 20, 99) == "T1, pull 20 tonnes, heading 095."
}

test "a call to push keeps to the hull's angles and rating, and not the towline's" {
  push = job.Fitting { angles: angles.Arc { from: 82, to: 98 }, rating_t: 39 }
  sample = one_tug(100, job.Station { ..line(0.0), push })
  expect call_for(sample, 39, 82, :push) == "T1, push 35 tonnes, heading 085."
  expect call_for(sample, 39, 82, :pull) == "T1, pull 40 tonnes, heading 080."
}
