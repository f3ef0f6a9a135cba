import random
import ./job { Capacity }
import ./limits { Loss }
import ./model
import ./posts
import ./printed { expect_sound_orders }
import ./samples { barge, drawn, line, tugs_of }
import ./sections { read_usual, usual_report_of }

fn verdict_and_orders(sample: Job) -> Text {
  shown = usual_report_of(sample)
  "{shown.verdict}\n\n{shown.orders}\n"
}

test "what's left unbalanced is named, with the way it moves the ship" {
  expect verdict_and_orders(barge([line(50.0, 90, 90, 24.99)], tugs_of([100]))) == """
    NOT HELD. Left unbalanced: 35.0 t to port, 1250 t·m bow to starboard.
    These orders come closest.

    Tug  Station     Work  Heading   Force  Of pull  Of rating
    T1   Line at 50  pull     090°  24.9 t      25%       100%

    """
}

test "tugs with no work stand by, if there's a station for them" {
  var sample = barge([line(0.0)], tugs_of([50, 60]))
  sample.wind.speed_kn = 0.0
  expect verdict_and_orders(sample) == """
    HELD, with no work for the tugs.

    Tug  Station          Work      Heading  Force  Of pull  Of rating
    T1   no station free
    T2   Line at 0        stand by

    """
}

test "a shortfall too small to print is still reported" {
  expect verdict_and_orders(barge([line(0.0)], tugs_of([59.99])))
    .starts_with("NOT HELD. Left unbalanced: less than 0.1 t.")
}

expect limit_text(199.99) == "199.9"

test "a chart rounds its limits down, and marks what's off the scale or not held" {
  rows = [
    Row { from: 0, limit: 200.0, loss: Loss { tug: 0, limit: 61.0 } },
    Row { from: 90, limit: 29.99, loss: Loss { tug: 1, limit: 10.0 } },
    Row { from: 180, limit: 4.0, loss: Loss { tug: 0, limit: none } },
    Row { from: 270, limit: none, loss: none },
  ]
  expect wind_chart(barge([], tugs_of([1, 1])), "Title", rows) == """
    Title
    From   All tugs  One lost  Worst loss  0    10   20   30   40   50   60
    000°       200+      61.0  T1          ██████████████████████████████>
    090°*      29.9      10.0  T2          █████░░░░░░░░░
    180°        4.0         -  T1          ░░
    270°          -         -

    """
}

fn advice(sample: Job) -> Text {
  how_many(sample, fleet.best_teams(sample, plan.make(sample))).lines()[0]
}

test "the advice on how many tugs to order" {
  expect advice(barge([line(0.0)], tugs_of([50]))) == "No choice of these tugs can hold her."
  var sample = barge([line(0.0)], tugs_of([70]))
  expect advice(sample)
    == "Order at least 1 tug. No choice below is safe against the loss of a tug."
  sample.wind.speed_kn = 0.0
  expect advice(sample) == "No tugs are needed."
}

const no_spare = "No choice below is safe against the loss of a tug."

test "the advice says how many tugs hold her if the wind drops" {
  expect advice(samples.wind_against_current(25.0, 1.0))
    == "Order at least 1 tug. Order 3 to hold her in a lull. {no_spare}"
}

test "the advice says if no choice is safe in a lull, whether that's a calm or some lighter wind" {
  expect advice(each(samples.wind_against_current(45.0, 2.0), samples.with_gap_below_forecast()))
    == "Order at least 1 tug. No choice below is safe in a lull. {no_spare}"
}

// Adds a stern thruster, and keeps one tug for each end.
fn well_equipped(wind_kn: Knots, current_kn: Knots) -> Job {
  var sample = samples.wind_against_current(wind_kn, current_kn)
  sample.ship.thrusters.insert(1, Thruster {
    name: "Stern thruster",
    kind: :tunnel,
    at: loads.Point { x_m: -120.0 },
    thrust_t: 15,
    astern_t: none,
  })

  sample.tugs.truncate(2)
  sample.tugs[0].attachments = [job.Attachment { station: "Stern", only: none }]
  sample.tugs[1].attachments = [job.Attachment { station: "Bow", only: none }]
  sample
}

test "a lull may need tugs though the forecast needs none" {
  expect advice(well_equipped(25.0, 1.0))
    == "No tugs are needed. Order 2 to hold her in a lull. {no_spare}"
}

const warning_line = "WARNING: with the tugs placed as below, she may be lost in a lull."

test "the verdict warns of a lighter wind that loses her, though a calm doesn't" {
  expect usual_report_of(samples.with_gap_below_forecast()).text
    .contains("41% of its pull.\n{warning_line}\n\n")
}

test "there's no warning if a lull only loses her with fewer tugs than are placed" {
  expect not usual_report_of(
    each(samples.wind_against_current(25.0, 1.0), well_equipped(25.0, 1.0))
  ).text.contains("WARNING")
}

test "a limit that's only below the forecast once it's rounded brings no word of a lull" {
  text = usual_report_of(well_equipped(34.02, 0.0)).text
  expect text.contains("91%        34.0 ") and text.contains("090°*      34.0 ")
  expect not text.contains("lull")
}

// With `is_close`, the forecast is within a hundredth of a knot below the limit.
fn job_for_a_lull(seed: Int, is_close: Bool) -> Job {
  var sample = samples.drawn_opposed(seed, 3, 4)
  if sample.wind.from == 0 { sample.wind.from = 360 }  // The charts still call that 000°.
  if is_close
      and limits.wind_limit(sample, posts.all_posts(sample), sample.wind.from) is some(top) {
    sample.wind.speed_kn = (top * 100.0).floor() / 100.0
  }

  sample
}

fn is_short(sample: Job, row: Row) -> Bool { (row.limit else -1.0) < sample.wind.speed_kn }

// Asks the model, which knows nothing of the limits.
fn expect_held_in_a_lull(sample: Job, given: [TugOrder]) {
  station_posts = plan.posts_on_station(sample, given)
  lineups =
    samples.every_lineup(sample).filter(lineup => lineup.all(post => station_posts.has(post)))
  for sixteenths in 0..16 {
    lighter = Flow { ..sample.wind, speed_kn: sample.wind.speed_kn * F64(sixteenths) / 16.0 }
    expect model.can_hold(sample, lineups, lighter, slack_t: 0.0002)
  }
}

test "the tugs that are advised hold her in any lighter wind, or the advice says that none do" (
  seed: Int,
  is_close: Bool,
) {
  sample = job_for_a_lull(seed, is_close)
  found = findings.make(sample, 360)
  said = read_usual(usual_report(sample, found)).advice.lines()[0]
  fewest = found.teams.filter_map(team => team).first() else {
    expect said == "No choice of these tugs can hold her."
    return
  }

  expect said.count("lull") == if is_short(sample, fewest.limits) { 1 } else { 0 }
  for count, best in found.teams {
    team = best else continue
    if is_short(sample, team.limits) { continue }
    if team != fewest {
      expect said.contains(". Order {count} to hold her in a lull. ")
    }

    var ordered = copy sample
    ordered.keep_tugs(team.names)
    expect_held_in_a_lull(ordered, plan.make(ordered).orders.tugs)
    return
  }

  expect said.contains(". No choice below is safe in a lull. ")
}

// In the first, two of the three balances are exactly 0 from the start. In the second, one tug is
// ten thousand times as strong as another.
const cycling: Str = embed "../test/jobs/cycling.json"
const tiny_gain: Str = embed "../test/jobs/tiny-gain.json"

test "jobs that once stopped the solver" {
  sample = job.read(each(cycling, tiny_gain))
  expect usual_report(sample, findings.make(sample, 30)).ends_with(chart_key)
}

// Each plan and each limit is checked as it's made, so getting to the end says a good deal.
test "any job gets a whole report, however lopsided its forces" (seed: Int, pulls: List<Capacity>) {
  var sample = drawn(seed, 4, 6)
  for index, pull_t in pulls.first_items(sample.tugs.size) { sample.tugs[index].pull_t = pull_t }
  expect_sound_report(sample, 90)
}

fn expect_sound_report(sample: Job, step: chart.Step = 360) {
  found = findings.make(sample, step)
  text = usual_report(sample, found)
  expect text.ends_with(chart_key)
  is_due = found.on_station.any(row => row.from == sample.wind.from % 360 and is_short(sample, row))
  expect_sound_orders(sample, read_usual(text), if is_due { "\n{warning_line}" } else { "" })
  expect found.plan.is_held or not text.contains("lull")
}

test "if she's called held with no warning, the tugs as placed hold any lighter wind" (
  seed: Int,
  is_close: Bool,
) {
  sample = job_for_a_lull(seed, is_close)
  expect_sound_report(sample)
  text = usual_report_of(sample).text
  if text.contains("\nHELD") and not text.contains(warning_line) {
    expect_held_in_a_lull(sample, plan.make(sample).orders.tugs)
  }
}

test "the example's printed orders keep the rules and balance, in winds from all round" {
  var sample = samples.example()
  sample.wind = Flow { from: each(0..8) * 45, speed_kn: each(1.0, 30.0, 60.0) }
  expect_sound_report(sample)
}

test "any job's printed orders keep the rules and balance" (seed: Int, is_light: Bool) {
  expect_sound_report(if is_light { samples.drawn_light(seed, 4, 6) } else { drawn(seed, 4, 6) })
}

test "printed orders are sound if all tugs list attachments, and rounding up would pass a capacity" (
  seed: Int,
) {
  var sample = drawn(seed, 4, 6), rng = random.stream(seed, 1)
  sample.ship.thrusters = job.ThrusterKind.all.map(kind => samples.drawn_thruster(edit rng, kind))
  for edit thruster in sample.ship.thrusters { thruster.thrust_t -= 0.001 }
  for edit tug in sample.tugs {
    tug.pull_t -= 0.001
    tug.attachments =
      samples.drawn_attachments(edit rng, sample.ship.stations + sample.ship.stations)
  }

  for edit station in sample.ship.stations {
    if edit station.pull is some(fitting) { fitting.rating_t -= 0.001 }
  }

  expect_sound_report(sample)
}
