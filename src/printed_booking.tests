// Reads a booking back from its text, as a pilot would. It's held to the model, and to the usual
// report for the tugs and stations that it names.
import random
import ./booking
import ./cover { Cover }
import ./job { Attachment, Job }
import ./limits
import ./loads { Flow }
import ./model
import ./placing { Place }
import ./posts
import ./printed { cells_of }
import ./samples { drawn_booking, place_of }
import ./sections { BookingReport, booking_report_of, usual_report_of }

fn read_places(sample: Job, shown: BookingReport) -> List<Place> {
  shown.all_tugs.orders.lines()[1..].filter_map(line => {
    cells = cells_of(line)
    tug = try sample.tugs.find_where(one => one.name == cells[0])
    station = sample.ship.stations.find_where(one => one.name == cells[1]) else panic("no station")
    Place { tug, station }
  })
}

// All the placed tugs, and then with a spare, those that are left after each loss.
fn crews_of(places: [Place], asked: Cover) -> List<List<Place>> {
  var crews: List<List<Place>> = [copy places]
  if asked.has_spare {
    crews.append(places.map(lost => places.filter(place => place != lost)))
  }

  crews
}

fn model_holds(sample: Job, asked: Cover, places: [Place], speeds: [F64], slack_t: F64) -> Bool {
  lineups = samples.every_lineup(sample)
  for crew in crews_of(places, asked) {
    work = lineups.filter(one => one.all(post => crew.has(place_of(post))))
    for speed_kn in speeds {
      for turn in -asked.swing..=asked.swing {
        wind = Flow { from: (sample.wind.from + 360 + turn) % 360, speed_kn }
        if not model.can_hold(sample, work, wind, slack_t: slack_t) { return false }
      }
    }
  }

  true
}

fn down_to_a_calm(gust_kn: F64, steps: Int) -> List<F64> {
  List.filled_by(steps + 1, step => gust_kn * F64(steps - step) / F64(steps))
}

test "the model holds all that's called covered, and none of it with fewer tugs" (seed: Int) {
  (sample, asked) = drawn_booking(seed, 3, 4)
  shown = booking_report_of(sample, asked)
  places = read_places(sample, shown)
  is_covered = shown.cover.lines()[1].starts_with("COVERED")
  (few, many) = (down_to_a_calm(asked.gust_kn, 16), down_to_a_calm(asked.gust_kn, 2000))
  if is_covered { expect model_holds(sample, asked, places, few, 0.0002) }

  // The model counts 10 grams as nothing, and a fainter wind may leave no more.
  if asked.gust_kn < 1.0 { return }
  for other in samples.every_choice_of_stations(sample) {
    if is_covered and other.size >= places.size { continue }
    expect not (model_holds(sample, asked, other, few, 0.0)
      and model_holds(sample, asked, other, many, 0.0))
  }
}

const slack_warning =
  "WARNING: this booking relies on the current, and doesn't cover her at slack water."

// Few drawn bookings need their current, so this sets one against the wind, and asks for most of
// the wind that the tugs can then withstand.
fn helped_booking(seed: Int) -> (Job, Cover) {
  (drawn, asked) = drawn_booking(seed, 3, 4)
  var rng = random.stream(seed, 4), sample = Job { ..samples.example(), wind: drawn.wind }
  sample.tugs.truncate(drawn.tugs.size)
  sample.current = Flow { from: (drawn.wind.from + 180) % 360, speed_kn: rng.float() }
  strongest = booking.make(sample, Cover { ..asked, gust_kn: 200.0 }, 360).limits[sample.tugs.size]
  gust_kn = (strongest else 0.0) * (0.8 + 0.2 * rng.float())
  sample.wind.speed_kn = min(sample.wind.speed_kn, gust_kn)
  (sample, Cover { ..asked, gust_kn })
}

fn expect_true_slack_warning(sample: Job, asked: Cover) {
  shown = booking_report_of(sample, asked)
  [_, verdict, below, ..] = shown.cover.lines() else panic("a line is missing")
  (is_covered, warns) = (verdict.starts_with("COVERED"), below == slack_warning)
  expect shown.text.count("slack water") == if is_covered and warns { 1 } else { 0 }
  if not is_covered { return }

  slack = Job { ..sample, current: Flow { from: 0, speed_kn: 0.0 } }
  (places, speeds) = (read_places(sample, shown), down_to_a_calm(asked.gust_kn, 4))
  if not warns { expect model_holds(slack, asked, places, speeds, 0.0002) }

  // The model counts 10 grams as nothing, and a fainter wind may leave no more. It also has the
  // 0.004% of a pull that the solver gives away between whole degrees, which is 0.002% of a speed.
  if warns and asked.gust_kn >= 1.0 {
    expect not model_holds(slack, asked, places, [asked.gust_kn * 1.00002], 0.0)
  }
}

test "COVERED warns of slack water just when the model loses her with no current" (seed: Int) {
  (sample, asked) = if each(false, true) { helped_booking(seed) } else { drawn_booking(seed, 3, 4) }
  expect_true_slack_warning(sample, asked)
}

test "a limit at slack water may fall short of the gust by a thousandth of a knot" {
  (sample, asked) = helped_booking(3884)
  expect_true_slack_warning(sample, asked)
}

fn with_only(sample: Job, crew: [Place]) -> Job {
  tugs = crew.map(place => {
    (tug, station) = (sample.tugs[place.tug], sample.ship.stations[place.station].name)
    own = tug.attachments?.filter(one => one.station == station)
    job.Tug { ..tug, attachments: own else [Attachment { station, only: none }] }
  })

  Job { ..sample, tugs }
}

test "each verdict and its orders are the usual report's for those tugs, and are sound" (
  seed: Int,
) {
  (sample, asked) = drawn_booking(seed, 4, 5)
  shown = booking_report_of(sample, asked)
  places = read_places(sample, shown)
  names = places.map(place => sample.tugs[place.tug].name)
  crews = crews_of(places, asked)
  outcomes = [shown.all_tugs] + shown.losses
  expect outcomes.size == crews.size and places.map(place => place.tug).is_sorted()
  if shown.cover.contains("Order") {
    expect shown.cover.lines()[1].ends_with(": {names.join(", ")}.")
  }

  for index, crew in crews {
    own = with_only(sample, crew)
    usual = usual_report_of(own)
    lost = if index == 0 { "" } else { ", if {names[index - 1]} is lost" }
    hint = if index == 0 { hint_after(usual.verdict, sample) } else { "" }
    expect outcomes[index].verdict == "In the forecast wind{lost}:\n{usual.verdict}{hint}"
    expect outcomes[index].orders == usual.orders
    printed.expect_sound_orders(own, usual, usual.verdict.cut('.').1 else "")
  }
}

test "with no swing, the last row's limit is the chart's from the forecast's direction" (
  seed: Int,
) {
  (sample, drawn) = drawn_booking(seed, 4, 5)
  shown = booking_report_of(sample, Cover { ..drawn, swing: 0 })
  row = shown.cover.lines().last() else panic("there's a row for no tugs")
  charted = shown.chart.lines().first_where(line => line.contains("*")) else panic("no *")
  expect cells_of(row)[1] == cells_of(charted)[if drawn.has_spare { 2 } else { 1 }]
}

test "a booking of no tugs may rely on the current too" {
  var sample = samples.barge([], [])
  at = loads.Point { x_m: 0.0 }
  sample.ship.thrusters = [
    job.Thruster { name: "T", kind: :tunnel, at, thrust_t: 40, astern_t: none },
  ]
  samples.add_current(edit sample, 30.0)
  expect booking_report_of(sample, Cover { gust_kn: 30.0 }).cover
    .contains("\nCOVERED. No tugs are needed.\n{slack_warning}\nTugs")
}

const another_placing =
  "Another placing holds her in this wind. To see it, leave out --gust, --swing and --spare."

// What a booking adds to its first verdict, given the usual one for the tugs as it places them.
fn hint_after(verdict: Str, sample: Job) -> Text {
  is_hidden =
    verdict.starts_with("NOT HELD") and usual_report_of(sample).verdict.starts_with("HELD")
  if is_hidden { "\n{another_placing}" } else { "" }
}

test "near the tugs' limit, NOT HELD points to another placing just when the usual report has one" (
  seed: Int,
) {
  var rng = random.new(seed), sample = samples.drawn_fleet(seed, 3, 6)
  limit = limits.wind_limit(sample, posts.all_posts(sample), sample.wind.from) else return
  sample.wind.speed_kn = limit * (0.9 + 0.15 * rng.float())
  shown = booking_report_of(sample, Cover { gust_kn: sample.wind.speed_kn, has_spare: true })
  verdict = usual_report_of(with_only(sample, read_places(sample, shown))).verdict
  expect shown.all_tugs.verdict == "In the forecast wind:\n{verdict}{hint_after(verdict, sample)}"
  expect shown.text.count(another_placing) == shown.all_tugs.verdict.count(another_placing)
}
