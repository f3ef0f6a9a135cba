// Lays out the results for a pilot to read. There are two reports: the usual one, which is about
// the forecast, and a booking's. Each is a list of sections, with a blank line between them.
import unicode
import ./angles { degrees_text }
import ./booking { Booking, Verdict }
import ./chart { Row }
import ./cover { Cover }
import ./findings { Findings }
import ./fleet { Team }
import ./job { Action, Job, Thruster }
import ./loads { Flow, Knots, Load }
import ./orders { Effort, Orders, TugOrder }
import ./plan { Plan }
import ./radio
import ./rounding { printed_limit, rounded }

pub fn usual_report(job: Job, found: Findings, has_calls: Bool = false) -> Text {
  sections = [
    heading(job),
    weather(job),
    verdict(job, found.plan) + line_if(found.warns_of_a_lull(job), lull_warning),
    orders_and_calls(job, found.plan.orders, has_calls),
    how_many(job, found.teams),
    wind_chart(job, on_station_title, found.on_station),
    wind_chart(job, moved_title, found.moved),
    chart_key,
  ]
  sections.join("\n")
}

pub fn booking_report(job: Job, asked: Cover, booked: Booking, has_calls: Bool = false) -> Text {
  placed = booked.verdict.placed
  hint = line_if(booked.is_held_elsewhere, another_placing)
  var sections: List<Text> = [
    heading(job),
    weather(job),
    cover_text(job, asked)
      + what_to_order(booked)
      + line_if(booked.relies_on_current, slack_warning)
      + limits_by_count(booked.limits),
    "In the forecast wind:\n{booked_verdict(booked.verdict)}{hint}",
    orders_and_calls(placed, booked.verdict.plan.orders, has_calls),
  ]
  for lost, left in booked.losses {
    sections.append([
      "In the forecast wind, if {placed.tugs[lost].name} is lost:\n{booked_verdict(left)}",
      orders_and_calls(left.placed, left.plan.orders, has_calls),
    ])
  }

  sections.append([wind_chart(placed, on_station_title, booked.chart), chart_key])
  sections.join("\n")
}

const lull_warning = "WARNING: with the tugs placed as below, she may be lost in a lull."

const slack_warning =
  "WARNING: this booking relies on the current, and doesn't cover her at slack water."

const another_placing =
  "Another placing holds her in this wind. To see it, leave out --gust, --swing and --spare."

fn line_if(is_due: Bool, line: Str) -> Text {
  if is_due { "{line}\n" } else { "" }
}

fn cover_text(job: Job, asked: Cover) -> Text {
  from = job.wind.from
  directions = match asked.swing {
    0 => degrees_text(from)
    180 => "any direction"
    else => "{degrees_text(from + 360 - asked.swing)} to {degrees_text(from + asked.swing)}"
  }

  spare = if asked.has_spare { ", with any one tug lost" } else { "" }
  "To cover: a calm to {asked.gust_kn} kn, from {directions}{spare}.\n"
}

fn what_to_order(booked: Booking) -> Text {
  if not booked.is_covered { return "NOT COVERED by any choice of these tugs.\n" }
  names = booked.verdict.placed.tugs.map(tug => tug.name)
  if names.is_empty() { return "COVERED. No tugs are needed.\n" }
  "COVERED. Order {names.size.with_noun("tug", "tugs")}: {names.join(", ")}.\n"
}

fn limits_by_count(limits: [Knots?]) -> Text {
  var rows: List<List<Text>> = [["Tugs", "Limit"]]
  for count, limit in limits { rows.push(["{count}", limit_text(limit)]) }
  unicode.format_table(rows, [:right, :right])
}

fn booked_verdict(found: Verdict) -> Text {
  verdict(found.placed, found.plan) + line_if(found.warns_of_a_lull(), lull_warning)
}

const directions_key =
  "Directions count clockwise from the bow. A heading is the way a tug moves the ship."

fn heading(job: Job) -> Text { "{job.ship.name}\n{directions_key}\n{angle_warnings(job)}" }

fn angle_warnings(job: Job) -> Text {
  var lines = ""
  for station in job.ship.stations {
    for action in Action.all.filter(action => station.may_be_reversed(action)) {
      suspect = "the {action.name} angles at {station.name}"
      lines.add("WARNING: check {suspect}, which may be the wrong way round.\n")
    }
  }

  lines
}

fn weather(job: Job) -> Text {
  rows: List<List<Text>> = [
    ["", "Forward", "Sideways", "Turning"],
    load_row("Wind {flow_text(job.wind)}", job.wind_load(job.wind)),
    load_row("Current {flow_text(job.current)}", job.current_load()),
    load_row("Together", job.weather_load(job.wind)),
  ]
  unicode.format_table(rows, [])
}

fn verdict(job: Job, plan: Plan) -> Text {
  if not plan.is_held {
    left = plan.orders.unbalanced(job, job.wind)
    parts = load_cells(left).filter(part => part != "none")
    amount = if parts.is_empty() { "less than 0.1 t" } else { parts.join(", ") }
    return "NOT HELD. Left unbalanced: {amount}.\nThese orders come closest.\n"
  }

  hardest = plan.orders.hardest_load(job)
  if hardest == 0.0 { return "HELD, with no work for the tugs.\n" }
  "HELD, with the hardest-worked tug at {percent(hardest)} of its pull.\n"
}

fn orders_and_calls(job: Job, given: Orders, has_calls: Bool) -> Text {
  listed = orders_table(job, given)
  if not has_calls or given.tugs.is_empty() { return listed }
  calls = given.tugs.sorted_by(order => order.tug).map(order => radio.call_text(job, order))
  "{listed}\nOn the radio:\n{calls.join("\n")}\n"
}

fn orders_table(job: Job, given: Orders) -> Text {
  var rows: List<List<Text>> = [
    ["Tug", "Station", "Work", "Heading", "Force", "Of pull", "Of rating"],
  ]
  for index, tug in job.tugs {
    own = given.tugs.first_where(order => order.tug == index)
    rows.push(if own is some(order) { tug_row(job, order) } else { [tug.name, "no station free"] })
  }

  for index, effort in given.thrusters {
    rows.push(thruster_row(job.ship.thrusters[index], effort))
  }

  unicode.format_table(rows, [:left, :left, :left, :right, :right, :right, :right])
}

fn tug_row(job: Job, order: TugOrder) -> List<Text> {
  claim result.size >= 3
    and result[0] == job.tugs[order.tug].name
    and result[1] == job.ship.stations[order.station].name
  claim if order.effort.force != 0 {
    result[2] == order.action.name and shows(result, order.effort)
  }

  (tug, station) = (job.tugs[order.tug], job.ship.stations[order.station])
  if order.effort.force == 0 { return [tug.name, station.name, "stand by"] }
  fitting = station.fitting(order.action) else panic("the orders were checked")
  shown = rounded(order.effort)
  [
    tug.name,
    station.name,
    order.action.name,
    shown.heading_text(),
    shown.force_text(),
    percent(order.load(job)),
    percent(F64(order.effort.force) / F64(fitting.rating_t)),
  ]
}

fn thruster_row(thruster: Thruster, effort: Effort) -> List<Text> {
  claim if effort.force != 0 { shows(result, effort) }

  if effort.force == 0 { return [thruster.name, "", "stop"] }
  shown = rounded(effort)
  [thruster.name, "", "thrust", shown.heading_text(), shown.force_text()]
}

spec fn shows(row: [Text], effort: Effort) -> Bool {
  effort.force >= 0
    and row.size >= 5
    and row[3] == rounded(effort).heading_text()
    and row[4] == rounded(effort).force_text()
}

fn how_many(job: Job, teams: [Team?]) -> Text {
  fewest =
    teams.find_where(team => team is not none) else return "No choice of these tugs can hold her.\n"
  var rows: List<List<Text>> = [["Tugs", "Hardest-worked", "Wind limit", "One lost", "Best choice"]]
  for count, best in teams {
    team = best else {
      rows.push(["{count}", "not held"])
      continue
    }

    rows.push([
      "{count}",
      percent(team.hardest_load),
      limit_text(team.limits.limit),
      limit_text(team.limits.limit_after_loss()),
      team.names.join(", "),
    ])
  }

  need = if fewest == 0 {
    "No tugs are needed."
  } else {
    "Order at least {fewest.with_noun("tug", "tugs")}."
  }

  lull = match teams.find_where(best => best is some(team) and team.survives_a_lull(job)) {
    none => " No choice below is safe in a lull."
    some(count) if count == fewest => ""
    some(count) => " Order {count} to hold her in a lull."
  }

  spare = match teams.find_where(best => best is some(team) and team.survives_a_loss(job)) {
    none => " No choice below is safe against the loss of a tug."
    some(0) => ""
    some(count) => " Order {count} to withstand this wind if any one is lost."
  }

  "{need}{lull}{spare}\n" + unicode.format_table(rows, [:right, :right, :right, :right])
}

const knots_per_block = 2.0
const bar_blocks = 30
const bar_scale = "0    10   20   30   40   50   60"

const on_station_title = "Limiting winds if the tugs stay on these stations"
const moved_title = "Limiting winds if the tugs move to the best stations for each case"

const chart_key = """
  Limiting winds are in knots, with the same current. * marks the forecast's direction.
  █ is held with any one tug lost, and ░ only with all of them.
  A dash means that the current can't be held even in a calm.

  """

fn wind_chart(job: Job, title: Str, rows: [Row]) -> Text {
  var lines: List<List<Text>> = [["From", "All tugs", "One lost", "Worst loss", bar_scale]]
  for row in rows {
    mark = if job.is_forecast_from(row.from) { "*" } else { "" }
    with_loss = row.limit_after_loss()
    lost = if row.loss is some(loss) { job.tugs[loss.tug].name } else { "" }
    lines.push([
      "{degrees_text(row.from)}{mark}",
      limit_text(row.limit),
      limit_text(with_loss),
      lost,
      bar(row.limit else 0.0, with_loss else 0.0),
    ])
  }

  "{title}\n" + unicode.format_table(lines, [:left, :right, :right])
}

fn limit_text(limit: Knots?) -> Text {
  speed = limit else return "-"
  if speed == loads.top_speed_kn { "{speed}+" } else { "{printed_limit(speed)}" }
}

// An arrowhead shows that the bar runs off the scale.
fn bar(with_all: Knots, with_loss: Knots) -> Text {
  all_blocks = (with_all / knots_per_block).floor().to_int_clamped(0, bar_blocks)
  safe_blocks = (with_loss / knots_per_block).floor().to_int_clamped(0, all_blocks)
  tip = if with_all > F64(bar_blocks) * knots_per_block { ">" } else { "" }
  "█".repeat(safe_blocks) + "░".repeat(all_blocks - safe_blocks) + tip
}

fn percent(share: F64) -> Text { "{(share * 100.0).to_fixed(0)}%" }

fn load_row(label: Text, load: Load) -> List<Text> { [label] + load_cells(load) }

fn load_cells(load: Load) -> List<Text> {
  [
    signed(load.forward, 1, "t", "ahead", "astern"),
    signed(load.starboard, 1, "t", "to starboard", "to port"),
    signed(load.moment, 0, "t·m", "bow to starboard", "bow to port"),
  ]
}

fn signed(amount: F64, places: Int, unit: Str, positive: Str, negative: Str) -> Text {
  size = amount.abs().round_to(places)
  if size == 0.0 { return "none" }
  "{size.to_fixed(places)} {unit} {if amount > 0.0 { positive } else { negative }}"
}

fn flow_text(flow: Flow) -> Text { "{flow.speed_kn} kn from {degrees_text(flow.from)}" }
