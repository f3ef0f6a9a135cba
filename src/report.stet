// Lays out the results for a pilot to read.
import unicode
import ./job { Job }
import ./loads { Flow, Load }

pub fn weather(job: Job) -> Text {
  rows: List<List<Text>> = [
    ["", "Forward", "Sideways", "Turning"],
    load_row("Wind {flow_text(job.wind)}", job.wind_load(job.wind)),
    load_row("Current {flow_text(job.current)}", job.current_load()),
    load_row("Together", job.weather_load(job.wind)),
  ]
  "{job.ship.name}\nDirections count clockwise from the bow. Forces are in tonnes.\n\n"
    + unicode.format_table(rows, [])
}

fn load_row(label: Str, load: Load) -> List<Text> {
  [
    label,
    signed(load.forward, 1, "t", "ahead", "astern"),
    signed(load.starboard, 1, "t", "to starboard", "to port"),
    signed(load.moment, 0, "t·m", "bow to starboard", "bow to port"),
  ]
}

fn signed(amount: F64, places: Int, unit: Str, positive: Str, negative: Str) -> Text {
  size = amount.abs().round_to(places)
  if size == 0.0 { return "none" }
  "{size.to_fixed(places)} {unit} {if amount > 0.0 { positive } else { negative }}"
}

fn flow_text(flow: Flow) -> Text { "{flow.speed_kn} kn from {degrees_text(flow.from)}" }

fn degrees_text(degrees: Int) -> Text { "{(degrees % 360).zero_pad(3)}°" }
