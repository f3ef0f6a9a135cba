// tugs FILE [--wind KNOTS] [--from DEGREES] [--tug NAME]... [--step DEGREES]
//           [--gust KNOTS] [--swing DEGREES] [--spare] [--calls]
//
// Reads a berthing job, and prints how the tugs should work and what wind they can withstand.
import cli
import io
import system
import ./angles
import ./booking
import ./chart
import ./cover { Cover }
import ./findings
import ./job
import ./loads
import ./report

// Finds how tugs should push and pull to hold a ship against wind and current.
data Options {
  file: cli.FileOrDash,   // the ship, the tugs and the weather, as JSON
  wind: loads.Knots?,     // use this wind speed instead of the file's
  from: angles.Degrees?,  // use this wind direction instead of the file's
  tugs: List<Text>,       // use only the tugs that are named
  step: chart.Step = 30,  // degrees between the rows of the charts
  gust: loads.Knots?,     // book tugs for every wind up to this speed
  swing: cover.Swing?,    // book tugs for winds up to this far either side of the forecast
  spare: Bool,            // book tugs so that any one may be lost
  calls: Bool,            // add the orders in round numbers, to call on the radio
}

Options is cli.Cli {
  file as "FILE"
  wind as "--wind KNOTS"
  from as "--from DEGREES"
  tugs as "--tug NAME"
  step as "--step DEGREES"
  gust as "--gust KNOTS"
  swing as "--swing DEGREES"
}

const exit_not_held: u8 = 1
const exit_not_covered: u8 = 1
const exit_bad_input: u8 = 2
const exit_output_lost: u8 = 3

fn read_job(options: Options) -> job.Job {
  reader = io.reader_or_stdin(options.file.path())
  bytes = reader.read_all()
  var berthing =
    job.read(bytes.utf8() else fail job.Mistake { message: "the job isn't UTF-8 text" })
  if options.wind is some(speed_kn) { berthing.wind.speed_kn = speed_kn }
  if options.from is some(from) { berthing.wind.from = from }
  if not options.tugs.is_empty() { berthing.keep_tugs(options.tugs) }
  berthing
}

// Returns none if no booking is asked for.
fn cover_asked(options: Options, forecast_kn: loads.Knots) -> Cover? {
  if options.gust is none and options.swing is none and not options.spare { return none }
  gust_kn = options.gust else forecast_kn
  if gust_kn < forecast_kn {
    fail job.Mistake { message: "--gust must be at least the forecast's {forecast_kn} kn" }
  }

  Cover { gust_kn, swing: options.swing else 0, has_spare: options.spare }
}

// Returns the report and its exit code.
fn answer(berthing: job.Job, to_cover: Cover?, step: chart.Step, has_calls: Bool) -> (Text, u8) {
  if to_cover is some(asked) {
    booked = booking.make(berthing, asked, step)
    text = report.booking_report(berthing, asked, booked, has_calls)
    (text, if booked.is_covered { 0 } else { exit_not_covered })
  } else {
    found = findings.make(berthing, step)
    text = report.usual_report(berthing, found, has_calls)
    (text, if found.plan.is_held { 0 } else { exit_not_held })
  }
}

fn complain(exit_code: u8, message: Str) -> u8 {
  io.report(exit_code, "tugs: {system.unquoted_line(message)}")
}

fn main() -> u8 {
  options = cli.read<Options>("tugs") catch e { return cli.report(e) }
  berthing = read_job(options) catch e {
    return match e {
      io.Error(error) => complain(exit_bad_input, "{error}")
      job.Mistake(mistake) => complain(exit_bad_input, mistake.message)
    }
  }

  to_cover = cover_asked(options, berthing.wind.speed_kn) catch e {
    return complain(exit_bad_input, e.message)
  }

  (text, exit_code) = answer(berthing, to_cover, options.step, options.calls)
  io.with_stdout(print => print(text)) catch e {
    return complain(exit_output_lost, "the output is incomplete: {e}")
  }

  exit_code
}
