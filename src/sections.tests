// Makes the two reports for a test, and cuts them into their sections.
import ./booking
import ./cover { Cover }
import ./findings
import ./job { Job }
import ./report

pub fn sections_of(text: Str) -> List<Text> { text.split_text("\n\n").map(one => copy one) }

// `text` is all of the report.
pub data UsualReport {
  text: Text,
  heading: Text,
  weather: Text,
  verdict: Text,
  orders: Text,
  advice: Text,
}

// The report mustn't have calls.
pub fn read_usual(text: Str) -> UsualReport {
  [heading, weather, verdict, orders, advice, _on_station, _moved, _key] =
    sections_of(text) else panic("the usual report has eight sections")
  UsualReport { text, heading, weather, verdict, orders, advice }
}

pub fn usual_report_of(sample: Job) -> UsualReport {
  read_usual(report.usual_report(sample, findings.make(sample, 360)))
}

// The verdict begins with its title, such as "In the forecast wind:".
pub data Outcome { verdict: Text, orders: Text }

// `cover` has what was asked, whether it's covered, and the limit for each number of tugs.
pub data BookingReport {
  text: Text,
  cover: Text,
  all_tugs: Outcome,
  losses: List<Outcome>,
  chart: Text,
}

// The report mustn't have calls.
pub fn read_booking(text: Str) -> BookingReport {
  all = sections_of(text)
  [_heading, _weather, cover, .., chart, _key] = all else panic("a section is missing")
  outcomes =
    all[3..all.size - 2].chunks(2).map(pair => Outcome { verdict: pair[0], orders: pair[1] })
  BookingReport { text, cover, all_tugs: outcomes[0], losses: copy outcomes[1..], chart }
}

pub fn booking_report_of(sample: Job, asked: Cover) -> BookingReport {
  read_booking(report.booking_report(sample, asked, booking.make(sample, asked, 360)))
}
