// Runs the whole command with --calls.
import server/scenarios { CommandResult, run_command }
import ./angles { Arc }
import ./job
import ./loads { Flow }
import ./main { example_report, expect_report, with_tool }
import ./samples
import ./sea_finch { SeaFinch }

test "--calls adds a block under the example's orders" with scenarios {
  block = """
    On the radio:
    Atlas, push 30 tonnes, heading 075.
    Brage, pull 25 tonnes, heading 100.
    Castor, pull 25 tonnes, heading 090.
    Dolly, push 15 tonnes, heading 085.
    """
  stdout = example_report.replace("Order at least", "{block}\n\nOrder at least")
  with_tool(() => {
    expect run_command("job.json --calls") == CommandResult { stdout }
  })
}

test "the orders are called whether she's held or not" with scenarios {
  expect_report(SeaFinch {}.job(), "--wind 30 --calls", "calls/held.txt")
  expect_report(SeaFinch {}.job(), "--wind 45 --calls", "calls/not-held.txt", exit_code: 1)
}

test "a tug with no station free isn't called" with scenarios {
  sample = SeaFinch {
    pulls_t: [40, 30],
    bow_thruster_t: 20,
    has_engine: false,
    only_towline: ("Stern", Arc { from: 60, to: 300 }),
  }.job()

  expect_report(sample, "--from 85 --wind 17 --calls", "calls/no-station.txt")
}

test "a row's 7.5 t is called as 10 tonnes" with scenarios {
  sample = SeaFinch {
    pulls_t: [40],
    bow_thruster_t: 20,
    has_engine: false,
    only_towline: ("Stern", Arc { from: 60, to: 300 }),
  }.job()

  expect_report(sample, "--from 70 --wind 14 --calls", "calls/half.txt")
}

test "a light pull just off the bow is called gently, heading 000" with scenarios {
  var sample = SeaFinch {
    current: Flow { from: 0, speed_kn: 0.5 },
    pulls_t: [40],
    has_engine: false,
    only_towline: ("Bow", Arc { from: 260, to: 100 }),
  }.job()

  sample.ship.thrusters[0].name = "Stern thruster"
  sample.ship.thrusters[0].at.x_m = -85.0
  expect_report(sample, "--from 359 --wind 5 --calls", "calls/gently.txt")
}

test "a call isn't rounded past a rating, a working angle or a fixed heading" with scenarios {
  var sample = SeaFinch {
    wind: Flow { from: 90, speed_kn: 32.4 },
    pulls_t: [50, 60],
    attachments: [["Bow"], ["Stern"]],
  }.job()

  sample.ship.stations = [
    job.Station { ..samples.line(96.0, from: 73, to: 73, rating_t: 50), name: "Bow" },
    job.Station { ..samples.line(-97.0, from: 97, to: 120, rating_t: 44), name: "Stern" },
  ]
  expect_report(sample, "--calls", "calls/at-the-edge.txt", step: 135)
}
