// These tests run the real main on a simulated machine.
import json
import server/scenarios { CommandResult, run_command, start_command }
import ./angles { Arc }
import ./job { Job }
import ./loads { Flow }
import ./samples { example_text }
import ./sea_finch { SeaFinch, sea_finch_text }

const example_report: Str = embed "../examples/container-ship.txt"
const reports = embed "../test/reports/"

pub fn with_tool(scene: fn()) {
  scenarios.run(main, autostart: false, files: [("job.json", example_text)], scene)
}

// `file` is in test/reports/.
pub fn expect_report(sample: Job, options: Str, file: Str, exit_code: u8 = 0, step: Int = 360) {
  (_, expected) = reports.first_where(((name, _)) => name == file) else panic("no such report")
  with_tool(() => {
    expect run_command("- --step {step} {options}", input: json.encode(sample))
      == CommandResult { exit_code, stdout: expected.utf8_lossy() }
  })
}

fn expect_refused(input: Str, options: Str, message: Str) {
  with_tool(() => {
    expect run_command("- {options}", input: input)
      == CommandResult { exit_code: 2, stderr: "tugs: {message}\n" }
  })
}

test "the example's report, from a file or from standard input" with scenarios {
  with_tool(() => {
    expect run_command("job.json") == CommandResult { stdout: example_report }
    expect run_command("-", input: example_text) == CommandResult { stdout: example_report }
  })
}

test "input that's missing or wrong exits with 2" with scenarios {
  with_tool(() => {
    expect run_command("x")
      == CommandResult { exit_code: 2, stderr: "tugs: \"x\": no such file or folder\n" }
    expect run_command("-", input: example_text.replace("Brage", "Atlas"))
      == CommandResult { exit_code: 2, stderr: "tugs: two tugs are named Atlas\n" }
    scenarios.write_file("latin.json", [0xff])
    expect run_command("latin.json")
      == CommandResult { exit_code: 2, stderr: "tugs: the job isn't UTF-8 text\n" }
    expect run_command("").exit_code == 2
  })
}

test "an empty list of attachments is refused, even if --tug leaves that tug out" with scenarios {
  benched = example_text.replace(`"pull_t": 70`, `"pull_t": 70, "attachments": []`)
  stderr = "tugs: Atlas: attachments is empty: list a station, or leave the field out\n"
  with_tool(() => {
    expect run_command(each("-", "- --tug Brage --tug Castor"), input: benched)
      == CommandResult { exit_code: 2, stderr }
  })
}

test "a name with a space after it is a repeat, even if --tug leaves both out" with scenarios {
  twins = example_text.replace(`"Castor"`, `"Brage "`)
  with_tool(() => {
    expect run_command(each("-", "- --tug Atlas"), input: twins)
      == CommandResult { exit_code: 2, stderr: "tugs: two tugs are named Brage\n" }
  })
}

test "a reader that goes away ends the tool with 141" with scenarios {
  with_tool(() => {
    process = start_command("job.json")
    process.close_output()
    expect process.wait_for_exit(1m) == 141
  })
}

test "weather that can't be held exits with 1" with scenarios {
  with_tool(() => {
    result = run_command("-", input: example_text.replace(`"speed_kn": 28`, `"speed_kn": 60`))
    expect result.exit_code == 1 and result.stdout.contains("NOT HELD. Left unbalanced: ")
  })
}

test "the options stand in for the file's wind" with scenarios {
  changed = example_text.replace(`"from": 70, "speed_kn": 28`, `"from": 250, "speed_kn": 12.5`)
  with_tool(() => {
    expect run_command("job.json --wind 12.5 --from 250") == run_command("-", input: changed)
    expect run_command(
      "job.json {each("--wind 201", "--wind nan", "--from -1", "--step 0")}"
    ).exit_code == 2
  })
}

test "--tug plans for the tugs that are named" with scenarios {
  with_tool(() => {
    printed = run_command("job.json --tug Brage --tug Atlas").stdout
    expect printed.contains("hardest-worked tug at 73%") and not printed.contains("Castor")
    expect run_command("job.json --tug Zeus")
      == CommandResult { exit_code: 2, stderr: "tugs: there's no tug Zeus\n" }
  })
}

test "a very light load is held, by the tugs that the report says to order" with scenarios {
  off_center = example_text
    .replace(`"speed_kn": 0.8`, `"speed_kn": 0`)
    .replace(`"x_m": -138`, `"x_m": -138, "y_m": 4`)
  with_tool(() => {
    result = run_command("- --wind 1 --from 0 --step 360", input: off_center)
    expect result.exit_code == 0
    expect result.stdout.contains("\nHELD, with the hardest-worked tug at 0% of its pull.\n")
    expect result.stdout.contains("\nOrder at least 1 tug. Order 2 to withstand this wind")
  })
}

test "HELD warns if only the wind holds her against the current, and NOT HELD doesn't"
    with scenarios {
  strong = example_text.replace(`"from": 20, "speed_kn": 0.8`, `"from": 270, "speed_kn": 2`)
  with_tool(() => {
    held = run_command("- --wind 45 --from 90 --step 360", input: strong)
    expect held.exit_code == 0
    expect held.stdout.split_text("\n\n").list()[2] == """
      HELD, with the hardest-worked tug at 11% of its pull.
      WARNING: with the tugs placed as below, she may be lost in a lull.
      """

    lost = run_command("- --wind 5 --from 90 --step 360", input: strong)
    expect lost.exit_code == 1 and not lost.stdout.contains("lull")
  })
}

test "--calls adds a block under the example's orders" with scenarios {
  block = """
    On the radio:
    Atlas, push 30 tonnes, heading 075.
    Brage, pull 25 tonnes, heading 100.
    Castor, pull 25 tonnes, heading 090.
    Dolly, push 15 tonnes, heading 085.
    """
  stdout = example_report.replace("Order at least", "{block}\n\nOrder at least")
  with_tool(() => {
    expect run_command("job.json --calls") == CommandResult { stdout }
  })
}

test "the orders are called whether she's held or not" with scenarios {
  expect_report(SeaFinch {}.job(), "--wind 30 --calls", "calls/held.txt")
  expect_report(SeaFinch {}.job(), "--wind 45 --calls", "calls/not-held.txt", exit_code: 1)
}

test "a row's 7.5 t is called as 10 tonnes" with scenarios {
  sample = SeaFinch {
    pulls_t: [40],
    bow_thruster_t: 20,
    has_engine: false,
    only_towline: ("Stern", Arc { from: 60, to: 300 }),
  }.job()

  expect_report(sample, "--from 70 --wind 14 --calls", "calls/half.txt")
}

test "a tug with no station free isn't called" with scenarios {
  sample = SeaFinch {
    pulls_t: [40, 30],
    bow_thruster_t: 20,
    has_engine: false,
    only_towline: ("Stern", Arc { from: 60, to: 300 }),
  }.job()

  expect_report(sample, "--from 85 --wind 17 --calls", "calls/no-station.txt")
}

test "a light pull just off the bow is called gently, heading 000" with scenarios {
  var sample = SeaFinch {
    current: Flow { from: 0, speed_kn: 0.5 },
    pulls_t: [40],
    has_engine: false,
    only_towline: ("Bow", Arc { from: 260, to: 100 }),
  }.job()

  sample.ship.thrusters[0].name = "Stern thruster"
  sample.ship.thrusters[0].at.x_m = -85.0
  expect_report(sample, "--from 359 --wind 5 --calls", "calls/gently.txt")
}

test "a booking warns if only a helping current lets its tugs cover her" with scenarios {
  helped = json.encode(samples.wind_against_current(35.0, 1.2))
  with_tool(() => {
    result = run_command("- --gust 40 --step 360", input: helped)
    expect result.exit_code == 0 and result.stdout.contains("""
      COVERED. Order 2 tugs: Atlas, Brage.
      WARNING: this booking relies on the current, and doesn't cover her at slack water.
      Tugs  Limit
      """)
  })
}

test "slack water is tried with the same gust and losses" with scenarios {
  gusty = SeaFinch {
    wind: Flow { from: 80, speed_kn: 29.0 },
    current: Flow { from: 270, speed_kn: 0.7 },
    pulls_t: [53, 40, 28],
    front_area_m2: 980.0,
    side_area_m2: 5100.0,
  }.job()

  expect_report(gusty, "--gust 36", "bookings/slack-water.txt")

  spared = SeaFinch {
    wind: Flow { from: 130, speed_kn: 26.0 },
    current: Flow { from: 300, speed_kn: 0.5 },
    pulls_t: [60, 25, 55],
    attachments: [["Port quarter"], ["Port shoulder"], ["Stern"]],
    front_area_m2: 960.0,
    side_area_m2: 5250.0,
  }.job()

  expect_report(spared, "--gust 29 --spare", "bookings/slack-water-spare.txt")
}

test "a current that helps, but isn't needed, brings no warning" with scenarios {
  sample = SeaFinch {
    wind: Flow { from: 100, speed_kn: 21.0 },
    current: Flow { from: 300, speed_kn: 0.3 },
    pulls_t: [40, 65, 35],
    towline_ratings_t: [40, 50, 45, 60],
  }.job()

  expect_report(sample, "--gust 26", "bookings/current-not-needed.txt")
}

test "angles that let a towline lead up the deck are warned of, and still used" with scenarios {
  swapped = example_text.replace(`"from": 80, "to": 280`, `"from": 280, "to": 80`)
  with_tool(() => {
    result = run_command("- --from 0 --wind 60 --step 360", input: swapped)
    expect result.exit_code == 0
    expect result.stdout.lines()[2..4]
      == ["WARNING: check the pull angles at Stern, which may be the wrong way round.", ""]
  })
}

const reversed_angles_text: Str = embed "../test/jobs/reversed-angles.json"

test "a booking warns of reversed angles too, at stations that it doesn't use" with scenarios {
  expect_report(job.read(reversed_angles_text), "--gust 35", "bookings/reversed-angles.txt")
}

test "a job may have a pod, its own densities and a wind table that isn't mirrored" with scenarios {
  var sample = SeaFinch {
    wind: Flow { from: 250, speed_kn: 26.0 },
    pulls_t: [40],
    attachments: [["Port shoulder"]],
  }.job()

  (sample.air_density, sample.water_density) = (1.3, 1000.0)
  at = loads.Point { x_m: -90.0 }
  sample.ship.thrusters = [
    job.Thruster { name: "Pod", kind: :azimuth, at, thrust_t: 20, astern_t: none },
  ]
  sample.ship.above_water.coefficients.append([
    loads.Coefficients { from: 270, cx: 0.0, cy: 0.7, cn: 0.02 },
    loads.Coefficients { from: 360, cx: -0.7, cy: 0.0, cn: 0.0 },
  ])
  expect_report(sample, "", "usual/lopsided.txt", step: 135)
}

test "one tug may hold her, though it takes three to withstand a loss" with scenarios {
  sample = SeaFinch {
    current: Flow { from: 20, speed_kn: 0.3 },
    pulls_t: [45, 35, 30],
    attachments: [["Port quarter"], ["Stern"], ["Port shoulder"]],
  }.job()

  expect_report(sample, "", "usual/one-tug-or-three.txt", step: 135)
}

test "a faint current that nothing can cancel isn't held, and every limit is a dash"
    with scenarios {
  var sample = SeaFinch {
    wind: Flow { from: 0, speed_kn: 20.0 },
    current: Flow { from: 90, speed_kn: 0.01 },
    pulls_t: [],
  }.job()

  sample.ship.thrusters.retain(thruster => thruster.name == "Main engine")
  expect_report(sample, "", "usual/faint-current.txt", exit_code: 1, step: 135)
}

test "a call isn't rounded past a rating, a working angle or a fixed heading" with scenarios {
  var sample = SeaFinch {
    wind: Flow { from: 90, speed_kn: 32.4 },
    pulls_t: [50, 60],
    attachments: [["Bow"], ["Stern"]],
  }.job()

  sample.ship.stations = [
    job.Station { ..samples.line(96.0, from: 73, to: 73, rating_t: 50), name: "Bow" },
    job.Station { ..samples.line(-97.0, from: 97, to: 120, rating_t: 44), name: "Stern" },
  ]
  expect_report(sample, "--calls", "calls/at-the-edge.txt", step: 135)
}

test "a booking warns of slack water even if her thrusters do all the work" with scenarios {
  sample = SeaFinch {
    current: Flow { from: 270, speed_kn: 0.6 },
    front_area_m2: 40.0,
    stern_thruster_t: 11,
  }.job()

  expect_report(sample, "--gust 20", "bookings/slack-water-no-tugs.txt", step: 135)
}

test "a coefficient that would draw her upstream is refused" with scenarios {
  message = `"ship.above_water.coefficients[2]": would draw the ship upstream: `
    + "cx is positive forward, and cy to starboard"
  expect_refused(sea_finch_text.replace(`"cy": -1,`, `"cy": 1,`), "", message)
}

test "an unknown --tug is refused, even beside one that's known" with scenarios {
  expect_refused(sea_finch_text, "--tug Atlas --tug Zeus", "there's no tug Zeus")
}

test "a station just over 0.6 lengths from midships is refused, in a booking too" with scenarios {
  overhanging = sea_finch_text.replace(`"x_m": 96`, `"x_m": 120.5`)
  expect_refused(
    overhanging,
    "--spare",
    "Bow is off the ship: positions are measured from midships",
  )
}
