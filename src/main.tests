// These tests run the real main on a simulated machine: first its usual report, then its options,
// and then what it refuses. Bookings, calls and warnings are in the other main_*.tests files.
import json
import server/scenarios { CommandResult, run_command, start_command }
import ./job { Job }
import ./loads { Flow }
import ./samples { example_text }
import ./sea_finch { SeaFinch, sea_finch_text }

pub const example_report: Str = embed "../examples/container-ship.txt"
const reports = embed "../test/reports/"

pub fn with_tool(scene: fn()) {
  scenarios.run(main, autostart: false, files: [("job.json", example_text)], scene)
}

// `file` is in test/reports/.
pub fn expect_report(sample: Job, options: Str, file: Str, exit_code: u8 = 0, step: Int = 360) {
  (_, expected) = reports.first_where(((name, _)) => name == file) else panic("no such report")
  with_tool(() => {
    expect run_command("- --step {step} {options}", input: json.encode(sample))
      == CommandResult { exit_code, stdout: expected.utf8_lossy() }
  })
}

fn expect_refused(input: Str, options: Str, message: Str) {
  with_tool(() => {
    expect run_command("- {options}", input: input)
      == CommandResult { exit_code: 2, stderr: "tugs: {message}\n" }
  })
}

test "the example's report, from a file or from standard input" with scenarios {
  with_tool(() => {
    expect run_command("job.json") == CommandResult { stdout: example_report }
    expect run_command("-", input: example_text) == CommandResult { stdout: example_report }
  })
}

test "weather that can't be held exits with 1" with scenarios {
  with_tool(() => {
    result = run_command("-", input: example_text.replace(`"speed_kn": 28`, `"speed_kn": 60`))
    expect result.exit_code == 1 and result.stdout.contains("NOT HELD. Left unbalanced: ")
  })
}

test "a very light load is held, by the tugs that the report says to order" with scenarios {
  off_center = example_text
    .replace(`"speed_kn": 0.8`, `"speed_kn": 0`)
    .replace(`"x_m": -138`, `"x_m": -138, "y_m": 4`)
  with_tool(() => {
    result = run_command("- --wind 1 --from 0 --step 360", input: off_center)
    expect result.exit_code == 0
    expect result.stdout.contains("\nHELD, with the hardest-worked tug at 0% of its pull.\n")
    expect result.stdout.contains("\nOrder at least 1 tug. Order 2 to withstand this wind")
  })
}

test "a faint current that nothing can cancel isn't held, and every limit is a dash"
    with scenarios {
  var sample = SeaFinch {
    wind: Flow { from: 0, speed_kn: 20.0 },
    current: Flow { from: 90, speed_kn: 0.01 },
    pulls_t: [],
  }.job()

  sample.ship.thrusters.retain(thruster => thruster.name == "Main engine")
  expect_report(sample, "", "usual/faint-current.txt", exit_code: 1, step: 135)
}

test "one tug may hold her, though it takes three to withstand a loss" with scenarios {
  sample = SeaFinch {
    current: Flow { from: 20, speed_kn: 0.3 },
    pulls_t: [45, 35, 30],
    attachments: [["Port quarter"], ["Stern"], ["Port shoulder"]],
  }.job()

  expect_report(sample, "", "usual/one-tug-or-three.txt", step: 135)
}

test "a job may have a pod, its own densities and a wind table that isn't mirrored" with scenarios {
  var sample = SeaFinch {
    wind: Flow { from: 250, speed_kn: 26.0 },
    pulls_t: [40],
    attachments: [["Port shoulder"]],
  }.job()

  (sample.air_density, sample.water_density) = (1.3, 1000.0)
  at = loads.Point { x_m: -90.0 }
  sample.ship.thrusters = [
    job.Thruster { name: "Pod", kind: :azimuth, at, thrust_t: 20, astern_t: none },
  ]
  sample.ship.above_water.coefficients.append([
    loads.Coefficients { from: 270, cx: 0.0, cy: 0.7, cn: 0.02 },
    loads.Coefficients { from: 360, cx: -0.7, cy: 0.0, cn: 0.0 },
  ])
  expect_report(sample, "", "usual/lopsided.txt", step: 135)
}

test "the options stand in for the file's wind" with scenarios {
  changed = example_text.replace(`"from": 70, "speed_kn": 28`, `"from": 250, "speed_kn": 12.5`)
  with_tool(() => {
    expect run_command("job.json --wind 12.5 --from 250") == run_command("-", input: changed)
    expect run_command(
      "job.json {each("--wind 201", "--wind nan", "--from -1", "--step 0")}"
    ).exit_code == 2
  })
}

test "--tug plans for the tugs that are named" with scenarios {
  with_tool(() => {
    printed = run_command("job.json --tug Brage --tug Atlas").stdout
    expect printed.contains("hardest-worked tug at 73%") and not printed.contains("Castor")
    expect run_command("job.json --tug Zeus")
      == CommandResult { exit_code: 2, stderr: "tugs: there's no tug Zeus\n" }
  })
}

test "an unknown --tug is refused, even beside one that's known" with scenarios {
  expect_refused(sea_finch_text, "--tug Atlas --tug Zeus", "there's no tug Zeus")
}

test "input that's missing or wrong exits with 2" with scenarios {
  with_tool(() => {
    expect run_command("x")
      == CommandResult { exit_code: 2, stderr: "tugs: \"x\": no such file or folder\n" }
    expect run_command("-", input: example_text.replace("Brage", "Atlas"))
      == CommandResult { exit_code: 2, stderr: "tugs: two tugs are named Atlas\n" }
    scenarios.write_file("latin.json", [0xff])
    expect run_command("latin.json")
      == CommandResult { exit_code: 2, stderr: "tugs: the job isn't UTF-8 text\n" }
    expect run_command("").exit_code == 2
  })
}

test "an empty list of attachments is refused, even if --tug leaves that tug out" with scenarios {
  benched = example_text.replace(`"pull_t": 70`, `"pull_t": 70, "attachments": []`)
  stderr = "tugs: Atlas: attachments is empty: list a station, or leave the field out\n"
  with_tool(() => {
    expect run_command(each("-", "- --tug Brage --tug Castor"), input: benched)
      == CommandResult { exit_code: 2, stderr }
  })
}

test "a name with a space after it is a repeat, even if --tug leaves both out" with scenarios {
  twins = example_text.replace(`"Castor"`, `"Brage "`)
  with_tool(() => {
    expect run_command(each("-", "- --tug Atlas"), input: twins)
      == CommandResult { exit_code: 2, stderr: "tugs: two tugs are named Brage\n" }
  })
}

test "a coefficient that would draw her upstream is refused" with scenarios {
  message = `"ship.above_water.coefficients[2]": would draw the ship upstream: `
    + "cx is positive forward, and cy to starboard"
  expect_refused(sea_finch_text.replace(`"cy": -1,`, `"cy": 1,`), "", message)
}

test "a station just over 0.6 lengths from midships is refused, in a booking too" with scenarios {
  overhanging = sea_finch_text.replace(`"x_m": 96`, `"x_m": 120.5`)
  expect_refused(
    overhanging,
    "--spare",
    "Bow is off the ship: positions are measured from midships",
  )
}

test "a reader that goes away ends the tool with 141" with scenarios {
  with_tool(() => {
    process = start_command("job.json")
    process.close_output()
    expect process.wait_for_exit(1m) == 141
  })
}
