// Runs the whole command, for its warnings of a lull, of slack water and of reversed angles.
import json
import server/scenarios { run_command }
import ./job
import ./loads { Flow }
import ./main { expect_report, with_tool }
import ./samples { example_text }
import ./sea_finch { SeaFinch }
import ./sections { read_usual }

const reversed_angles_text: Str = embed "../test/jobs/reversed-angles.json"

test "HELD warns if only the wind holds her against the current, and NOT HELD doesn't"
    with scenarios {
  strong = example_text.replace(`"from": 20, "speed_kn": 0.8`, `"from": 270, "speed_kn": 2`)
  with_tool(() => {
    held = run_command("- --wind 45 --from 90 --step 360", input: strong)
    expect held.exit_code == 0
    expect read_usual(held.stdout).verdict == """
      HELD, with the hardest-worked tug at 11% of its pull.
      WARNING: with the tugs placed as below, she may be lost in a lull.
      """

    lost = run_command("- --wind 5 --from 90 --step 360", input: strong)
    expect lost.exit_code == 1 and not lost.stdout.contains("lull")
  })
}

test "a booking warns if only a helping current lets its tugs cover her" with scenarios {
  helped = json.encode(samples.wind_against_current(35.0, 1.2))
  with_tool(() => {
    result = run_command("- --gust 40 --step 360", input: helped)
    expect result.exit_code == 0 and result.stdout.contains("""
      COVERED. Order 2 tugs: Atlas, Brage.
      WARNING: this booking relies on the current, and doesn't cover her at slack water.
      Tugs  Limit
      """)
  })
}

test "slack water is tried with the booking's own gust and losses" with scenarios {
  gusty = SeaFinch {
    wind: Flow { from: 80, speed_kn: 29.0 },
    current: Flow { from: 270, speed_kn: 0.7 },
    pulls_t: [53, 40, 28],
    front_area_m2: 980.0,
    side_area_m2: 5100.0,
  }.job()

  expect_report(gusty, "--gust 36", "bookings/slack-water.txt")

  spared = SeaFinch {
    wind: Flow { from: 130, speed_kn: 26.0 },
    current: Flow { from: 300, speed_kn: 0.5 },
    pulls_t: [60, 25, 55],
    attachments: [["Port quarter"], ["Port shoulder"], ["Stern"]],
    front_area_m2: 960.0,
    side_area_m2: 5250.0,
  }.job()

  expect_report(spared, "--gust 29 --spare", "bookings/slack-water-spare.txt")
}

test "a booking warns of slack water even if her thrusters do all the work" with scenarios {
  sample = SeaFinch {
    current: Flow { from: 270, speed_kn: 0.6 },
    front_area_m2: 40.0,
    stern_thruster_t: 11,
  }.job()

  expect_report(sample, "--gust 20", "bookings/slack-water-no-tugs.txt", step: 135)
}

test "a current that helps, but isn't needed, brings no warning" with scenarios {
  sample = SeaFinch {
    wind: Flow { from: 100, speed_kn: 21.0 },
    current: Flow { from: 300, speed_kn: 0.3 },
    pulls_t: [40, 65, 35],
    towline_ratings_t: [40, 50, 45, 60],
  }.job()

  expect_report(sample, "--gust 26", "bookings/current-not-needed.txt")
}

test "angles that let a towline lead up the deck are warned of, and still used" with scenarios {
  swapped = example_text.replace(`"from": 80, "to": 280`, `"from": 280, "to": 80`)
  with_tool(() => {
    result = run_command("- --from 0 --wind 60 --step 360", input: swapped)
    expect result.exit_code == 0
    expect result.stdout.lines()[2..4]
      == ["WARNING: check the pull angles at Stern, which may be the wrong way round.", ""]
  })
}

test "a booking warns of reversed angles too, at stations that it doesn't use" with scenarios {
  expect_report(job.read(reversed_angles_text), "--gust 35", "bookings/reversed-angles.txt")
}
