// Runs the whole command with --gust, --swing and --spare.
import server/scenarios { CommandResult, run_command }
import ./angles { Arc }
import ./job
import ./loads { Flow }
import ./main { expect_report, with_tool }
import ./sea_finch { SeaFinch, sea_finch_text }
import ./sections { read_booking }

test "a booking starts from --wind and --from, and chooses among --tug" with scenarios {
  with_tool(() => {
    result = run_command("job.json --wind 12 --from 360 --swing 10 --tug Dolly --tug Castor")
    expect result.stdout.contains(
      "To cover: a calm to 12 kn, from 350° to 010°.\nCOVERED. Order 1 tug: Castor.\n"
    )
  })
}

test "a gust below the forecast is refused, and one that equals it isn't" with scenarios {
  stderr = "tugs: --gust must be at least the forecast's 30 kn\n"
  with_tool(() => {
    expect run_command("- --wind 30 --gust 26.5", input: sea_finch_text)
      == CommandResult { exit_code: 2, stderr }
    expect run_command("- --wind 10 --gust 10", input: sea_finch_text).exit_code == 0
    expect run_command("- --gust 200", input: sea_finch_text).exit_code == 1
  })
}

test "a bad value for --gust or --swing is refused, with the option's name" with scenarios {
  (option, values) =
    each(("--gust", ["27.99", "200.1", "-1", "nan"]), ("--swing", ["-1", "181", "2.5", "wide"]))
  with_tool(() => {
    for value in values {
      result = run_command("job.json {option} {value}")
      expect result.exit_code == 2
        and result.stdout == ""
        and result.stderr.lines()[0].contains(option)
    }
  })
}

test "a booking for a gust orders more tugs than the forecast needs" with scenarios {
  expect_report(SeaFinch {}.job(), "--gust 26.5", "bookings/gust.txt")
}

test "a booking for a swing across the bow has tugs that the forecast leaves idle" with scenarios {
  sample = SeaFinch {
    wind: Flow { from: 10, speed_kn: 28.0 },
    current: Flow { from: 20, speed_kn: 0.3 },
    pulls_t: [40, 25, 45],
    side_area_m2: 5500.0,
    bow_thruster_t: 10,
    stern_thruster_t: 6,
  }.job()

  expect_report(sample, "--swing 50", "bookings/swing.txt")
}

test "a booking's worst direction may be inside the swing" with scenarios {
  sample = SeaFinch {
    wind: Flow { from: 70, speed_kn: 22.0 },
    current: Flow { from: 20, speed_kn: 0.3 },
    pulls_t: [30, 45, 55],
    front_area_m2: 950.0,
    side_area_m2: 5500.0,
    bow_thruster_t: 10,
  }.job()

  expect_report(sample, "--gust 35 --swing 25", "bookings/gust-and-swing.txt")
}

test "26 launches that all differ don't hold up a booking of two tugs" with scenarios {
  var sample = SeaFinch {
    wind: Flow { from: 60, speed_kn: 30.0 },
    current: Flow { from: 20, speed_kn: 0.7 },
    pulls_t: [45, 40],
    attachments: [["Port quarter"], ["Port shoulder"]],
    towline_ratings_t: [50, 35, 35, 60],
  }.job()

  sample.ship.stations[0].pull = job.Fitting { angles: Arc { from: 260, to: 100 }, rating_t: 50 }
  for i in 0..26 {
    arc = Arc { from: 270 + i, to: 90 - i }
    sample.tugs.push(job.Tug {
      name: "Launch {i + 1}",
      pull_t: job.Tonnes.units(2000 + 200 * i),
      attachments: [job.Attachment { station: "Bow", only: none, angles: arc }],
    })
  }

  expect_report(sample, "--gust 35", "bookings/launches.txt")
}

test "a ship that needs no tugs needs no spare" with scenarios {
  sample = SeaFinch {
    wind: Flow { from: 40, speed_kn: 9.0 },
    current: Flow { from: 0, speed_kn: 0.5 },
    pulls_t: [60, 35],
    front_area_m2: 800.0,
    side_area_m2: 4800.0,
    bow_thruster_t: 8,
    stern_thruster_t: 6,
  }.job()

  expect_report(sample, "--swing 180 --spare", "bookings/no-tugs.txt")

  // There's nobody to call.
  expect_report(sample, "--swing 180 --spare --calls", "bookings/no-tugs.txt")
}

test "a booking with a spare has orders for the loss of each tug" with scenarios {
  sample = SeaFinch {
    wind: Flow { from: 60, speed_kn: 30.0 },
    current: Flow { from: 20, speed_kn: 0.3 },
    pulls_t: [40, 55, 45, 60],
    attachments: [["Bow"], ["Stern"], ["Port shoulder"], ["Port quarter"]],
    front_area_m2: 850.0,
  }.job()

  expect_report(sample, "--gust 36 --swing 10 --spare", "bookings/spare.txt")
}

test "NOT COVERED has orders for each loss, and exits with 1 though the forecast is held"
    with scenarios {
  sample = SeaFinch {
    wind: Flow { from: 70, speed_kn: 29.0 },
    current: Flow { from: 20, speed_kn: 0.4 },
    pulls_t: [45, 25, 55],
    attachments: [["Bow", "Stern"], ["Port quarter", "Stern"], ["Port quarter"]],
    front_area_m2: 950.0,
    side_area_m2: 5000.0,
    stern_thruster_t: 6,
  }.job()

  expect_report(sample, "--spare", "bookings/no-spare.txt", exit_code: 1)
  expect_report(sample, "--spare --calls", "calls/losses.txt", exit_code: 1)
}

test "if every limit is a dash, a booking shows the usual placing and exits with 1" with scenarios {
  sample = SeaFinch {
    wind: Flow { from: 90, speed_kn: 45.0 },
    current: Flow { from: 270, speed_kn: 2.0 },
    pulls_t: [40, 35],
    front_area_m2: 850.0,
    side_area_m2: 5500.0,
    bow_thruster_t: 8,
  }.job()

  expect_report(sample, "--swing 0", "bookings/all-dashes.txt", exit_code: 1)
}

test "a booking's NOT HELD points to a placing that holds her, but not after a loss"
    with scenarios {
  hint = "Another placing holds her in this wind. To see it, leave out --gust, --swing and --spare."
  with_tool(() => {
    result = run_command("job.json --wind 40 --spare --step 360")
    expect result.exit_code == 1 and result.stdout.count(hint) == 1
    expect read_booking(result.stdout).all_tugs.verdict
      .ends_with("These orders come closest.\n{hint}")
  })

  sample = SeaFinch {
    wind: Flow { from: 50, speed_kn: 39.0 },
    current: Flow { from: 20, speed_kn: 0.3 },
    pulls_t: [29, 63],
    front_area_m2: 940.0,
    side_area_m2: 4900.0,
  }.job()

  expect_report(sample, "--swing 60", "bookings/another-placing.txt", exit_code: 1)
}

test "a booking doesn't point to a placing that needs a tug that --tug leaves out" with scenarios {
  sample = SeaFinch {
    wind: Flow { from: 100, speed_kn: 42.0 },
    current: Flow { from: 20, speed_kn: 0.3 },
    pulls_t: [40, 30, 60],
    towline_ratings_t: [35, 35, 45, 40],
  }.job()

  expect_report(
    sample,
    "--tug Atlas --tug Brage --gust 42",
    "bookings/no-other-placing.txt",
    exit_code: 1,
  )
}
