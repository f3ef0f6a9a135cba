// These tests run the real main on a simulated machine.
import server/scenarios { CommandResult, run_command, start_command }
import ./samples { example_text }

const example_report: Str = embed "../examples/container-ship.txt"

fn with_tool(scene: fn()) {
  scenarios.run(main, autostart: false, files: [("job.json", example_text)], scene)
}

test "the example's report, from a file or from standard input" with scenarios {
  with_tool(() => {
    expect run_command("job.json") == CommandResult { stdout: example_report }
    expect run_command("-", input: example_text) == CommandResult { stdout: example_report }
  })
}

test "input that's missing or wrong exits with 2" with scenarios {
  with_tool(() => {
    expect run_command("x")
      == CommandResult { exit_code: 2, stderr: "tugs: \"x\": no such file or folder\n" }
    expect run_command("-", input: example_text.replace("Brage", "Atlas"))
      == CommandResult { exit_code: 2, stderr: "tugs: two tugs are named Atlas\n" }
    scenarios.write_file("latin.json", [0xff])
    expect run_command("latin.json")
      == CommandResult { exit_code: 2, stderr: "tugs: the job isn't UTF-8 text\n" }
    expect run_command("").exit_code == 2
  })
}

test "an empty list of attachments is refused, even if --tug leaves that tug out" with scenarios {
  benched = example_text.replace(`"pull_t": 70`, `"pull_t": 70, "attachments": []`)
  stderr = "tugs: Atlas: attachments is empty: list a station, or leave the field out\n"
  with_tool(() => {
    expect run_command(each("-", "- --tug Brage --tug Castor"), input: benched)
      == CommandResult { exit_code: 2, stderr }
  })
}

test "a reader that goes away ends the tool with 141" with scenarios {
  with_tool(() => {
    process = start_command("job.json")
    process.close_output()
    expect process.wait_for_exit(1m) == 141
  })
}

test "weather that can't be held exits with 1" with scenarios {
  with_tool(() => {
    result = run_command("-", input: example_text.replace(`"speed_kn": 28`, `"speed_kn": 60`))
    expect result.exit_code == 1 and result.stdout.contains("NOT HELD. Left unbalanced: ")
  })
}

test "the options stand in for the file's wind" with scenarios {
  changed = example_text.replace(`"from": 70, "speed_kn": 28`, `"from": 250, "speed_kn": 12.5`)
  with_tool(() => {
    expect run_command("job.json --wind 12.5 --from 250") == run_command("-", input: changed)
    expect run_command(
      "job.json {each("--wind 201", "--wind nan", "--from -1", "--step 0")}"
    ).exit_code == 2
  })
}

test "--tug plans for the tugs that are named" with scenarios {
  with_tool(() => {
    printed = run_command("job.json --tug Brage --tug Atlas").stdout
    expect printed.contains("hardest-worked tug at 73%") and not printed.contains("Castor")
    expect run_command("job.json --tug Zeus")
      == CommandResult { exit_code: 2, stderr: "tugs: there's no tug Zeus\n" }
  })
}

test "a very light load is held, by the tugs that the report says to order" with scenarios {
  off_center = example_text
    .replace(`"speed_kn": 0.8`, `"speed_kn": 0`)
    .replace(`"x_m": -138`, `"x_m": -138, "y_m": 4`)
  with_tool(() => {
    result = run_command("- --wind 1 --from 0 --step 360", input: off_center)
    expect result.exit_code == 0
    expect result.stdout.contains("\nHELD, with the hardest-worked tug at 0% of its pull.\n")
    expect result.stdout.contains("\nOrder at least 1 tug. Order 2 to withstand this wind")
  })
}

test "HELD warns if only the wind holds her against the current, and NOT HELD doesn't"
    with scenarios {
  strong = example_text.replace(`"from": 20, "speed_kn": 0.8`, `"from": 270, "speed_kn": 2`)
  with_tool(() => {
    held = run_command("- --wind 45 --from 90 --step 360", input: strong)
    expect held.exit_code == 0
    expect held.stdout.split_text("\n\n").list()[2] == """
      HELD, with the hardest-worked tug at 11% of its pull.
      WARNING: with the tugs placed as below, she may be lost in a lull.
      """

    lost = run_command("- --wind 5 --from 90 --step 360", input: strong)
    expect lost.exit_code == 1 and not lost.stdout.contains("lull")
  })
}
