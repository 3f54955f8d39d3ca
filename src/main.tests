// These tests run the real main on a simulated machine.
import server/scenarios { CommandResult, run_command, start_command }

fn with_tool(scene: fn()) {
  scenarios.run(
    main,
    autostart: false,
    files: [("line", "#\n#\n#\n"), ("typo", "#\n#o\n"), ("empty", ""), ("v1", "a"), ("v2", "xyz")],
    scene,
  )
}

fn refusal(message: Str) -> CommandResult {
  CommandResult { exit_code: 2, stderr: "lotmix: {message}\n" }
}

test "one block reaches the end of a line of cars" with scenarios {
  expected = """
    Decoding times, in slots from each release
      version 1: 3 of 3 cars; first 1, median 4, 90% 7, last 7

    Transmissions
      transmitter: 1 mixtures, 0 useless (0 redundant, 0 unheard)
      cars: 2 mixtures, 0 useless (0 redundant, 0 unheard)
      mixtures sent before decoding: 0
      reports with no mixture: 24
      most from one car: 9
      cars at their battery limit: 0

    Stranded cars: 0

    """

  with_tool(() => {
    expect run_command("line v1 --front-rows 1 --range 1 --transmitter-loss 0 --car-loss 0")
      == CommandResult { stdout: expected }
  })
}

test "each option reaches the simulation" with scenarios {
  with_tool(() => {
    expect run_command("line v1 --budget 0").stdout.contains("never told: 1 (row 3, bay 1)")
    expect run_command("line v1 --car-loss 1").stdout.contains("out of reach: 1 (row 3, bay 1)")
    expect run_command("line v1 --range 0.5").stdout.contains("out of reach: 1 (row 3, bay 1)")
    expect run_command("line v1 --transmitter-loss 1").stdout.contains("Stranded cars: 3")
    expect run_command("line v1 v2").stdout.contains("version 1: 3 of 3")
    expect run_command("line v1 v2 --release-gap 0").stdout.contains("version 1: 0 of 3")
    expect run_command("line v1 --range 0 --announcements 3").stdout.contains("one car: 3\n")
    expect run_command("line v1 --format csv").stdout.starts_with("row,bay,")
    expect run_command("line v2 --block-size 1") != run_command("line v2")
    expect run_command("line v2 --block-size 1 --seed 2") != run_command("line v2 --block-size 1")
  })
}

test "the files, in their order, and the options' exact values are what's simulated"
    with scenarios {
  layout = "####\n".repeat(8)
  (first, second) = ("a".repeat(20), "b".repeat(200))
  settings = Settings {
    conditions: Conditions { front_rows: 3, transmitter_loss: 0.3, range: 1.5, car_loss: 0.4 },
    block_size: 5,
    budget: 70,
    announcements: 4,
    release_gap: 90,
    seed: 6,
  }

  parked = lot.parse(layout)
  outcome = network.run(parked, [copy first.bytes, copy second.bytes], settings)
  options = "--front-rows 3 --transmitter-loss 0.3 --range 1.5 --car-loss 0.4 --block-size 5"
    + " --budget 70 --announcements 4 --release-gap 90 --seed 6"
  format = each(report.Format.all)
  with_tool(() => {
    scenarios.write_file("lot", layout)
    scenarios.write_file("first", first)
    scenarios.write_file("second", second)
    expect run_command("lot first second {options} --format {format.name}")
      == CommandResult { stdout: report.render(format, outcome) }
  })
}

test "an option that's left out has its documented default" with scenarios {
  defaults = "--front-rows 2 --range 2.5 --transmitter-loss 0.1 --car-loss 0.2 --budget 500"
    + " --block-size 256 --announcements 8 --release-gap 1000 --seed 1 --format summary"
  with_tool(() => {
    // The first version is still on the air when the second is released, which outlasts a battery.
    scenarios.write_file("gate", "#\n#\n\n#\n")
    scenarios.write_file("large", "x".repeat(300_000))
    result = run_command("gate large large")
    expect result.stdout.contains("most from one car: 500\n")
    expect result == run_command("gate large large {defaults}")
  })
}

test "bad input is refused" with scenarios {
  with_tool(() => {
    expect run_command("nowhere v1") == refusal("\"nowhere\": no such file or folder")
    expect run_command("empty v1") == refusal("empty: the lot has no cars")
    expect run_command("line v1 empty") == refusal("empty: the update is empty")
    expect run_command("typo v1")
      == refusal("typo: row 2, bay 2: expected # for a car, or . or a space for an empty bay")
    expect run_command("line").exit_code == 2
    for option in ["car-loss=1.5", "car-loss=nan", "range=-1", "budget=-1", "block-size=0"] {
      expect run_command("line v1 --{option}").exit_code == 2
    }
  })
}

test "a reader that goes away, as head does, ends the tool quietly" with scenarios {
  with_tool(() => {
    process = start_command("line v1 --format csv")
    process.close_output()
    expect process.wait_for_exit(1m) == 141
  })
}

test "cars that miss every announcement are never told, though they have battery" with scenarios {
  with_tool(() => {
    scenarios.write_file("long", "#\n".repeat(30))
    scenarios.write_file("update", "x".repeat(2000))
    command = "long update --range 1 --car-loss 0.8 --seed 8"
    summary = run_command(command).stdout
    expect summary.contains("never told: 28 ") and summary.contains("battery limit: 0\n")
    expect run_command("{command} --announcements 40").stdout.ends_with("Stranded cars: 0\n")
  })
}

test "a request for a newer version doesn't leave cars asking for the older in vain"
    with scenarios {
  with_tool(() => {
    scenarios.write_file("long", "#\n".repeat(30))
    scenarios.write_file("update", "x".repeat(28_893))
    summary = run_command("long update v1 --range 1 --car-loss 0.6 --seed 11").stdout
    expect summary.contains("battery limit: 0\n")
  })
}
