// These tests run the real main on a simulated machine.
import server/scenarios { CommandResult, run_command, start_command }

// With these options one row hears the transmitter, and a car hears only those right beside it.
const short_reach = "--front-rows 1 --range 1"

// With these no car's packet is lost, but a car that has decoded falls silent almost at once.
const one_announcement = "--front-rows 1 --range 1.5 --car-loss 0 --announcements 1"

// No test overwrites these files.
fn with_tool(scene: fn()) {
  scenarios.run(
    main,
    autostart: false,
    files: [("line", "#\n#\n#\n"), ("empty", ""), ("v1", "a"), ("v2", "b"), ("three_bytes", "xyz")],
    scene,
  )
}

// Runs the tool on that layout, with a file of those moves if there's one.
fn run_lot(layout: Str, arguments: Str, moves: Str? = none) -> CommandResult {
  scenarios.write_file("lot", layout)
  lines = moves else return run_command("lot {arguments}")
  scenarios.write_file("moves", lines)
  run_command("lot {arguments} --moves moves")
}

fn run_lossless(
  layout: Str,
  arguments: Str,
  moves: Str? = none,
  reach: Str = short_reach,
) -> CommandResult {
  run_lot(layout, "{arguments} {reach} --transmitter-loss 0 --car-loss 0", moves)
}

fn refusal(message: Str) -> CommandResult {
  CommandResult { exit_code: 2, stderr: "lotmix: {message}\n" }
}

// ---- Options and output ----

test "each option reaches the simulation" with scenarios {
  with_tool(() => {
    expect run_command("line v1 --budget 0").stdout.contains("never told: 1 (row 3, bay 1)")
    expect run_command("line v1 --car-loss 1").stdout.contains("out of reach: 1 (row 3, bay 1)")
    expect run_command("line v1 --range 0.5").stdout.contains("out of reach: 1 (row 3, bay 1)")
    expect run_command("line v1 --transmitter-loss 1").stdout.contains("Stranded cars: 3")
    expect run_command("line v1 three_bytes").stdout.contains("version 1: 3 of 3")
    expect run_command("line v1 three_bytes --release-gap 0").stdout.contains("version 1: 0 of 3")
    expect run_command("line v1 --range 0 --announcements 3").stdout.contains("one car: 3\n")
    expect run_command("line v1 --format csv").stdout.starts_with("row,bay,")
    expect run_command("line three_bytes --block-size 1") != run_command("line three_bytes")
    expect run_command("line three_bytes --block-size 1 --seed 2")
      != run_command("line three_bytes --block-size 1")
  })
}

test "the files, in their order, and the options' exact values are what's simulated"
    with scenarios {
  layout = "####\n".repeat(8)
  cost: MixtureCost? = each(none, 3)
  (first, second) = ("a".repeat(20), "b".repeat(200))
  settings = Settings {
    conditions: Conditions { front_rows: 3, transmitter_loss: 0.3, range: 1.5, car_loss: 0.4 },
    block_size: 5,
    budget: 70,
    mixture_cost: cost else 1,
    announcements: 4,
    release_gap: 90,
    seed: 6,
  }

  parked = lot.parse(layout)
  outcome = network.run(parked, [copy first.bytes, copy second.bytes], settings)
  options = "--front-rows 3 --transmitter-loss 0.3 --range 1.5 --car-loss 0.4 --block-size 5"
    + " --budget 70 --announcements 4 --release-gap 90 --seed 6"
    + if cost is some(given) { " --mixture-cost {given}" } else { "" }
  format = each(Format.all)
  extras = Extras { shows_spending: cost is not none }
  with_tool(() => {
    scenarios.write_file("first", first)
    scenarios.write_file("second", second)
    expect run_lot(layout, "first second {options} --format {format.name}")
      == CommandResult { stdout: output.render(format, outcome, extras) }
  })
}

test "an option that's left out has its documented default" with scenarios {
  defaults = "--front-rows 2 --range 2.5 --transmitter-loss 0.1 --car-loss 0.2 --budget 500"
    + " --block-size 256 --announcements 8 --release-gap 1000 --seed 1 --format summary"
  with_tool(() => {
    // The first version is still on the air when the second is released, which outlasts a battery.
    scenarios.write_file("gate", "#\n#\n\n#\n")
    scenarios.write_file("large", "x".repeat(300_000))
    result = run_command("gate large large")
    expect result.stdout.contains("most from one car: 500\n")
    expect result == run_command("gate large large {defaults}")
  })
}

test "a map shows each way to be stranded, in a layout with CR LF and ragged rows" with scenarios {
  expected = """
    55.7
    x.x
    xx
    x
    x
    x
    ?
    ?
    ?
    ?

    .!

    0 to 9: decoded, in steps of 1 slot   x: incomplete   ?: never told   !: out of reach

    Decoding times, in slots from each release
      version 1: 3 of 15 cars; first 6, median 6, 90% 8, last 8

    Transmissions
      transmitter: 8 mixtures, 1 useless (1 redundant, 0 unheard)
      cars: 23 mixtures, 11 useless (6 redundant, 5 unheard)
      mixtures sent before decoding: 11
      reports with no mixture: 31
      most from one car: 6
      cars at their battery limit: 9

    Stranded cars: 12
      incomplete: 7 (row 2, bay 1; row 2, bay 3; row 3, bay 1; row 3, bay 2; row 4, bay 1; ...)
      never told: 4 (row 7, bay 1; row 8, bay 1; row 9, bay 1; row 10, bay 1)
      out of reach: 1 (row 12, bay 2)

    """

  layout = "## #\r\n#.#\r\n##\r\n" + "#\r\n".repeat(7) + "\r\n #\r\n"
  options = "--front-rows 1 --range 1.5 --block-size 1 --budget 6 --car-loss 0.5 --seed 1"
  with_tool(() => {
    scenarios.write_file("update", "abcdef")
    expect run_lot(layout, "update {options} --format map") == CommandResult { stdout: expected }
  })
}

test "a reader that goes away, as head does, ends the tool quietly" with scenarios {
  with_tool(() => {
    process = start_command("line v1 --format csv")
    process.close_output()
    expect process.wait_for_exit(1m) == 141
  })
}

// ---- Input that's refused ----

test "bad input is refused" with scenarios {
  with_tool(() => {
    expect run_command("nowhere v1") == refusal("\"nowhere\": no such file or folder")
    expect run_command("empty v1") == refusal("empty: the lot has no cars")
    expect run_command("line v1 empty") == refusal("empty: the update is empty")
    expect run_lot("#\n", "v1 empty") == refusal("empty: the update is empty")
    expect run_lot(each("#\n#o\n", "##\n#o\n"), "v1")
      == refusal("lot: row 2, bay 2: expected # for a car, or . or a space for an empty bay")
    expect run_command("line").exit_code == 2
    for option in ["car-loss=1.5", "car-loss=nan", "range=-1", "budget=-1", "block-size=0"] {
      expect run_command("line v1 --{option}").exit_code == 2
    }
  })
}

test "a layout with no cars is refused, even if some would arrive" with scenarios {
  with_tool(() => {
    expect run_lossless(".", "v1", moves: "0 arrive 1 1") == refusal("lot: the lot has no cars")
  })
}

test "a bad file of moves is refused, by its name and its first bad line" with scenarios {
  moves = "5 move 1 1 2 1\n\n5 arrive 1 1\n9 move 1 2 2 1\n3 leave 1 1\n"
  with_tool(() => {
    expect run_lossless("##\n..\n", "v1", moves)
      == refusal("moves: line 4: row 2, bay 1 is occupied")
    expect run_lossless("##\n\n##\n", "v1", moves: "7 leave 3 2\n7 arrive 2 1\n")
      == refusal("moves: line 2: the layout doesn't draw row 2, bay 1")
    expect run_lossless("#.", "v1", moves: "7 leave 1 2")
      == refusal("moves: line 1: row 1, bay 2 is empty")
    expect run_lossless("#.", "v1", moves: "7 arrive 1 2\n6 leave 1 2")
      == refusal("moves: line 2: its slot is earlier than the one before")
    expect run_lossless("#.", "v1", moves: "7 park 1 2") == refusal(
      "moves: line 1: expected SLOT arrive|leave ROW BAY or SLOT move ROW BAY NEWROW NEWBAY,"
        + " with slots from 0 to 4294967295, and rows and bays from 1"
    )
    expect run_command("line v1 --moves nowhere") == refusal("\"nowhere\": no such file or folder")
  })
}

test "a mixture's cost is a whole number from 1 to a million" with scenarios {
  with_tool(() => {
    for value in ["0", "1000001", "-1", "1.5", "1e3", "five", "99999999999999999999"] {
      result = run_command("line v1 --mixture-cost {value}")
      expect result.exit_code == 2 and result.stdout == ""
      expect result.stderr.contains("--mixture-cost")
    }

    dearest = "v1 --mixture-cost 1000000 --budget 2000000 --announcements 1"
    expect run_lossless("#\n#\n", dearest).stdout.contains("most spent by one car: 1000001\n")
  })
}

// ---- How an update spreads ----

test "one block reaches the end of a line of cars" with scenarios {
  expected = """
    Decoding times, in slots from each release
      version 1: 3 of 3 cars; first 1, median 4, 90% 7, last 7

    Transmissions
      transmitter: 1 mixtures, 0 useless (0 redundant, 0 unheard)
      cars: 2 mixtures, 0 useless (0 redundant, 0 unheard)
      mixtures sent before decoding: 0
      reports with no mixture: 24
      most from one car: 9
      cars at their battery limit: 0

    Stranded cars: 0

    """

  with_tool(() => {
    expect run_lossless("#\n#\n#\n", "v1") == CommandResult { stdout: expected }
  })
}

test "an update of two pages crosses a lossy lot on a tight budget" with scenarios {
  expected = """
    row,bay,fate,slots,useful,redundant,unheard,reports
    1,1,decoded,137,39,4,1,1
    1,2,decoded,139,35,5,0,1
    2,1,decoded,194,39,1,0,0
    2,2,decoded,194,39,3,0,2
    3,1,decoded,247,36,5,0,0
    3,2,decoded,240,38,5,0,2
    4,1,decoded,293,38,11,0,1
    4,2,decoded,293,41,7,0,2
    5,1,decoded,347,5,29,0,12
    5,2,decoded,312,17,27,0,6

    """

  options = "--front-rows 1 --range 1.5 --block-size 1 --budget 50 --format csv"
  with_tool(() => {
    scenarios.write_file("update", "0123456789".repeat(7))
    expect run_lot("##\n".repeat(5), "update {options}") == CommandResult { stdout: expected }
  })
}

test "one car in front updates more cars than it can remember, at a long range" with scenarios {
  expected = """
    Decoding times, in slots from each release
      version 1: 81 of 81 cars; first 48, median 2803, 90% 2804, last 2806

    Transmissions
      transmitter: 48 mixtures, 8 useless (2 redundant, 6 unheard)
      cars: 2318 mixtures, 2181 useless (2181 redundant, 0 unheard)
      mixtures sent before decoding: 2181
      reports with no mixture: 1124
      most from one car: 58
      cars at their battery limit: 0

    Stranded cars: 0

    """

  layout = "#\n" + "{"#".repeat(20)}\n".repeat(4)
  with_tool(() => {
    scenarios.write_file("update", "0123456789".repeat(4))
    expect run_lot(layout, "update --block-size 1 --front-rows 1 --range 100")
      == CommandResult { stdout: expected }
  })
}

test "cars that miss every announcement are never told, though they have battery" with scenarios {
  with_tool(() => {
    scenarios.write_file("long", "#\n".repeat(30))
    scenarios.write_file("update", "x".repeat(2000))
    command = "long update --range 1 --car-loss 0.8 --seed 8"
    summary = run_command(command).stdout
    expect summary.contains("never told: 28 ") and summary.contains("battery limit: 0\n")
    expect run_command("{command} --announcements 40").stdout.ends_with("Stranded cars: 0\n")
  })
}

test "a request for a newer version doesn't leave cars asking for the older in vain"
    with scenarios {
  with_tool(() => {
    scenarios.write_file("long", "#\n".repeat(30))
    scenarios.write_file("update", "x".repeat(28_893))
    summary = run_command("long update v1 --range 1 --car-loss 0.6 --seed 11").stdout
    expect summary.contains("battery limit: 0\n")
  })
}

test "a version's line counts the cars that have since dropped it" with scenarios {
  expected = """
    Decoding times, in slots from each release
      version 1: 3 of 3 cars; first 1, median 36, 90% 103, last 103
      version 2: 1 of 3 cars; first 45, median 45, 90% 45, last 45

    Transmissions
      transmitter: 46 mixtures, 5 useless (2 redundant, 3 unheard)
      cars: 45 mixtures, 11 useless (3 redundant, 8 unheard)
      mixtures sent before decoding: 39
      reports with no mixture: 45
      most from one car: 30
      cars at their battery limit: 3

    Stranded cars: 2
      incomplete: 2 (row 2, bay 1; row 3, bay 1)

    """

  options = "{short_reach} --block-size 1 --budget 30 --release-gap 300"
  with_tool(() => {
    scenarios.write_file("update", "0123456789".repeat(4))
    expect run_command("line v1 update {options}") == CommandResult { stdout: expected }
  })
}

test "a decoded car speaks once more if it's sent a mixture that was meant for it" with scenarios {
  expected = """
    row,bay,fate,slots,useful,redundant,unheard,reports,arrived,left
    1,1,decoded,1,0,1,0,1,,
    1,2,decoded,1,0,0,0,3,5000,

    """

  options = "--transmitter-loss 0 --car-loss 0.5 --announcements 1 --seed 29 --format csv"
  with_tool(() => {
    expect run_lot("#.\n", "v1 {options}", moves: "5000 arrive 1 2\n")
      == CommandResult { stdout: expected }
  })
}

// ---- Cars that arrive, move and leave ----

test "an updated car that's parked beside a stranded one updates it" with scenarios {
  moves = "1000 move 1 1 4 2\n"
  expected = """
    ..
    ..
    ..
    90

    0 to 9: decoded, in steps of 101 slots   x: incomplete   ?: never told   !: out of reach

    Decoding times, in slots from each release or arrival
      version 1: 2 of 2 cars; first 1, median 1, 90% 1003, last 1003

    Transmissions
      transmitter: 1 mixtures, 0 useless (0 redundant, 0 unheard)
      cars: 1 mixtures, 0 useless (0 redundant, 0 unheard)
      mixtures sent before decoding: 0
      reports with no mixture: 6
      most from one car: 4
      cars at their battery limit: 0

    Stranded cars: 0

    """

  with_tool(() => {
    expect run_lossless("#.\n..\n..\n#.\n", "v1 --announcements 2 --format map", moves)
      == CommandResult { stdout: expected }
  })
}

test "an arrival announces that it has no version, and is timed from its arrival" with scenarios {
  moves = "1000 arrive 2 1\n\n1000 arrive 3 3\n"
  expected = """
    row,bay,fate,slots,useful,redundant,unheard,reports,arrived,left
    1,1,decoded,1,1,0,0,3,,
    2,1,decoded,2,0,0,0,4,1000,
    3,3,out of reach,,0,0,0,3,1000,

    """

  with_tool(() => {
    expect run_lossless("#..\n...\n...\n", "v1 --announcements 3 --format csv", moves)
      == CommandResult { stdout: expected }
  })
}

test "a car that leaves is decoded or has left early, and the transmitter resumes for an arrival"
    with scenarios {
  moves = "0 leave 1 1\n1 leave 1 3\n500 arrive 1 1\n"
  expected = """
    row,bay,fate,slots,useful,redundant,unheard,reports,arrived,left
    1,1,left early,,0,0,0,0,,0
    1,3,decoded,1,0,0,0,0,,1
    1,1,decoded,1,0,0,0,3,500,

    """

  with_tool(() => {
    expect run_lossless("#.#\n", "v1 --announcements 2 --format csv", moves)
      == CommandResult { stdout: expected }
  })
}

test "a car that's moved with a flat battery tells nobody" with scenarios {
  moves = "1000 move 1 1 4 2\n"
  expected = """
    Decoding times, in slots from each release or arrival
      version 1: 2 of 3 cars; first 1, median 1, 90% 1, last 1

    Transmissions
      transmitter: 1 mixtures, 0 useless (0 redundant, 0 unheard)
      cars: 0 mixtures, 0 useless (0 redundant, 0 unheard)
      mixtures sent before decoding: 0
      reports with no mixture: 4
      most from one car: 2
      cars at their battery limit: 2

    Stranded cars: 1
      never told: 1 (row 4, bay 1)

    """

  with_tool(() => {
    expect run_lossless("#.#\n...\n...\n#..\n", "v1 --budget 2 --announcements 2", moves)
      == CommandResult { stdout: expected }
  })
}

test "a car that was away for a release gets it when it's moved back" with scenarios {
  moves = "500 move 1 3 4 3\n500 leave 1 5\n2000 move 4 3 2 1\n"
  expected = """
    Decoding times, in slots from each release or arrival
      version 1: 3 of 3 cars; first 1, median 1, 90% 1, last 1
      version 2: 2 of 3 cars; first 1, median 1, 90% 1002, last 1002

    Transmissions
      transmitter: 2 mixtures, 0 useless (0 redundant, 0 unheard)
      cars: 1 mixtures, 0 useless (0 redundant, 0 unheard)
      mixtures sent before decoding: 0
      reports with no mixture: 13
      most from one car: 7
      cars at their battery limit: 0

    Stranded cars: 1
      left early: 1 (row 1, bay 5)

    """

  with_tool(() => {
    expect run_lossless("#.#.#\n.....\n.....\n.....\n", "v1 v2 --announcements 2", moves)
      == CommandResult { stdout: expected }
  })
}

test "a car that's moved while a neighbor is answering it is still updated" with scenarios {
  moves = "5000 arrive 2 1\n5001 move 2 1 2 4\n"
  with_tool(() => {
    for seed in 1..=100 {
      summary = run_lot(".##.\n....\n", "v1 {one_announcement} --seed {seed}", moves).stdout
      expect summary.ends_with("Stranded cars: 0\n")
    }
  })
}

test "a car that missed its answer by moving is told by a report 32 slots later" with scenarios {
  expected = """
    row,bay,fate,slots,useful,redundant,unheard,reports,arrived,left
    1,2,decoded,1,0,1,0,1,,
    1,3,decoded,1,1,0,0,2,,
    2,4,decoded,36,0,0,0,4,5000,

    """

  moves = "5000 arrive 2 1\n5001 move 2 1 2 4\n"
  with_tool(() => {
    expect run_lot(".##.\n....\n", "v1 {one_announcement} --seed 4 --format csv", moves)
      == CommandResult { stdout: expected }
  })
}

test "a moved car that's answered in time is owed no report" with scenarios {
  expected = """
    row,bay,fate,slots,useful,redundant,unheard,reports,arrived,left
    1,1,decoded,1,1,0,0,1,,
    1,2,decoded,1,0,0,0,1,,
    2,1,decoded,5002,0,0,0,2,,

    """

  moves = "5000 move 4 1 2 1\n"
  with_tool(() => {
    expect run_lot("##\n..\n\n#.\n", "v1 {one_announcement} --format csv", moves)
      == CommandResult { stdout: expected }
  })
}

test "a car with an older version that's moved in the same way is updated too" with scenarios {
  layout = "###.\n....\n\n.\n"
  moves = "500 move 1 1 4 1\n5000 move 4 1 2 1\n5001 move 2 1 2 4\n"
  with_tool(() => {
    for seed in 1..=100 {
      summary = run_lot(layout, "v1 three_bytes {one_announcement} --seed {seed}", moves).stdout
      expect summary.contains("version 1: 3 of 3") and summary.ends_with("Stranded cars: 0\n")
    }
  })
}

test "the map shows the lot as it ends, and the summary counts every car" with scenarios {
  moves = "100 arrive 2 1\n200 move 2 1 3 2\n300 leave 1 1\n400 arrive 2 2\n1500 arrive 1 1\n"
  expected = """
    0.
    .!
    .!

    0 to 9: decoded, in steps of 1 slot   x: incomplete   ?: never told   !: out of reach

    Decoding times, in slots from each release or arrival
      version 1: 3 of 4 cars; first 1, median 2, 90% 2, last 2
      version 2: 1 of 4 cars; first 1, median 1, 90% 1, last 1

    Transmissions
      transmitter: 2 mixtures, 0 useless (0 redundant, 0 unheard)
      cars: 2 mixtures, 0 useless (0 redundant, 0 unheard)
      mixtures sent before decoding: 0
      reports with no mixture: 8
      most from one car: 4
      cars at their battery limit: 0

    Stranded cars: 3
      out of reach: 2 (row 3, bay 2; row 2, bay 2)
      left early: 1 (row 1, bay 1)

    """

  with_tool(() => {
    expect run_lossless("#.\n..\n..\n", "v1 v2 --announcements 1 --format map", moves)
      == CommandResult { stdout: expected }
  })
}

test "a lot may end empty, and the map's steps still count the cars that have left" with scenarios {
  moves = "99 move 3 1 1 2\n200 leave 1 2\n200 leave 1 1"
  with_tool(() => {
    expect run_lossless("#.\n..\n#.", "v1 --format map", moves).stdout
      .starts_with("..\n..\n..\n\n0 to 9: decoded, in steps of 10 slots ")
  })
}

test "an empty file of moves changes only the heading and the columns" with scenarios {
  with_tool(() => {
    expect run_command("line v1 --moves empty").stdout
      == run_command("line v1").stdout.replace("each release", "each release or arrival")
    expect run_lossless("#", "v1 --format csv", moves: "").stdout
      == "row,bay,fate,slots,useful,redundant,unheard,reports,arrived,left\n"
        + "1,1,decoded,1,0,0,0,8,,\n"
  })
}

// ---- The budget, and what a mixture costs ----

test "a mixture's cost is in what a car spent, and not in the counts of packets" with scenarios {
  expected = """
    Decoding times, in slots from each release
      version 1: 2 of 2 cars; first 1, median 1, 90% 4, last 4

    Transmissions
      transmitter: 1 mixtures, 0 useless (0 redundant, 0 unheard)
      cars: 1 mixtures, 0 useless (0 redundant, 0 unheard)
      mixtures sent before decoding: 0
      reports with no mixture: 4
      most from one car: 3
      most spent by one car: 6
      cars at their battery limit: 0

    Stranded cars: 0

    """

  with_tool(() => {
    expect run_lossless("#\n#\n", "v1 --announcements 2 --mixture-cost 5")
      == CommandResult { stdout: expected }
  })
}

test "a cost of 1 shows what was spent too, also under a map" with scenarios {
  expected = """
    0
    3

    !

    0 to 9: decoded, in steps of 1 slot   x: incomplete   ?: never told   !: out of reach

    Decoding times, in slots from each release
      version 1: 2 of 3 cars; first 1, median 1, 90% 4, last 4

    Transmissions
      transmitter: 1 mixtures, 0 useless (0 redundant, 0 unheard)
      cars: 1 mixtures, 0 useless (0 redundant, 0 unheard)
      mixtures sent before decoding: 0
      reports with no mixture: 3
      most from one car: 2
      most spent by one car: 2
      cars at their battery limit: 0

    Stranded cars: 1
      out of reach: 1 (row 4, bay 1)

    """

  with_tool(() => {
    expect run_lossless("#\n#\n\n#\n", "v1 --announcements 1 --mixture-cost 1 --format map")
      == CommandResult { stdout: expected }
  })
}

test "the CSV says what each car spent on all versions" with scenarios {
  expected = """
    row,bay,fate,slots,useful,redundant,unheard,reports,spent
    1,1,decoded,1,2,0,0,2,82
    2,1,decoded,4,0,0,0,4,4

    """

  with_tool(() => {
    expect run_lossless("#\n#\n", "v1 v2 --announcements 1 --mixture-cost 40 --format csv")
      == CommandResult { stdout: expected }
  })
}

test "a mixture that nobody hears is paid for, and `spent` is the last column" with scenarios {
  expected = """
    row,bay,fate,slots,useful,redundant,unheard,reports,arrived,left,spent
    1,1,decoded,1,0,0,1,1,,,8
    2,1,left early,,0,0,0,1,,3,1

    """

  moves = "3 leave 2 1\n"
  with_tool(() => {
    expect run_lossless("#\n#\n", "v1 --announcements 2 --mixture-cost 7 --format csv", moves)
      == CommandResult { stdout: expected }
  })
}

test "a car that has spent its budget on a mixture has nothing for an arrival" with scenarios {
  expected = """
    row,bay,fate,slots,useful,redundant,unheard,reports,arrived,left,spent
    1,1,decoded,1,1,0,0,1,,,12
    2,1,decoded,4,0,0,0,3,,500,3
    2,1,never told,,0,0,0,2,600,,2

    """

  moves = "500 leave 2 1\n600 arrive 2 1\n"
  with_tool(() => {
    expect run_lossless(
      "#\n#\n",
      "v1 --announcements 2 --budget 12 --mixture-cost 11 --format csv",
      moves,
    ) == CommandResult { stdout: expected }
  })
}

test "a car may spend the last of its budget on a mixture" with scenarios {
  expected = """
    Decoding times, in slots from each release
      version 1: 2 of 2 cars; first 1, median 1, 90% 4, last 4

    Transmissions
      transmitter: 1 mixtures, 0 useless (0 redundant, 0 unheard)
      cars: 1 mixtures, 0 useless (0 redundant, 0 unheard)
      mixtures sent before decoding: 0
      reports with no mixture: 7
      most from one car: 6
      most spent by one car: 6
      cars at their battery limit: 2

    Stranded cars: 0

    """

  with_tool(() => {
    expect run_lossless("#\n#\n", "v1 --budget 6 --mixture-cost 5")
      == CommandResult { stdout: expected }
  })
}

test "a car with too little left for a mixture isn't at its battery limit" with scenarios {
  expected = """
    Decoding times, in slots from each release
      version 1: 1 of 2 cars; first 1, median 1, 90% 1, last 1

    Transmissions
      transmitter: 1 mixtures, 0 useless (0 redundant, 0 unheard)
      cars: 0 mixtures, 0 useless (0 redundant, 0 unheard)
      mixtures sent before decoding: 0
      reports with no mixture: 12
      most from one car: 10
      most spent by one car: 10
      cars at their battery limit: 1

    Stranded cars: 1
      incomplete: 1 (row 2, bay 1)

    """

  with_tool(() => {
    expect run_lossless("#\n#\n", "v1 --announcements 2 --budget 10 --mixture-cost 10")
      == CommandResult { stdout: expected }
  })
}

// ---- Lots that stall ----

test "a stranded car ends flat with every request counted, whatever its budget" with scenarios {
  expected = """
    Decoding times, in slots from each release or arrival
      version 1: 1 of 3 cars; first 1, median 1, 90% 1, last 1

    Transmissions
      transmitter: 1 mixtures, 0 useless (0 redundant, 0 unheard)
      cars: 0 mixtures, 0 useless (0 redundant, 0 unheard)
      mixtures sent before decoding: 0
      reports with no mixture: 1000000000001
      most from one car: 1000000000000
      most spent by one car: 1000000000000
      cars at their battery limit: 1

    Stranded cars: 2
      incomplete: 2 (row 2, bay 1; row 3, bay 1)

    """

  moves = "2 leave 1 1\n"
  with_tool(() => {
    expect run_lossless(
      "#\n#\n#\n",
      "v1 --announcements 1 --mixture-cost 1 --budget 1000000000000",
      moves,
    ) == CommandResult { stdout: expected }
  })
}

test "a lot that has stalled is rescued by a later arrival" with scenarios {
  expected = """
    row,bay,fate,slots,useful,redundant,unheard,reports,arrived,left
    1,1,decoded,1,0,0,0,1,,2
    2,1,decoded,100324,1,0,0,201,,
    3,1,decoded,100327,0,0,0,2,,
    1,1,decoded,1,1,0,0,2,100000,

    """

  moves = "2 leave 1 1\n100000 arrive 1 1\n"
  with_tool(() => {
    expect run_lossless("#\n#\n#\n", "v1 --announcements 1 --format csv", moves)
      == CommandResult { stdout: expected }
  })
}

test "a car may still be told, long after the last mixture" with scenarios {
  expected = """
    row,bay,fate,slots,useful,redundant,unheard,reports,spent
    1,1,decoded,1,0,0,0,400,400
    2,1,incomplete,,0,0,0,500,500
    3,1,incomplete,,0,0,0,0,0

    """

  options = "{short_reach} --transmitter-loss 0 --car-loss 0.995 --announcements 400"
    + " --mixture-cost 1000 --format csv --seed 3"
  with_tool(() => {
    expect run_command("line v1 {options}") == CommandResult { stdout: expected }
  })
}

test "a total that's too large to count is refused, and any other is exact" with scenarios {
  // The car in front announces and leaves, so the whole second row asks in vain.
  (moves, reach) = ("2 leave 1 1\n", "--front-rows 1 --range 999")
  arguments = "v1 --budget 72057594037927936"
  (fits, overflows) = ("#\n" + "#".repeat(127), "#\n" + "#".repeat(128))
  with_tool(() => {
    summary = run_lossless(fits, arguments, moves, reach).stdout
    expect summary.contains("no mixture: {127 * (1 << 56) + 1}\n")

    expect run_lossless(overflows, "{arguments} --format {each("summary", "map")}", moves, reach)
      == refusal("the cars sent too many reports to count, so try a smaller --budget")
    csv = run_lossless(overflows, "{arguments} --format csv", moves, reach).stdout
    expect csv.count(",72057594037927936,") == 128
  })
}
