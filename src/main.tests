// These tests run the real main on a simulated machine.
import server/scenarios { CommandResult, run_command }

const glasshouse: Str = embed "../greenhouses/glasshouse.json"
const pair: Str = embed "../test/data/pair.json"
const pair_report: Str = embed "../test/data/pair-4-rounds.txt"
const orphan_report: Str = embed "../test/data/orphan-8-rounds.txt"
const small_report: Str = embed "../test/data/small-12-rounds.txt"
const small_lossy_report: Str = embed "../test/data/small-lossy-12-rounds.txt"
const skip: Str = embed "../test/data/skip.json"
const skip_report: Str = embed "../test/data/skip-trace.txt"
const late: Str = embed "../test/data/late.json"
const late_report: Str = embed "../test/data/late.txt"
const valley: Str = embed "../test/data/valley.json"
const valley_report: Str = embed "../test/data/valley-8-rounds.txt"
const misled: Str = embed "../test/data/misled.json"
const put_off: Str = embed "../test/data/put-off.json"
const seasons = embed "../test/data/seasons/"

fn with_tool(scene: fn()) {
  lossy = pair
    .replace(": 5}", `: 5, "whisper_loss_percent": 20, "upload_loss_percent": 30}`)
    .replace("90000", `90000, "breaks_in_round": 25`)
  small = pair.replace("100000", "20000").replace("90000", "19000")
  scenarios.run(
    main,
    autostart: false,
    files: [
      ("glasshouse.json", glasshouse),
      ("pair.json", pair),
      ("empty.json", pair.replace("100000", "0").replace("90000", "0")),
      ("broken.json", pair.replace("90000", `90000, "breaks_in_round": 6`)),
      ("orphan.json", pair.replace("100000", `100000, "breaks_in_round": 6`)),
      ("lossy.json", lossy),
      ("small.json", small),
      ("small-lossy.json", small.replace(": 5}", `: 5, "whisper_loss_percent": 40}`)),
      ("skip.json", skip),
      ("late.json", late),
      ("valley.json", valley),
      ("misled.json", misled),
      ("put-off.json", put_off),
      ("bad.json", pair.replace("90000", "-1")),
    ],
    scene,
  )
}

// Returns the figures in the first row of the report that has this label.
fn figures(report: Str, label: Str) -> List<Text> {
  row = report.lines().first_where(line => line.trim().starts_with(label)) else panic("no such row")
  row.trim().trim_prefix(label).words().map(word => word.replace(",", ""))
}

// The figures in this report were worked out by hand.
test "two sensors for four rounds" with scenarios {
  with_tool(() => {
    expect run_command("pair.json --rounds 4") == CommandResult { stdout: pair_report }
  })
}

test "readings that haven't been uploaded yet are still waiting" with scenarios {
  with_tool(() => {
    report = run_command("pair.json --rounds 7").stdout
    expect figures(report, "reached the house") == ["8", "8", "1.00"]
    expect figures(report, "still waiting") == ["6", "6"]
  })
}

test "batteries that start empty give dashes, and no division by zero" with scenarios {
  with_tool(() => {
    report = run_command("empty.json").stdout
    expect figures(report, "first battery flat") == ["1", "1", "1.00"]
    expect figures(report, "reached the house") == ["0", "0", "-"]
    expect figures(report, "mean delay, in rounds") == ["-", "-"]
  })
}

test "a broken sensor counts neither as flat nor as unheard" with scenarios {
  with_tool(() => {
    report = run_command("broken.json --rounds 12").stdout
    expect figures(report, "first battery flat") == ["-", "-", "-"]
    expect figures(report, "mint")[..3] == ["broke", "in", "6"]

    // Mint was last heard in round 6, and basil goes on alone until it runs low in round 184.
    whole = run_command("broken.json").stdout
    expect figures(whole, "all sensors heard until") == ["184", "184", "1.00"]
  })
}

// Mint hasn't yet noticed that basil broke. It's fit, but may stand only if sensors take turns.
test "a run that's cut short has a dash for how long sensors were heard, if it could hear more"
    with scenarios {
  with_tool(() => {
    expect run_command("orphan.json --rounds 8 --trace") == CommandResult { stdout: orphan_report }
  })
}

test "the seed alone decides which messages are lost" with scenarios {
  with_tool(() => {
    first = run_command("glasshouse.json --rounds 50 --seed 7")
    expect first == run_command("glasshouse.json --rounds 50 --seed 7")
    expect first != run_command("glasshouse.json --rounds 50 --seed 8")
  })
}

// Until a collector first resigns or dies, the two policies ask the same of every sensor.
test "until the policies part, both runs lose the same messages and have the same breakdowns"
    with scenarios {
  seed = each(-3, 0, 1, 7, 1_000_000_007)
  with_tool(() => {
    output = run_command("lossy.json --rounds 30 --seed={seed}").stdout
    expect figures(output, "lost")[0] != "0" and figures(output, "mint")[0] == "broke"
    for label in ["arrived", "lost", "taken", "reached the house", "listening", "remaining"] {
      expect figures(output, label)[0] == figures(output, label)[1]
    }
  })
}

test "each column is the run of its policy, with the seed that was asked for" with scenarios {
  (option, seed) = each(("", 1), ("--seed 7", 7), ("--seed=-8", -8))
  with_tool(() => {
    described = greenhouse.parse(glasshouse)
    turns = outcome.run(described, :taking_turns, seed, 200, none, (_, _) => {})
    fixed = outcome.run(described, :fixed, seed, 200, none, (_, _) => {})
    expect turns.handovers > 0 and fixed.handovers == 0
    expect run_command("glasshouse.json --rounds 200 {option}").stdout
      == Comparison { greenhouse: described, turns, fixed }.report()
  })
}

test "bad input ends with 2, and says what's wrong" with scenarios {
  with_tool(() => {
    expect run_command("x")
      == CommandResult { exit_code: 2, stderr: "uplink: \"x\": no such file or folder\n" }
    expect run_command("bad.json") == CommandResult {
      exit_code: 2,
      stderr: "uplink: \"sensors[1].charge\": must be 0 to 1000000000000\n",
    }

    expect run_command("pair.json --rounds 0").exit_code == 2
  })
}

test "the trace tells each run's events before the same report" with scenarios {
  with_tool(() => {
    events = """
      Events, taking turns
        round 1: basil becomes a collector
        round 2: mint attaches to basil
        round 41: basil wants to resign: a neighbor has much more charge
        round 41: mint takes the job from basil
        round 41: basil hands over to mint, with 2 unsent readings
        round 42: basil attaches to mint

      Events, fixed collectors
        round 1: basil becomes a collector
        round 2: mint attaches to basil
      """
    report = run_command("pair.json --rounds 50").stdout
    expect run_command("pair.json --rounds 50 --trace").stdout == "{events}\n\n{report}"
  })
}

test "the trace says when a sensor takes the job, even if its acceptance is lost" with scenarios {
  with_tool(() => {
    expect run_command("small.json --rounds 12 --trace") == CommandResult { stdout: small_report }
    expect run_command("small-lossy.json --seed 7 --rounds 12 --trace")
      == CommandResult { stdout: small_lossy_report }
  })
}

// Taking turns, mint skips round 15 to keep its reserve, so its 17th reading is from round 18.
test "a reading that's taken after a skipped one carries its true round" with scenarios {
  with_tool(() => {
    expect run_command("skip.json --trace") == CommandResult { stdout: skip_report }
  })
}

// Sage is too weak to collect, and hears only mint, whose turn comes late.
test "a sensor that was long unheard passes its readings on when a collector comes within reach"
    with scenarios {
  with_tool(() => {
    expect run_command("late.json") == CommandResult { stdout: late_report }
  })
}

// D's richer neighbors, c and e, search in alternate rounds, and neither keeps the job for a round.
test "a sensor stands once each neighbor that it waited for has had its turn" with scenarios {
  with_tool(() => {
    expect run_command("valley.json --rounds 8 --trace") == CommandResult { stdout: valley_report }
  })
}

// Every six rounds, a and c both stand and both resign. A hears nothing as it resigns, so it then
// reports to c, which has left the job.
test "a sensor is heard though it keeps missing that a neighbor has resigned" with scenarios {
  with_tool(() => {
    report = run_command("misled.json --rounds 300").stdout
    expect figures(report, "a  ")[2].to_int() is some(heard_until) and heard_until >= 290
  })
}

// B hears only c, whose beacon keeps it from standing. C then offers the job in vain in every
// round, so it's always resigning as far as b knows when it's time to report.
test "a sensor is heard though its only neighbor is always trying to resign" with scenarios {
  with_tool(() => {
    report = run_command("put-off.json --rounds 100").stdout
    expect figures(report, "b  ")[2].to_int() is some(heard_until) and heard_until >= 90
  })
}

// Basil's last upload is in round 180. Mint goes on taking readings that nobody collects.
test "with fixed collectors, the house hears nothing after the report of no successor"
    with scenarios {
  with_tool(() => {
    output = run_command("pair.json --trace").stdout
    expect output.contains("""
        round 180: basil wants to resign: it's running low
        round 180: basil reports that it has no successor, with 0 unsent readings
        round 190: basil goes flat
        round 4473: mint goes flat
      """)
    expect figures(output, "all sensors heard until")[1] == "180"
    expect figures(output, "first battery flat")[1] == "190"
    expect figures(output, "stranded in dead sensors")[1] == "{(189 - 180) + (4472 - 180)}"
    expect figures(output, "reports of no successor") == ["1", "1"]
  })
}

// Runs one of the greenhouses in test/data/seasons, and compares the output with the file beside
// it.
fn expect_season(name: Str, options: Str) {
  scenarios.run(
    main,
    autostart: false,
    files: [("season.json", season_file("{name}.json"))],
    () => {
      expect run_command("season.json {options} --trace")
        == CommandResult { stdout: season_file("{name}.txt") }
    },
  )
}

fn season_file(name: Str) -> Text {
  (_, bytes) = seasons.first_where(file => file.0 == name) else panic("no such file")
  bytes.utf8_lossy()
}

test "a battery is changed when it's below the percent, and not when it's just at it"
    with scenarios {
  expect_season("apart", "--rounds 18 --visit-every 6 --change-below 75")
}

test "flat sensors run again after a visit, and their waiting readings get through" with scenarios {
  expect_season("revived", "--rounds 40 --visit-every 30")
}

test "a sensor that breaks while it's flat gets no new battery" with scenarios {
  expect_season("breaks-flat", "--rounds 45 --visit-every 35")
}

test "a report of no successor brings a new battery, whatever the percent" with scenarios {
  expect_season("reported", "--rounds 24 --visit-every 14 --change-below 0")
}

test "a fixed collector's member is heard again after each visit" with scenarios {
  expect_season("repeats", "--rounds 160 --visit-every 40")
}

test "after its first change, a battery is low by the spare's size" with scenarios {
  expect_season("larger-spare", "--rounds 22 --visit-every 2 --change-below 50 --spare-charge 2000")
}

test "both runs get spares that are smaller than the file's charges" with scenarios {
  expect_season("smaller-spare", "--rounds 100 --visit-every 40 --spare-charge 800")
}

test "a sensor that starts with no charge gets the largest spare" with scenarios {
  expect_season("largest-spare", "--rounds 12 --visit-every 8 --spare-charge 1000000000000")
}

test "the smallest spare goes to the member, and the collector keeps its battery" with scenarios {
  with_tool(() => {
    output = run_command(
      "pair.json --rounds 4 --visit-every 2 --change-below 100 --spare-charge 1 --trace"
    ).stdout
    expect output.count("round 2: mint gets a new battery") == 2
    expect figures(output, "batteries changed") == ["1", "1", "1.00"]
    expect figures(output, "new batteries") == ["1", "1"]
  })
}

test "the trace and the report say when a spare is too small" with scenarios {
  expect_season("too-small", "--rounds 24 --visit-every 5 --change-below 100 --spare-charge 40")
}

test "the help lists the spares' option" with scenarios {
  with_tool(() => {
    expect run_command("--help").stdout.contains("--spare-charge N")
  })
}

test "a season's options are refused without the ones that they need, or out of range"
    with scenarios {
  (options, complaint) = each(
    ("--visit-every 10", "--visit-every needs --rounds"),
    ("--visit-every 10 --change-below 50", "--visit-every needs --rounds"),
    ("--rounds 40 --change-below 50", "--change-below needs --visit-every"),
    ("--rounds 40 --change-below 25", "--change-below needs --visit-every"),
    ("--rounds 40 --visit-every 0", "--visit-every"),
    ("--rounds 40 --visit-every 10 --change-below 101", "--change-below"),
    ("--rounds 40 --visit-every 10 --change-below=-1", "--change-below"),
    ("--rounds 40 --visit-every 10 --change-below 2.5", "--change-below"),
    ("--rounds 40 --spare-charge 800", "--spare-charge needs --visit-every"),
    ("--spare-charge 800", "--spare-charge needs --visit-every"),
    ("--rounds 40 --visit-every 10 --spare-charge 0", "--spare-charge"),
    ("--rounds 40 --visit-every 10 --spare-charge 1000000000001", "--spare-charge"),
    ("--rounds 40 --visit-every 10 --spare-charge -1", "--spare-charge"),
    ("--rounds 40 --visit-every 10 --spare-charge 2.5", "--spare-charge"),
    ("--rounds 40 --visit-every 10 --spare-charge 99999999999999999999", "--spare-charge"),
  )
  with_tool(() => {
    result = run_command("pair.json {options}")
    expect (result.exit_code, result.stdout) == (2, "") and result.stderr.contains(complaint)
  })
}
