// These tests run the real main on a simulated machine.
import server/scenarios { CommandResult, run_command }
import ./samples { cells, test_file }

// Runs the program on a file that holds this greenhouse.
fn uplink(greenhouse: Str, options: Str = "") -> CommandResult {
  var result = CommandResult {}
  scenarios.run(main, autostart: false, files: [("greenhouse.json", greenhouse)], () => {
    result = run_command("greenhouse.json {options}")
  })

  result
}

// Returns the result of a run that succeeds, and prints just what's in this file.
fn printing(name: Str) -> CommandResult { CommandResult { stdout: test_file(name) } }

// Returns two sensors that hear each other and lose nothing. Basil has 100000, and mint 90000.
fn pair() -> Text { test_file("pair.json") }

// Runs one of the greenhouses in test/data/seasons, and compares the output with the file beside
// it.
fn expect_season(name: Str, options: Str) {
  expect uplink(test_file("seasons/{name}.json"), "{options} --trace")
    == printing("seasons/{name}.txt")
}

// The report

// The figures in this report were worked out by hand.
test "two sensors for four rounds" with scenarios {
  expect uplink(pair(), "--rounds 4") == printing("pair-4-rounds.txt")
}

test "readings that haven't been uploaded yet are still waiting" with scenarios {
  report = uplink(pair(), "--rounds 7").stdout
  expect cells(report, "reached the house") == ["8", "8", "1.00"]
  expect cells(report, "still waiting") == ["6", "6"]
}

test "batteries that start empty give dashes, and no division by zero" with scenarios {
  report = uplink(pair().replace("100000", "0").replace("90000", "0")).stdout
  expect cells(report, "first battery flat") == ["1", "1", "1.00"]
  expect cells(report, "reached the house") == ["0", "0", "-"]
  expect cells(report, "mean delay, in rounds") == ["-", "-"]
}

test "a broken sensor counts neither as flat nor as unheard" with scenarios {
  mint_breaks = pair().replace("90000", `90000, "breaks_in_round": 6`)
  report = uplink(mint_breaks, "--rounds 12").stdout
  expect cells(report, "first battery flat") == ["-", "-", "-"]
  expect cells(report, "mint")[..3] == ["broke", "in", "6"]

  // Mint was last heard in round 6, and basil goes on alone until it runs low in round 184.
  expect cells(uplink(mint_breaks).stdout, "all sensors heard until") == ["184", "184", "1.00"]
}

// Mint hasn't yet noticed that basil broke. It's fit, but may stand only if sensors take turns.
test "a run that's cut short has a dash for how long sensors were heard, if it could hear more"
    with scenarios {
  basil_breaks = pair().replace("100000", `100000, "breaks_in_round": 6`)
  expect uplink(basil_breaks, "--rounds 8 --trace") == printing("orphan-8-rounds.txt")
}

// Basil's last upload is in round 180. Mint goes on taking readings that nobody collects.
test "with fixed collectors, the house hears nothing after the report of no successor"
    with scenarios {
  output = uplink(pair(), "--trace").stdout
  expect output.contains("""
      round 180: basil wants to resign: it's running low
      round 180: basil reports that it has no successor, with 0 unsent readings
      round 190: basil goes flat
      round 4473: mint goes flat
    """)
  expect cells(output, "all sensors heard until")[1] == "180"
  expect cells(output, "first battery flat")[1] == "190"
  expect cells(output, "stranded in dead sensors")[1] == "{(189 - 180) + (4472 - 180)}"
  expect cells(output, "reports of no successor") == ["1", "1"]
}

// A fair comparison

test "the seed alone decides which messages are lost" with scenarios {
  glasshouse = test_file("glasshouse.json")
  first = uplink(glasshouse, "--rounds 50 --seed 7")
  expect first == uplink(glasshouse, "--rounds 50 --seed 7")
  expect first != uplink(glasshouse, "--rounds 50 --seed 8")
}

// Until a collector first resigns or dies, the two policies ask the same of every sensor.
test "until the policies part, both runs lose the same messages and have the same breakdowns"
    with scenarios {
  seed = each(-3, 0, 1, 7, 1_000_000_007)
  lossy = pair()
    .replace(": 5}", `: 5, "whisper_loss_percent": 20, "upload_loss_percent": 30}`)
    .replace("90000", `90000, "breaks_in_round": 25`)
  output = uplink(lossy, "--rounds 30 --seed={seed}").stdout
  expect cells(output, "lost")[0] != "0" and cells(output, "mint")[0] == "broke"
  for label in ["arrived", "lost", "taken", "reached the house", "listening", "remaining"] {
    expect cells(output, label)[0] == cells(output, label)[1]
  }
}

test "each column is the run of its policy, with the seed that was asked for" with scenarios {
  (option, seed) = each(("", 1), ("--seed 7", 7), ("--seed=-8", -8))
  glasshouse = test_file("glasshouse.json")
  described = greenhouse.parse(glasshouse)
  turns = outcome.run(described, :taking_turns, seed, 200, (_, _) => {})
  fixed = outcome.run(described, :fixed, seed, 200, (_, _) => {})
  expect turns.handovers > 0 and fixed.handovers == 0
  expect uplink(glasshouse, "--rounds 200 {option}").stdout
    == Comparison { greenhouse: described, turns, fixed }.life_report()
}

// The trace

test "the trace tells each run's events before the same report" with scenarios {
  events = """
    Events, taking turns
      round 1: basil becomes a collector
      round 2: mint attaches to basil
      round 41: basil wants to resign: a neighbor has much more charge
      round 41: mint takes the job from basil
      round 41: basil hands over to mint, with 2 unsent readings
      round 42: basil attaches to mint

    Events, fixed collectors
      round 1: basil becomes a collector
      round 2: mint attaches to basil
    """
  report = uplink(pair(), "--rounds 50").stdout
  expect uplink(pair(), "--rounds 50 --trace").stdout == "{events}\n\n{report}"
}

test "the trace says when a sensor takes the job, even if its acceptance is lost" with scenarios {
  small = pair().replace("100000", "20000").replace("90000", "19000")
  expect uplink(small, "--rounds 12 --trace") == printing("small-12-rounds.txt")

  lossy = small.replace(": 5}", `: 5, "whisper_loss_percent": 40}`)
  expect uplink(lossy, "--seed 7 --rounds 12 --trace") == printing("small-lossy-12-rounds.txt")
}

// Readings

// Taking turns, mint skips round 15 to keep its reserve, so its 17th reading is from round 18.
test "a reading that's taken after a skipped one carries its true round" with scenarios {
  expect uplink(test_file("skip.json"), "--trace") == printing("skip-trace.txt")
}

// Sage is too weak to collect, and hears only mint, whose turn comes late.
test "a sensor that was long unheard passes its readings on when a collector comes within reach"
    with scenarios {
  expect uplink(test_file("late.json")) == printing("late.txt")
}

test "if every upload is lost, every reading ends up stranded" with scenarios {
  expect uplink(test_file("deaf.json"), "--trace") == printing("deaf-trace.txt")
}

// Standing

// D's richer neighbors, c and e, search in alternate rounds, and neither keeps the job for a round.
test "a sensor stands once each neighbor that it waited for has had its turn" with scenarios {
  expect uplink(test_file("valley.json"), "--rounds 8 --trace") == printing("valley-8-rounds.txt")
}

test "attaching wipes out a sensor's waits" with scenarios {
  expect uplink(test_file("waits.json"), "--rounds 20 --trace") == printing("waits-20-rounds.txt")
}

// Every six rounds, a and c both stand and both resign. A hears nothing as it resigns, so it then
// reports to c, which has left the job.
test "a sensor is heard though it keeps missing that a neighbor has resigned" with scenarios {
  result = uplink(test_file("misled.json"), "--rounds 300")
  expect result == printing("misled-300-rounds.txt")
  expect cells(result.stdout, "a")[2].to_int() is some(heard_until) and heard_until >= 290
}

// B hears only c, whose beacon keeps it from standing. C then offers the job in vain in every
// round, so it's always resigning as far as b knows when it's time to report.
test "a sensor is heard though its only neighbor is always trying to resign" with scenarios {
  result = uplink(test_file("put-off.json"), "--rounds 100")
  expect result == printing("put-off-100-rounds.txt")
  expect cells(result.stdout, "b")[2].to_int() is some(heard_until) and heard_until >= 90
}

// This is put-off.json with one more sensor, k, which is too weak to collect until the visit.
test "the rounds in which a sensor is unfit don't make it wary" with scenarios {
  options = "--rounds 47 --visit-every 27 --change-below 60 --spare-charge 4400000000"
  expect uplink(test_file("weak.json"), options) == printing("weak-47-rounds.txt")
}

// Seasons

test "a battery is changed when it's below the percent, and not when it's just at it"
    with scenarios {
  expect_season("apart", "--rounds 18 --visit-every 6 --change-below 75")
}

test "flat sensors run again after a visit, and their waiting readings get through" with scenarios {
  expect_season("revived", "--rounds 40 --visit-every 30")
}

test "a sensor that breaks while it's flat gets no new battery" with scenarios {
  expect_season("breaks-flat", "--rounds 45 --visit-every 35")
}

test "a report of no successor brings a new battery, whatever the percent" with scenarios {
  expect_season("reported", "--rounds 24 --visit-every 14 --change-below 0")
}

test "a fixed collector's member is heard again after each visit" with scenarios {
  expect_season("repeats", "--rounds 160 --visit-every 40")
}

test "after its first change, a battery is low by the spare's size" with scenarios {
  expect_season("larger-spare", "--rounds 22 --visit-every 2 --change-below 50 --spare-charge 2000")
}

test "both runs get spares that are smaller than the file's charges" with scenarios {
  expect_season("smaller-spare", "--rounds 100 --visit-every 40 --spare-charge 800")
}

test "a sensor that starts with no charge gets the largest spare" with scenarios {
  expect_season("largest-spare", "--rounds 12 --visit-every 8 --spare-charge 1000000000000")
}

test "the smallest spare goes to the member, and the collector keeps its battery" with scenarios {
  output =
    uplink(pair(), "--rounds 4 --visit-every 2 --change-below 100 --spare-charge 1 --trace").stdout
  expect output.count("round 2: mint gets a new battery") == 2
  expect cells(output, "batteries changed") == ["1", "1", "1.00"]
  expect cells(output, "new batteries") == ["1", "1"]
}

test "the trace and the report say when a spare is too small" with scenarios {
  expect_season("too-small", "--rounds 24 --visit-every 5 --change-below 100 --spare-charge 40")
}

test "the report has a row for spares that are too small, even if it's in just one run"
    with scenarios {
  expect_season("one-run", "--rounds 24 --visit-every 20 --spare-charge 4000")
}

// The command line, and bad input

test "the help lists the spares' option" with scenarios {
  scenarios.run(main, autostart: false, () => {
    expect run_command("--help").stdout.contains("--spare-charge N")
  })
}

test "a missing file ends with 2, and is named" with scenarios {
  scenarios.run(main, autostart: false, () => {
    expect run_command("x")
      == CommandResult { exit_code: 2, stderr: "uplink: \"x\": no such file or folder\n" }
  })
}

test "bad input ends with 2, and says what's wrong" with scenarios {
  expect uplink(pair().replace("90000", "-1")) == CommandResult {
    exit_code: 2,
    stderr: "uplink: \"sensors[1].charge\": must be 0 to 1000000000000\n",
  }

  expect uplink(pair(), "--rounds 0").exit_code == 2
}

test "a file with a repeated name or a misspelled field is refused" with scenarios {
  (name, complaint) = each(("twins.json", "name"), ("typo.json", "upload_loss"))
  result = uplink(test_file(name))
  expect (result.exit_code, result.stdout) == (2, "") and result.stderr.contains(complaint)
}

test "a season's options are refused without the ones that they need, or out of range"
    with scenarios {
  (options, complaint) = each(
    ("--visit-every 10", "--visit-every needs --rounds"),
    ("--visit-every 10 --change-below 50", "--visit-every needs --rounds"),
    ("--rounds 40 --change-below 50", "--change-below needs --visit-every"),
    ("--rounds 40 --change-below 25", "--change-below needs --visit-every"),
    ("--rounds 40 --visit-every 0", "--visit-every"),
    ("--rounds 40 --visit-every 10 --change-below 101", "--change-below"),
    ("--rounds 40 --visit-every 10 --change-below=-1", "--change-below"),
    ("--rounds 40 --visit-every 10 --change-below 2.5", "--change-below"),
    ("--rounds 40 --spare-charge 800", "--spare-charge needs --visit-every"),
    ("--spare-charge 800", "--spare-charge needs --visit-every"),
    ("--rounds 40 --visit-every 10 --spare-charge 0", "--spare-charge"),
    ("--rounds 40 --visit-every 10 --spare-charge 1000000000001", "--spare-charge"),
    ("--rounds 40 --visit-every 10 --spare-charge -1", "--spare-charge"),
    ("--rounds 40 --visit-every 10 --spare-charge 2.5", "--spare-charge"),
    ("--rounds 40 --visit-every 10 --spare-charge 99999999999999999999", "--spare-charge"),
  )
  result = uplink(pair(), options)
  expect (result.exit_code, result.stdout) == (2, "") and result.stderr.contains(complaint)
}
