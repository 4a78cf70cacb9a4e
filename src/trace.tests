import ./network { Change }
import ./samples { row }

test "each mishap has its own words" {
  (change, words) = each(
    (Change.stayed_on, "gets no answer, and stays on"),
    (Change.broke, "breaks"),
    (
      Change.had_no_successor(1, false),
      "reports that it has no successor, with 1 unsent reading, but the house doesn't hear",
    ),
    (
      Change.began_resigning(:not_needed),
      "wants to resign: it has no members, and a richer collector is in range",
    ),
  )
  expect line(row([0, 0]), 9, Event { sensor: 1, change }) == "  round 9: s1 {words}\n"
}

test "a visit's events have their own words" {
  (change, words) = each(
    (Change.got_battery(1234), "gets a new battery, with 1,234 left in the old one"),
    (Change.resumed, "takes up the job again"),
    (Change.kept_battery, "keeps its battery, as a spare is too small"),
    (Change.stayed_member, "stays a member, as a spare is too small"),
  )
  expect line(row([0]), 1000, Event { sensor: 0, change }) == "  round 1000: s0 {words}\n"
}
