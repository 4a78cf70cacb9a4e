import ./samples { status }

test "a member chooses the collector with the most charge, or the first listed of equals" {
  neighbors = [
    status(4, 500, :collecting),
    status(1, 900, :resigning),
    status(3, 500, :collecting),
    status(2, 400, :collecting),
  ]
  expect choose_collector(neighbors)?.id == 3
  expect choose_collector([]) is none
}

test "a neighbor's latest word counts, until it has been silent for four rounds" {
  var neighbors = Neighbors()
  neighbors.note(status(1, 900, :collecting), 9)
  neighbors.note(status(1, 800, :searching), 10)
  neighbors.forget_silent(14)
  expect neighbors.statuses() == [status(1, 800, :searching)]

  neighbors.forget_silent(15)
  expect neighbors.statuses().is_empty()
}

test "a turn is over once the collector is behind by more than the margin" {
  member = status(1, 1000, :attached(0))
  expect reason_to_resign(status(0, 900, :collecting), [member], 10) is none
  expect reason_to_resign(status(0, 899, :collecting), [member], 10) == :turn_is_over
  expect reason_to_resign(status(0, 1, :collecting), [member], 100) is none
}

test "of two collectors with no members, only the poorer gives way" {
  first = status(0, 500, :collecting)
  second = status(1, 500, :collecting)
  expect reason_to_resign(first, [second], 10) is none
  expect reason_to_resign(second, [first], 10) == :not_needed
  expect reason_to_resign(second, [first, status(2, 100, :attached(1))], 10) is none
}

test "the plan asks the two best successors twice each" {
  me = status(0, 500, :collecting)
  neighbors = [
    status(1, 400, :attached(0)),
    status(2, 900, :resigning),
    Status { ..status(3, 900, :attached(0)), is_fit: false },
    status(4, 600, :attached(0)),
    status(5, 300, :attached(0)),
  ]
  expect plan_handover(me, neighbors, :running_low, 10) == [4, 4, 1, 1]
  expect plan_handover(me, neighbors, :turn_is_over, 10) == [4, 4, 4, 4]
  expect plan_handover(me, neighbors, :not_needed, 10).is_empty()
}
