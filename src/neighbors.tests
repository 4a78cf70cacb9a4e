import ./messages { Standing }

fn status(id: SensorId, charge: Int, standing: Standing) -> Status {
  Status { id, charge, standing, is_fit: true }
}

test "a member chooses the collector with the most charge, or the first listed of equals" {
  neighbors = [
    status(4, 500, :collecting),
    status(1, 900, :resigning),
    status(3, 500, :collecting),
    status(2, 400, :collecting),
  ]
  expect choose_collector(neighbors)?.id == 3
  expect choose_collector([]) is none
}

test "a sensor waits only for a collector, or for a richer neighbor that may become one" {
  me = status(0, 500, :searching)
  expect should_stand(me, [])
  expect should_stand(me, [status(1, 499, :searching), status(2, 900, :attached(5))])
  expect should_stand(me, [Status { ..status(1, 900, :searching), is_fit: false }])
  expect not should_stand(me, [status(1, 501, :searching)])
  expect not should_stand(me, [status(1, 100, :collecting)])
  expect not should_stand(Status { ..me, is_fit: false }, [])
}

test "a neighbor's latest word counts, until it has been silent for four rounds" {
  var neighbors = Neighbors()
  neighbors.note(status(1, 900, :collecting), 9)
  neighbors.note(status(1, 800, :searching), 10)
  neighbors.forget_silent(14)
  expect neighbors.statuses() == [status(1, 800, :searching)]

  neighbors.forget_silent(15)
  expect neighbors.statuses().is_empty()
}
