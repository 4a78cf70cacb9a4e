fn outbox_with(count: Int) -> Outbox {
  var outbox = Outbox(7)
  for round in 1..=count { outbox.add_reading(round) }
  outbox
}

fn numbers(readings: [Reading]) -> List<Int> { readings.map(reading => Int(reading.number)) }

test "a collector's word stops the repeats, but only a receipt lets a reading go" {
  var outbox = outbox_with(3)
  outbox.note_held(Held { sensor: 7, below: 2 })
  expect numbers(outbox.unpassed()) == [2]
  expect numbers(outbox.kept) == [0, 1, 2]

  outbox.note_receipt(Receipt { sensor: 7, below: 1 })
  expect numbers(outbox.unpassed()) == [2]
  expect numbers(outbox.kept) == [1, 2]
}

test "a collector's word that's old, someone else's or for readings never taken changes nothing" {
  var outbox = outbox_with(3)
  outbox.note_held(Held { sensor: 7, below: 2 })
  outbox.note_held(
    each(Held { sensor: 7, below: 1 }, Held { sensor: 8, below: 3 }, Held { sensor: 7, below: 4 })
  )
  expect numbers(outbox.unpassed()) == [2]
}

test "the wait for a receipt begins only when a reading is passed" {
  var outbox = outbox_with(1)
  outbox.wait_a_round(2)
  outbox.note_held(Held { sensor: 7, below: 1 })
  outbox.wait_a_round(2)
  expect outbox.unpassed().is_empty()
}

test "a receipt that's old, someone else's or for readings never taken changes nothing" {
  var outbox = outbox_with(3)
  outbox.note_receipt(Receipt { sensor: 7, below: 2 })
  outbox.note_receipt(
    each(
      Receipt { sensor: 7, below: 1 },
      Receipt { sensor: 8, below: 3 },
      Receipt { sensor: 7, below: 4 },
    )
  )
  expect numbers(outbox.kept) == [2]
}

test "readings are passed again when their receipt is overdue" {
  var outbox = outbox_with(3)
  outbox.note_held(Held { sensor: 7, below: 3 })
  outbox.wait_a_round(2)
  outbox.note_receipt(Receipt { sensor: 7, below: 1 })  // This starts the wait again.
  outbox.wait_a_round(2)
  expect outbox.unpassed().is_empty()

  outbox.wait_a_round(2)
  expect numbers(outbox.unpassed()) == [1, 2]
}
