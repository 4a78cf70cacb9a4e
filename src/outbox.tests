import ./samples { kept_in }

fn outbox_with(count: Int) -> Outbox {
  var outbox = Outbox(7)
  for round in 1..=count { outbox.add_reading(round) }
  outbox
}

fn Outbox.all_unpassed(self) -> List<Reading> { @unpassed(@unpassed_count()) }

fn numbers(readings: [Reading]) -> List<Int> { readings.map(reading => Int(reading.number)) }

test "a collector's word stops the repeats, but only a receipt lets a reading go" {
  var outbox = outbox_with(3)
  outbox.note_held(Held { sensor: 7, below: 2 })
  expect numbers(outbox.all_unpassed()) == [2]
  expect numbers(kept_in(outbox)) == [0, 1, 2]

  outbox.note_receipt(Receipt { sensor: 7, below: 1 })
  expect numbers(outbox.all_unpassed()) == [2]
  expect numbers(kept_in(outbox)) == [1, 2]
}

test "a collector's word that's old, someone else's or for readings never taken changes nothing" {
  var outbox = outbox_with(3)
  outbox.note_held(Held { sensor: 7, below: 2 })
  outbox.note_held(
    each(Held { sensor: 7, below: 1 }, Held { sensor: 8, below: 3 }, Held { sensor: 7, below: 4 })
  )
  expect numbers(outbox.all_unpassed()) == [2]
}

test "the wait for a receipt begins only when a reading is passed" {
  var outbox = outbox_with(1)
  outbox.wait_a_round(2)
  outbox.note_held(Held { sensor: 7, below: 1 })
  outbox.wait_a_round(2)
  expect outbox.all_unpassed().is_empty()
}

test "a receipt that's old, someone else's or for readings never taken changes nothing" {
  var outbox = outbox_with(3)
  outbox.note_receipt(Receipt { sensor: 7, below: 2 })
  outbox.note_receipt(
    each(
      Receipt { sensor: 7, below: 1 },
      Receipt { sensor: 8, below: 3 },
      Receipt { sensor: 7, below: 4 },
    )
  )
  expect numbers(kept_in(outbox)) == [2]
}

test "readings are passed again when their receipt is overdue" {
  var outbox = outbox_with(3)
  outbox.note_held(Held { sensor: 7, below: 3 })
  outbox.wait_a_round(2)
  outbox.note_receipt(Receipt { sensor: 7, below: 1 })  // This starts the wait again.
  outbox.wait_a_round(2)
  expect outbox.all_unpassed().is_empty()

  outbox.wait_a_round(2)
  expect numbers(outbox.all_unpassed()) == [1, 2]
}

type Few = Int where 0 <= it <= 3
type Step = take_readings(Few) | skip_rounds(Few) | held(Few) | receipt(Few) | overdue

test "an outbox agrees with a plain list of readings" (steps: List<Step>) {
  var outbox = Outbox(7), all = List<Reading>(), round = 0, receipted = 0, passed = 0
  for step in steps {
    match step {
      :take_readings(count) => for _ in 0..count {
        round += 1
        outbox.add_reading(round)
        all.push(Reading { sensor: 7, number: all.size, taken_in: round })
      }
      :skip_rounds(count) => round += count
      :held(count) => {
        passed = min(passed + count, all.size)
        outbox.note_held(Held { sensor: 7, below: passed })
      }
      :receipt(count) => {
        receipted = min(receipted + count, all.size)
        passed = max(passed, receipted)
        outbox.note_receipt(Receipt { sensor: 7, below: receipted })
      }
      :overdue => {
        passed = receipted
        outbox.wait_a_round(1)
      }
    }

    kept = all[receipted..]
    expect kept_in(outbox) == kept and outbox.all_unpassed() == all[passed..]

    // It takes one stretch for each run of consecutive rounds, and none for what it has let go of.
    expect outbox.stretches.size
      == Set.of(kept.map(each_one => each_one.taken_in - each_one.number)).size
  }
}
