type Number = Int where 0 <= it <= 5  // With so few, repeats and filled gaps are common.

test "the house agrees with a plain list of what arrived" (numbers: List<Number>) {
  var house = House(2)
  for at, number in numbers {
    house.take_in(Reading { sensor: 1, number, taken_in: number + 1 }, 10)

    arrived = Set.of(numbers[..at + 1]).map(each_number => Int(each_number))
    var first_missing = 0
    while arrived.has(first_missing) { first_missing += 1 }
    expect house.receipt_for(1) == Receipt { sensor: 1, below: first_missing }
    expect house.receipt_for(0) == Receipt { sensor: 0, below: 0 }

    record = house.records[1]
    expect record.delivered == arrived.size
    expect record.total_delay == arrived.sum(each_number => 9 - each_number)
    expect arrived.max() == record.heard_until - 1
  }
}

test "an upload is answered with one receipt for each sensor in it" {
  var house = House(3)
  upload = [
    Reading { sensor: 2, number: 0, taken_in: 1 },
    Reading { sensor: 0, number: 1, taken_in: 2 },
    Reading { sensor: 2, number: 1, taken_in: 2 },
  ]
  for reading in upload { house.take_in(reading, 2) }
  expect house.receipts_for(upload)
    == [Receipt { sensor: 2, below: 2 }, Receipt { sensor: 0, below: 0 }]
}
