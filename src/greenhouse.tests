const glasshouse: Str = embed "../greenhouses/glasshouse.json"

test "a whisper reaches exactly as far as its range" {
  // Basil and kale are 5 m apart.
  expect parse(glasshouse).in_range_of(0) == [1, 2, 3, 4, 5]
  shorter = glasshouse.replace(`"whisper_range": 5`, `"whisper_range": 4.99`)
  expect parse(shorter).in_range_of(0) == [1, 2, 3, 4]
}

test "two sensors in one spot hear each other, even with no range" {
  var greenhouse = parse(glasshouse)
  greenhouse.radio.whisper_range = 0
  greenhouse.sensors[1].y = 0
  expect greenhouse.in_range_of(0) == [1] and greenhouse.in_range_of(1) == [0]
}

test "each price in the file goes to its own job" {
  expect parse(glasshouse).costs_for(0) == Costs {
    sense: 20,
    whisper: 30,
    whisper_per_item: 2,
    listen: 5,
    upload: 11_290,
    upload_per_reading: 100,
  }
}

test "what's left out has the defaults that README.md gives" {
  greenhouse =
    parse(glasshouse.replace(`, "whisper_loss_percent": 10, "upload_loss_percent": 10`, ""))
  expect (greenhouse.radio.whisper_loss_percent, greenhouse.radio.upload_loss_percent) == (0, 0)
  expect (greenhouse.upload_every, greenhouse.margin_percent) == (4, 10)
}

test "an upload's cost grows with the square of the distance, rounded up" {
  greenhouse = parse(glasshouse)
  expect greenhouse.costs_for(0).upload == 5000 + 10 * (25 * 25 + 2 * 2)
  expect greenhouse.costs_for(11).upload == 5000 + 13_333  // 10 * (36.5 * 36.5 + 1) is 13,332.5.
}

test "the farthest and dearest upload doesn't overflow" {
  var greenhouse = parse(glasshouse)
  greenhouse.house = Point { x: -10_000, y: -10_000 }
  greenhouse.sensors = [Placement { name: "far", x: 10_000, y: 10_000, charge: 0 }]
  greenhouse.costs.upload_per_square_meter = 1_000_000
  expect greenhouse.costs_for(0).upload == 5000 + 800_000_000_000_000
}

test "a mistake is refused, with its place" {
  (right, wrong, place) = each(
    (`"sense": 20`, `"sense": 0`, "costs.sense"),
    (`"listen": 5`, `"listen": -5`, "costs.listen"),
    (`"upload_loss_percent": 10`, `"upload_loss_percent": 101`, "radio.upload_loss_percent"),
    (`"upload_loss_percent"`, `"upload_loss"`, "radio.upload_loss"),
    (`"x": 11.5`, `"x": 10000.01`, "sensors[11].x"),
    (`"breaks_in_round": 900`, `"breaks_in_round": 0`, "sensors[5].breaks_in_round"),
    (`"chard"`, `" "`, "sensors[1].name"),
    (`"chard"`, `"a\nb"`, "sensors[1].name"),
    (`"chard"`, `"basil"`, "sensors"),
    (glasshouse.cut('[').1 else "", "]}", "sensors"),
    (`"whisper_range": 5`, `"whisper_range": 30000.01`, "radio.whisper_range"),
    (`"upload": 5000`, `"upload": 1000000001`, "costs.upload"),
    (`_meter": 10`, `_meter": 1000001`, "costs.upload_per_square_meter"),
    (`"sensors"`, `"upload_every": 0, "sensors"`, "upload_every"),
    (`"sensors"`, `"upload_every": 1000001, "sensors"`, "upload_every"),
    (`"sensors"`, `"margin_percent": 0, "sensors"`, "margin_percent"),
    (`"sensors"`, `"margin_percent": 101, "sensors"`, "margin_percent"),
  )
  _ = parse(glasshouse.replace(right, wrong)) catch e {
    expect e.path == place
    return
  }

  panic("the mistake was accepted")
}
