fn crossings(values: [F32]) -> Int {
  var count = 0
  for index in 1..values.size {
    if (values[index - 1] < 0.0) != (values[index] < 0.0) { count += 1 }
  }

  count
}

test "every loop is about equally strong, and follows its pitch" {
  character = each(Character.all)
  deep = samples(character, Pitch { low: 0, high: 0 })
  shrill = samples(character, Pitch { low: 7, high: 7 })
  for made in [deep, shrill] {
    expect 0.09 < strength(made.map(value => F64(value))) < 0.101
    expect made.all(value => value.abs() <= 1.0)
  }

  expect crossings(shrill) > 10 * crossings(deep)
}
