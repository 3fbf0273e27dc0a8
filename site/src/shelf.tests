fn draft(number: Int) -> Plan { Plan { ..Plan(), name: "Draft {number}" } }

test "the last 20 levels are kept, once each, and the sample and the empty one take no place" {
  var kept = Shelf {}
  for number in 1..=21 { kept.keep(draft(number)) }
  for level in [draft(21), Plan(), sample.clockmakers_house(), draft(5)] { kept.keep(level) }
  expect kept.levels
    == [5, 21, 20, 19, 18, 17, 16, 15, 14, 13, 12, 11, 10, 9, 8, 7, 6, 4, 3, 2].map(draft)
}
