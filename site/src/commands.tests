test "no key has two commands" {
  bound = (on_the_plan() + anywhere()).map(one => one.keys)
  expect Set.of(bound).size == bound.size
}
