fn after_failures(seconds: [Int]) -> Outages {
  start = Clock.monotonic()
  var outages = Outages()
  for second in seconds { outages.note_failure(:terrain, start + 1s * second) }
  outages
}

test "a server is given up only after several failures and a whole minute" {
  expect after_failures([0, 1, 2, 60]).is_given_up(:terrain)
  expect not after_failures([0, 1, 2, 60]).is_given_up(:buildings)
  expect not after_failures([0, 1, 2, 3, 59]).is_given_up(:terrain)
  expect not after_failures([0, 100, 200]).is_given_up(:terrain)
}

test "an answer starts the count again" {
  var outages = after_failures([0, 1, 2])
  outages.note_answer(:terrain)
  outages.note_failure(:terrain, Clock.monotonic() + 2m)
  expect not outages.is_given_up(:terrain)
}
