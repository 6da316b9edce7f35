import ./helpers { details }

test "a piece can only be under pieces that have been recorded" {
  var engine = Teardown {}
  expect engine.record(details("Cover", 2)) == 1
  expect engine.record(details("Head", 10, [each(0, 2, 3)])) fails _
  expect engine.record(details("Head", 10, [1])) == 2
}

test "a car's record has a limit" {
  var engine = Teardown {}
  for number in 1..=400 { _ = engine.record(details("Clip {number}", 0)) }
  expect engine.record(details("Clip", 0)) fails e and e.message.contains("400 pieces at most")
}
