fn parsed(text: Str) -> Threshold {
  Threshold.parse(text) else panic("the test's threshold is valid")
}

test "exactly half is at least 50%, but not more than 50%" {
  expect parsed("at least 50%").is_met(500, 1000)
  expect not parsed("at least 50%").is_met(499, 999)
  expect not parsed("more than 50%").is_met(500, 1000)
  expect parsed("more than 50%").is_met(500, 999)
}

test "one vote decides, however many there are" {
  half: Votes = 500_000_000_000_000_000_000_000
  expect parsed("more than 50%").is_met(half + 1, half * 2)
  expect not parsed("more than 50%").is_met(half, half * 2)
}

test "a fraction isn't rounded" {
  expect parsed("at least 2/3").is_met(2, 3)
  expect not parsed("at least 66.6667%").is_met(2, 3)
  expect not parsed("more than 2/3").is_met(2, 3)
}

test "a company without votes meets no threshold" {
  expect not parsed("at least 50%").is_met(each(0, 5), 0)
}

test "a threshold that's malformed or decides nothing is refused" {
  text = each(
    "",
    "50%",
    "over 50%",
    "more than 50",
    "more than 0.5",
    "more than -1%",
    "more than 50.00001%",
    "at least 0%",
    "more than 100%",
    "at least 101%",
    "at least 1/0",
    "more than 0/0",
    "at least 3/2",
    "at least 1/",
  )
  expect Threshold.parse(text) is none
}

test "thresholds are ordered by how hard they are to meet" {
  expect parsed("more than 1/2").is_stricter_than(parsed("at least 50%"))
  expect parsed("at least 51%").is_stricter_than(parsed("more than 50%"))
  expect not parsed("at least 50%").is_stricter_than(parsed("more than 1/2"))
  expect not parsed("at least 1/2").is_stricter_than(parsed("at least 50%"))
}
