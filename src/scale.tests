fn status(name: Str, wording: Str, is_control: Bool) -> Status {
  threshold = Threshold.parse(wording) else panic("the test's threshold is valid")
  Status { name, threshold, wording, is_control, row: 2 }
}

fn earned_name(scale: Scale, votes: Int) -> Str? {
  scale.statuses[try scale.earned(votes, 100)].name
}

test "votes earn the strictest status that they meet, in whatever order the office lists them" {
  scale = Scale([
    status("subsidiary", "more than 50%", true),
    status("associate", "at least 20%", false),
    status("wholly owned", "at least 100%", true),
    status("joint venture", "at least 50%", false),
  ])

  expect scale.control.name == "subsidiary"
  expect earned_name(scale, 19) is none
  expect earned_name(scale, each(20, 49)) == "associate"
  expect earned_name(scale, 50) == "joint venture"
  expect earned_name(scale, each(51, 99)) == "subsidiary"
  expect earned_name(scale, 100) == "wholly owned"
}

test "a scale that contradicts itself, or never means control, is refused" {
  half = status("a", "more than 50%", true)
  expect Scale([]) fails :no_control
  expect Scale([status("b", "at least 20%", false)]) fails :no_control
  expect Scale([half, status("b", "more than 1/2", true)]) fails :same_threshold(_, _)
  expect Scale([half, status("b", "at least 75%", false)]) fails :control_is_easier(_, _)
}
