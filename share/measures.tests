test "a finish is read as a race officer would type it" {
  expect read_finish(each("1:23:45", " 01.23.45 ")) == some(:finished(5025))
  expect read_finish("27:00:09") == some(:finished(97_209))
  expect read_finish("dnf") == some(:did_not_finish)
  expect read_finish("DSQ") == some(:disqualified)
}

test "a time that could be a slip is refused" {
  slip =
    each("", "1:23", "1:60:00", "1:2:03", "1:02:3", "-1:00:00", "1:00:00:00", "1000:00:00", "x")
  expect read_finish(slip) is none
}

test "every finish reads back as it's written" (finish: Finish) {
  expect read_finish(finish_text(finish)) == some(finish)
}

expect [signed(3), signed(0), signed(-6)] == ["+3", "0", "−6"]
