import ../rules/sample { sleepy_night }

test "her eyes shut when she nods off, and don't open again at the corner" {
  expect are_eyes_open(sleepy_night(19_999, peeks: [19_500]))
  expect not are_eyes_open(sleepy_night(each(20_000, 21_000, 21_500, 30_000), peeks: [19_500]))
}
