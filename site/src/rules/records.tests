test "a slower trip replaces a record only if it has more stars" {
  var records = Records {}
  records.enter("village", Score { stars: 2, seconds: 90 })
  records.enter("village", Score { stars: 1, seconds: 60 })
  records.enter("village", Score { stars: 2, seconds: 95 })
  expect records.bests.get("village") == Score { stars: 2, seconds: 90 }
  records.enter("village", Score { stars: 3, seconds: 120 })
  records.enter("village", Score { stars: 3, seconds: 119 })
  expect records.bests.get("village") == Score { stars: 3, seconds: 119 }
}

test "an old record of three stars becomes four, the others keep theirs, and all keep their times" {
  (before, after) = each((0, 0), (1, 1), (2, 2), (3, 4))
  saved = `{"bests":{"village":{"seconds":90,"stars":` + "{before}" + `}}}`
  expect json.decode<Records>(saved).bests.get("village") == Score { stars: after, seconds: 90 }
}

test "a new record reads back as it was saved" (score: Score) {
  var records = Records {}
  records.enter("village", score)
  expect json.decode<Records>(json.encode(records)) == records
}
