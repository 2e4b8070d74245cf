test "a slower trip replaces a record only if it has more stars" {
  var records = Records {}
  records.enter("village", Score { stars: 2, seconds: 90 })
  records.enter("village", Score { stars: 1, seconds: 60 })
  records.enter("village", Score { stars: 2, seconds: 95 })
  expect records.bests.get("village") == Score { stars: 2, seconds: 90 }
  records.enter("village", Score { stars: 3, seconds: 120 })
  records.enter("village", Score { stars: 3, seconds: 119 })
  expect records.bests.get("village") == Score { stars: 3, seconds: 119 }
}
