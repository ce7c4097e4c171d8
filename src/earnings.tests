test "each version's credits are added up, and the highest is taken first" {
  var earnings = Earnings.new()
  earnings.add(Credit { version: (0, false), amount: 1 })
  earnings.add(Credit { version: (1, false), amount: 0 })
  expect earnings.take_highest() == Credit { version: (1, false), amount: 0 }

  earnings.add(Credit { version: (0, true), amount: 2 })
  earnings.add(Credit { version: (0, false), amount: 4 })
  expect earnings.take_highest() == Credit { version: (0, true), amount: 2 }
  expect earnings.take_highest() == Credit { version: (0, false), amount: 5 }
  expect earnings.take_highest() is none
}
