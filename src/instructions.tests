const sixth = Step { rows: 6, change: 1 }
const eighth = Step { rows: 8, change: 1 }
const straight = Step { rows: 8, change: 0 }

test "equal steps become one instruction" {
  expect compact([sixth, sixth, sixth, sixth, straight])
    == [Instruction { times: 4, steps: [sixth] }, Instruction { times: 1, steps: [straight] }]
}

test "a rhythm of several steps is repeated as a group" {
  expect compact([sixth, sixth, eighth, sixth, sixth, eighth, sixth]) == [
    Instruction { times: 2, steps: [sixth, sixth, eighth] },
    Instruction { times: 1, steps: [sixth] },
  ]
}

expect compact([]).is_empty()
