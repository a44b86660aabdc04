test "more effort or a longer formula allows more work" (effort: u32, tokens: u16) {
  expect steps_for(Int(effort) + 1, tokens) > steps_for(effort, tokens)
  expect steps_for(effort, Int(tokens) + 1) >= steps_for(effort, tokens)
}

test "the greatest effort doesn't overflow" {
  expect steps_for(Int.max_value(), 1_000_000) == unlimited
}

test "a job sees its own limit, and what it takes is gone afterward" with Work = Meter(100) {
  within(30, () => {
    Work.spend(40)
    expect is_spent()
  })

  expect Work.left() == 60 and most() == 45
}
