fn roomy(weights: [u32]) -> List<Request> { weights.map(weight => Request { weight, room: 1000 }) }

test "shares go by weight, once everyone has one" {
  expect divide(100, roomy([10, 30, 60])) == [10, 30, 60]
  expect divide(4, roomy([1, 1000, 1])) == [1, 2, 1]
  expect divide(2, roomy([1, 3, 2])) == [0, 1, 1]
  expect divide(3, roomy([5, 5])) == [2, 1]
  expect divide(3, []) == []
}

test "what one can't hold goes to the others" {
  requests = [Request { weight: 100, room: 2 }, Request { weight: 1, room: 9 }]
  expect divide(8, requests) == [2, 6]
  expect divide(50, requests) == [2, 9]
}

test "more weight never gets fewer taps" (budget: u8, weights: List<u32>) {
  shares = divide(budget, roomy(weights))
  for a, share in shares {
    for b in 0..shares.size {
      if weights[a] > weights[b] { expect share >= shares[b] }
    }
  }
}
