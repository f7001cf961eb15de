fn roomy(weights: [u32]) -> List<Request> { weights.map(weight => Request { weight, room: 1000 }) }

test "shares go by weight, once everyone has one" {
  expect divide(100, roomy([10, 30, 60])) == [10, 30, 60]
  expect divide(4, roomy([1, 1000, 1])) == [1, 2, 1]
  expect divide(2, roomy([1, 3, 2])) == [0, 1, 1]
  expect divide(3, roomy([5, 5])) == [2, 1]
  expect divide(3, []) == []
}

test "what one can't hold goes to the others" {
  requests = [Request { weight: 100, room: 2 }, Request { weight: 1, room: 9 }]
  expect divide(8, requests) == [2, 6]
  expect divide(50, requests) == [2, 9]
}

test "more weight never gets fewer taps" (budget: u8, weights: List<u32>) {
  shares = divide(budget, roomy(weights))
  for a, share in shares {
    for b in 0..shares.size {
      if weights[a] > weights[b] { expect share >= shares[b] }
    }
  }
}

fn is_needier(a: Request, a_has: Size, b: Request, b_has: Size) -> Bool {
  if a_has == 0 and b_has == 0 { return a.weight > b.weight }
  if a_has == 0 or b_has == 0 { return a_has == 0 }
  Int(a.weight) * b_has > Int(b.weight) * a_has
}

test "it matches a plain division in whole numbers" (budget: u8, asked: List<(u32, u8)>) {
  requests = asked.map(((weight, room)) => Request { weight, room })
  var shares: List<Size> = List.filled(requests.size, 0)
  for _ in 0..budget {
    var best: Size? = none
    for i, request in requests {
      if shares[i] >= request.room { continue }
      if best is some(b) and not is_needier(request, shares[i], requests[b], shares[b]) { continue }
      best = i
    }

    if best is some(i) { shares[i] += 1 }
  }

  expect divide(budget, requests) == shares
}
