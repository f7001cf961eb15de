// Divides a budget of taps among those that ask for some.

// `weight` is how much it matters, and `room` is the most taps that it can hold.
pub data Request { weight: u32, room: Size }

// Returns each request's share. Every one gets a tap before any gets a second, the weightiest
// first, and after that the shares go by weight (Adams's method of apportionment).
pub fn divide(budget: u16, requests: [Request]) -> List<Size> {
  claim result.size == requests.size
  claim every i in 0..requests.size { result[i] <= requests[i].room }

  // It's never overspent, and is only underspent if there's no room left.
  claim result.sum() <= budget
  claim result.sum() == budget or every i in 0..requests.size { result[i] == requests[i].room }

  var shares: List<Size> = List.filled(requests.size, 0)
  for spent in 0..Int(budget) {
    invariant shares.size == requests.size and shares.sum() == spent

    next = neediest(requests, shares) else return shares
    shares[next] += 1
  }

  shares
}

fn neediest(requests: [Request], shares: [Size]) -> Size? {
  require shares.size == requests.size

  claim if result is some(i) { i < requests.size and shares[i] < requests[i].room }
  claim if result is none {
    every i in 0..requests.size { shares[i] >= requests[i].room }
  }

  var best: Size? = none
  for i, request in requests {
    if shares[i] >= request.room { continue }
    if best is some(b) and not is_needier(request, shares[i], requests[b], shares[b]) { continue }
    best = i
  }

  best
}

fn is_needier(a: Request, a_has: Size, b: Request, b_has: Size) -> Bool {
  if a_has == 0 and b_has == 0 { return a.weight > b.weight }
  if a_has == 0 or b_has == 0 { return a_has == 0 }
  Int(a.weight) * b_has > Int(b.weight) * a_has
}
