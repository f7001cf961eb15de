// Divides a budget of taps among those that ask for some.

// `weight` is how much it matters, and `room` is the most taps that it can hold.
pub data Request { weight: u32, room: Size }

// Returns each request's share. Every one gets a tap before any gets a second, the weightiest
// first, and after that the shares go by weight (Adams's method of apportionment).
pub fn divide(budget: u16, requests: [Request]) -> List<Size> {
  claim result.size == requests.size
  claim every i in 0..requests.size { result[i] <= requests[i].room }

  // It's never overspent, and is only underspent if there's no room left.
  claim result.sum() <= budget
  claim result.sum() == budget or every i in 0..requests.size { result[i] == requests[i].room }

  var shares: List<Size> = List.filled(requests.size, 0)
  var needs = requests.map(request => need(request, 0))
  for spent in 0..Int(budget) {
    invariant shares.size == requests.size and shares.sum() == spent

    next = neediest(needs) else return shares
    shares[next] += 1
    needs[next] = need(requests[next], shares[next])
  }

  shares
}

// The greatest need is served next, and one with no room left is negative. A float has room to tell
// any two of these ratios apart, and its bits are in the same order as its values.
fn need(request: Request, has: Size) -> Int {
  claim (result < 0) == (has >= request.room)

  if has >= request.room { return -1 }
  ratio = if has == 0 { F64(1 << 32) + F64(request.weight) } else { F64(request.weight) / F64(has) }
  Int(ratio.bits())
}

simd fn neediest(needs: [Int]) -> Size? {
  claim if result is some(i) { i < needs.size and needs[i] >= 0 }
  claim if result is none {
    every i in 0..needs.size { needs[i] < 0 }
  }

  var greatest = -1
  for one in needs { greatest = max(greatest, one) }
  if greatest < 0 { return none }
  for i, one in needs {
    if one == greatest { return i }
  }

  panic("the greatest is one of them")
}
