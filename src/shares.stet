// Deals out numbered pieces of work, in runs that are as long as can be. Cores differ in speed, so
// a worker that has finished its run takes over the second half of the longest that's left.

type Run { next: Size, end: Size } where next <= end

pub type Shares { runs: List<Run>, least_split: Size } where least_split >= 2

// How many times this piece is still to be dealt.
pub spec fn Shares.holds(self, piece: Int) -> Int {
  @runs.count(run => run.next <= piece < run.end)
}

pub locked port Work = Shares { next_piece }

// A run of fewer than `least_split` pieces is left to its worker.
pub fn Shares.new(count: Size, workers: Size, least_split: Size) -> Shares {
  require workers >= 1, least_split >= 2

  runs = List.filled_by(workers, i => {
    Run { next: count * i / workers, end: count * (i + 1) / workers }
  })

  Shares { runs, least_split }
}

pub fn Shares.next_piece(edit self, worker: Size) -> Size? {
  // No piece is lost or dealt twice, and a worker is only turned away once its run is done.
  claim every piece: Size {
    @holds(piece) + Int(result == piece) == (old self).holds(piece)
  }

  claim if result is none { @runs.get(worker) is some(run) and run.next == run.end }

  if @runs[worker].next == @runs[worker].end {
    longest = try @runs.find_max_by(run => run.end - run.next)
    Run { next, end } = @runs[longest]
    if end - next < @least_split { return none }
    middle = (next + end) / 2
    @runs[longest].end = middle
    @runs[worker] = Run { next: middle, end }
  }

  @runs[worker].next += 1
  @runs[worker].next - 1
}

test "each piece is dealt once, in whatever order the workers ask" (count: u8, turns: List<u8>) {
  var shares = Shares.new(count, 3, 4)
  var dealt = turns.filter_map(turn => shares.next_piece(turn % 3))
  for worker in 0..3 {
    while shares.next_piece(worker) is some(piece) { dealt.push(piece) }
  }

  expect dealt.sorted() == List.filled_by(count, piece => piece)
}
