// Deals out numbered pieces of work, in runs that are as long as can be. Cores differ in speed, so
// a worker that has finished its run takes over the second half of the longest that's left.

type Run { next: Size, end: Size }

pub type Shares { runs: List<Run>, least_split: Size }

pub locked port Work = Shares { next_piece }

// A run of fewer than `least_split` pieces is left to its worker.
pub fn Shares.new(count: Size, workers: Size, least_split: Size) -> Shares {
  require workers >= 1, least_split >= 2

  runs = List.filled_by(workers, i => {
    Run { next: count * i / workers, end: count * (i + 1) / workers }
  })

  Shares { runs, least_split }
}

pub fn Shares.next_piece(edit self, worker: Size) -> Size? {
  if @runs[worker].next == @runs[worker].end {
    longest = try @runs.find_max_by(run => run.end - run.next)
    Run { next, end } = @runs[longest]
    if end - next < @least_split { return none }
    middle = (next + end) / 2
    @runs[longest].end = middle
    @runs[worker] = Run { next: middle, end }
  }

  @runs[worker].next += 1
  @runs[worker].next - 1
}

test "each piece is dealt once, in whatever order the workers ask" (count: u8, turns: List<u8>) {
  var shares = Shares.new(count, 3, 4)
  var dealt = turns.filter_map(turn => shares.next_piece(turn % 3))
  for worker in 0..3 {
    while shares.next_piece(worker) is some(piece) { dealt.push(piece) }
  }

  expect dealt.sorted() == List.filled_by(count, piece => piece)
}
