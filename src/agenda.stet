// Keeps the pairs in the order in which they're to be guessed: the last to be in a conflict first.

// A pair's place is its last position in `queue`. Every pair from `open_end` on has an order.
pub type Agenda { queue: List<u32>, places: List<Size>, pub readonly open_end: Size }

pub fn Agenda.new(pair_count: Size) -> Agenda {
  Agenda {
    queue: List.filled_by(pair_count, at => u32(at)),
    places: List.filled_by(pair_count, pair => pair),
    open_end: pair_count,
  }
}

// Returns the first pair that has no order yet.
pub fn Agenda.next(edit self, is_open: fn(u32) -> Bool) -> u32? {
  while @open_end > 0 {
    pair = @queue[@open_end - 1]
    if is_open(pair) { return pair }
    @open_end -= 1
  }

  none
}

// Notes that a pair has lost its order.
pub fn Agenda.reopen(edit self, pair: u32) { @open_end = max(@open_end, @places[pair] + 1) }

// Moves pairs that have an order to the front, and keeps their order among themselves.
pub fn Agenda.promote(edit self, pairs: [u32]) {
  for pair in pairs.sorted_by(pair => @places[pair]) {
    @places[pair] = @queue.size
    @queue.push(pair)
  }

  if @queue.size > 2 * @places.size { @compact() }
}

fn Agenda.compact(edit self) {
  var queue = List<u32>()
  for at, pair in @queue {
    if @places[pair] == at {
      @places[pair] = queue.size
      queue.push(pair)
    }
  }

  @open_end = queue.size
  @queue = queue
}
