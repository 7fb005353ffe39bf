// Limits the search for an order of the layers. Work is counted and not timed, so that every run
// gives the same answer.

pub data OutOfWork {}

// A step is about the work of comparing two faces. Memory is paid for too, at a few steps a byte.
pub data Budget { steps: Int }

// Once this has failed, it always does.
pub fn Budget.spend(edit self, steps: Int) {
  @steps -= steps
  if @steps < 0 { fail OutOfWork {} }
}
