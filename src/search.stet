// Settles whether the layers can be stacked. The solver only proposes, and the checks decide.
import ./cells { Cell, Face }
import ./layers { Fact, Model, Order }
import ./puzzle { Puzzle }
import ./refutation { Lemma }
import ./solver { Improver, Solution }
import ./work { Budget }

// README.md gives this limit, and how long it takes to reach.
pub const max_steps = 6_000_000_000

// The head start gets a tenth of the limit.
const head_start_divisor = 10

// Each cell's faces are a pile, from the bottom up. `is_cut_short` means that the work ran out on a
// preferred fact that the order lacks.
pub data Stack { order: Order, cells: List<Cell>, is_cut_short: Bool = false }

pub type Verdict =
  | stacked(Stack)
  // These faces, which are in order, can't be stacked even with the others cut away.
  | collision(group: List<Face>)
  | gave_up

pub spec fn Verdict.is_right(self, model: Model) -> Bool {
  match self {
    :stacked(stack) => model.is_faultless(stack.order)
    :collision(group) => model.must_collide(Set.of(group))
    :gave_up => true
  }
}

// The order keeps what it can of `preferred`, which is never to blame for a collision, and never
// takes work from the search for a first order.
pub fn settle(model: Model, steps: Int, preferred: [Fact] = []) -> Verdict {
  claim result.is_right(model)

  search(model, steps, preferred) catch _ { :gave_up }
}

fn search(model: Model, steps: Int, preferred: [Fact]) -> Verdict {
  claim if succeeds { result.is_right(model) }

  var budget = Budget { steps }
  puzzle = Puzzle(model, model.faces(), edit budget)

  // The head start's work comes on top of the budget for now. The plain search has to get just what
  // it would without preferences, or they could make it give up.
  owed = match head_start(model, puzzle, preferred, steps / head_start_divisor) {
    :stacked(stack) => return :stacked(stack)
    :failed(spent) => spent
  }

  match solver.solve(model, puzzle, edit budget) {
    :solved(solution) => {
      stack = stack_of(model, solution.order, edit budget)

      // The order is safe now, so the head start is paid for from what's left, as far as that goes.
      :stacked(improved(stack, model, solution, preferred, budget.steps - owed))
    }
    :refutation(lemmas) => {
      group = blamed_by(model, lemmas, edit budget)
      :collision(narrowed(model, group, edit budget))
    }
  }
}

type HeadStart = stacked(Stack) | failed(spent: Int)

// Preferences that fold together often lead straight to an order where the plain search is lost.
// But others make it far harder, so they're only tried together for these few steps.
fn head_start(model: Model, puzzle: Puzzle, preferred: [Fact], steps: Int) -> HeadStart {
  claim if result is :stacked(stack) { model.is_faultless(stack.order) }

  if preferred.is_empty() { return :failed(0) }

  var budget = Budget { steps }
  found = stack_preferring(model, puzzle, preferred, edit budget) catch _ { none }
  if found is some(stack) { :stacked(stack) } else { :failed(steps - budget.steps) }
}

fn stack_preferring(
  model: Model,
  puzzle: Puzzle,
  preferred: [Fact],
  edit budget: Budget,
) -> Stack? {
  claim if succeeds and result is some(stack) { model.is_faultless(stack.order) }

  :solved(solution) = solver.solve(model, puzzle, edit budget, preferred) else return none
  stack_of(model, solution.order, edit budget)
}

// Takes the solution that has the stack's order, and adds each preferred fact that can stay beside
// those that the order has. If the steps run out, the stack so far is still sound.
fn improved(
  take stack: Stack,
  model: Model,
  take solution: Solution,
  preferred: [Fact],
  steps: Int,
) -> Stack {
  proved require model.is_faultless(stack.order)
  claim model.is_faultless(result.order)

  if preferred.is_empty() { return stack }

  var budget = Budget { steps }, improver = Improver(solution, preferred)
  for fact in preferred {
    if stack.order.has(fact) { continue }

    {
      order = improver.order_with(fact, edit budget) else continue
      stack = stack_of(model, order, edit budget)
    } catch _ {
      return Stack { ..stack, is_cut_short: true }
    }
  }

  stack
}

fn stack_of(model: Model, order: Order, edit budget: Budget) -> Stack {
  claim if succeeds { model.is_faultless(result.order) }

  if not model.is_stacked_by(order, edit budget) { panic("the order that was found fails") }
  Stack { order, cells: piled_cells(model, order, edit budget) }
}

fn piled_cells(model: Model, order: Order, edit budget: Budget) -> List<Cell> {
  var piled = cells.cut(model.shapes, edit budget)
  for edit cell in piled {
    budget.spend(50 * cell.faces.size)
    cell.faces.sort_with((a, b) => order.is_below(a, b))
  }

  piled
}

// Returns the faces that the argument is about.
fn blamed_by(model: Model, lemmas: [Lemma], edit budget: Budget) -> List<Face> {
  claim if succeeds { model.must_collide(Set.of(result)) }

  var named = Set<Face>()
  for lemma in lemmas {
    for deduction in lemma.deductions {
      if deduction.reason is :fault(fault) { named.extend(model.faces_in(fault)) }
    }
  }

  group = named.keys().sorted()
  if not refutation.refutes(model, group, lemmas, edit budget) {
    panic("the argument for a collision fails")
  }

  group
}

// Tries the group without each of its faces. One that's needed is needed in any smaller group too.
// If the work runs out, the group so far still collides.
fn narrowed(model: Model, take group: List<Face>, edit budget: Budget) -> List<Face> {
  proved require model.must_collide(Set.of(group))
  claim model.must_collide(Set.of(result))

  for spare in copy group {
    invariant model.must_collide(Set.of(group))

    if not group.has(spare) { continue }

    others = group.filter(face => face != spare)
    smaller = blame_within(model, others, edit budget) catch _ { return group }
    if smaller is some(found) { group = found }
  }

  group
}

fn blame_within(model: Model, group: [Face], edit budget: Budget) -> List<Face>? {
  claim if succeeds and result is some(blamed) { model.must_collide(Set.of(blamed)) }

  puzzle = Puzzle(model, group, edit budget)
  :refutation(lemmas) = solver.solve(model, puzzle, edit budget) else return none
  blamed_by(model, lemmas, edit budget)
}

// Returns each different pile once, in order.
pub fn Stack.piles(self) -> List<List<Face>> {
  var piles = @cells.map(cell => cell.faces).sorted()
  piles.dedup()
  piles
}
