// Solves a puzzle by guessing, and by learning a lemma from each conflict, as SAT solvers do. The
// rule against rings has a case for every three faces, so it's applied without being listed.
import bitset { BitSet }
import ./agenda { Agenda }
import ./cells { Face }
import ./layers { Fact, Model, Order }
import ./puzzle { Literal, Matrix, Puzzle, opposite }
import ./refutation { Deduction, Reason }
import ./shape { share_area }
import ./work { Budget }

pub type Answer = solved(Solution) | refutation(List<refutation.Lemma>)

// An order, and the solver as it was on finding it, which an Improver can go on from.
pub type Solution { pub readonly order: Order, solver: Solver }

const conflicts_per_restart = 1000

// Why a literal holds. A guess may be taken back, but what an Improver has kept never is. `ring`
// has a face that lies between the literal's two.
type Cause = guess | kept | ring(Face) | parity(u32) | lemma(u32)

data Step { literal: Literal, cause: Cause }

// The literals can't all hold, as the steps show. The first two are watched, and `spread` counts
// the guesses that they came from.
data Lemma { literals: List<Literal>, steps: List<Step>, spread: Size }

// A lemma doesn't have to be looked at while its `blocker` is false.
data Watch { lemma: u32, blocker: Literal }

// `level` counts the guesses that stood when the pair got its order, at `position` on the trail.
data Pair { level: u32 = 0, position: u32 = 0, cause: Cause = :guess, is_seen: Bool = false }

type Solver {
  model: read Model,
  puzzle: read Puzzle,
  // How many of the current search's preferences have been passed, and so have an order.
  preferred_done: Size = 0,
  agenda: Agenda,
  // What to guess for each pair. At first it puts the earlier face below, since such guesses agree
  // with one another: they make pleats.
  leanings: List<Literal>,
  pairs: List<Pair>,
  parities_of: List<List<u32>>,
  // These two have an item for each literal.
  holds: List<Bool>,
  watches: List<List<Watch>>,
  above: Matrix,
  below: Matrix,
  // The literals that hold, in the order in which they were found, and where each guess is.
  trail: List<Literal> = [],
  guesses: List<Size> = [],
  followed: Size = 0,
  lemmas: List<Lemma> = [],
  // A step whose opposite already held.
  conflict: Step? = none,
  conflict_count: Int = 0,
  unpaid_steps: Int = 0,
}

// Searches for an order of the puzzle's faces. `preferred` is guessed first, so one of those facts
// only gives way if those before it rule it out. A refutation never rests on them.
pub fn solve(model: Model, puzzle: Puzzle, edit budget: Budget, preferred: [Fact] = []) -> Answer {
  var solver = Solver(model, puzzle)
  literals = solver.literals_of(preferred)
  budget.spend(20 * preferred.size)
  for id, parity in puzzle.parities {
    if parity.literals is [wrong_way] { solver.assert(opposite(wrong_way), :parity(u32(id))) }
  }

  loop {
    match solver.advance(literals, edit budget) {
      :searching => {}
      :ordered => return :solved(Solution { order: solver.order(), solver })
      :contradicted(conflict) => return :refutation(solver.refutation(conflict))
    }
  }
}

// Goes from an order to others that have more of the wanted facts. Once an order has had one of
// those, it's kept in every later order.
pub type Improver { solver: Solver, wanted: List<Literal> }

pub fn Improver.new(take solution: Solution, wanted: [Fact]) -> Improver {
  var solver = take solution.solver
  literals = solver.literals_of(wanted)
  solver.keep(literals)
  Improver { solver, wanted: literals }
}

// Returns an order that has this fact and all that were kept, if there's one.
pub fn Improver.order_with(edit self, fact: Fact, edit budget: Budget) -> Order? {
  literal = @solver.puzzle.literal(fact.lower, fact.upper)
  @solver.preferred_done = 0

  // It's the first guess, so its opposite only holds if that needs no guess.
  while not @solver.holds[opposite(literal)] {
    match @solver.advance([literal], edit budget) {
      :searching => {}
      :ordered => {
        order = @solver.order()
        @solver.keep(@wanted)
        return order
      }
      :contradicted(_) => panic("the last order has all that was kept")
    }
  }

  none
}

fn Solver.new(model: Model, puzzle: Puzzle) -> Solver {
  count = puzzle.pairs.size
  var parities_of = List.filled(count, List<u32>())
  for id, parity in puzzle.parities {
    for literal in parity.literals { parities_of[literal / 2].push(u32(id)) }
  }

  Solver {
    model,
    puzzle,
    agenda: Agenda(count),
    leanings: List.filled_by(count, pair => Literal(2 * pair)),
    pairs: List.filled(count, Pair {}),
    parities_of,
    holds: List.filled(2 * count, false),
    watches: List.filled(2 * count, List<Watch>()),
    above: Matrix(model.shapes.size),
    below: Matrix(model.shapes.size),
  }
}

fn Solver.literals_of(self, facts: [Fact]) -> List<Literal> {
  facts.map(fact => @puzzle.literal(fact.lower, fact.upper))
}

// Takes back the guesses of a finished order, but keeps those of `wanted` that it has. The next
// search guesses the others first, and then leans toward that order.
fn Solver.keep(edit self, wanted: [Literal]) {
  kept = wanted.filter(literal => @holds[literal])
  missing = wanted.filter(literal => not @holds[literal])
  for literal in @trail + missing { @leanings[literal / 2] = literal }
  @unpaid_steps += @trail.size + 50 * wanted.size
  @agenda.promote(missing.map(literal => literal / 2))
  @undo_to(0)
  for literal in kept { @assert(literal, :kept) }
}

// A search ends when every pair has its order, or at a conflict that needed no guess.
type Progress = searching | ordered | contradicted(Step)

// Learns from a conflict, follows a literal or makes a guess, unless the search is over.
fn Solver.advance(edit self, preferred: [Literal], edit budget: Budget) -> Progress {
  budget.spend(replace(edit @unpaid_steps, 0))
  if @conflict.take() is some(conflict) {
    if @guesses.is_empty() { return :contradicted(conflict) }
    @learn(conflict)
    @conflict_count += 1
    if @conflict_count % conflicts_per_restart == 0 { @restart() }
  } else if @followed < @trail.size {
    @follow_next()
  } else if not @guess(preferred) {
    return :ordered
  }

  :searching
}

fn Solver.order(self) -> Order {
  var covered = List.filled(@model.shapes.size, BitSet())
  for id, pair in @puzzle.pairs {
    if @holds[2 * id] { covered[pair.upper].add(pair.lower) }
  }

  Order { covered }
}

// Returns false if every pair has its order.
fn Solver.guess(edit self, preferred: [Literal]) -> Bool {
  literal = @next_preferred(preferred) else @next_leaning() else return false
  @guesses.push(@trail.size)
  @assert(literal, :guess)
  true
}

fn Solver.next_preferred(edit self, preferred: [Literal]) -> Literal? {
  while preferred.get(@preferred_done) is some(literal) {
    @preferred_done += 1
    @unpaid_steps += 1
    if not @holds[literal] and not @holds[opposite(literal)] { return literal }
  }

  none
}

fn Solver.next_leaning(edit self) -> Literal? {
  open_end = @agenda.open_end
  pair = try @agenda.next(pair => not @holds[2 * pair] and not @holds[2 * pair + 1])
  @unpaid_steps += open_end - @agenda.open_end
  @leanings[pair]
}

fn Solver.assert(edit self, literal: Literal, cause: Cause) {
  if @holds[literal] or @conflict is not none { return }
  if @holds[opposite(literal)] {
    @conflict = Step { literal, cause }
    return
  }

  // What needs no guess becomes a lemma, so that other lemmas can use it in a single step.
  var pair = Pair { level: u32(@guesses.size), position: u32(@trail.size), cause }
  if pair.level == 0 {
    pair.cause = :lemma(@add_lemma([opposite(literal)], [], Step { literal, cause }))
  }

  @pairs[literal / 2] = pair
  @trail.push(literal)
  @toggle(literal)
}

// Takes a pair that has an order.
fn Solver.held(self, pair: u32) -> Literal { 2 * pair + u32(@holds[2 * pair + 1]) }

fn Solver.toggle(edit self, literal: Literal) {
  Fact { lower, upper } = @puzzle.fact(literal)
  @holds[literal] = not @holds[literal]
  @above.toggle(lower, upper)
  @below.toggle(upper, lower)
  @unpaid_steps += 10
}

// Takes back all but the first `level` guesses.
fn Solver.undo_to(edit self, level: Size) {
  start = @guesses.get(level) else return
  for literal in @trail.split_off(start) {
    @toggle(literal)
    @agenda.reopen(literal / 2)
  }

  @guesses.truncate(level)
  @followed = start
  @preferred_done = 0
}

// Asserts what follows from the next literal on the trail.
fn Solver.follow_next(edit self) {
  literal = @trail[@followed]
  @followed += 1
  @follow_parities(literal / 2)
  @follow_rings(@puzzle.fact(literal))
  @follow_lemmas(literal)
}

fn Solver.follow_parities(edit self, pair: u32) {
  for at in 0..@parities_of[pair].size {
    id = @parities_of[pair][at]
    var open_count = 0, is_odd = false, last = Literal(0)
    for literal in @puzzle.parities[id].literals {
      if @holds[literal] {
        is_odd = not is_odd
      } else if not @holds[opposite(literal)] {
        open_count += 1
        last = literal
      }
    }

    @unpaid_steps += 10
    if open_count == 1 {
      @assert(if is_odd { last } else { opposite(last) }, :parity(id))
    }

    if open_count == 0 and is_odd { @assert(opposite(@held(pair)), :parity(id)) }
  }
}

// What's above the upper face is above the lower one too, wherever all three cover a spot. The same
// goes for what's below the lower face.
fn Solver.follow_rings(edit self, fact: Fact) {
  Fact { lower, upper } = fact
  overlaps = @puzzle.overlaps
  @unpaid_steps += overlaps.row_size
  for at in 0..overlaps.row_size {
    higher = @above.word(upper, at) & ~@above.word(lower, at) & overlaps.word(lower, at)
    deeper = @below.word(lower, at) & ~@below.word(upper, at) & overlaps.word(upper, at)
    var thirds = higher | deeper
    while thirds != 0 {
      bit = thirds.trailing_zeros()
      third = Face(64 * at + bit)
      thirds &= thirds - 1
      @unpaid_steps += 10
      shapes = @model.shapes
      if not share_area(shapes[lower], shapes[upper], shapes[third]) { continue }

      if ((higher >> bit) & 1) == 1 {
        @assert(@puzzle.literal(lower, third), :ring(upper))
      } else {
        @assert(@puzzle.literal(third, upper), :ring(lower))
      }
    }
  }
}

fn Solver.follow_lemmas(edit self, literal: Literal) {
  if @watches[literal].is_empty() { return }
  var watches = replace(edit @watches[literal], [])
  @unpaid_steps += 2 * watches.size
  watches.retain(watch => @holds[opposite(watch.blocker)] or @stays_on(watch.lemma, literal))
  @watches[literal] = watches
}

// Moves a lemma's watch from a literal that now holds to one that doesn't, if there's one.
fn Solver.stays_on(edit self, lemma: u32, literal: Literal) -> Bool {
  edit literals = @lemmas[lemma].literals
  if literals[0] == literal { literals.swap(0, 1) }
  other = literals[0]
  @unpaid_steps += 20 + literals.size
  if @holds[opposite(other)] { return true }

  if literals[2..].find_where(each => not @holds[each]) is some(at) {
    literals.swap(1, at + 2)
    @watches[literals[1]].push(Watch { lemma, blocker: other })
    return false
  }

  @assert(opposite(other), :lemma(lemma))
  true
}

// Returns the literals that made the step's own hold.
fn Solver.premises(self, step: Step) -> List<Literal> {
  own_pair = step.literal / 2
  match step.cause {
    :guess | :kept => []
    :ring(middle) => {
      Fact { lower, upper } = @puzzle.fact(step.literal)
      [@puzzle.literal(lower, middle), @puzzle.literal(middle, upper)]
    }
    :parity(id) => @puzzle.parities[id].literals
      .filter(literal => literal / 2 != own_pair)
      .map(literal => @held(literal / 2))
    :lemma(id) => @lemmas[id].literals.filter(literal => literal / 2 != own_pair)
  }
}

fn Solver.step_of(self, literal: Literal) -> Step {
  Step { literal, cause: @pairs[literal / 2].cause }
}

// Traces the conflict back until one literal stands for all that followed the last guess. Then it
// goes back to where the lemma first rules that literal out.
fn Solver.learn(edit self, conflict: Step) {
  var seen = List<u32>(), earlier = List<Literal>(), traced = List<Literal>()
  var pending = 0, at = @trail.size
  var premises = @premises(conflict) + [opposite(conflict.literal)]
  loop {
    @unpaid_steps += 30 + 5 * premises.size
    for literal in premises {
      edit pair = @pairs[literal / 2]
      if pair.is_seen or pair.level == 0 { continue }

      pair.is_seen = true
      seen.push(literal / 2)
      if pair.level == @guesses.size { pending += 1 } else { earlier.push(literal) }
    }

    at = @trail[..at].find_last_where(literal => @pairs[literal / 2].is_seen)
      else panic("a conflict follows from the last guess")
    pending -= 1
    if pending == 0 { break }
    traced.push(@trail[at])
    premises = @premises(@step_of(@trail[at]))
  }

  var literals: List<Literal> = [@trail[at]]
  for literal in earlier.sorted_by(literal => -Int(@pairs[literal / 2].level)) {
    if @is_implied(literal) { traced.push(literal) } else { literals.push(literal) }
  }

  id = @add_lemma(literals, traced, conflict)
  for pair in seen { @pairs[pair].is_seen = false }
  @agenda.promote(seen)
  @undo_to(if literals.get(1) is some(second) { @pairs[second / 2].level } else { 0 })
  @watch(id)
  @assert(opposite(literals[0]), :lemma(id))
}

// Whether the literal follows at once from others that the conflict was traced through.
fn Solver.is_implied(self, literal: Literal) -> Bool {
  step = @step_of(literal)
  step.cause is not :guess
    and @premises(step).all(each => @pairs[each / 2].is_seen or @pairs[each / 2].level == 0)
}

// From the literals, `traced` follows, and then the conflict.
fn Solver.add_lemma(edit self, literals: [Literal], traced: [Literal], conflict: Step) -> u32 {
  var used = @premises(conflict) + [opposite(conflict.literal)]
  for literal in traced { used.append(@premises(@step_of(literal))) }

  var derived = used.filter(literal => @holds[literal] and @pairs[literal / 2].level == 0) + traced
  derived.sort_by(literal => @pairs[literal / 2].position)
  derived.dedup()
  steps = derived.map(literal => @step_of(literal)) + [conflict]
  spread = literals.chunks_by(literal => @pairs[literal / 2].level).size
  @unpaid_steps += 300 + 5 * used.size + 50 * (literals.size + steps.size)
  @lemmas.push(Lemma { literals, steps, spread })
  u32(@lemmas.size - 1)
}

fn Solver.watch(edit self, lemma: u32) {
  [first, second, ..] = @lemmas[lemma].literals else return
  @watches[first].push(Watch { lemma, blocker: second })
  @watches[second].push(Watch { lemma, blocker: first })
}

// Starts guessing again, and stops watching the old lemmas that span many guesses.
fn Solver.restart(edit self) {
  @undo_to(0)
  recent = @lemmas.size - 2 * conflicts_per_restart
  for edit watches in @watches {
    @unpaid_steps += 1 + 10 * watches.size
    watches.retain(watch => watch.lemma >= recent or @lemmas[watch.lemma].spread <= 4)
  }
}

// Takes a conflict that needed no guess, and returns just the lemmas that led to it.
fn Solver.refutation(edit self, conflict: Step) -> List<refutation.Lemma> {
  var needed: List<u32> = [@add_lemma([], [], conflict)], is_listed = BitSet(), done = 0
  while needed.get(done) is some(id) {
    for step in @lemmas[id].steps {
      if step.cause is :lemma(used) and is_listed.add(used) { needed.push(used) }
    }

    done += 1
  }

  needed.sort()
  needed.map(id => refutation.Lemma {
    supposed: @lemmas[id].literals.map(literal => @puzzle.fact(literal)),
    deductions: @lemmas[id].steps.map(step => @deduction(step, needed)),
  })
}

fn Solver.deduction(self, step: Step, needed: [u32]) -> Deduction {
  fact = @puzzle.fact(step.literal)
  reason: Reason = match step.cause {
    :guess => panic("a guess is never traced back")
    :kept => panic("an Improver gives no refutation")
    :ring(middle) => :fault(:ring(fact.lower, middle, fact.upper))
    :parity(id) => :fault(@puzzle.parities[id].fault)
    :lemma(id) => :lemma(needed.partition_point(each => each < id))
  }

  Deduction { fact, reason }
}
