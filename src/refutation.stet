// Checks an argument that a group of faces can't be stacked, so that the solver isn't trusted.
import ./cells { Face }
import ./layers { Fact, Fault, Fold, Model, Order }
import ./shape { share_area }
import ./work { Budget }

// What the reverse of a fact would lead to: a fault, or all that an earlier lemma supposed.
pub type Reason = fault(Fault) | lemma(Size)

pub data Deduction { fact: Fact, reason: Reason }

// Shows that the supposed facts can't all hold, by deducing the reverse of one that's known.
pub data Lemma { supposed: List<Fact>, deductions: List<Deduction> }

// No order that suits the group has all that the lemma supposes.
spec fn Lemma.is_true(self, model: Model, group: Set<Face>) -> Bool {
  every order: Order {
    if model.stacks(order, group) {
      any fact in @supposed { not order.has(fact) }
    }
  }
}

// Returns true if each lemma is sound, and the last supposes nothing.
pub fn refutes(model: Model, group: [Face], lemmas: [Lemma], edit budget: Budget) -> Bool {
  claim if succeeds and result { model.must_collide(Set.of(group)) }

  kept = Set.of(group)
  for at, lemma in lemmas {
    // A lemma only uses earlier ones, so the argument can't go in a circle.
    invariant every earlier in lemmas[..at] { earlier.is_true(model, kept) }

    if not is_sound(model, kept, lemmas[..at], lemma, edit budget) { return false }
  }

  lemmas.last() is some(last) and last.supposed.is_empty()
}

fn is_sound(
  model: Model,
  kept: Set<Face>,
  earlier: [Lemma],
  lemma: Lemma,
  edit budget: Budget,
) -> Bool {
  proved require every each in earlier { each.is_true(model, kept) }
  claim if succeeds and result { lemma.is_true(model, kept) }

  var facts = Set.of(lemma.supposed)
  for Deduction { fact, reason } in lemma.deductions {
    invariant every order: Order {
      if model.stacks(order, kept) and every each in lemma.supposed { order.has(each) } {
        every each in facts { order.has(each) }
      }
    }

    known = Known { facts, on_trial: fact.reversed() }
    if fact.lower == fact.upper { return false }
    if not known.is_ruled_out(model, kept, earlier, reason, edit budget) { return false }
    if facts.has(fact.reversed()) { return true }
    facts.add(fact)
  }

  false
}

// The facts so far, and one more that's being tried.
data Known { facts: read Set<Fact>, on_trial: Fact }

fn Known.has(self, fact: Fact) -> Bool { fact == @on_trial or @facts.has(fact) }

spec fn Known.agrees_with(self, order: Order) -> Bool {
  order.has(@on_trial) and every fact in @facts { order.has(fact) }
}

fn Known.is_ruled_out(
  self,
  model: Model,
  kept: Set<Face>,
  earlier: [Lemma],
  reason: Reason,
  edit budget: Budget,
) -> Bool {
  proved require every lemma in earlier { lemma.is_true(model, kept) }
  claim if succeeds and result {
    every order: Order { not (model.stacks(order, kept) and @agrees_with(order)) }
  }

  match reason {
    :fault(fault) => {
      budget.spend(100)
      model.faces_in(fault).all(face => kept.has(face)) and @shows(model, fault)
    }
    :lemma(id) => {
      lemma = earlier.get(id) else return false
      budget.spend(20 + 10 * lemma.supposed.size)
      lemma.supposed.all(fact => @has(fact))
    }
  }
}

fn Known.is_below(self, lower: Face, upper: Face) -> Bool { @has(Fact { lower, upper }) }

fn Known.is_inside(self, face: Face, fold: Fold) -> Bool {
  (@is_below(fold.front, face) and @is_below(face, fold.back))
    or (@is_below(fold.back, face) and @is_below(face, fold.front))
}

fn Known.is_outside(self, face: Face, fold: Fold) -> Bool {
  (@is_below(face, fold.front) and @is_below(face, fold.back))
    or (@is_below(fold.front, face) and @is_below(fold.back, face))
}

fn Known.shows(self, model: Model, fault: Fault) -> Bool {
  claim every order: Order {
    if result and @agrees_with(order) { model.has_fault(order, fault) }
  }

  match fault {
    :wrong_way(mark) => @has(model.marks[mark].reversed())
    :ring(a, b, c) => share_area(model.shapes[a], model.shapes[b], model.shapes[c])
      and @is_below(a, b)
      and @is_below(b, c)
      and @is_below(c, a)
    :pierced(fold, face) =>
      model.is_across(face, model.folds[fold]) and @is_inside(face, model.folds[fold])
    :interlocked(first, second) => {
      (fold, other) = (model.folds[first], model.folds[second])
      model.land_together(fold, other)
        and ((@is_inside(other.front, fold) and @is_outside(other.back, fold))
          or (@is_inside(other.back, fold) and @is_outside(other.front, fold)))
    }
  }
}
