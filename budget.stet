// The limit on how much work a call may do.

// Enough for terms with millions of nodes, and a term that reduces forever is given up on in under
// a second.
pub const default_max_steps = 10_000_000

// A call used up its steps. That says nothing about whether there's a solution.
pub data OutOfSteps { max_steps: Size }

OutOfSteps is Shown {
  fn text(self) -> Text {
    "gave up after {@max_steps} steps: a term may reduce forever, or else max_steps is too low"
  }
}

// Terms have no types, so some reduce forever. Every walk over a term spends a step at each node.
pub type Budget { max_steps: Size, steps_left: Size }

pub fn Budget.new(max_steps: Size) -> Budget { Budget { max_steps, steps_left: max_steps } }

pub fn Budget.spend(edit self) {
  if @steps_left == 0 { fail OutOfSteps { max_steps: @max_steps } }
  @steps_left -= 1
}

// These return a smaller budget, for work that may be given up on.
pub fn Budget.at_most(self, steps: Size) -> Budget { Budget.new(min(steps, @steps_left)) }

pub fn Budget.half(self) -> Budget { Budget.new(@steps_left / 2) }

// Pays for the work that was done on another budget.
pub fn Budget.pay_for(edit self, other: Budget) {
  spent = other.max_steps - other.steps_left
  if spent > @steps_left { fail OutOfSteps { max_steps: @max_steps } }
  @steps_left -= spent
}
