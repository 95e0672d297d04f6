// Solves for unknown functions in terms that bind variables, by Miller's pattern unification.

pub module

import scan
import ./answers
import ./budget
import ./definitions
import ./equality
import ./reduce
import ./reports
import ./simplify
import ./solver
import ./syntax
import ./terms

pub type Term<C: Owned> = terms.Term<C>
pub type Shape<C: Owned> = terms.Shape<C>
pub type Index = terms.Index
pub type Unknown = terms.Unknown

pub type Definitions<C: Owned> = definitions.Definitions<C>
pub type BadDefinition<C: Owned> = definitions.BadDefinition<C>
pub type DefinitionReason = definitions.DefinitionReason

pub type Equation<C: Owned> = simplify.Equation<C>
pub type Solver<C: Owned> = solver.Solver<C>
pub type Waiting<C: Owned> = reports.Waiting<C>

pub type NoSolution<C: Owned> = reports.NoSolution<C>
pub type Reason = simplify.Reason
pub type OutOfSteps = budget.OutOfSteps

// The rest are for an importer's own claims, and no call takes or returns one. A package has to
// export each type that its public claims and spec functions use.

// Values for unknowns, and one such value.
pub type Assignment<C: Owned> = answers.Assignment<C>
pub type Value<C> = answers.Value<C>

// What unknowns and defined constants stand for.
pub type Context<C: Owned> = equality.Context<C>
pub type Definition<C: Owned> = definitions.Definition<C>

// A term as those claims see it.
pub type Tree<C> = equality.Tree<C>

pub data Answer<C: Owned> {
  // Each is closed and in normal form, and mentions no unknown that's solved.
  solutions: Map<Unknown, Term<C>>,
  // An equation is solved unless a part of it is here.
  waiting: List<Waiting<C>>,
}

// Solves a list of equations, which are numbered from 0. To add them as they come, use a Solver.
// `max_steps` limits the work for each equation with its retries, and for each term of the answer.
pub fn solve<C: Equal + Owned>(
  equations: [Equation<C>],
  max_steps: Size = budget.default_max_steps,
  definitions: Definitions<C> = Definitions.new(),
) -> Answer<C> fails NoSolution<C> | OutOfSteps | TooDeep {
  claim if succeeds { reduce.are_closed(result.solutions) }
  claim if succeeds {
    every _, solution in result.solutions { reduce.is_resolved(solution, result.solutions) }
  }

  claim every number, equation in equations {
    if succeeds {
      equation.is_solved_using(definitions, result.solutions)
        or result.waiting.any(part => part.origin == number)
    }
  }

  // The answer is what a solver of these equations has, so the claims on a Solver cover it too.
  claim if succeeds {
    any finished: Solver<C> {
      identical(finished.given, equations)
        and identical(finished.definitions(), definitions)
        and finished.has_solutions(result.solutions)
        and finished.is_open_in(result.waiting)
        and finished.needs_only(result.waiting)
        and every part in result.waiting {
          finished.accounts_for(part) and finished.is_up_to_date(part)
        }
    }
  }

  claim if fails reports.NoSolution(conflict) {
    conflict.origin < equations.size and (not definitions.is_empty() or conflict.has_no_answer())
  }

  // Nothing is guessed. No answer to the equations is refused, and given values for the unknowns
  // that were made up, each is an instance of the solutions and satisfies what waits. With
  // definitions, that's only tested.
  claim every values: Assignment<C> {
    if definitions.is_empty() and solver.all_allow(equations, values) {
      fails OutOfSteps
        or fails TooDeep
        or (succeeds and any extended: Assignment<C> {
          solver.agree_on(equations, values, extended)
            and extended.is_instance_of(result.solutions)
            and every part in result.waiting { part.allows(extended) }
        })
    }
  }

  finished = solver.solver_for(equations, max_steps, definitions)
  Answer { solutions: finished.solutions(), waiting: finished.waiting() }
}

// Reads a term such as `\x y. ?F x (succ y)`. README.md has the syntax.
pub fn parse(text: Str) -> Term<Text> fails scan.ParseError | TooDeep { syntax.parse(text) }
