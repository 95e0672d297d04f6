#!/bin/sh
# A program that makes every public call, and claims nothing itself, has nothing to prove. If it had
# to prove the package's claims again, its release would depend on a search that its own types and
# names can throw off.
set -eu

package=$PWD
work=$(mktemp -d)
trap 'rm -rf "$work"' EXIT

stet new "$work/importer" tool empty
cd "$work/importer"
stet add "$package" local/unify
cat > src/main.stet <<'END'
import local/unify { Definitions, Equation, Solver, Term, parse }

type Symbol = arrow | named(Text)

fn main() {
  var definitions = Definitions<Symbol>.new()
  definitions.define(:named("a"), Term.functions(1, Term.variable(0)))

  var solver = Solver<Symbol>.new(definitions: definitions)
  solver.define(:named("b"), Term.constant(:arrow))
  unknown = solver.fresh()
  left = Term<Symbol>.unknown(unknown)
  number = solver.unify(left, Term<Symbol>.constant(:arrow).applied_to([Term.constant(:arrow)]))
  Console.print("{solver.is_solved(number)} {solver.solutions()} {solver.waiting().size}")
  Console.print("{solver.solution(unknown) else solver.apply(solver.apply_unfolded(left))}")
  Console.print("{unify.solve([Equation { left, right: Term<Symbol>.constant(:arrow) }]).solutions}")
  Console.print("{parse("f ?X")}")
}
END

status=0
stet prove --json > proved.json || status=$?
python3 - <<'END'
import json, sys

claims = json.load(open("proved.json"))["claims"]
if claims:
    sys.exit(f"the importer has to prove {len(claims)} of the package's claims")
END
exit "$status"
