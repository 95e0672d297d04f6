#!/bin/sh
# A program whose own claim relies on the package's does prove those again, for its own constants.
# This tries a few types of constant. Run it from the package's folder, after changing a proof.
set -eu

package=$PWD
work=$(mktemp -d)
trap 'rm -rf "$work"' EXIT

for symbol in 'number | list' 'yes | no' 'arrow | named(Text) | numeral(Int)'; do
  echo "type Symbol = $symbol"
  project=$(mktemp -d "$work/XXXXXX")/relying
  stet new "$project" tool empty
  cd "$project"
  stet add "$package" local/unify
  cat > src/main.stet <<END
import local/unify { Solver, Term }

type Symbol = $symbol

fn filled(left: Term<Symbol>, right: Term<Symbol>) -> Term<Symbol> {
  claim if succeeds { result.scope <= left.scope }

  var solver = Solver<Symbol>.new()
  _ = solver.unify(left, right)
  solver.apply(left)
}

fn main() { Console.print("{filled(Term.variable(0), Term.variable(0))}") }
END
  stet prove --thorough
done
