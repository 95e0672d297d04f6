#!/bin/sh
# Solves deep terms in a web page, whose stack is far smaller than a native program's.
set -eu

package=$PWD
work=$(mktemp -d)
trap 'rm -rf "$work"' EXIT

stet new "$work/page" web
cd "$work/page"
stet add "$package" local/unify
cat > site/src/app.stet <<'END'
import local/unify { Solver, Term, parse }

var depth = 0
var has_definition = false
var shown = ""

fn solve_deep(depth: Int, has_definition: Bool) -> Text {
  var deep = parse("z"), solver = Solver<Text>.new()
  for _ in 0..depth { deep = Term.application(Term.constant("s"), deep) }

  if has_definition { solver.define("one", parse("s z")) }
  right = if has_definition { deep } else { parse("f (?G #0)").applied_to([deep]) }
  is_solved = solver.is_solved(solver.unify(parse("?X"), right)) catch TooDeep(_) { false }
  _ = solver.unify(parse("?Y"), parse("a"))
  "{if is_solved { "solved" } else { "too deep" }}, and then ?Y is {solver.apply(parse("?Y"))}"
}

view Page() {
  <main>
    <label>"Depth" <input inputmode="numeric" value={edit @depth}/></label>
    <label><input type="checkbox" checked={edit @has_definition}/> "Define one"</label>
    <button on.click={@shown = solve_deep(@depth, @has_definition)}>"Solve"</button>
    <p>{@shown}</p>
  </main>
}
END
cat > site/src/app.tests <<'END'
import test_tabs { css, open_tab }

test "a deep term is solved or is too deep, and the page carries on" with test_tabs {
  (levels, verdict) = each((3_000, "solved"), (4_000, "solved"), (100_000, "too deep"))
  tab = open_tab("/")
  tab.type("Depth", "{levels}")
  if each(false, true) { tab.click("Define one") }
  tab.click("Solve")
  expect tab.texts(css("p")) == ["{verdict}, and then ?Y is a"]
}
END
stet test
