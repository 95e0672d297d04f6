// The constants in a growing list of equations.
//
// Until a solver is given a definition, its constants can only be compared with `==`, and not
// hashed or copied. So the terms that hold them are listed as they arrive, and searches index them
// later.

import ./layered { LayeredMap }
import ./simplify { Equation }
import ./terms { Term }

// A batch has no repeats. A larger one would save memory, but take longer to look through.
const batch_size = 16

// Indexing a batch costs more than this many searches of it. It's put off until then, or a caller
// who defines on a copy and drops it would pay for the whole index each time.
const searches_before_index = 32

// Copying one is cheap, however large it is.
pub type Mentions<C: Owned> {
  indexed: LayeredMap<C, Bool>,
  full: Batches<C>,
  latest: List<Term<C>>,
  full_count: Int = 0,
  // How many full batches have been searched, counting each every time.
  searched_count: Int = 0,
}

type Batches<C: Owned> = empty | batch(Frozen<List<Term<C>>>, Frozen<Batches<C>>)

spec fn Batches.has(self, constant: C) -> Bool {
  self is :batch(batch, rest) and (is_in_batch(constant, batch) or rest.has(constant))
}

spec fn is_in_batch<C: Owned>(constant: C, batch: [Term<C>]) -> Bool {
  any term in batch {
    term.shape is :constant(other) and identical(other, constant)
  }
}

// This is what `search` returns, for claims to use.
pub spec fn Mentions.has(self, constant: C) -> Bool {
  opaque
  @indexed.value_of(constant) is not none or @full.has(constant) or is_in_batch(constant, @latest)
}

pub fn Mentions.new() -> Mentions<C> {
  claim every constant: C { not result.has(constant) }

  Mentions { indexed: LayeredMap.new(), full: :empty, latest: [] }
}

// This has no limit on steps, so the equation has to be one that has been walked within a limit.
pub fn Mentions.add<C: Equal + Owned>(edit self, equation: Equation<C>) {
  claim every constant: C {
    @has(constant) == ((old self).has(constant) or equation.mentions_constant(constant))
  }

  var unvisited: List<read Term<C>> = [equation.left, equation.right]
  while unvisited.pop() is some(term) {
    invariant every constant: C {
      ((old self).has(constant) or equation.mentions_constant(constant))
        == (@has(constant) or any part in unvisited { part.mentions_constant(constant) })
    }

    match term.shape {
      :constant(constant) => {
        if search_batch(@latest, constant) { continue }
        if @latest.size == batch_size {
          @full = :batch(Frozen.of(@latest.take()), Frozen.of(@full))
          @full_count += 1
        }

        @latest.push(term)
      }
      :function(body) => unvisited.push(body)
      :application(function, argument) => {
        unvisited.push(argument)
        unvisited.push(function)
      }
      :variable(_) | :unknown(_) => {}
    }
  }
}

fn search_batch<C: Equal + Owned>(batch: [Term<C>], constant: C) -> Bool {
  claim result == is_in_batch(constant, batch)

  batch.any(term => term.shape is :constant(other) and other == constant)
}

// Says whether any of the equations mentions the constant.
pub fn Mentions.search<C: Key + Copy + Owned>(edit self, constant: C) -> Bool {
  claim result == @has(constant)
  claim every other: C { @has(other) == (old self).has(other) }

  @searched_count += @full_count
  if @searched_count > searches_before_index * @full_count { @index() }
  @indexed.get(constant) is not none or search_batch(@latest, constant) or @full.search(constant)
}

fn Batches.search<C: Equal + Owned>(self, constant: C) -> Bool {
  claim result == @has(constant)

  var unsearched = self
  while unsearched is :batch(batch, rest) {
    if search_batch(batch, constant) { return true }
    unsearched = rest.value
  }

  false
}

fn Mentions.index<C: Key + Copy + Owned>(edit self) {
  claim every constant: C { @has(constant) == (old self).has(constant) }

  while @full is :batch(batch, rest) {
    spec before = @indexed
    for at, term in batch {
      invariant every constant: C {
        (@indexed.value_of(constant) is not none)
          == (before.value_of(constant) is not none or is_in_batch(constant, batch[..at]))
      }

      if term.shape is :constant(constant) { @indexed.add(constant, true) }
    }

    @full = rest.value
  }

  (@full_count, @searched_count) = (0, 0)
}
