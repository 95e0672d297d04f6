// The Church-Rosser theorem: terms that are equal by beta and eta reduce to a common term. It's
// what shows that some terms aren't equal.

part of equality

spec type Path<C: Owned> = stay | then(Step<C>, Path<C>)

spec fn Path.goes(self, from: Tree<C>, to: Tree<C>) -> Bool {
  match self {
    :stay => identical(from, to)
    :then(step, rest) => identical(source(step), from) and rest.goes(target(step), to)
  }
}

spec fn joined<C: Owned>(
  first: Path<C>,
  second: Path<C>,
  from: Tree<C>,
  middle: Tree<C>,
  to: Tree<C>,
) -> Path<C> {
  require first.goes(from, middle), second.goes(middle, to)
  claim result.goes(from, to)

  match first {
    :stay => second
    :then(step, rest) => :then(step, joined(rest, second, target(step), middle, to))
  }
}

spec fn path_in_function<C: Owned>(path: Path<C>, from: Tree<C>, to: Tree<C>) -> Path<C> {
  require path.goes(from, to)
  claim result.goes(:function(from), :function(to))

  match path {
    :stay => :stay
    :then(step, rest) => :then(:function(step), path_in_function(rest, target(step), to))
  }
}

spec fn path_in_argument<C: Owned>(path: Path<C>, f: Tree<C>, a: Tree<C>, b: Tree<C>) -> Path<C> {
  require path.goes(a, b)
  claim result.goes(:application(f, a), :application(f, b))

  match path {
    :stay => :stay
    :then(step, rest) =>
      :then(:application(unchanged(f), step), path_in_argument(rest, f, target(step), b))
  }
}

spec fn path_in_application<C: Owned>(
  first: Path<C>,
  second: Path<C>,
  f: Tree<C>,
  a: Tree<C>,
  g: Tree<C>,
  b: Tree<C>,
) -> Path<C> {
  require first.goes(f, g), second.goes(a, b)
  claim result.goes(:application(f, a), :application(g, b))

  match first {
    :stay => path_in_argument(second, f, a, b)
    :then(step, rest) => :then(
      :application(step, unchanged(a)),
      path_in_application(rest, second, target(step), a, g, b),
    )
  }
}

spec fn developed_path<C: Owned>(path: Path<C>, from: Tree<C>, to: Tree<C>) -> Path<C> {
  require path.goes(from, to)
  claim result.goes(developed(from), developed(to))

  match path {
    :stay => :stay
    :then(step, rest) => :then(remainder(remainder(step)), developed_path(rest, target(step), to))
  }
}

// A term, and the paths by which two others reduce to it.
spec data Meeting<C: Owned> { term: Tree<C>, left: Path<C>, right: Path<C> }

spec fn Meeting.joins(self, left: Tree<C>, right: Tree<C>) -> Bool {
  @left.goes(left, @term) and @right.goes(right, @term)
}

// Two paths from the same term can be made to meet.
spec fn rejoined<C: Owned>(
  first: Path<C>,
  second: Path<C>,
  from: Tree<C>,
  left: Tree<C>,
  right: Tree<C>,
) -> Meeting<C> {
  require first.goes(from, left), second.goes(from, right)
  claim result.joins(left, right)

  :then(step, rest) = first else return Meeting { term: right, left: second, right: :stay }
  across = Path<C>.then(remainder(step), developed_path(second, from, right))
  later = rejoined(rest, across, target(step), left, developed(right))
  Meeting { ..later, right: :then(remainder(unchanged(right)), later.right) }
}

spec fn meeting<C: Owned>(why: Derivation<C>, left: Tree<C>, right: Tree<C>) -> Meeting<C> {
  require shows(why, Solutions<C>(), left, right)
  decreases why.size()
  claim result.joins(left, right)

  if why is :flipped(inner) {
    flipped = meeting(inner, right, left)
    return Meeting { term: flipped.term, left: flipped.right, right: flipped.left }
  }

  if why is :through(middle, first, second) {
    (one, other) = (meeting(first, left, middle), meeting(second, middle, right))
    last = rejoined(one.right, other.left, middle, one.term, other.term)
    return Meeting {
      term: last.term,
      left: joined(one.left, last.left, left, one.term, last.term),
      right: joined(other.right, last.right, right, other.term, last.term),
    }
  }

  if why is :in_function(inner) and left is :function(a) and right is :function(b) {
    body = meeting(inner, a, b)
    return Meeting {
      term: :function(body.term),
      left: path_in_function(body.left, a, body.term),
      right: path_in_function(body.right, b, body.term),
    }
  }

  if why is :in_application(first, second)
      and left is :application(f, a)
      and right is :application(g, b) {
    (head, last) = (meeting(first, f, g), meeting(second, a, b))
    return Meeting {
      term: :application(head.term, last.term),
      left: path_in_application(head.left, last.left, f, a, head.term, last.term),
      right: path_in_application(head.right, last.right, g, b, head.term, last.term),
    }
  }

  if why is :beta and left is :application(:function(body), argument) {
    step = Step<C>.beta(unchanged(body), unchanged(argument))
    return Meeting { term: right, left: :then(step, :stay), right: :stay }
  }

  if why is :eta {
    return Meeting { term: right, left: :then(:eta(unchanged(right)), :stay), right: :stay }
  }

  Meeting { term: right, left: :stay, right: :stay }
}

proof fn normal_takes_no_step<C: Owned>(step: Step<C>) {
  require is_normal(source(step))
  claim identical(target(step), source(step))

  if step is :function(body) { normal_takes_no_step(body) }
  if step is :application(f, a) {
    normal_takes_no_step(f)
    normal_takes_no_step(a)
  }

  if step is :eta(f) { free_after_shift(source(f), 1, 0, 0) }
}

proof fn normal_stays<C: Owned>(path: Path<C>, from: Tree<C>, to: Tree<C>) {
  require path.goes(from, to), is_normal(from)
  claim identical(from, to)

  if path is :then(step, rest) {
    normal_takes_no_step(step)
    normal_stays(rest, from, to)
  }
}

// A term has at most one normal form.
pub proof fn normal_forms_are_unique<C: Owned>(left: Tree<C>, right: Tree<C>) {
  require convertible(left, right), is_normal(left), is_normal(right)
  claim identical(left, right)
  prove every why: Derivation<C> {
    if shows(why, Solutions<C>(), left, right) { identical(left, right) }
  } by {
    common = meeting(why, left, right)
    normal_stays(common.left, left, common.term)
    normal_stays(common.right, right, common.term)
  }
}
