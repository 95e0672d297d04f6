// No constant stands for a term that leads back to it.

part of definitions

// A definition only mentions names that were defined before it.
pub proof fn names_are_earlier<C: Owned>(definitions: Definitions<C>, name: C) {
  claim every constant: C {
    if definitions.of(name) is some(definition) {
      if definition.term.mentions_constant(constant) and definitions.of(constant) is some(earlier) {
        earlier.number < definition.number
      }
    }
  }
}

// A path from each constant to one that its term mentions never returns to where it began.
pub proof fn nothing_leads_back(definitions: Definitions<Text>, path: [Text]) {
  require path.size > 1
  require every i in 1..path.size {
    definitions.of(path[i - 1]) is some(definition) and definition.term.mentions_constant(path[i])
  }

  claim path[0] != path[path.size - 1]
  claim definitions.of(path[0]) is some(first)
    and if definitions.of(path[path.size - 1]) is some(last) { last.number < first.number }

  names_are_earlier(definitions, path[0])
  if path.size > 2 { nothing_leads_back(definitions, path[1..]) }
}
