// No constant stands for a term that leads back to it.

part of definitions

// A path from each constant to one that its term mentions never returns to where it began.
pub proof fn nothing_leads_back(definitions: Definitions<Text>, path: [Text]) {
  require path.size > 1
  require every i in 1..path.size {
    definitions.of(path[i - 1]) is some(definition) and definition.term.mentions_constant(path[i])
  }

  claim path[0] != path[path.size - 1]
  claim definitions.of(path[0]) is some(first)
    and if definitions.of(path[path.size - 1]) is some(last) { last.number < first.number }

  if path.size > 2 { nothing_leads_back(definitions, path[1..]) }
}
