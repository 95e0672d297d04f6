import ./syntax { parse }

type Step = add(u8, u8) | search(u8)

test "every copy finds just the constants that were added before it" (steps: List<Step>) {
  var mentions = Mentions<Text>.new(), plain = Set<u8>()
  var copies = List<(Mentions<Text>, Set<u8>)>()
  for step in steps {
    match step {
      :add(left, right) => {
        mentions.add(Equation { left: parse("\\x. ?F c{left} x"), right: parse("c{right} #0") })
        plain.extend([left, right])
      }
      :search(number) => expect mentions.search("c{number}") == plain.has(number)
    }

    copies.push((mentions, plain))
  }

  for edit saved in copies {
    for number in plain { expect saved.0.search("c{number}") == saved.1.has(number) }
    expect not saved.0.search("F")
  }
}

test "a million equations can be read, or dropped unread" {
  var mentions = Mentions<Text>.new()
  mentions.add(Equation { left: parse("oldest"), right: parse("?X") })
  equation = Equation { left: parse("a"), right: parse("b") }
  for _ in 0..1_000_000 { mentions.add(equation) }

  if each(true, false) { expect mentions.search("oldest") }
}
