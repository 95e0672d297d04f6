import ./syntax { parse }

type Step = add(List<u8>, u8) | search(u8)

test "every copy finds just the constants that were added before it" (steps: List<Step>) {
  var mentions = Mentions<Text>.new(), plain = Set<u8>()
  var copies = List<(Mentions<Text>, Set<u8>)>()
  for step in steps {
    match step {
      :add(left, right) => {
        names = left.map(number => "c{number}").join(" ")
        mentions.add(Equation { left: parse("\\x. ?F {names} x"), right: parse("c{right} #0") })
        plain.extend(left + [right])
      }
      :search(number) => expect mentions.search("c{number}") == plain.has(number)
    }

    copies.push((mentions, plain))
  }

  for edit saved in copies {
    for number in plain { expect saved.0.search("c{number}") == saved.1.has(number) }
    expect not saved.0.search("F")
  }
}

test "constants that keep coming back are listed once" {
  var mentions = Mentions<Text>.new()
  for i in 0..1_000 {
    mentions.add(Equation { left: parse("list c{i % 10}"), right: parse("?X") })
  }

  expect mentions.full is :empty and mentions.latest.size == 11
}

test "a long list can be searched, or dropped unread" {
  var mentions = Mentions<Text>.new()
  mentions.add(Equation { left: parse("oldest"), right: parse("?X") })
  many = parse("?F").applied_to(List.filled_by(100, i => parse("c{i}")))
  for _ in 0..10_000 { mentions.add(Equation { left: many, right: many }) }

  if each(true, false) {
    expect mentions.search("oldest") and not mentions.search("other")
  }
}

test "only a list that's searched often is indexed" {
  var mentions = Mentions<Text>.new()
  for i in 0..1_000 {
    mentions.add(Equation { left: parse("c{i}"), right: parse("?X") })
  }

  for i in 0..10 { expect mentions.search("c{i}") }
  expect mentions.indexed.is_empty()

  for i in 0..2_000 { expect mentions.search("c{i}") == (i < 1_000) }
  expect mentions.full is :empty
}
