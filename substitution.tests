import ./syntax { parse }

test "rolling back also undoes the weights of chains" {
  var substitution = Substitution<Text>.new()
  substitution.assign(Unknown.named("A"), parse("?B"))
  before = copy substitution
  checkpoint = substitution.checkpoint()

  substitution.assign(Unknown.named("C"), parse("?B"))
  substitution.assign(Unknown.named("B"), parse(`\x. ?D a`))
  expect substitution.chains.weight(Unknown.named("D")) == 4

  substitution.roll_back(checkpoint)
  expect substitution.chains.weight(Unknown.named("B")) == 2
  expect substitution.chains.weight(Unknown.named("D")) == 1
  expect substitution.solutions == before.solutions
}
