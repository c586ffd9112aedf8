// One spell from tick 10 to 20, and another that has been open since 30.
fn two_spells() -> Spells {
  var spells = Spells()
  spells.begin(10)
  spells.begin(15)
  spells.end(20)
  spells.end(25)
  spells.begin(30)
  spells
}

test "a spell takes in the tick that it began in, and not the one that it ended in" {
  spells = two_spells()
  expect [9, 10, 19, 20, 29, 30, 99].filter(tick => spells.covers(tick)) == [10, 19, 30, 99]
  expect [9, 10, 29, 30].map(tick => spells.last_beginning(tick)) == [none, 10, 10, 30]
  expect [19, 20, 99].map(tick => spells.last_end(tick)) == [none, 20, 20]
  expect [9, 10, 20, 30].map(tick => spells.next_change(tick)) == [10, 20, 30, none]
}

test "a spell that ends as a period starts is in it, and one that begins as it ends isn't" {
  spells = two_spells()
  expect spells.between(20, 30) == [Spell { began: 10, ended: 20 }]
  expect spells.between(21, 31) == [Spell { began: 30 }]
}
