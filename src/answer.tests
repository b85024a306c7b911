const five = Scored { id: 5, score: 18 }
const two = Scored { id: 2, score: 11 }

test "a winner is refused while a partly seen or an unseen product could beat it" {
  rival = each(Scored { id: 9, score: 19 }, Scored { id: 4, score: 18 })
  expect justify([five], none, rival, 1) is none
  expect justify([five], rival, none, 1) is none
}

test "a bound may tie with the last winner, if its identifier isn't lower" {
  (unseen_bound, seen_bound) = (five, Scored { id: 6, score: 18 })
  expect justify([five], unseen_bound, seen_bound, 1)
    == Answer { winners: [five], unseen_bound, seen_bound }
}

test "winners have to be in order, and as many as were asked for or exist" {
  expect justify([five, two], none, none, each(2, 3)) is not none
  expect justify([two, five], none, none, 2) is none
  expect justify([five, five], none, none, 2) is none
  expect justify([five, two], none, none, 1) is none
  expect justify([five], none, two, 2) is none
  expect justify([five], two, none, 2) is none
}
