import ./samples { shop, street }

test "a proposal is topped up with the rewarding stops that fit" {
  round = complete(street([shop(1, 3), shop(2, 4), shop(1, 0), shop(9, 50)], 60), [0], false)
  expect round.visits.map(visit => visit.stop) == [1, 0]
  expect round.reward == 7 and round.finishes == 50
  expect round.omitted.map(omission => omission.stop) == [2, 3]
  expect round.omitted[0].insertion?.overrun == 0
  expect round.omitted[1].insertion?.overrun == 135
}
