import ./problem { Stop }
import ./samples { shop, street }

test "a proposal is topped up with the rewarding stops that fit" {
  round = complete(street([shop(1, 3), shop(2, 4), shop(1, 0), shop(9, 50)], 60), [0], false)
  expect round.visits.map(visit => visit.stop) == [1, 0]
  expect round.reward == 7 and round.finishes == 50
  expect round.omitted.map(omission => omission.stop) == [2, 3]
  expect round.omitted[0].insertion?.overrun == 0
  expect round.omitted[1].insertion?.overrun == 135
}

test "the check refuses a repeated stop and a missing one" {
  problem = street([shop(1), Stop { ..shop(2), is_required: true }], 999)
  expect has_right_stops(problem, [1])
  expect not has_right_stops(problem, [1, 0, 1])
  expect not has_right_stops(problem, [0])
}
